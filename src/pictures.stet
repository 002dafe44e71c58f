// Little pictures, each drawn around (0, 0). A landmark's is about 13 mm across, and pale enough
// for pencil to show on it. Nothing in it may pass for the dot that's drawn on top.
import markup
import ./garden { LandmarkKind }

pub fn landmark(kind: LandmarkKind) -> Html {
  match kind {
    :oak => "{canopy("#b9d39a", "#5f8443")}{oak_leaves}"
    :apple => "{canopy("#cfe3a6", "#6f9446")}{crop(apple)}"
    :cherry => "{canopy("#f8dbe3", "#c4798f")}{crop(cherries)}"
    :pine => """
      <g fill='#a9cdb8' stroke='#3f7559' stroke-width='3' stroke-linejoin='round'>
      <path d='M 0 -68 L 12 -44 34 -59 33 -33 59 -34 44 -12 68 0 44 12 59 34 33 33 34 59 12 44 0 68 -12 44 -34 59 -33 33 -59 34 -44 12 -68 0 -44 -12 -59 -34 -33 -33 -34 -59 -12 -44 Z'/>
      <path d='M 0 -38 L 9 -22 27 -27 22 -9 38 0 22 9 27 27 9 22 0 38 -9 22 -27 27 -22 9 -38 0 -22 -9 -27 -27 -9 -22 Z' fill='#c9e1d2' stroke-width='2'/>
      </g>
      """
    :shed => """
      <g fill='#ecd5b0' stroke='#8a6238' stroke-width='3' stroke-linejoin='round'>
      <path d='M -56 -22 H 56 V 56 H -56 Z'/>
      <path d='M -68 -22 L -46 -58 H 46 L 68 -22 Z' fill='#c9a67c'/>
      <path d='M -46 56 V -6 H -20 V 56'/><path d='M 22 -4 H 46 V 24 H 22 Z' fill='#e3f1f7'/>
      </g>
      """
    :kennel => """
      <g fill='#f6e3b4' stroke='#9a4a3a' stroke-width='3' stroke-linejoin='round'>
      <path d='M -46 56 V -10 L 0 -50 46 -10 V 56 Z'/>
      <path d='M -62 -8 L 0 -64 62 -8 53 2 0 -46 -53 2 Z' fill='#e08d78'/>
      <path d='M -18 56 V 38 A 18 18 0 0 1 18 38 V 56 Z' fill='#b99a78'/>
      </g>
      """
    :birdbath => """
      <g stroke='#77828a' stroke-width='3'>
      <circle r='54' fill='#e4e4e0'/><circle r='41' fill='#cfe8f5' stroke-width='2'/>
      <path d='M -26 20 q 8 -8 16 0 t 16 0 t 16 0' fill='none' stroke='#7fb2cf'/>
      <path d='M 20 -52 q 10 -20 24 -10 l 20 -8 q -4 30 -26 30 q -14 0 -18 -8 l -9 -2 Z' fill='#c58a5c' stroke='#7a4f2c' stroke-width='2'/>
      </g>
      """
  }
}

fn canopy(leaves: Str, rim: Str) -> Html {
  """
    <path d='M 0 -56 A 22 22 0 0 1 36 -43 A 22 22 0 0 1 55 -10 A 22 22 0 0 1 48 28 A 22 22 0 0 1 19 53 A 22 22 0 0 1 -19 53 A 22 22 0 0 1 -48 28 A 22 22 0 0 1 -55 -10 A 22 22 0 0 1 -36 -43 A 22 22 0 0 1 0 -56 Z' fill='{leaves}' stroke='{rim}' stroke-width='3'/>
    """
}

const oak_leaves: Html = """
  <path d='M -36 -14 q 4 -16 20 -18 M 14 -34 q 16 2 20 18 M 32 20 q -8 16 -24 16 M -20 32 q -12 -4 -16 -16' fill='none' stroke='#5f8443' stroke-width='2'/>
  """

fn crop(fruit: Html) -> List<Html> {
  [(-29, -17), (29, -17), (0, 33)].map(((x, y)) => "<g transform='translate({x} {y})'>{fruit}</g>")
}

// Fruit is large, pale and outlined, so that even a grey copy can't make a dot of it.
const apple: Html = """
  <path d='M 0 -8 Q 14 -15 14 0 Q 12 16 0 12 Q -12 16 -14 0 Q -14 -15 0 -8 Q 0 -15 5 -18 Q 0 -15 0 -8 Z' fill='#ffc2ae' stroke='#b8503f' stroke-width='2' stroke-linejoin='round'/>
  """

const cherries: Html = """
  <path d='M -11 -2 Q -8 -12 3 -18 Q 4 -8 11 -2' fill='none' stroke='#6f9446' stroke-width='2'/>
  <g fill='#ffbcc8' stroke='#b8506c' stroke-width='2'><circle cx='-11' cy='7' r='10'/><circle cx='11' cy='7' r='10'/></g>
  """

// A wire-haired terrier who faces west, about 32 mm long.
pub const terrier: Html = """
  <g fill='#fffdf8' stroke='#2b2620' stroke-width='4' stroke-linejoin='round' stroke-linecap='round'>
  <path d='M -44 30 L -36 96 H -46 Q -54 108 -40 108 H -14 L -8 30 Z M 60 20 L 76 70 72 96 H 62 Q 54 108 68 108 H 96 L 100 20 Z' fill='#e9e1d2'/>
  <path d='M -168 -62 L -118 -80 Q -104 -106 -74 -100 Q -48 -94 -44 -66 Q -38 -34 -10 -30 L 86 -30 Q 104 -56 100 -92 Q 130 -66 118 -16 Q 130 14 124 40 L 142 70 140 108 H 110 Q 98 106 106 96 H 114 L 112 76 Q 84 62 74 34 Q 20 56 -42 52 L -50 108 H -80 Q -92 106 -84 96 H -76 L -80 36 Q -98 8 -96 -26 L -118 -22 -124 -8 -134 -18 -144 -6 -150 -20 -162 -14 -162 -30 Q -172 -44 -168 -62 Z'/>
  <path d='M 0 -30 H 74 Q 76 10 40 14 Q 2 14 0 -30 Z' fill='#4a3c30'/>
  <path d='M -84 -102 Q -62 -122 -48 -100 L -72 -62 Z' fill='#c58a4a'/>
  <path d='M -97 -20 L -40 -52 -31 -40 -96 -6 Z' fill='#c8463c'/>
  <path d='M -160 -36 Q -138 -32 -124 -42 M -118 -84 l 16 -4' fill='none' stroke-width='3'/>
  <g fill='#2b2620'><circle cx='-104' cy='-72' r='4'/><circle cx='-166' cy='-60' r='8'/></g>
  </g>
  """

// About 10 mm long.
pub const bone: Html = """
  <path d='M -26 -8 H 26 A 13 13 0 1 1 44 0 A 13 13 0 1 1 26 8 H -26 A 13 13 0 1 1 -44 0 A 13 13 0 1 1 -26 -8 Z' fill='#fffdf5' stroke='#2b2620' stroke-width='3' stroke-linejoin='round'/>
  """

pub const north_arrow: Html = """
  <g stroke='#2b2620' stroke-width='3' stroke-linejoin='round'>
  <path d='M -44 0 H 44 M 0 0 V 44'/>
  <path d='M 0 -56 L -16 14 0 0 Z' fill='#2b2620'/><path d='M 0 -56 L 16 14 0 0 Z' fill='#fff'/>
  </g>
  <g font-size='28' text-anchor='middle'>
  <text y='-64' font-weight='bold'>N</text><text x='62' y='10'>E</text><text y='74'>S</text><text x='-64' y='10'>W</text>
  </g>
  """
