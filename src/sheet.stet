// The printed page, and the student's map. A unit of the SVG is a tenth of a millimetre.
import markup
import ./clues { Clue }
import ./garden { Garden }
import ./geometry { millimetre, yard }
import ./lettering
import ./pen { ink }
import ./pictures
import ./puzzle { Spot }
import ./scenery
import ./search { Level }

// As wide as A4 and as tall as US Letter, so that it fits on either without being scaled.
const page_width = 210 * millimetre
const page_height = 279 * millimetre

pub const left_margin = (page_width - garden.width) / 2
pub const right_margin = left_margin + garden.width
const garden_top = 47 * millimetre
const scale_top = garden_top + garden.height + 17 * millimetre

// The line of the first words below the scale bar.
pub const words_top = scale_top + 17 * millimetre

const scale_yards = 10

// `drawing` is in the garden's coordinates and `words` in the page's. `edition` says which map it
// is.
pub data Page { title: Text, introduction: List<Text>, drawing: Html, words: Html, edition: Text }

pub fn Page.svg(self) -> Text {
  introduction =
    List.filled_by(@introduction.size, i => line(@introduction[i], y: 260 + 48 * i, size: 35))
  content: Html = """
    <title>{@title}</title>
    <rect width='{page_width}' height='{page_height}' fill='#fff'/>
    <text x='{left_margin}' y='190' font-size='76' font-weight='bold'>{@title}</text>
    {introduction}
    <g transform='translate({right_margin - 120} 230) scale(0.9)'>{pictures.terrier}</g>
    <g class='garden' transform='translate({left_margin} {garden_top})'>
    {@drawing}
    </g>
    {scale_bar()}
    <g transform='translate({right_margin - 70} {scale_top + 10})'>{pictures.north_arrow}</g>
    {@words}
    <text x='{right_margin}' y='{page_height - 120}' font-size='28' text-anchor='end'>{@edition}</text>
    """

  // The style stops a browser from shrinking the page to print it. Html can't hold one inside an
  // svg, so this frame is plain text, and has only constants in it.
  """
    <svg xmlns='http://www.w3.org/2000/svg' width='{page_width / millimetre}mm' height='{page_height / millimetre}mm' viewBox='0 0 {page_width} {page_height}' font-family='Georgia, "Liberation Serif", serif' fill='{ink}'>
    <style>@page \{ margin: 0 }</style>
    {content.xml()}
    </svg>

    """
}

// Returns the words in a sheet's corner.
pub fn edition_of(seed: u32, level: Level) -> Text { "Seed {seed}, {level.name}" }

pub fn line(words: Str, y: Int, size: Int) -> Html {
  "<text x='{left_margin}' y='{y}' font-size='{size}'>{words}</text>\n"
}

fn scale_bar() -> Html {
  var parts = List<Html>()
  for i in 0..scale_yards {
    parts.push(
      "<rect x='{i * yard}' width='{yard}' height='16' fill='{if i % 2 == 0 { ink } else { "#fff" }}' stroke='{ink}' stroke-width='2'/>\n"
    )
  }

  for i in 0..=scale_yards {
    parts.push("<text class='mark' x='{i * yard}' y='-12' text-anchor='middle'>{i}</text>\n")
  }

  """
    <g class='scale' transform='translate({left_margin} {scale_top})' font-size='30'>
    {parts}<text x='{scale_yards * yard + 24}' y='17'>yards</text>
    <text y='60' font-size='28' font-style='italic'>At full size, 1 cm stands for 1 yard. If your copy differs, set your compasses by this bar.</text>
    </g>
    """
}

// Returns the student's map. It isn't told which spot is the answer. With no name, it has a blank.
pub fn map(plan: Garden, spots: [Spot], clues: [Clue], edition: Str, name: Str? = none) -> Text {
  crosses = spots.map(spot => scenery.spot(spot, "#8c2f1b"))
  sentences =
    List.filled_by(clues.size, i => clue_line(i, clues[i], y: words_top + 70 * i, colour: ink))
  y = page_height - 300
  name_or_blank: Html = if name is some(given) {
    name_line(given, y + 125)
  } else {
    "<text x='{right_margin}' y='{y + 125}' font-size='40' text-anchor='end'>Name ______________________________</text>"
  }

  Page {
    title: "Where the Bone Is Buried",
    introduction: [
      "{plan.terrier} has dug at every cross in the garden, but only one hides the bone.",
      "Use a ruler and compasses to find the cross that fits all of the clues.",
    ],
    drawing: "{scenery.background(plan)}{scenery.foreground(plan)}{crosses}",
    words: """
      {sentences}
      {line("Measure from the black dot on a tree or other landmark, and at right angles from the black line", y - 10, 32)}
      {line("of anything straight. Leave your construction arcs showing.", y + 32, 32)}
      {line("The bone is at ________", y + 125, 40)}
      {name_or_blank}
      """,
    edition,
  }.svg()
}

// A last letter's tail or accent may overhang its place.
const name_end = right_margin - 2 * millimetre

// In a wide font, the answer's blank ends 60 mm from the left margin.
const name_room = name_end - (left_margin + 70 * millimetre)

// Returns a name that ends by the right margin. A long one is set smaller, and then narrower. The
// browser fits it to `textLength`, so no font or character can take it out of its room.
pub fn name_line(name: Str, y: Int) -> Html {
  words = "Name: {name}"
  width = lettering.width(words)
  size = (100 * name_room / width).clamp(28, 40)
  length = min(width * size / 100, name_room)
  "<text class='student' x='{name_end - length}' y='{y}' font-size='{size}' textLength='{length}' lengthAdjust='spacingAndGlyphs' style='white-space: pre'>{words}</text>"
}

pub fn clue_line(index: Int, clue: Clue, y: Int, colour: Str) -> Html {
  """
    <g transform='translate({left_margin + number_radius} {y - 14})'>{clue_number(index, colour)}</g>
    <text class='clue' x='{left_margin + 70}' y='{y}' font-size='42'>{clue.sentence()}</text>
    """
}

// A clue's number is printed on a circle of its colour, which has a white rim.
pub const number_radius = 24
pub const number_rim = 3

pub fn clue_number(index: Int, colour: Str) -> Html {
  """
    <circle r='{number_radius}' fill='{colour}' stroke='#fff' stroke-width='{number_rim}'/>
    <text y='11' font-size='32' font-family='sans-serif' font-weight='bold' text-anchor='middle' fill='#fff'>{index + 1}</text>
    """
}
