// Draws a garden and its spots, in the garden's own coordinates. What a student measures from is
// always in black ink, on top of its picture.
import markup
import ./garden { Garden, Landmark, Straight }
import ./pen { Segment, Vector, ink, label, stroke }
import ./pictures
import ./puzzle { Spot }

// The lawn and the pictures, which the key shades over.
pub fn background(plan: Garden) -> Html {
  // The edges go last, so that they cover the ends of the path.
  surfaces = plan.straights.sorted_by(straight => (straight.kind.is_edge, straight.kind != :path))
  landmarks =
    plan.landmarks.map(landmark => placed(Vector.of(landmark.at), pictures.landmark(landmark.kind)))
  """
    <rect width='{garden.width}' height='{garden.height}' fill='#f7faef'/>
    {surfaces.map(surface)}{landmarks}
    """
}

// The lines and dots to measure from, with their names.
pub fn foreground(plan: Garden) -> Html {
  "{plan.straights.map(named_line)}{plan.landmarks.map(named_dot)}"
}

// A cross reaches this far east, west, north and south of its spot.
const cross_arm = 11
const cross_stroke = 4
const cross_outline: Text = "M -{cross_arm} -{cross_arm} L {cross_arm} {cross_arm} M -{cross_arm} {cross_arm} L {cross_arm} -{cross_arm}"

// The middle of a spot's letter is this far east and north of its cross.
const letter_east = 30
const letter_north = 20

const dot_radius = 7
const dot_rim = 2

// The middle of a landmark's name is this far south of its dot, clear of its picture.
const name_south = 90

// A letter or a name stands on a line that's this far below its middle.
const letter_baseline = 12
const name_baseline = 10

pub fn spot(marked: Spot, colour: Str) -> Html {
  letter = label("{marked.letter}", y: letter_baseline - letter_north, size: 36)
  """
    <g class='spot' transform='translate({marked.at.x} {marked.at.y})' fill='{colour}'>
    <path d='{cross_outline}' stroke='{colour}' stroke-width='{cross_stroke}'/>
    <g transform='translate({letter_east} 0)' font-weight='bold'>{letter}</g>
    </g>
    """
}

// How far a mark reaches from its spot or landmark.
pub data Bounds { left: Int, right: Int, top: Int, bottom: Int }

fn Bounds.square(reach: Int) -> Bounds {
  Bounds { left: -reach, right: reach, top: -reach, bottom: reach }
}

// A cross has 1 to spare.
pub const cross_bounds = Bounds.square(cross_arm + cross_stroke / 2 + 1)
pub const dot_bounds = Bounds.square(dot_radius + dot_rim / 2)

// Around the letter's middle, this has room for an M, and for the tail of a Q, in a wide font.
pub const letter_bounds = Bounds {
  left: letter_east - 20,
  right: letter_east + 20,
  top: -letter_north - 16,
  bottom: -letter_north + 20,
}

pub fn letter_middle(marked: Spot) -> Vector {
  Vector.of(marked.at).plus(Vector { x: F64(letter_east), y: -F64(letter_north) })
}

pub fn placed(at: Vector, picture: Html) -> Html {
  "<g transform='translate({at.pair()})'>{picture}</g>\n"
}

pub fn extent(straight: Straight) -> Segment {
  pen.in_garden(straight.line()) else panic("every straight runs across the garden")
}

fn surface(straight: Straight) -> Html {
  width = 2 * straight.kind.spread
  match straight.kind {
    :path => {
      outline = extent(straight).extended(24.0).outline()
      "{stroke(outline, "#c9b384", width)}{stroke(outline, "#efe2c4", width - 6)}"
    }
    :picket_fence => stroke(extent(straight).outline(), "#b08c5e", width, dashes: "8 26")
    :house => band(straight, "#cdd2da", "#aab1bd", dashes: "3 22")
    :wall => band(straight, "#e8b7a0", "#fbf1ea", dashes: "4 62")
    :hedge => band(straight, "#b3cf97", "#9cbe7e", dashes: "22 14 10 18")
    :tall_fence => band(straight, "#e3c9a0", "#b8966a", dashes: "3 33")
  }
}

const band_width = 44

// An edge is drawn wholly outside the garden, so its black line is its inner face.
fn band(edge: Straight, colour: Str, pattern: Str, dashes: Str) -> Html {
  width = F64(band_width)
  outline = extent(edge).extended(width).shifted(outward(edge).times(width / 2.0)).outline()
  "{stroke(outline, colour, band_width)}{stroke(outline, pattern, band_width, dashes)}"
}

fn outward(edge: Straight) -> Vector { Vector { x: F64(edge.normal.a), y: F64(edge.normal.b) } }

fn named_line(straight: Straight) -> Html {
  line = extent(straight)
  heading = line.heading()
  degrees = heading.y.atan2(heading.x).to_degrees().round_to(1)
  """
    <g class='straight'>
    {stroke(line.outline(), ink, 3)}
    <g transform='translate({straight_name_middle(straight).pair()}) rotate({degrees})' font-style='italic'>{label(straight.kind.label, y: name_baseline, size: 34)}</g>
    </g>
    """
}

// Inside the garden, a straight's name is along its longer arm from where the path crosses the
// fence.
pub fn straight_name_middle(straight: Straight) -> Vector {
  through = Vector.of(straight.through)
  if straight.kind.is_edge { return through.plus(outward(straight).times(74.0)) }

  line = extent(straight)
  end = line.end_furthest_from(through)
  through.part_way(end, 0.6).minus(line.heading().turned().times(36.0))
}

pub fn landmark_name_middle(landmark: Landmark) -> Vector {
  Vector.of(landmark.at).plus(Vector { x: 0.0, y: F64(name_south) })
}

fn named_dot(landmark: Landmark) -> Html {
  """
    <g class='landmark' transform='translate({landmark.at.x} {landmark.at.y})' font-style='italic'>
    <circle r='{dot_radius}' fill='{ink}' stroke='#fff' stroke-width='{dot_rim}'/>
    {label(landmark.kind.label, y: name_south + name_baseline, size: 34)}
    </g>
    """
}
