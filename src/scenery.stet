// Draws a garden and its spots, in the garden's own coordinates. What a student measures from is
// always in black ink, on top of its picture.
import markup
import ./garden { Garden, Landmark, Straight }
import ./pen { Segment, Vector, ink, label, stroke }
import ./pictures
import ./puzzle { Spot }

// The lawn and the pictures, which the key shades over.
pub fn background(plan: Garden) -> Html {
  // The edges go last, so that they cover the ends of the path.
  surfaces = plan.straights.sorted_by(straight => (straight.kind.is_edge, straight.kind != :path))
  landmarks =
    plan.landmarks.map(landmark => placed(Vector.of(landmark.at), pictures.landmark(landmark.kind)))
  """
    <rect width='{garden.width}' height='{garden.height}' fill='#f7faef'/>
    {surfaces.map(surface)}{landmarks}
    """
}

// The lines and dots to measure from, with their names.
pub fn foreground(plan: Garden) -> Html {
  "{plan.straights.map(named_line)}{plan.landmarks.map(named_dot)}"
}

pub fn spot(marked: Spot, colour: Str) -> Html {
  """
    <g class='spot' transform='translate({marked.at.x} {marked.at.y})' fill='{colour}'>
    <path d='M -11 -11 L 11 11 M -11 11 L 11 -11' stroke='{colour}' stroke-width='4'/>
    <g transform='translate(30 0)' font-weight='bold'>{label("{marked.letter}", y: -8, size: 36)}</g>
    </g>
    """
}

// How far a mark reaches from its spot or landmark.
pub data Bounds { left: Int, right: Int, top: Int, bottom: Int }

pub const cross_bounds = Bounds { left: -14, right: 14, top: -14, bottom: 14 }
pub const dot_bounds = Bounds { left: -8, right: 8, top: -8, bottom: 8 }

// This has room for an M, and the tail of a Q, in a wide font.
pub const letter_bounds = Bounds { left: 10, right: 50, top: -36, bottom: 0 }

// Returns points that between them cover the pictures, their dots, the names and the spots.
pub fn busy_places(plan: Garden, spots: [Spot]) -> List<Vector> {
  var places = spots.map(marked => Vector.of(marked.at).plus(Vector { x: 15.0, y: -10.0 }))
  places.append(plan.landmarks.map(landmark => Vector.of(landmark.at)))
  places.append(plan.straights.map(straight => Vector.of(straight.through)))
  for shift in [-50.0, 50.0] {
    for landmark in plan.landmarks {
      for down in [0.0, 90.0] {
        places.push(Vector.of(landmark.at).plus(Vector { x: shift, y: down }))
      }
    }

    for straight in plan.straights {
      places.push(name_place(straight).plus(extent(straight).heading().times(shift)))
    }
  }

  places
}

pub fn placed(at: Vector, picture: Html) -> Html {
  "<g transform='translate({at.pair()})'>{picture}</g>\n"
}

pub fn extent(straight: Straight) -> Segment {
  pen.in_garden(straight.line()) else panic("every straight runs across the garden")
}

fn surface(straight: Straight) -> Html {
  width = 2 * straight.kind.spread
  match straight.kind {
    :path => {
      outline = extent(straight).extended(24.0).outline()
      "{stroke(outline, "#c9b384", width)}{stroke(outline, "#efe2c4", width - 6)}"
    }
    :picket_fence => stroke(extent(straight).outline(), "#b08c5e", width, dashes: "8 26")
    :house => band(straight, "#cdd2da", "#aab1bd", dashes: "3 22")
    :wall => band(straight, "#e8b7a0", "#fbf1ea", dashes: "4 62")
    :hedge => band(straight, "#b3cf97", "#9cbe7e", dashes: "22 14 10 18")
    :tall_fence => band(straight, "#e3c9a0", "#b8966a", dashes: "3 33")
  }
}

const band_width = 44

// An edge is drawn wholly outside the garden, so its black line is its inner face.
fn band(edge: Straight, colour: Str, pattern: Str, dashes: Str) -> Html {
  width = F64(band_width)
  outline = extent(edge).extended(width).shifted(outward(edge).times(width / 2.0)).outline()
  "{stroke(outline, colour, band_width)}{stroke(outline, pattern, band_width, dashes)}"
}

fn outward(edge: Straight) -> Vector { Vector { x: F64(edge.normal.a), y: F64(edge.normal.b) } }

fn named_line(straight: Straight) -> Html {
  line = extent(straight)
  heading = line.heading()
  degrees = heading.y.atan2(heading.x).to_degrees().round_to(1)
  """
    <g class='straight'>
    {stroke(line.outline(), ink, 3)}
    <g transform='translate({name_place(straight).pair()}) rotate({degrees})' font-style='italic'>{label(straight.kind.label, y: 10, size: 34)}</g>
    </g>
    """
}

// Returns the middle of a straight's name. Inside the garden, that's along its longer arm from
// where the path crosses the fence.
fn name_place(straight: Straight) -> Vector {
  through = Vector.of(straight.through)
  if straight.kind.is_edge { return through.plus(outward(straight).times(74.0)) }

  line = extent(straight)
  end = line.end_furthest_from(through)
  through.part_way(end, 0.6).minus(line.heading().turned().times(36.0))
}

fn named_dot(landmark: Landmark) -> Html {
  """
    <g class='landmark' transform='translate({landmark.at.x} {landmark.at.y})' font-style='italic'>
    <circle r='7' fill='{ink}' stroke='#fff' stroke-width='2'/>
    {label(landmark.kind.label, y: 100, size: 34)}
    </g>
    """
}
