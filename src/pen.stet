// Plain shapes for SVG. Drawing uses floats, since nothing here decides a puzzle's answer.
import markup
import ./garden
import ./geometry { Circle, Line, Point }

pub const ink = "#2b2620"

pub data Vector { x: F64, y: F64 }

pub fn Vector.of(point: Point) -> Vector { Vector { x: F64(point.x), y: F64(point.y) } }
pub fn Vector.plus(self, other: Vector) -> Vector { Vector { x: @x + other.x, y: @y + other.y } }
pub fn Vector.minus(self, other: Vector) -> Vector { Vector { x: @x - other.x, y: @y - other.y } }
pub fn Vector.times(self, factor: F64) -> Vector { Vector { x: @x * factor, y: @y * factor } }
pub fn Vector.dot(self, other: Vector) -> F64 { @x * other.x + @y * other.y }
pub fn Vector.distance(self, other: Vector) -> F64 { (@x - other.x).hypot(@y - other.y) }

// Returns the step of length 1 that's this far clockwise from east.
pub fn Vector.at_degrees(degrees: F64) -> Vector {
  Vector { x: degrees.to_radians().cos(), y: degrees.to_radians().sin() }
}

pub fn Vector.rounded(self) -> Point {
  Point {
    x: @x.round().to_int() else panic("the point is on the paper"),
    y: @y.round().to_int() else panic("the point is on the paper"),
  }
}

// Returns the step of length 1 that leads toward `other`.
pub fn Vector.heading(self, other: Vector) -> Vector {
  other.minus(self).times(1.0 / @distance(other))
}

pub fn Vector.part_way(self, other: Vector, fraction: F64) -> Vector {
  @plus(other.minus(self).times(fraction))
}

// Returns this step after a quarter turn clockwise on the paper.
pub fn Vector.turned(self) -> Vector { Vector { x: -@y, y: @x } }

// Returns the coordinates as SVG writes them, to a hundredth of a millimetre.
pub fn Vector.pair(self) -> Text { "{@x.round_to(1)} {@y.round_to(1)}" }

pub data Segment { from: Vector, to: Vector }

pub fn Segment.heading(self) -> Vector { @from.heading(@to) }
pub fn Segment.length(self) -> F64 { @from.distance(@to) }

// Returns how far past `from` the foot of the point's perpendicular is.
pub fn Segment.distance_along(self, point: Vector) -> F64 { point.minus(@from).dot(@heading()) }

pub fn Segment.point_at(self, distance: F64) -> Vector { @from.plus(@heading().times(distance)) }

pub fn Segment.end_nearest_to(self, point: Vector) -> Vector {
  if point.distance(@from) <= point.distance(@to) { @from } else { @to }
}

pub fn Segment.end_furthest_from(self, point: Vector) -> Vector {
  if point.distance(@from) <= point.distance(@to) { @to } else { @from }
}

pub fn Segment.extended(self, by: F64) -> Segment {
  step = @heading().times(by)
  Segment { from: @from.minus(step), to: @to.plus(step) }
}

pub fn Segment.shifted(self, step: Vector) -> Segment {
  Segment { from: @from.plus(step), to: @to.plus(step) }
}

pub fn Segment.outline(self) -> Text { "M {@from.pair()} L {@to.pair()}" }

pub fn circle_outline(circle: Circle) -> Text {
  (x, y, radius) = (circle.centre.x, circle.centre.y, circle.radius)
  half = "A {radius} {radius} 0 0 1"
  "M {x - radius} {y} {half} {x + radius} {y} {half} {x - radius} {y} Z"
}

pub const garden_corners: List<Vector> = [
  Vector { x: 0.0, y: 0.0 },
  Vector { x: F64(garden.width), y: 0.0 },
  Vector { x: F64(garden.width), y: F64(garden.height) },
  Vector { x: 0.0, y: F64(garden.height) },
]

// Like Line.offset, for a point that needn't be whole.
pub fn offset(line: Line, point: Vector) -> F64 {
  F64(line.a) * point.x + F64(line.b) * point.y + F64(line.c)
}

// Returns the part of a line that's in the garden, from west to east, or none if it passes by.
pub fn in_garden(line: Line) -> Segment? {
  var ends = List<Vector>()
  for i, from in garden_corners {
    to = garden_corners[(i + 1) % garden_corners.size]
    (before, after) = (offset(line, from), offset(line, to))
    if before == 0.0 { ends.push(from) }
    if before * after < 0.0 { ends.push(from.part_way(to, before / (before - after))) }
  }

  ends.sort_by(end => (end.x, end.y))
  [from, to] = ends else return none
  Segment { from, to }
}

pub fn stroke(outline: Str, colour: Str, width: Int, dashes: Str = "none") -> Html {
  "<path d='{outline}' fill='none' stroke='{colour}' stroke-width='{width}' stroke-dasharray='{dashes}'/>\n"
}

// Returns centred words with a pale rim, which stay legible where a line runs through them.
pub fn label(words: Str, y: Int, size: Int) -> Html {
  """
    <g text-anchor='middle' font-size='{size}'>
    <text y='{y}' fill='#fff' stroke='#fff' stroke-width='8' stroke-linejoin='round' opacity='0.8' aria-hidden='true'>{words}</text>
    <text class='name' y='{y}'>{words}</text>
    </g>
    """
}
