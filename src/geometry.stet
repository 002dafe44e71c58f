// Exact geometry on the paper. Lengths are whole tenths of a millimetre, x runs east and y runs
// south. Distances are compared by their squares, so rounding never decides which side a point is.
part proofs/geometry

pub const millimetre = 10

// The scale of every map: a yard of garden is a centimetre of paper.
pub const yard = 10 * millimetre

// A metre each way is far more than a sheet of paper, and keeps every square within an Int.
pub type Coordinate = Int where -10_000 <= it <= 10_000

pub data Point { x: Coordinate, y: Coordinate }

pub fn Point.squared_distance(self, other: Point) -> Int {
  (@x - other.x) * (@x - other.x) + (@y - other.y) * (@y - other.y)
}

pub fn Point.is_within(self, distance: Int, other: Point) -> Bool {
  @squared_distance(other) <= distance * distance
}

pub fn Point.halfway_to(self, other: Point) -> Point {
  claim (2 * result.x - @x - other.x).abs() <= 1, (2 * result.y - @y - other.y).abs() <= 1

  Point { x: (@x + other.x) / 2, y: (@y + other.y) / 2 }
}

// The points where a·x + b·y + c is 0.
pub data Line { a: Int, b: Int, c: Int }

// Returns the line through `point` that's at right angles to the step (a, b).
pub fn Line.facing(point: Point, a: Int, b: Int) -> Line {
  Line { a, b, c: -(a * point.x + b * point.y) }
}

// Returns the perpendicular bisector, whose offsets are positive on the side of `near`.
pub fn Line.between(near: Point, far: Point) -> Line {
  Line {
    a: 2 * (near.x - far.x),
    b: 2 * (near.y - far.y),
    c: far.x * far.x + far.y * far.y - near.x * near.x - near.y * near.y,
  }
}

// Returns the point's signed distance from the line, times the length of (a, b).
pub fn Line.offset(self, point: Point) -> Int { @a * point.x + @b * point.y + @c }

pub fn Line.is_clear_of(self, point: Point, margin: Int) -> Bool {
  @offset(point) * @offset(point) > margin * margin * (@a * @a + @b * @b)
}

// Returns where two lines cross, to within a unit, or none if that's nowhere near the paper.
pub fn Line.crossing(self, other: Line) -> Point? {
  claim if result is some(point) { passes_by(self, point) and passes_by(other, point) }

  determinant = @a * other.b - other.a * @b
  if determinant == 0 { return none }
  x = try Coordinate.of((@b * other.c - other.b * @c) / determinant)
  y = try Coordinate.of((other.a * @c - @a * other.c) / determinant)
  proof rounding_stays_close(self, other, self, x, y)
  proof rounding_stays_close(self, other, other, x, y)
  Point { x, y }
}

// The line comes within a unit of the point, each way.
spec fn passes_by(line: Line, point: Point) -> Bool {
  (line.a * point.x + line.b * point.y + line.c).abs() <= line.a.abs() + line.b.abs()
}

pub data Circle { centre: Point, radius: Int }

pub fn Circle.is_clear_of(self, point: Point, margin: Int) -> Bool {
  squared = point.squared_distance(@centre)
  inner = @radius - margin
  outer = @radius + margin
  squared > outer * outer or (inner > 0 and squared < inner * inner)
}
