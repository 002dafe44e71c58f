// What a student draws for a clue: its curves, and the ruler and compass work that leads to them.
import ./boundaries { boundaries }
import ./clues { Clue, Direction }
import ./garden
import ./geometry { Circle, Line, millimetre, yard }
import ./pen { Segment, Vector }
import ./scenery { extent }

// The part of a boundary that's worth drawing.
pub type Curve = circle(Circle) | segment(Segment)

pub fn curves(clue: Clue) -> List<Curve> {
  boundaries(clue).filter_map(boundary => match boundary {
    :circle(circle) => some(Curve.circle(circle))
    :line(line, _) =>
      pen.in_garden(line).map(segment => Curve.segment(bounding_part(clue, segment)))
  })
}

// A quarter turn is bounded by just half of each diagonal through its landmark.
fn bounding_part(clue: Clue, segment: Segment) -> Segment {
  :toward(direction, landmark) = clue else return segment
  end = if segment.heading().dot(step(direction)) > 0.0 { segment.to } else { segment.from }
  Segment { from: Vector.of(landmark.at), to: end }
}

pub fn Curve.outline(self) -> Text {
  match self {
    :circle(circle) => pen.circle_outline(circle)
    :segment(segment) => segment.outline()
  }
}

// Returns points that are spread along the curve, more than `inset` from the garden's edges.
pub fn Curve.samples(self, inset: F64 = 30.0) -> List<Vector> {
  count = 90
  points = List.filled_by(count, i => {
    fraction = F64(i) / F64(count)
    match self {
      :circle(circle) =>
        Vector.of(circle.centre).plus(Vector.at_degrees(360.0 * fraction).times(F64(circle.radius)))
      :segment(segment) => segment.from.part_way(segment.to, fraction)
    }
  })

  points.filter(
    point => inset < point.x < F64(garden.width) - inset
      and inset < point.y < F64(garden.height) - inset
  )
}

pub fn method(clue: Clue) -> Text {
  match clue {
    :around(_, yards, _) => "Circle of radius {yards} cm."
    :beside(_, yards, straight) => if straight.kind.is_edge {
      "Parallel line, {yards} cm away."
    } else {
      "Parallel lines, {yards} cm each side."
    }
    :nearer(..) => "Perpendicular bisector."
    :nearer_straight(..) => if curves(clue).size == 1 {
      "Angle bisector."
    } else {
      "Angle bisectors."
    }
    :further(..) => "Perpendicular to the garden's edge."
    :toward(..) => "Two right angles, bisected."
  }
}

// A short stroke of the compasses, with its point at `centre`.
pub data Arc { centre: Vector, through: Vector }

pub fn Arc.outline(self) -> Text {
  radius = @centre.distance(@through)
  out = @through.minus(@centre)
  half_angle = 0.15 + 15.0 / radius
  (middle, sideways) =
    (@centre.plus(out.times(half_angle.cos())), out.turned().times(half_angle.sin()))
  "M {middle.minus(sideways).pair()} A {radius.round_to(1)} {radius.round_to(1)} 0 0 1 {middle.plus(sideways).pair()}"
}

pub type Mark = arc(Arc) | guide(Segment)

// How far the compasses open where the construction leaves that free.
const opening = 2.0 * F64(yard)

pub fn marks(clue: Clue) -> List<Mark> {
  match clue {
    :around(..) => []
    :beside(_, _, straight) =>
      ruled_lines(clue).flat_map(parallel => parallel_marks(extent(straight), parallel))
    :nearer(near, far) =>
      bisector_marks(Segment { from: Vector.of(near.at), to: Vector.of(far.at) })
    :nearer_straight(near, far) => {
      corner = Vector.of(near.line().crossing(far.line()) else panic("a puzzle's straights meet"))
      ruled_lines(clue).flat_map(bisector => {
        way = corner.heading(bisector.end_furthest_from(corner))
        corner_marks(corner, along(extent(near), way), along(extent(far), way))
      })
    }
    :further(direction, landmark) => {
      line = pen.in_garden(Line.facing(landmark.at, direction.dx, direction.dy))
        else panic("a landmark is in the garden")
      at = Vector.of(landmark.at)
      perpendicular_marks(at, foot: line.end_nearest_to(at))
    }
    :toward(direction, landmark) => quarter_turn_marks(Vector.of(landmark.at), step(direction))
  }
}

fn ruled_lines(clue: Clue) -> List<Segment> {
  curves(clue).map(curve => {
    :segment(line) = curve else panic("the clue isn't a distance from a landmark")
    line
  })
}

fn step(direction: Direction) -> Vector { Vector { x: F64(direction.dx), y: F64(direction.dy) } }

// Returns whichever of the segment's two headings is closer to `way`.
fn along(segment: Segment, way: Vector) -> Vector {
  segment.heading().times(if segment.heading().dot(way) > 0.0 { 1.0 } else { -1.0 })
}

fn arc(centre: Vector, through: Vector) -> Mark { :arc(Arc { centre, through }) }

// A parallel touches two arcs whose centres are on the straight. The garden cuts the two lines off
// at different places, so the arcs go in the stretch where they run side by side.
fn parallel_marks(straight: Segment, parallel: Segment) -> List<Mark> {
  (one, other) = (straight.distance_along(parallel.from), straight.distance_along(parallel.to))
  start = max(min(one, other), 0.0)
  end = min(max(one, other), straight.length())

  // They stay a centimetre apart, even if the parallel only clips a corner.
  spread = max((end - start) / 4.0, F64(5 * millimetre))
  var found = List<Mark>()
  for side in [-spread, spread] {
    centre = straight.point_at((start + end) / 2.0 + side)
    through = parallel.point_at(parallel.distance_along(centre))
    found.extend([arc(centre, through), :guide(Segment { from: centre, to: through })])
  }

  found
}

// Equal arcs from the two ends cross on each side.
fn bisector_marks(between: Segment) -> List<Mark> {
  var found: List<Mark> = [:guide(between)]
  for side in [-opening, opening] {
    crossing = between.from.part_way(between.to, 0.5).plus(between.heading().turned().times(side))
    found.extend([arc(between.from, crossing), arc(between.to, crossing)])
  }

  found
}

// An edge may end before the compasses reach it. It's then extended by a guide, and they open only
// half as far, to keep off the rest of the sheet.
fn corner_marks(corner: Vector, first_arm: Vector, second_arm: Vector) -> List<Mark> {
  short_arms = [first_arm, second_arm].filter(
    arm => not garden.contains(corner.plus(arm.times(opening)).rounded())
  )
  radius = if short_arms.is_empty() { opening } else { opening / 2.0 }
  short_arms.map(arm => arm_guide(corner, arm, radius))
    + angle_marks(corner, first_arm, second_arm, radius)
}

// It runs a little past the arc that cuts it.
fn arm_guide(corner: Vector, arm: Vector, radius: F64) -> Mark {
  :guide(Segment { from: corner, to: corner.plus(arm.times(1.15 * radius)) })
}

// An arc from the corner cuts both arms, and equal arcs from those cuts cross on the bisector.
fn angle_marks(corner: Vector, first_arm: Vector, second_arm: Vector, radius: F64) -> List<Mark> {
  first = corner.plus(first_arm.times(radius))
  second = corner.plus(second_arm.times(radius))
  crossing = first.plus(second).minus(corner)
  [arc(corner, first), arc(corner, second), arc(first, crossing), arc(second, crossing)]
}

// An arc from the point cuts the edge twice, and equal arcs from those cuts cross on the line.
fn perpendicular_marks(point: Vector, foot: Vector) -> List<Mark> {
  inward = foot.heading(point)

  // The layout keeps landmarks further than this from every edge, so both cuts are on the edge.
  spread = inward.turned().times(1.3 * F64(yard))
  (first, second) = (foot.plus(spread), foot.minus(spread))
  crossing = if foot.distance(point) > 2.0 * opening {
    foot.plus(inward.times(opening))
  } else {
    point.plus(inward.times(opening))
  }

  [arc(point, first), arc(point, second), arc(first, crossing), arc(second, crossing)]
}

fn quarter_turn_marks(point: Vector, ahead: Vector) -> List<Mark> {
  var found = List<Mark>()
  for arm in [ahead, ahead.turned(), ahead.turned().times(-1.0)] {
    found.push(arm_guide(point, arm, opening))
    if arm != ahead { found.append(angle_marks(point, ahead, arm, opening)) }
  }

  found
}
