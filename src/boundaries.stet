// The lines and circles that a student draws for a clue, and how far a spot has to keep from them.
part proofs/boundaries

import ./clues { Clue }
import ./garden { Straight }
import ./geometry { Circle, Line, Point, millimetre, yard }

// How far from its true place a pencil line may be.
pub const pencil_error = 3 * millimetre

// A line that's ruled 2° askew strays by less than one part in this many.
const drift = 28

// A line with a pivot is ruled outward from that point, so its error grows with the distance.
pub type Boundary = circle(Circle) | line(line: Line, pivot: Point?)

pub fn boundaries(clue: Clue) -> List<Boundary> {
  match clue {
    :around(_, yards, landmark) => [:circle(Circle { centre: landmark.at, radius: yards * yard })]
    :beside(_, yards, straight) => {
      line = straight.line()
      shift = yards * yard * straight.normal.length
      [
        :line(Line { ..line, c: line.c - shift }, none),
        :line(Line { ..line, c: line.c + shift }, none),
      ]
    }
    :nearer(near, far) => [:line(Line.between(near.at, far.at), near.at.halfway_to(far.at))]
    :nearer_straight(near, far) => {
      corner = near.line().crossing(far.line())
      [:line(angle_bisector(near, far, 1), corner), :line(angle_bisector(near, far, -1), corner)]
    }
    :further(way, landmark) => [:line(Line.facing(landmark.at, way.dx, way.dy), landmark.at)]
    :toward(_, landmark) => [
      :line(Line.facing(landmark.at, 1, 1), landmark.at),
      :line(Line.facing(landmark.at, 1, -1), landmark.at),
    ]
  }
}

// Two straights have two bisectors, and `sign` chooses one.
fn angle_bisector(first: Straight, second: Straight, sign: Int) -> Line {
  (one, other) = (first.line(), second.line())
  (one_weight, other_weight) = (second.normal.length, sign * first.normal.length)
  Line {
    a: one.a * one_weight + other.a * other_weight,
    b: one.b * one_weight + other.b * other_weight,
    c: one.c * one_weight + other.c * other_weight,
  }
}

pub fn Boundary.is_clear_of(self, point: Point) -> Bool {
  match self {
    :circle(circle) => circle.is_clear_of(point, pencil_error)
    :line(line, none) => line.is_clear_of(point, pencil_error)
    :line(line, some(pivot)) =>
      line.is_clear_of(point, pencil_error + point.squared_distance(pivot).isqrt() / drift + 1)
  }
}

// The clue says the same of every point within 3 mm of this one. It's worded without `boundaries`,
// so it also shows that they leave out no edge of a clue.
pub spec fn survives_a_slip(clue: Clue, point: Point) -> Bool {
  every slipped: Point {
    if slipped.squared_distance(point) <= 30 * 30 { clue.fits(slipped) == clue.fits(point) }
  }
}

// The same holds with 2° on top, for a line that's ruled outward from one point. Turning the line
// about that pivot is the same as moving the spot the other way.
pub spec fn survives_a_skew(clue: Clue, point: Point) -> Bool {
  every slipped: Point {
    if slipped.squared_distance(point) <= worst_error(clue, point) * worst_error(clue, point) {
      clue.fits(slipped) == clue.fits(point)
    }
  }
}

// A turn of 2° moves a point by 3.49% of its distance from the pivot. Each step here rounds up.
spec fn worst_error(clue: Clue, point: Point) -> Int {
  pivot = ruled_from(clue) else return 30
  distance = point.squared_distance(pivot).isqrt() + 1
  30 + (distance * 35).ceil_div(1000)
}

spec fn ruled_from(clue: Clue) -> Point? {
  match clue {
    :around(..) | :beside(..) => none
    :nearer(near, far) => near.at.halfway_to(far.at)
    :nearer_straight(near, far) => near.line().crossing(far.line())
    :further(_, landmark) | :toward(_, landmark) => landmark.at
  }
}

// A clue that gives yards from a straight says the same of the point, whether they're measured from
// the black line, from either side of its picture, or from anywhere between.
pub spec fn is_alike_from_the_side(clue: Clue, point: Point) -> Bool {
  :beside(reach, yards, straight) = clue else return true
  (spread, scale) = (straight.kind.spread, straight.normal.length)
  every start in -spread..=spread {
    is_within = (straight.line().offset(point) - start * scale).abs() <= yards * yard * scale
    clue.fits(point) == (is_within == (reach is :within))
  }
}

// Returns whether every reasonably careful student will agree about the clue at this point.
pub fn is_clear_cut(clue: Clue, point: Point) -> Bool {
  claim if result { survives_a_slip(clue, point) } by { clearance_is_enough(clue, point) }
  claim if result { survives_a_skew(clue, point) }
  claim if result { is_alike_from_the_side(clue, point) } by {
    sides_are_within_the_margin(clue, point)
  }

  boundaries(clue).all(boundary => boundary.is_clear_of(point)) and not needs_extension(clue, point)
}

// Returns whether the point is only close to a straight by way of its extension past the garden. A
// student might fairly measure to the straight's end instead, and get the other answer.
fn needs_extension(clue: Clue, point: Point) -> Bool {
  match clue {
    :beside(reach, _, straight) =>
      clue.fits(point) == (reach is :within) and not garden.contains(straight.foot(point))
    :nearer_straight(near, far) => {
      nearest = if clue.fits(point) { near } else { far }
      not garden.contains(nearest.foot(point))
    }
    :around(..) | :nearer(..) | :further(..) | :toward(..) => false
  }
}
