// Why a spot that's clear of a clue's boundaries can be moved by a pencil error.
part of boundaries

proof fn clearance_is_enough(clue: Clue, point: Point) {
  require boundaries(clue).all(boundary => boundary.is_clear_of(point))
  claim survives_a_slip(clue, point), survives_a_skew(clue, point)

  error = worst_error(clue, point)
  prove every slipped: Point {
    if slipped.squared_distance(point) <= error * error { clue.fits(slipped) == clue.fits(point) }
  } by {
    one_slip(clue, point, slipped, error)
  }
}

proof fn one_slip(clue: Clue, point: Point, slipped: Point, error: Int) {
  require boundaries(clue).all(boundary => boundary.is_clear_of(point))
  require 0 <= error <= worst_error(clue, point), slipped.squared_distance(point) <= error * error
  claim clue.fits(slipped) == clue.fits(point)

  edges = boundaries(clue)
  (first, last) = (edges[0], edges[edges.size - 1])
  stays_on_its_side(first, point, slipped, error)
  stays_on_its_side(last, point, slipped, error)
  decided_by_sides(clue, point)
  decided_by_sides(clue, slipped)
}

proof fn sides_are_within_the_margin(clue: Clue, point: Point) {
  require boundaries(clue).all(boundary => boundary.is_clear_of(point))
  claim is_alike_from_the_side(clue, point)

  if clue is :beside(_, _, straight) {
    beyond_the_margin(boundaries(clue)[0], straight.normal.length, point)
    beyond_the_margin(boundaries(clue)[1], straight.normal.length, point)

    // The margin covers a side only because no picture spreads further than a pencil error.
    prove straight.kind.spread <= pencil_error
  }
}

// Takes the square root of Line.is_clear_of.
proof fn beyond_the_margin(parallel: Boundary, length: Int, point: Point) {
  require parallel is :line(line, none) and line.a * line.a + line.b * line.b == length * length
  require length > 0, parallel.is_clear_of(point)
  claim side(parallel, point).abs() > pencil_error * length
}

// How far Boundary.is_clear_of keeps this point away.
spec fn margin(boundary: Boundary, point: Point) -> Int {
  :line(_, some(pivot)) = boundary else return pencil_error
  pencil_error + point.squared_distance(pivot).isqrt() / drift + 1
}

// Away from its boundaries, a clue depends only on which side of each a point is.
proof fn decided_by_sides(clue: Clue, point: Point) {
  require side(boundaries(clue)[0], point) != 0
  require side(boundaries(clue)[boundaries(clue).size - 1], point) != 0
  claim clue.fits(point) == verdict(
    clue,
    side(boundaries(clue)[0], point) > 0,
    side(boundaries(clue)[boundaries(clue).size - 1], point) > 0,
  )
}

// `first` and `last` say whether a point is on the positive side of those boundaries.
spec fn verdict(clue: Clue, first: Bool, last: Bool) -> Bool {
  match clue {
    :around(reach, _, _) => first == (reach is :beyond)
    :beside(reach, _, _) => (last and not first) == (reach is :within)
    :nearer(..) | :further(..) => first
    :nearer_straight(..) => first != last
    :toward(:north, _) => not first and last
    :toward(:east, _) => first and last
    :toward(:south, _) => first and not last
    :toward(:west, _) => not first and not last
  }
}

// Positive on one side of a boundary, and negative on the other.
spec fn side(boundary: Boundary, point: Point) -> Int {
  match boundary {
    :circle(circle) => point.squared_distance(circle.centre) - circle.radius * circle.radius
    :line(line, _) => line.a * point.x + line.b * point.y + line.c
  }
}

spec fn same_sign(a: Int, b: Int) -> Bool { (a > 0 and b > 0) or (a < 0 and b < 0) }

proof fn stays_on_its_side(boundary: Boundary, point: Point, slipped: Point, error: Int) {
  require boundary.is_clear_of(point), 0 <= error <= margin(boundary, point)
  require slipped.squared_distance(point) <= error * error
  require if boundary is :circle(circle) { circle.radius >= 0 }
  claim same_sign(side(boundary, point), side(boundary, slipped))

  (dx, dy) = (slipped.x - point.x, slipped.y - point.y)
  room = margin(boundary, point)
  match boundary {
    :circle(circle) => {
      (x, y) = (point.x - circle.centre.x, point.y - circle.centre.y)
      if x * x + y * y > (circle.radius + 30) * (circle.radius + 30) {
        if side(boundary, slipped) <= 0 { triangle(x + dx, y + dy, circle.radius, -dx, -dy, 30) }
      } else {
        short_side(x, y, circle.radius - 30, dx, dy, 30)
      }
    }
    :line(line, _) => keeps_sign(line.a, line.b, side(boundary, point), dx, dy, room)
  }
}

proof fn keeps_sign(a: Int, b: Int, offset: Int, dx: Int, dy: Int, room: Int) {
  require offset * offset > room * room * (a * a + b * b), dx * dx + dy * dy <= room * room
  claim same_sign(offset, offset + a * dx + b * dy)

  cauchy_schwarz(a, b, dx, dy)
  mul_monotonic(dx * dx + dy * dy, room * room, a * a + b * b)
}

// The triangle inequality, for steps no longer than r and s.
proof fn triangle(x: Int, y: Int, r: Int, dx: Int, dy: Int, s: Int) {
  require r >= 0, s >= 0, x * x + y * y <= r * r, dx * dx + dy * dy <= s * s
  claim x * dx + y * dy <= r * s
  claim (x + dx) * (x + dx) + (y + dy) * (y + dy) <= (r + s) * (r + s)

  cauchy_schwarz(x, y, dx, dy)
  product_grows(x * x + y * y, dx * dx + dy * dy, r * r, s * s)
  if x * dx + y * dy > r * s {
    product_grows(r * s + 1, r * s + 1, x * dx + y * dy, x * dx + y * dy)
  }
}

proof fn short_side(x: Int, y: Int, r: Int, dx: Int, dy: Int, s: Int) {
  require r >= 0, s >= 0, x * x + y * y < r * r, dx * dx + dy * dy <= s * s
  claim (x + dx) * (x + dx) + (y + dy) * (y + dy) < (r + s) * (r + s)

  triangle(x, y, r, dx, dy, s)
}

proof fn cauchy_schwarz(a: Int, b: Int, x: Int, y: Int) {
  claim (a * x + b * y) * (a * x + b * y) <= (a * a + b * b) * (x * x + y * y)
}
