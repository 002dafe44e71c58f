fn at(x: Coordinate, y: Coordinate) -> Point { Point { x, y } }

expect at(1, 2).squared_distance(at(4, 6)) == 25
expect at(1, 2).is_within(5, at(4, 6)) and not at(1, 2).is_within(4, at(4, 6))

test "a bisector separates the points by which end they're nearer" (a: Point, b: Point, p: Point) {
  expect Line.between(a, b).offset(p) == p.squared_distance(b) - p.squared_distance(a)
}

test "a point at exactly the margin isn't clear of a slanting line, on either side" {
  line = Line.facing(at(100, 100), 3, 4)
  expect not line.is_clear_of(at(118, 124), 30) and line.is_clear_of(at(118, 125), 30)
  expect not line.is_clear_of(at(82, 76), 30) and line.is_clear_of(at(82, 75), 30)
}

test "a point is clear of a circle when it's well inside or well outside" {
  circle = Circle { centre: at(0, 0), radius: 300 }
  expect circle.is_clear_of(at(269, 0), 30) and not circle.is_clear_of(at(270, 0), 30)
  expect circle.is_clear_of(at(0, 331), 30) and not circle.is_clear_of(at(0, 330), 30)
  expect not Circle { centre: at(0, 0), radius: 10 }.is_clear_of(at(0, 0), 30)
}

test "lines cross unless they're parallel, or nearly so" {
  line = Line.facing(at(200, 300), 3, 4)
  expect line.crossing(Line.facing(at(200, 0), 1, 0)) == at(200, 300)
  expect line.crossing(Line.facing(at(0, 0), 6, 8)) is none
  expect line.crossing(Line.facing(at(0, 0), 300, 401)) is none
}
