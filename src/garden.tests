test "the foot of a perpendicular may lie outside the garden" {
  normal = Normal { a: 4, b: 3, length: 5 }
  path = Straight { kind: :path, through: Point { x: 600, y: 0 }, normal }
  expect path.foot(Point { x: 700, y: 700 }) == Point { x: 300, y: 400 }
  expect path.foot(Point { x: 1300, y: 25 }) == Point { x: 840, y: -320 }
  expect contains(Point { x: 300, y: 400 }) and not contains(Point { x: 840, y: -320 })
}
