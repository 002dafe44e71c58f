fn clipped(a: Int, b: Int, c: Int) -> Text? {
  in_garden(Line { a, b, c }).map(part => part.outline())
}

test "a line is cut off at the garden's edges" {
  expect clipped(4, 3, -3600) == "M 0 1200 L 900 0"
  expect clipped(1, 0, -250) == "M 250 0 L 250 1300"
}

test "a line may run along an edge, or start from a corner" {
  expect clipped(0, -1, 0) == "M 0 0 L 1700 0"
  expect clipped(1, -1, 0) == "M 0 0 L 1300 1300"
}

test "nothing is left of a line that misses the garden or only touches a corner" {
  expect clipped(1, 0, 5) is none and clipped(1, 1, 0) is none
}
