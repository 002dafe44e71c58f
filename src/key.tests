import ./search

test "a quarter turn's number isn't put on its landmark's dot" {
  puzzle = search.make_puzzle(947647, :hard)
  numbers: Html = "{badges(puzzle)}"
  for landmark in puzzle.plan.landmarks {
    expect not numbers.xml().contains("translate({landmark.at.x} {landmark.at.y})")
  }
}
