import ./search

test "the name doesn't run on from the answer's blank" {
  puzzle = search.make_puzzle(7, :easy)
  svg = map(puzzle.plan, puzzle.spots, puzzle.clues, "Seed 7, easy")
  (_, some(rest)) = svg.cut_text(">The bone is at ") else panic("there's no line for the answer")

  // Inside one text, SVG prints any run of spaces as a single one.
  expect rest.contains("Name ") and not rest.cut('<').0.contains("Name")
}
