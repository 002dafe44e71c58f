import ./search { Level, make_puzzle }

fn expect_lines_numbered(puzzle: Puzzle) {
  placed = numbers(puzzle)
  for i, clue in puzzle.clues {
    expect placed.count(number => number.clue == i)
      == curves(clue).count(curve => not curve.samples().is_empty())
  }
}

test "each line has its number, unless it only clips a corner" (seed: u32, level: Level) {
  expect_lines_numbered(make_puzzle(seed, level))
}

test "a short line with a spot beside it still has its number" {
  for seed in [426400, 876398, 428843, 220356] {
    expect_lines_numbered(make_puzzle(u32(seed), :medium))
  }

  expect_lines_numbered(make_puzzle(346892, :easy))
}
