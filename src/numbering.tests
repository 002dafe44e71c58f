import ./search { Level, make_puzzle }

fn expect_lines_numbered(puzzle: Puzzle) {
  placed = numbers(puzzle)
  for i, clue in puzzle.clues {
    expect placed.count(number => number.clue == i)
      == curves(clue).count(curve => not curve.samples().is_empty())
  }
}

test "each line has its number, unless it only clips a corner" (seed: u32, level: Level) {
  expect_lines_numbered(make_puzzle(seed, level))
}

const short_lines: Str = embed "../test/short_lines.txt"

test "a short line with a spot beside it still has its number" {
  edition = each(short_lines.lines().filter(line => not line.starts_with("#")))
  [name, digits] = edition.words().list() else panic("a line has a level and a seed")
  level = Level.from_name(name) else panic("that isn't a level")
  seed = digits.to_int() else panic("that isn't a seed")
  expect_lines_numbered(make_puzzle(u32(seed), level))
}
