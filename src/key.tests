import ./search

test "a quarter turn's number isn't put on its landmark's dot" {
  puzzle = search.make_puzzle(947647, :hard)
  numbers: Html = "{drawn_numbers(puzzle)}"
  for landmark in puzzle.plan.landmarks {
    expect not numbers.xml().contains("translate({landmark.at.x} {landmark.at.y})")
  }
}

test "a student's key is the usual one, with their name and ids of its own" {
  puzzle = search.make_puzzle(7, each(search.Level.all))
  named = key(puzzle, "Seed 7", Owner { place: 12, name: "Ann" })
  name = sheet.name_line("Ann", name_y).xml()
  expect named.contains(name)

  var usual = named.replace(name, "").replace("garden120", "garden")
  for i in 0..puzzle.clues.size { usual = usual.replace("clue{120 + i}", "clue{i}") }
  expect usual == key(puzzle, "Seed 7")
  expect ["id='clue0'", "#clue0)", "id='garden'", "#garden)"].all(id => not named.contains(id))
}
