import ./guesses { Solved, good_guesses }

test "on a new map, no place in any order is a good guess" {
  set_time_limit(300s)
  level = each(Level.all)
  var rng = random.new(1)
  maps = List.filled_by(400, _ => {
    (_, puzzle) = choose(edit rng, level)
    Solved { spots: puzzle.spots, answer: puzzle.answer() }
  })

  expect good_guesses(maps) == []
}

test "a chosen seed makes the puzzle that comes with it" (start: u32, level: Level) {
  var rng = random.new(start)
  (seed, puzzle) = choose(edit rng, level)
  again = search.make_puzzle(seed, level)
  expect again.plan == puzzle.plan and again.spots == puzzle.spots and again.clues == puzzle.clues
}
