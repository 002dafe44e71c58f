import ./samples { at, oak, path, shed, wall }

fn try_puzzle(places: [Point], clues: [Clue], bone: Size) -> Puzzle? {
  plan = Garden { terrier: "Scrap", landmarks: [oak, shed], straights: [wall, path] }
  spots = List.filled_by(places.size, i => Spot { letter: Char("ABCDE"[i]), at: places[i] })
  Puzzle.checked(plan, spots, clues, bone)
}

// One spot for each way that the two clues can go, with the bone first.
const corners = [at(300, 100), at(1200, 100), at(300, 800), at(1200, 800)]
const two_clues = [Clue.nearer(oak, shed), Clue.beside(:within, 3, wall)]

test "a fair puzzle is accepted, and each clue rules out some of the spots that are left" {
  puzzle = try_puzzle(corners, two_clues, 0) else panic("it was refused")
  expect puzzle.answer().letter == 'A'
  expect puzzle.ruled_out_by(0).map(spot => spot.letter) == ['B', 'D']
  expect puzzle.ruled_out_by(1).map(spot => spot.letter) == ['C']
}

test "the wrong answer, or one that isn't a spot, is refused" {
  expect try_puzzle(corners, two_clues, each(1..=4)) is none
}

test "two answers are refused" {
  expect try_puzzle(corners + [at(500, 100)], two_clues, 0) is none
}

test "a clue that isn't needed is refused, even if it rules something out" {
  spare = each(Clue.around(:within, 4, oak), two_clues[0])
  expect try_puzzle(corners, [spare] + two_clues, 0) is none
}

test "a spot by a boundary is refused, even if another clue rules it out" {
  expect try_puzzle(corners + [at(1400, 400)], two_clues, 0) is not none
  expect try_puzzle(corners + [at(1400, 320)], two_clues, 0) is none
}
