import ./garden { Landmark, Straight }
import ./samples { at, oak, path, shed, wall }

const sample_plan = Garden { terrier: "Scrap", landmarks: [oak, shed], straights: [wall, path] }

fn try_puzzle(
  places: [Point],
  clues: [Clue],
  bone: Size,
  plan: Garden = sample_plan,
  letters: Str = "ABCDE",
) -> Puzzle? {
  spots = List.filled_by(places.size, i => Spot { letter: Char(letters[i]), at: places[i] })
  Puzzle.checked(plan, spots, clues, bone)
}

// One spot for each way that the two clues can go, with the bone first.
const corners = [at(300, 100), at(1200, 100), at(300, 800), at(1200, 800)]
const two_clues = [Clue.nearer(oak, shed), Clue.beside(:within, 3, wall)]

test "a fair puzzle is accepted, and each clue rules out some of the spots that are left" {
  puzzle = try_puzzle(corners, two_clues, 0) else panic("it was refused")
  expect puzzle.answer().letter == 'A'
  expect puzzle.ruled_out_by(0).map(spot => spot.letter) == ['B', 'D']
  expect puzzle.ruled_out_by(1).map(spot => spot.letter) == ['C']
}

test "the wrong answer, or one that isn't a spot, is refused" {
  expect try_puzzle(corners, two_clues, each(1..=4)) is none
}

test "two answers are refused" {
  expect try_puzzle(corners + [at(500, 100)], two_clues, 0) is none
}

test "a clue that isn't needed is refused, even if it rules something out" {
  spare = each(Clue.around(:within, 4, oak), two_clues[0])
  expect try_puzzle(corners, [spare] + two_clues, 0) is none
}

test "a spot by a boundary is refused, even if another clue rules it out" {
  expect try_puzzle(corners + [at(1400, 400)], two_clues, 0) is not none
  expect try_puzzle(corners + [at(1400, 320)], two_clues, 0) is none
}

test "two spots with one letter are refused" {
  expect try_puzzle(corners, two_clues, 0, letters: each("ABCA", "ABCC")) is none
}

test "a clue is refused if its landmark is missing, stands elsewhere or has a namesake" {
  moved = Landmark { ..oak, at: at(400, 900) }
  choices: List<List<Landmark>> = [[shed], [oak], [moved, shed], [oak, moved, shed]]
  plan = Garden { ..sample_plan, landmarks: each(choices) }
  expect try_puzzle(corners, two_clues, 0, plan) is none
}

test "a clue is refused if its straight is missing, runs elsewhere or has a namesake" {
  moved = Straight { ..wall, through: at(850, 1300) }
  choices: List<List<Straight>> = [[path], [moved, path], [wall, moved]]
  plan = Garden { ..sample_plan, straights: each(choices) }
  expect try_puzzle(corners, two_clues, 0, plan) is none
}

test "an angle is refused if its corner is outside the garden" {
  (x, is_accepted) = each((1700, true), (1710, false))
  arm = Straight { ..path, through: at(x, 0) }
  plan = Garden { ..sample_plan, straights: [wall, arm] }
  puzzle = try_puzzle([at(1200, 800), at(300, 100)], [:nearer_straight(arm, wall)], 0, plan)
  expect (puzzle is not none) == is_accepted
}
