import ./guesses { loneliness }
import ./samples { at, oak }

table clue_count(level: Level) -> Int {
  :easy   => 3
  :medium => 4
  :hard   => 5
}

test "every seed has a puzzle, and always the same one" (seed: u32, level: Level) {
  puzzle = make_puzzle(seed, level)
  expect puzzle.clues.size == clue_count(level) and puzzle.spots.size == level.spot_count

  again = make_puzzle(seed, level)
  expect again.plan == puzzle.plan and again.spots == puzzle.spots and again.clues == puzzle.clues
}

test "on easy, no letter is a good guess" {
  var wins = Map<Char, Int>()
  for seed in 0..200 {
    wins.increment(make_puzzle(u32(seed), :easy).answer().letter)
  }

  expect wins.size == 10 and wins.values().all(count => count <= 40)
}

test "enough gardens will do that the search never comes near giving up" {
  var rng = random.new(1), found = 0
  level = each(Level.all)
  for _ in 0..200 {
    if try_garden(edit rng, level) is not none { found += 1 }
  }

  expect found >= 50
}

test "spots are in the garden, well apart, and have a letter each" (seed: u32, level: Level) {
  spots = make_puzzle(seed, level).spots
  for i, spot in spots {
    expect garden.contains(spot.at)
    expect spots[..i].all(
      other => other.letter != spot.letter and not spot.at.is_within(yard, other.at)
    )
  }
}

// No other spot can be on the surviving ground, so too much of that leaves the bone on its own.
test "neither the loneliest spot nor the most crowded is a good guess" {
  set_time_limit(120s)
  level = each(Level.all)
  var lonely_wins = 0, crowded_wins = 0
  for seed in 0..300 {
    puzzle = make_puzzle(u32(seed), level)
    gaps = puzzle.spots.map(spot => loneliness(spot, puzzle.spots))
    if gaps.find_max_by(gap => gap) == puzzle.bone { lonely_wins += 1 }
    if gaps.find_min_by(gap => gap) == puzzle.bone { crowded_wins += 1 }
  }

  // That's twice as often as a blind guess wins.
  expect max(lonely_wins, crowded_wins) <= 2 * 300 / level.spot_count
}

test "a clue has to keep from a quarter to three quarters of the ground" {
  kept = each(24, 25, 75, 76)
  ground = List.filled_by(100, i => at(if i < kept { 900 } else { 100 }, 100))
  expect is_interesting(:further(:east, oak), ground) == (kept is 25 | 75)
}

test "the clues together may keep one spot's share of the ground, and no more" {
  kept = each(10, 11)
  ground = List.filled_by(100, i => at(if i < kept { 900 } else { 100 }, 100))
  expect is_exposed([:further(:north, oak), :further(:east, oak)], ground, 10) == (kept == 11)
}

// This isn't so of every angle that's clear cut. The sharpest ones are too dull to be chosen.
test "measuring from a side never changes which of two straights is nearer" {
  var rng = random.new(1)
  for _ in 0..1000 {
    plan = layout.lay_out(edit rng) else continue
    ground = layout.open_ground(edit rng, plan)
    for clue in candidates(plan, :angle_bisector).filter(each => is_interesting(each, ground)) {
      :nearer_straight(near, far) = clue else panic("an angle is between two straights")
      spread = F64(max(near.kind.spread, far.kind.spread))
      close_calls =
        ground.filter(point => (distance(point, near) - distance(point, far)).abs() <= spread)
      expect not close_calls.any(point => is_clear_cut(clue, point))
    }
  }
}

fn distance(point: Point, straight: garden.Straight) -> F64 {
  F64(straight.line().offset(point).abs()) / F64(straight.normal.length)
}
