import ./puzzle { Spot }

// Ways to put the spots in order without reading a clue.
type Order = by_letter | from_north | from_middle | from_edge | by_elbow_room

fn Order.measure(self, spot: Spot, spots: [Spot]) -> Int {
  (x, y) = (spot.at.x, spot.at.y)
  match self {
    :by_letter => Int(spot.letter)
    :from_north => y
    :from_middle => (x - 850) * (x - 850) + (y - 650) * (y - 650)
    :from_edge => min(min(x, 1700 - x), min(y, 1300 - y))
    :by_elbow_room => spots.map(other => spot.at.squared_distance(other.at)).sorted()[..3].sum()
  }
}

test "on a new map, no place in any order is a good guess" {
  set_time_limit(300s)
  level = each(Level.all)
  map_count = 400
  var rng = random.new(1), wins = Map<(Order, Int), Int>()
  for _ in 0..map_count {
    (_, puzzle) = choose(edit rng, level)
    for order in Order.all {
      sorted = puzzle.spots.sorted_by(spot => order.measure(spot, puzzle.spots))
      wins.increment((order, sorted.find(puzzle.answer()) else panic("the answer is a spot")))
    }
  }

  // A good guess wins more than twice as often as a blind one.
  wins.retain((_, count) => count > 2 * map_count / level.spot_count)
  expect wins.entry_list() == []
}

test "a chosen seed makes the puzzle that comes with it" (start: u32, level: Level) {
  var rng = random.new(start)
  (seed, puzzle) = choose(edit rng, level)
  again = search.make_puzzle(seed, level)
  expect again.plan == puzzle.plan and again.spots == puzzle.spots and again.clues == puzzle.clues
}
