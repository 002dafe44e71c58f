// A student who guesses, for the tests of the odds.
import ./puzzle { Spot }

// Ways to put the spots in order without reading a clue.
pub type Order = by_letter | from_north | from_middle | from_edge | by_loneliness

fn Order.measure(self, spot: Spot, spots: [Spot]) -> Int {
  (x, y) = (spot.at.x, spot.at.y)
  match self {
    :by_letter => Int(spot.letter)
    :from_north => y
    :from_middle => (x - 850) * (x - 850) + (y - 650) * (y - 650)
    :from_edge => min(min(x, 1700 - x), min(y, 1300 - y))
    :by_loneliness => loneliness(spot, spots)
  }
}

// It goes by the two nearest spots, since the first of these distances is to the spot itself.
pub fn loneliness(spot: Spot, spots: [Spot]) -> Int {
  spots.map(other => spot.at.squared_distance(other.at)).sorted()[..3].sum()
}

pub data Solved { spots: List<Spot>, answer: Spot }

// Returns each order and place in it that wins more than twice as often as a blind guess.
pub fn good_guesses(maps: [Solved]) -> List<(Order, Int)> {
  var wins = Map<(Order, Int), Int>()
  for map in maps {
    for order in Order.all {
      sorted = map.spots.sorted_by(spot => order.measure(spot, map.spots))
      wins.increment((order, sorted.find(map.answer) else panic("the answer is a spot")))
    }
  }

  wins.retain((_, count) => count > 2 * maps.size / maps[0].spots.size)
  wins.keys()
}
