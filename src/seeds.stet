// Chooses the seed for a new map, so that where a spot stands is no hint.
//
// It's easiest to find clues for a bone in the middle of the garden, so the search puts up to three
// times its share there. A change to the search would part printed maps from their keys. So this
// evens the odds by passing over some of those seeds.
import random { Rng }
import ./garden
import ./geometry { Point }
import ./puzzle { Puzzle }
import ./search { Level }

// A seed that's chosen for the user is short enough to copy from the sheet.
pub const fresh_seeds = 1_000_000

// Returns a seed and its puzzle. On average, that takes one or two tries.
pub fn choose(edit rng: Rng, level: Level) -> (u32, Puzzle) {
  claim result.0 < 1_000_000
  claim identical(result.1, search.make_puzzle(result.0, level))

  loop {
    seed = u32(rng.below(fresh_seeds))
    puzzle = search.make_puzzle(seed, level)
    percent = percent_accepted(level).get(spots_nearer_the_middle(puzzle)) else 100
    if rng.below(100) < percent { return (seed, puzzle) }
  }
}

// For a bone at the spot nearest the middle, the next nearest, and so on. Any other is accepted.
// Each is how often an outer spot wins over how often that one does, in seeds 0 to 19,999.
// A class's set is made again by these numbers too, so they can't change.
table percent_accepted(level: Level) -> List<Int> {
  :easy   => [55, 70, 75, 85, 90]
  :medium => [20, 25, 35, 45, 60, 65, 75, 85, 90]
  :hard   => [25, 20, 25, 30, 35, 45, 55, 60, 65, 75, 90]
}

fn spots_nearer_the_middle(puzzle: Puzzle) -> Int {
  middle = Point { x: garden.width / 2, y: garden.height / 2 }
  to_bone = puzzle.answer().at.squared_distance(middle)
  puzzle.spots.count(spot => spot.at.squared_distance(middle) < to_bone)
}
