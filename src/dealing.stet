// Decides who in a class gets which map.
//
// A lost set is made again from its seed, so a change to what's drawn from the generator, here or
// in seeds.choose, would part printed sets from their keys.
import random
import ./puzzle { Puzzle }
import ./roster { Student }
import ./search { Level }
import ./seeds

pub data Handout { student: Student, seed: u32, puzzle: Puzzle }

pub fn deal(set_seed: u32, students: [Student]) -> List<Handout> {
  var handouts = List<Handout>()
  for student in students {
    taken = handouts.map(earlier => earlier.seed)
    nearby = handouts.last_items(2).map(earlier => earlier.puzzle.answer().letter)
    (seed, puzzle) = next_map(set_seed, student.level, taken, nearby)
    handouts.push(Handout { student, seed, puzzle })
  }

  handouts
}

// Chooses as for a single map, which evens the odds, until one has a new seed and answer. It isn't
// told any name, or who comes later.
fn next_map(set_seed: u32, level: Level, taken: [u32], nearby: [Char]) -> (u32, Puzzle) {
  var rng = random.stream(set_seed, taken.size)
  loop {
    (seed, puzzle) = seeds.choose(edit rng, level)

    // A map's seed is printed on it, and the set's mustn't be.
    is_new = seed != set_seed and not taken.has(seed)
    if is_new and not nearby.has(puzzle.answer().letter) { return (seed, puzzle) }
  }
}
