// Decides who in a class gets which map.
//
// A lost set is made again from its seed, so a change to what's drawn from the generator, here or
// in seeds.choose, would part printed sets from their keys.
import random
import ./puzzle { Puzzle }
import ./roster { Student }
import ./search { Level, make_puzzle }
import ./seeds

pub data Handout { student: Student, seed: u32, puzzle: Puzzle }

pub fn deal(set_seed: u32, students: [Student]) -> List<Handout> {
  // Everyone gets the ordinary map for a seed and their level, in the list's order.
  claim result.size == students.size
  claim every i, handout in result { handout.student == students[i] }
  claim every handout in result {
    identical(handout.puzzle, make_puzzle(handout.seed, handout.student.level))
  }

  claim every i, handout in result {
    handout.seed != set_seed and every j in 0..i { result[j].seed != handout.seed }
  }

  // Students one or two places apart have different answers.
  claim every i, handout in result {
    every j in max(i - 2, 0)..i {
      result[j].puzzle.answer().letter != handout.puzzle.answer().letter
    }
  }

  // Copying the letter that a neighbour has rightly worked out never gives a spot that fits.
  claim every i, handout in result {
    every j in max(i - 2, 0)..i { no_letter_solves_both(result[j].puzzle, handout.puzzle) }
  }

  // This is for `only_earlier_levels_count`.
  claim every i, handout in result {
    handout.seed
      == next_map(set_seed, students[i].level, seeds_of(result)[..i], letters_of(result)[..i]).0
  }

  var handouts = List<Handout>(), taken = List<u32>(), letters = List<Char>()
  for student in students {
    invariant taken == seeds_of(handouts) and letters == letters_of(handouts)

    (seed, puzzle) = next_map(set_seed, student.level, taken, letters)
    taken.push(seed)
    letters.push(puzzle.answer().letter)
    handouts.push(Handout { student, seed, puzzle })
  }

  handouts
}

// Chooses as for a single map, which evens the odds, until one has a new seed and answer. It isn't
// told any name, or who comes later.
fn next_map(set_seed: u32, level: Level, taken: [u32], letters: [Char]) -> (u32, Puzzle) {
  claim identical(result.1, make_puzzle(result.0, level))
  claim result.0 != set_seed and not taken.has(result.0)
  claim not letters.last_items(2).has(result.1.answer().letter)

  var rng = random.stream(set_seed, taken.size)
  loop {
    (seed, puzzle) = seeds.choose(edit rng, level)

    // A map's seed is printed on it, and the set's mustn't be.
    is_new = seed != set_seed and not taken.has(seed)
    if is_new and not letters.last_items(2).has(puzzle.answer().letter) { return (seed, puzzle) }
  }
}

spec fn seeds_of(handouts: [Handout]) -> [u32] { handouts.map(handout => handout.seed) }

spec fn letters_of(handouts: [Handout]) -> [Char] {
  handouts.map(handout => handout.puzzle.answer().letter)
}

spec fn no_letter_solves_both(one: Puzzle, other: Puzzle) -> Bool {
  every mine in one.spots {
    every theirs in other.spots {
      if one.clues.all(clue => clue.fits(mine.at))
          and other.clues.all(clue => clue.fits(theirs.at)) {
        mine.letter != theirs.letter
      }
    }
  }
}

// Whatever the names are, and whoever comes later, the same levels give the same seeds.
pub proof fn only_earlier_levels_count(
  set_seed: u32,
  one: [Student],
  other: [Student],
  place: Size,
) {
  require place < one.size, place < other.size
  require every i in 0..=place { one[i].level == other[i].level }

  claim if deal(set_seed, one) returns first and deal(set_seed, other) returns second {
    every i in 0..=place { first[i].seed == second[i].seed }
  }

  if place > 0 { only_earlier_levels_count(set_seed, one, other, place - 1) }
  prove if deal(set_seed, one) returns first and deal(set_seed, other) returns second {
    seeds_of(first)[..place] == seeds_of(second)[..place]
      and letters_of(first)[..place] == letters_of(second)[..place]
  }
}
