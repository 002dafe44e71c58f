// Decides who in a class gets which map.
//
// A lost set is made again from its seed, so a change to what's drawn from the generator, here or
// in seeds.choose, would part printed sets from their keys.
import random
import ./clashes { Clash, neighbour_reach }
import ./puzzle { Puzzle }
import ./roster { Student }
import ./search { Level, make_puzzle }
import ./seating { Seating, students_in }
import ./seeds

pub data Handout { student: Student, seed: u32, puzzle: Puzzle }

// A map that's kept can't be changed, and nor can those above it, so a clash fails the whole set.
pub fn deal(set_seed: u32, class: Seating) -> List<Handout> {
  spec students = students_in(class.seats)

  // Everyone gets the ordinary map for a seed and their level, in the list's order.
  claim if succeeds { result.size == students.size }
  claim if succeeds {
    every i, handout in result { handout.student == students[i] }
  }

  claim if succeeds {
    every handout in result {
      identical(handout.puzzle, make_puzzle(handout.seed, handout.student.level))
    }
  }

  claim if succeeds {
    every i, handout in result {
      handout.seed != set_seed and every j in 0..i { result[j].seed != handout.seed }
    }
  }

  // Students one or two places apart have different answers.
  claim if succeeds {
    every i, handout in result {
      every j in max(i - 2, 0)..i {
        result[j].puzzle.answer().letter != handout.puzzle.answer().letter
      }
    }
  }

  // Copying the letter that a neighbour has rightly worked out never gives a spot that fits.
  claim if succeeds {
    every i, handout in result {
      every j in max(i - 2, 0)..i { no_letter_solves_both(result[j].puzzle, handout.puzzle) }
    }
  }

  // A student whose line gives a seed is never handed a different map.
  claim if succeeds {
    every i, student in students {
      if student.seed is some(given) {
        result[i].seed == given and identical(result[i].puzzle, make_puzzle(given, student.level))
      }
    }
  }

  // Anyone else's is picked in the same way, whether the maps above were kept or picked.
  claim if succeeds {
    every i, handout in result {
      if students[i].seed is none {
        handout.seed
          == next_map(set_seed, students[i].level, seeds_of(result)[..i], letters_of(result)[..i]).0
      }
    }
  }

  // A list that gives no seeds is always dealt.
  claim if fails { students.any(student => student.seed is not none) }

  var handouts = List<Handout>()
  for seat in class.seats {
    invariant every i, seed in seeds_of(handouts) {
      seed != set_seed and every j in 0..i { seeds_of(handouts)[j] != seed }
    }

    invariant every i, seed in seeds_of(handouts) {
      if students[i].seed is none {
        seed
          == next_map(
            set_seed,
            students[i].level,
            seeds_of(handouts)[..i],
            letters_of(handouts)[..i],
          ).0
      }
    }

    student = seat.student
    (seed, puzzle) = if seat.kept is some(kept) {
      check_kept_map(set_seed, student.line, kept.seed, kept.puzzle, handouts)
      (kept.seed, kept.puzzle)
    } else {
      taken = handouts.map(above => above.seed)
      letters = handouts.map(above => above.puzzle.answer().letter)
      next_map(set_seed, student.level, taken, letters)
    }

    handouts.push(Handout { student, seed, puzzle })
  }

  handouts
}

fn check_kept_map(set_seed: u32, line: Int, seed: u32, puzzle: Puzzle, above: [Handout]) {
  claim if succeeds { seed != set_seed and not seeds_of(above).has(seed) }
  claim if succeeds {
    every j in max(above.size - 2, 0)..above.size {
      above[j].puzzle.answer().letter != puzzle.answer().letter
    }
  }

  // It's refused only if handing it out would break a rule.
  claim if fails {
    seed == set_seed
      or above.any(other => other.seed == seed)
      or above.last_items(2).any(other => other.puzzle.answer().letter == puzzle.answer().letter)
  }

  if seed == set_seed { fail Clash { line, cause: :seed_of_set } }
  if above.first_where(other => other.seed == seed) is some(twin) {
    fail Clash { line, cause: :seed_of_new_map(twin.student.line) }
  }

  for neighbour in above.last_items(neighbour_reach) {
    if neighbour.puzzle.answer().letter == puzzle.answer().letter {
      fail Clash { line, cause: :answer_of_new_map(neighbour.student.line) }
    }
  }
}

// Chooses as for a single map, which evens the odds, until one has a new seed and answer. It's told
// just the seeds and answers above, so that no name, and nobody who comes later, can change a map.
fn next_map(set_seed: u32, level: Level, taken: [u32], letters: [Char]) -> (u32, Puzzle) {
  claim identical(result.1, make_puzzle(result.0, level))
  claim result.0 != set_seed and not taken.has(result.0)
  claim not letters.last_items(2).has(result.1.answer().letter)

  var rng = random.stream(set_seed, taken.size)
  loop {
    (seed, puzzle) = seeds.choose(edit rng, level)

    // A map's seed is printed on it, and the set's mustn't be.
    is_new = seed != set_seed and not taken.has(seed)
    if is_new and not letters.last_items(neighbour_reach).has(puzzle.answer().letter) {
      return (seed, puzzle)
    }
  }
}

spec fn seeds_of(handouts: [Handout]) -> [u32] { handouts.map(handout => handout.seed) }

spec fn letters_of(handouts: [Handout]) -> [Char] {
  handouts.map(handout => handout.puzzle.answer().letter)
}

spec fn no_letter_solves_both(one: Puzzle, other: Puzzle) -> Bool {
  every mine in one.spots {
    every theirs in other.spots {
      if one.clues.all(clue => clue.fits(mine.at))
          and other.clues.all(clue => clue.fits(theirs.at)) {
        mine.letter != theirs.letter
      }
    }
  }
}

// Whatever the names are, and whoever comes later, the same levels and given seeds deal alike.
pub proof fn only_earlier_lines_count(set_seed: u32, one: Seating, other: Seating, place: Size) {
  require place < one.seats.size, place < other.seats.size
  require every i in 0..=place {
    one.seats[i].student.level == other.seats[i].student.level
      and one.seats[i].student.seed == other.seats[i].student.seed
  }

  claim if deal(set_seed, one) returns first and deal(set_seed, other) returns second {
    every i in 0..=place { first[i].seed == second[i].seed }
  }

  if place > 0 { only_earlier_lines_count(set_seed, one, other, place - 1) }
  prove if deal(set_seed, one) returns first and deal(set_seed, other) returns second {
    seeds_of(first)[..place] == seeds_of(second)[..place]
      and letters_of(first)[..place] == letters_of(second)[..place]
  }
}
