// A class whose kept maps don't clash with each other. No set's seed could cure such a clash, so
// it's looked for before any is tried.
import ./clashes { Clash, neighbour_reach }
import ./puzzle { Puzzle }
import ./roster { Student }
import ./search { make_puzzle }

pub type Seating { pub readonly seats: List<Seat> }
  claim not repeats_a_seed(students_in(@seats)) and not repeats_an_answer(@seats)

// A student has a kept map if their line gives a seed.
pub type Seat { pub readonly student: Student, pub readonly kept: KeptMap? }
  claim @kept?.seed == @student.seed
  claim identical(@kept, kept_map(@student))

pub data KeptMap { seed: u32, puzzle: Puzzle }

// Of several clashes of one kind, it fails with the one whose later line comes first.
pub fn Seating.new(students: [Student]) -> Seating {
  claim if succeeds { students_in(result.seats) == students }
  claim if fails {
    fails Clash { cause: :seed_of_kept_map(_) | :answer_of_kept_map(_), .. }
  }

  claim (fails Clash { cause: :seed_of_kept_map(_), .. }) == repeats_a_seed(students)
  claim if fails Clash { line, cause: :answer_of_kept_map(above) } {
    any i, student in students {
      any j in max(i - 2, 0)..i {
        student.line == line
          and students[j].line == above
          and share_an_answer(kept_map(student), kept_map(students[j]))
      }
    }
  }

  for i, student in students {
    if student.seed is none { continue }
    if students[..i].first_where(above => above.seed == student.seed) is some(twin) {
      fail Clash { line: student.line, cause: :seed_of_kept_map(twin.line) }
    }
  }

  var seats = List<Seat>()
  for place, student in students {
    invariant students_in(seats) == students[..place] and not repeats_an_answer(seats)

    kept = kept_map(student)
    for neighbour in seats.last_items(neighbour_reach) {
      if kept is some(mine)
          and neighbour.kept is some(theirs)
          and mine.puzzle.answer().letter == theirs.puzzle.answer().letter {
        fail Clash { line: student.line, cause: :answer_of_kept_map(neighbour.student.line) }
      }
    }

    seats.push(Seat { student, kept })
  }

  Seating { seats }
}

fn kept_map(student: Student) -> KeptMap? {
  seed = try student.seed
  KeptMap { seed, puzzle: make_puzzle(seed, student.level) }
}

pub spec fn students_in(seats: [Seat]) -> [Student] { seats.map(seat => seat.student) }

spec fn repeats_a_seed(students: [Student]) -> Bool {
  any i, student in students {
    any j in 0..i {
      student.seed is not none and students[j].seed == student.seed
    }
  }
}

spec fn repeats_an_answer(seats: [Seat]) -> Bool {
  any i, seat in seats {
    any j in max(i - 2, 0)..i { share_an_answer(seat.kept, seats[j].kept) }
  }
}

spec fn share_an_answer(one: KeptMap?, other: KeptMap?) -> Bool {
  one is some(mine)
    and other is some(theirs)
    and mine.puzzle.answer().letter == theirs.puzzle.answer().letter
}
