// A class whose kept maps don't clash with each other. No set's seed could cure such a clash, so
// it's looked for before any is tried.
import ./clashes { Clash, neighbour_reach }
import ./puzzle { Puzzle }
import ./roster { Student }
import ./search { make_puzzle }

// `kept` has the map of each student whose line gives a seed.
pub type Seating { pub readonly students: List<Student>, pub readonly kept: List<Puzzle?> }
  claim @kept.size == @students.size
  claim every i, student in @students { identical(@kept[i], kept_map(student)) }
  claim not repeats_a_seed(@students) and not repeats_an_answer(@kept)

// Of several clashes of one kind, it fails with the one whose later line comes first.
pub fn Seating.new(students: [Student]) -> Seating {
  claim if succeeds { result.students == students }
  claim if fails {
    fails Clash { cause: :seed_of_kept_map(_) | :answer_of_kept_map(_), .. }
  }

  claim (fails Clash { cause: :seed_of_kept_map(_), .. }) == repeats_a_seed(students)
  claim if fails Clash { line, cause: :answer_of_kept_map(above) } {
    any i, student in students {
      any j in max(i - 2, 0)..i {
        student.line == line
          and students[j].line == above
          and share_an_answer(kept_map(student), kept_map(students[j]))
      }
    }
  }

  for i, student in students {
    if student.seed is none { continue }
    if students[..i].first_where(above => above.seed == student.seed) is some(twin) {
      fail Clash { line: student.line, cause: :seed_of_kept_map(twin.line) }
    }
  }

  var kept = List<Puzzle?>()
  for i, student in students {
    invariant kept.size == i and not repeats_an_answer(kept)
    invariant every j in 0..i { identical(kept[j], kept_map(students[j])) }

    kept.push(kept_map(student))
    for j in max(i - neighbour_reach, 0)..i {
      if kept[i] is some(mine)
          and kept[j] is some(theirs)
          and mine.answer().letter == theirs.answer().letter {
        fail Clash { line: student.line, cause: :answer_of_kept_map(students[j].line) }
      }
    }
  }

  Seating { students, kept }
}

fn kept_map(student: Student) -> Puzzle? { make_puzzle(try student.seed, student.level) }

spec fn repeats_a_seed(students: [Student]) -> Bool {
  any i, student in students {
    any j in 0..i {
      student.seed is not none and students[j].seed == student.seed
    }
  }
}

spec fn repeats_an_answer(kept: [Puzzle?]) -> Bool {
  any i, map in kept {
    any j in max(i - 2, 0)..i { share_an_answer(map, kept[j]) }
  }
}

spec fn share_an_answer(one: Puzzle?, other: Puzzle?) -> Bool {
  one is some(mine) and other is some(theirs) and mine.answer().letter == theirs.answer().letter
}
