// A class whose kept maps don't clash with each other. No set's seed could cure such a clash, so
// it's looked for before any is tried.
import ./puzzle { Puzzle }
import ./roster { Student }
import ./search { make_puzzle }

// `kept` has the map of each student whose line gives a seed.
pub type Seating { pub readonly students: List<Student>, pub readonly kept: List<Puzzle?> }
  claim @kept.size == @students.size
  claim every i, student in @students { identical(@kept[i], kept_map(student)) }
  claim not repeats_a_seed(@students) and not repeats_an_answer(@kept)

// Each has the numbers of two lines.
pub type KeptClash = same_seed(line: Int, above: Int) | same_answer(line: Int, above: Int)

pub KeptClash is Shown {
  fn text(self) -> LogLine {
    match self {
      :same_seed(line, above) =>
        "line {line}: line {above} gives the same seed, and no two students may share one"
      :same_answer(line, above) => "line {line}: the map on line {above} has the same answer, so put them at least three places apart"
    }
  }
}

// Of several clashes of one kind, it fails with the one whose later line comes first.
pub fn Seating.new(students: [Student]) -> Seating {
  claim if succeeds { result.students == students }
  claim (fails KeptClash.same_seed(_, _)) == repeats_a_seed(students)
  claim if fails KeptClash.same_answer(line, above) {
    any i, student in students {
      any j in max(i - 2, 0)..i {
        student.line == line
          and students[j].line == above
          and share_an_answer(kept_map(student), kept_map(students[j]))
      }
    }
  }

  for i, student in students {
    if student.seed is none { continue }
    if students[..i].first_where(above => above.seed == student.seed) is some(twin) {
      fail KeptClash.same_seed(student.line, twin.line)
    }
  }

  var kept = List<Puzzle?>()
  for i, student in students {
    invariant kept.size == i and not repeats_an_answer(kept)
    invariant every j in 0..i { identical(kept[j], kept_map(students[j])) }

    kept.push(kept_map(student))
    for j in max(i - 2, 0)..i {
      if kept[i] is some(mine)
          and kept[j] is some(theirs)
          and mine.answer().letter == theirs.answer().letter {
        fail KeptClash.same_answer(student.line, students[j].line)
      }
    }
  }

  Seating { students, kept }
}

fn kept_map(student: Student) -> Puzzle? { make_puzzle(try student.seed, student.level) }

spec fn repeats_a_seed(students: [Student]) -> Bool {
  any i, student in students {
    any j in 0..i {
      student.seed is not none and students[j].seed == student.seed
    }
  }
}

spec fn repeats_an_answer(kept: [Puzzle?]) -> Bool {
  any i, map in kept {
    any j in max(i - 2, 0)..i { share_an_answer(map, kept[j]) }
  }
}

spec fn share_an_answer(one: Puzzle?, other: Puzzle?) -> Bool {
  one is some(mine) and other is some(theirs) and mine.answer().letter == theirs.answer().letter
}
