// Making a class's set, by the real command. The tests of why a list is refused are in
// roster.tests, seating.tests and clashes.tests, and use the helpers here.
import server/scenarios { CommandResult, read_file, run_command, write_file }
import ./excerpts { first_piece, pieces }
import ./main { saved, with_fixed_luck, with_tool }

pub const class_command = "--class class.txt -o maps.html --key keys.html"

pub fn numbered_students(count: Size) -> Text {
  List.filled_by(count, i => "Student {i + 1}\n").join("")
}

// Returns 200 lines, of which every third from line `first` gives one of these seeds.
pub fn every_third_kept(level: Level, first: Int, kept: [Int]) -> List<Text> {
  var lines = List.filled_by(200, i => "S{i + 1}: {level.name}")
  for i, seed in kept { lines[first - 1 + 3 * i].add(" {seed}") }
  lines
}

pub fn expect_refusal(list: Str, options: Str, reason: Str) {
  write_file("class.txt", list)
  expect run_command("{class_command} {options}")
    == CommandResult { exit_code: 2, stderr: "bone: class.txt: {reason}\n" }
  expect read_file("maps.html") is none and read_file("keys.html") is none
}

// Returns each row of the answer list, such as "1 Ben hard 403052 M".
fn answer_rows(keys: Str) -> List<Text> {
  keys.lines()
    .filter(line => line.starts_with("<tr><td>"))
    .map(row => pieces(row, ">", "<").filter(cell => cell != "").join(" "))
}

test "a class's maps are printed or saved, and its keys are saved" with scenarios {
  with_tool(() => {
    write_file("class.txt", "Lee, Ann: Hard\nBen\nCara: easy\nBen\n")
    expect run_command("{class_command} --seed 2027") == CommandResult {}
    (maps, keys) = saved(:set)
    for file in [maps, keys] {
      expect pieces(file, ">Name: ", "<") == ["Lee, Ann", "Ben", "Cara", "Ben"]
      expect pieces(file, ">Seed ", "<")
        == ["525749, hard", "73869, medium", "109679, easy", "111058, medium"]
    }

    expect pieces(keys, "<title>Key: the bone is at ", "<") == ["F", "K", "A", "F"]
    expect run_command("--class class.txt --seed 2027 --key other.html")
      == CommandResult { stdout: maps }
    expect read_file("other.html") == keys
  })
}

test "a set is made again from the seed that was picked for it" with scenarios {
  with_fixed_luck(() => {
    write_file(
      "class.txt",
      "\u{feff} Zoë O'Neill \r\n\r\n<b>Tom</b> & \"Jo\"\t:\tMEDIUM \r\n{"W".repeat(40)}\r\n{"é".repeat(40)}: hard",
    )
    command = "{class_command} --level easy"
    expect run_command(command) == CommandResult {}
    first = saved(:set)
    expect pieces(first.0, ">Seed ", "<").map(edition => copy edition.cut(' ').1 else "")
      == ["easy", "medium", "easy", "hard"]

    set_seed = first_piece(first.1, "Set's seed: ", "<")
    expect set_seed.to_int() is some(number) and number < 1_000_000
    expect run_command(command) == CommandResult {} and saved(:set) != first
    expect run_command("{command} --seed {set_seed}") == CommandResult {} and saved(:set) == first
  })
}

test "a list may have 200 students" with scenarios {
  set_time_limit(120s)
  with_tool(() => {
    write_file("class.txt", numbered_students(200))
    expect run_command("{class_command} --level easy --seed 4294967295") == CommandResult {}
    (maps, keys) = saved(:set)
    names = List.filled_by(200, i => "Student {i + 1}")
    for file in [maps, keys] { expect pieces(file, ">Name: ", "<") == names }
  })
}

test "a seed on a student's line is on their row of the answer list" with scenarios {
  (set_seed, list, rows) = each(
    (1, "Ben: hard 403052\n", "1 Ben hard 403052 M"),
    (
      2027,
      "Ben: hard 403052\nAnn\nCara 2: easy\n",
      "1 Ben hard 403052 M; 2 Ann medium 73869 K; 3 Cara 2 easy 109679 A",
    ),
    (
      2027,
      "Lee, Ann: Hard\nBen\nCara: easy\nBen\nDev: easy 924332\n",
      "1 Lee, Ann hard 525749 F; 2 Ben medium 73869 K; 3 Cara easy 109679 A; 4 Ben medium 111058 F; 5 Dev easy 924332 G",
    ),
    (
      7,
      "Ann:EASY\t0 \r\n\r\nBen : Medium   4294967295\r\n",
      "1 Ann easy 0 C; 2 Ben medium 4294967295 L",
    ),
  )
  with_tool(() => {
    write_file("class.txt", list)
    expect run_command("{class_command} --seed {set_seed}") == CommandResult {}
    expect answer_rows(saved(:set).1).join("; ") == rows
  })
}

// About half of all set seeds would deal Ann, Ben, Eve or Finn the answer of a kept map below.
test "without --seed, it picks one that suits the kept maps, and shows it" with scenarios {
  with_fixed_luck(() => {
    write_file("class.txt", "Ann\nBen\nCara: easy 375\nDev: easy 27\nEve\nFinn\nGus: easy 0\n")
    command = "{class_command} --level easy"
    for _ in 0..20 {
      expect run_command(command) == CommandResult {}
      first = saved(:set)
      rows = answer_rows(first.1)
      expect rows[2..4] == ["3 Cara easy 375 K", "4 Dev easy 27 H"] and rows[6] == "7 Gus easy 0 C"

      set_seed = first_piece(first.1, "Set's seed: ", "<")
      expect run_command("{command} --seed {set_seed}") == CommandResult {} and saved(:set) == first
    }
  })
}

test "new maps give way to kept ones above them, however many there are" with scenarios {
  set_time_limit(120s)
  last_week = dealing.deal(1, Seating(roster.parse(numbered_students(66), :easy)))
  kept = last_week.map(handout => "Cara: easy {handout.seed}\n")
  with_fixed_luck(() => {
    write_file("class.txt", kept.join("") + "Ann\nBen\n".repeat(66))
    expect run_command("{class_command} --level easy") == CommandResult {}
  })
}

test "a list that suits no seed that's tried is refused, and shorter lists aren't" with scenarios {
  set_time_limit(120s)
  lines = every_third_kept(:easy, first: 3, kept: [
    449554, 170345, 371592, 178465, 943673, 273230, 327949, 334311, 847926, 159453, 874764, 725008,
    593328, 679330, 101330, 540025, 961136, 135724, 859916, 745116, 748329, 57440, 527363, 121311,
    853309, 41030, 147470, 834020, 738779, 777943, 428146, 965313, 466694, 582095, 871482, 874503,
    42694, 304950, 808667, 75990, 590909, 693875, 131274, 619774, 741875, 323223, 642609, 188525,
    220063, 685683, 617384, 685371, 504845, 360953, 405413, 438466, 613137, 136946, 584133, 773172,
    936187, 888957, 756266, 258754, 798198, 873540,
  ])
  reason = "no set was found to suit the kept maps, so split the class into shorter lists, each with its own files"
  with_fixed_luck(() => {
    expect_refusal(lines.join("\n"), "", reason)
    for part in lines.chunks(25) {
      write_file("class.txt", part.join("\n"))
      expect run_command(class_command) == CommandResult {}
    }
  })
}
