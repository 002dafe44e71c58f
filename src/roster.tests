import server/scenarios { CommandResult, read_file, run_command, write_file }
import ./class_set { class_command, expect_refusal, numbered_students }
import ./excerpts { pieces }
import ./main { saved, with_tool }

fn student(name: Str, level: Level, line: Int = 1) -> Student { Student { name, level, line } }

test "students keep their order, and may share a name" {
  expect parse("Lee, Ann: Hard\nBen\nCara: easy\nBen\n", :medium) == [
    student("Lee, Ann", :hard),
    student("Ben", :medium, line: 2),
    student("Cara", :easy, line: 3),
    student("Ben", :medium, line: 4),
  ]
}

test "a byte-order mark, Windows line endings, blank lines and padding are ignored" {
  list = "\u{feff} Zoë O'Neill \r\n\r\n \t\n<b>Tom</b> & \"Jo\"\t:\tMEDIUM \r\nMary  Ann:hard"
  expect parse(list, :easy) == [
    student("Zoë O'Neill", :easy),
    student("<b>Tom</b> & \"Jo\"", :medium, line: 4),
    student("Mary  Ann", :hard, line: 5),
  ]
}

test "a seed may follow the level, after spaces or tabs" {
  (digits, seed) = each(("0", 0), ("4294967295", 4_294_967_295), ("0000000000000000000000027", 27))
  expect parse("Ben : Hard{each(" ", "\t", "  \t ")}{digits} \r\n", :easy)
    == [Student { ..student("Ben", :hard), seed: u32(seed) }]
}

test "digits before the colon, or with no colon, are part of the name" {
  expect parse("Cara 2: easy\nBen hard 403052", :medium)
    == [student("Cara 2", :easy), student("Ben hard 403052", :medium, line: 2)]
}

test "a name has up to 40 characters, however many bytes they take" {
  character = each("W", "é", "e\u{301}", "王", "🐕")
  expect parse(character.repeat(40), :easy) == [student(character.repeat(40), :easy)]
  expect parse(character.repeat(41), :easy) fails BadList.line(1, :name_length)
}

test "a name may hold the invisible joiners that its script needs" {
  expect parse("علی\u{200c}رضا", :easy) == [student("علی\u{200c}رضا", :easy)]
}

// Every separator and format character in Unicode, but the ordinary space.
fn invisible_characters() -> List<Char> {
  var found = List<Char>()
  for code in 0x21..0x110000 {
    if Char.of(u32(code)) is some(c) and unicode.category(c).label is "Zs" | "Zl" | "Zp" | "Cf" {
      found.push(c)
    }
  }

  found
}

test "separators and format characters make a name only beside something else" {
  invisible = invisible_characters()
  expect invisible.size > 180
  for i, c in invisible {
    for name in ["{c}", "{c} {invisible[i / 2]}{invisible[invisible.size - 1 - i]}"] {
      for rest in ["", ": hard", " : easy 27"] {
        expect parse("Ann\n{name}{rest}\nBen", :easy) fails BadList.line(2, _)
        expect parse("Ann\n{name}王{name}{rest}", :easy)[1].name == "{name}王{name}"
      }
    }
  }
}

test "the first bad line is given by its number in the file" {
  (line, problem) = each(
    ("Ben: hrad", Problem.unknown_level),
    ("Ben:", Problem.unknown_level),
    ("Ben: easy: hard", Problem.unknown_level),
    ("Ben:Lee: hard", Problem.unknown_level),
    ("Ben: 403052", Problem.unknown_level),
    ("Ben: 403052 hard", Problem.unknown_level),
    ("Ben: hard403052", Problem.unknown_level),
    ("Ben: hard\u{c}403052", Problem.unknown_level),
    ("Ben: hard\u{a0}403052", Problem.unknown_level),
    ("Ben: hard 4294967296", Problem.bad_seed),
    ("Ben: hard 18446744073709551617", Problem.bad_seed),
    ("Ben: hard -27", Problem.bad_seed),
    ("Ben: hard +27", Problem.bad_seed),
    ("Ben: hard 403,052", Problem.bad_seed),
    ("Ben: hard 403 052", Problem.bad_seed),
    ("Ben: hard ٢٧", Problem.bad_seed),
    ("Ben: hard again", Problem.bad_seed),
    ("Ben: hard 403052 again", Problem.bad_seed),
    (" : hard", Problem.name_length),
    ("Ben\thard", Problem.control),
    ("Ben\rCara", Problem.control),
    ("\u{c}", Problem.control),
    ("Ben\u{0}", Problem.control),
    ("Ben\u{7f}", Problem.control),
    ("Ben\u{85}", Problem.control),
  )
  expect parse("Ann\r\n\r\n{line}\r\nCara: ?\r\n", :easy) fails BadList.line(3, problem)
}

test "a line that isn't UTF-8 is bad, but an earlier bad line comes first" {
  latin_1: List<u8> = ['Z', 'o', 0xeb]
  expect parse(concat(["Ann\n", latin_1]), :easy) fails BadList.line(2, :not_utf8)
  expect parse(concat(["Ann:\n", latin_1]), :easy) fails BadList.line(1, :unknown_level)
}

test "a list has 1 to 200 students" {
  expect parse(each("", "\u{feff}", " \r\n\t\n"), :easy) fails BadList.count(0)
  expect parse("Ann", :easy).size == 1
  expect parse("Ann\n\n".repeat(200), :easy).size == 200
  expect parse("Ann\n".repeat(201), :easy) fails BadList.count(201)
  expect parse("{"Ann\n".repeat(201)}Ben:", :easy) fails BadList.line(202, :unknown_level)
}

test "any bytes are either refused, or give names that keep the rules" (list: List<u8>) {
  students = parse(list, :easy) catch _ { return }
  for each_one in students {
    expect list.contains(each_one.name) and each_one.name != ""
    expect each_one.name.bytes.all(byte => byte >= ' ' and byte != ':')
  }
}

// The rest run the real command, to see what the teacher is told.

test "a list that's missing or bad is named, and nothing is written" with scenarios {
  cases: List<(Text?, Int, Text)> = [
    (none, 1, "\"class.txt\": no such file or folder"),
    ("", 2, "class.txt: a list has 1 to 200 students, and this has 0"),
    (numbered_students(201), 2, "class.txt: a list has 1 to 200 students, and this has 201"),
    ("{"W".repeat(40)}\n{"W".repeat(41)}\n", 2, "class.txt: line 2: a name has 1 to 40 characters"),
    (
      "Ann\n\nBen: hrad\nCara\n",
      2,
      "class.txt: line 3: a colon has to be followed by easy, medium or hard",
    ),
  ]
  (list, exit_code, reason) = each(cases)
  with_tool(() => {
    if list is some(text) { write_file("class.txt", text) }
    expect run_command(each(class_command, "--class class.txt --key keys.html"))
      == CommandResult { exit_code, stderr: "bone: {reason}\n" }
    expect read_file("maps.html") is none and read_file("keys.html") is none
  })
}

test "a seed with no level, a bad seed or more words make a bad line" with scenarios {
  bad_seed = "a level can only be followed by a seed, in digits, from 0 to 4294967295"
  no_level = "a colon has to be followed by easy, medium or hard"
  with_tool(() => {
    expect_refusal("Ann\n\nBen: hard 4294967296\n", "", "line 3: {bad_seed}")
    expect_refusal("Ann\nBen: 403052\n", "", "line 2: {no_level}")
    expect_refusal("Ann\nBen\nCara\nDev: easy -27\n", "", "line 4: {bad_seed}")
    expect_refusal("Ann\nBen: hard 403052 again\n", "", "line 2: {bad_seed}")
  })
}

test "a line that only looks blank is a bad line" with scenarios {
  list = "Ann\n \t\n{each("\u{a0}", "\u{200b}", "\u{3000}", "\u{a0}\u{200b}")}\nBen\n"
  reason =
    "line 3: this name is invisible, so type one in. Removing the line can change the maps below it"
  with_tool(() => expect_refusal(list, "--seed 2027", reason))
}

test "a name that looks blank is accepted, if it's not a separator or a format character"
    with scenarios {
  name = each("\u{3164}", "\u{2800}", "\u{fe0f}")
  with_tool(() => {
    write_file("class.txt", "Ann\n{name}\nBen\n")
    expect run_command("{class_command} --seed 2027") == CommandResult {}
    expect pieces(saved(:set).0, ">Name: ", "<") == ["Ann", name, "Ben"]
  })
}
