// These tests run the real main on a simulated machine.
import clock { FakeRandom }
import codec
import sha256
import server/scenarios { CommandResult, read_file, run_command, write_file }
import ./class_set { class_command, every_third_kept, expect_refusal, numbered_students }
import ./excerpts { first_piece, pieces }
import ./guesses { Solved, good_guesses }
import ./samples { at }

pub fn with_tool(scene: fn()) { scenarios.run(main, autostart: false, scene) }

test "the map is printed, or saved if there's a name for it" with scenarios {
  with_tool(() => {
    printed = run_command("--seed 7")
    expect printed.exit_code == 0 and printed.stderr == ""
    expect printed.stdout.starts_with("<svg ") and printed.stdout.ends_with("</svg>\n")
    expect printed.stdout.contains(">Seed 7, medium<")

    expect run_command("--seed 7 -o map.svg") == CommandResult {}
    expect read_file("map.svg") == printed.stdout
  })
}

test "a random map can be made again from the seed that's printed on it" with scenarios {
  with_tool(() => {
    map = run_command("--level easy").stdout
    expect run_command("--level easy --seed {first_piece(map, ">Seed ", ",")}").stdout == map
  })
}

test "without a seed, it doesn't keep making the same map" with scenarios {
  with_tool(() => {
    maps = List.filled_by(3, _ => run_command("--level easy").stdout)
    expect Set.of(maps).size > 1
  })
}

test "a wrong option is refused" with scenarios {
  with_tool(() => {
    refused = run_command(each("--seed -1", "--seed 4294967296", "--level fiendish", "map.svg"))
    expect refused.exit_code == 2 and refused.stdout == ""
  })
}

test "the key is saved beside the same map, whose own sheet has no working" with scenarios {
  with_tool(() => {
    map = run_command("--seed 7").stdout
    expect run_command("--seed 7 --key key.svg") == CommandResult { stdout: map }

    saved_key = read_file("key.svg") else panic("there's no key")
    for giveaway in ["Key: ", "Rules out", "'answer'", "'shade'", "'boundary'"] {
      expect saved_key.contains(giveaway) and not map.contains(giveaway)
    }
  })
}

// Unlike the values in reprints.tests, these may change, but only when a drawing is meant to.
test "a map, a key and a set's keys are the same, byte for byte" with scenarios {
  (options, fingerprint) = each(
    ("--level easy --seed 2027 -o sheet", "246d14b8b9bab4d5"),
    ("--level medium --seed 876398 -o map.svg --key sheet", "3c933c00c4e1098d"),
    ("--class class.txt --seed 2027 -o maps.html --key sheet", "0ba1dff23d2754f1"),
  )
  with_tool(() => {
    write_file("class.txt", "Ben: hard 403052\nAnn\n")
    expect run_command(options) == CommandResult {}
    expect read_file("sheet") is some(file) and codec.hex(sha256.sha256(file)[..8]) == fingerprint
  })
}

// Where these tests usually save one map and its key, or a class's set.
pub table Sheets | map_file: Str | key_file: Str {
  single         | "map.svg"     | "key.svg"
  set            | "maps.html"   | "keys.html"
}

pub fn saved(sheets: Sheets) -> (Text, Text) {
  (
    read_file(sheets.map_file) else panic("there's no map"),
    read_file(sheets.key_file) else panic("there's no key"),
  )
}

// Takes the spots from the map, and the answer from the key.
fn read_sheets(map: Str, its_key: Str) -> Solved {
  spots = map.split_text("class='spot'").list()[1..].map(cross => {
    [x, y] = first_piece(cross, "translate(", ")").words().filter_map(word => word.to_int())
      else panic("a cross has two coordinates")
    Spot { letter: Char(first_piece(cross, "aria-hidden='true'>", "<")[0]), at: at(x, y) }
  })

  answer = spots.first_where(spot => its_key.contains(">Key: the bone is at {spot.letter}<"))
  Solved { spots, answer: answer else panic("the key names no spot") }
}

shared type RunCounter { count: u64 = 0 }
shared port Runs = RunCounter { next }

fn RunCounter.next(edit self) -> u64 {
  @count += 1
  @count
}

// The first command always gets the same random numbers, and so on, so a test can't fail by chance.
pub fn with_fixed_luck(scene: fn()) {
  with Runs = RunCounter {} {
    scenarios.run(
      () => with Random = FakeRandom { seed: Runs.next() } { main() },
      autostart: false,
      scene,
    )
  }
}

test "on the sheets that are saved without a seed, no guess is a good one" with scenarios {
  set_time_limit(300s)
  with_fixed_luck(() => {
    maps = List.filled_by(800, _ => {
      expect run_command("--level medium -o map.svg --key key.svg") == CommandResult {}
      (map, its_key) = saved(:single)
      read_sheets(map, its_key)
    })

    expect good_guesses(maps) == []
  })
}

test "both saved sheets are those of the seed in the map's corner" with scenarios {
  command = "--level {each(Level.all).name} -o map.svg --key key.svg"
  with_tool(() => {
    expect run_command(command) == CommandResult {}
    first = saved(:single)
    expect run_command("{command} --seed {first_piece(first.0, ">Seed ", ",")}") == CommandResult {}
    expect saved(:single) == first
  })
}

test "a list that's missing or bad is named, and nothing is written" with scenarios {
  cases: List<(Text?, Int, Text)> = [
    (none, 1, "\"class.txt\": no such file or folder"),
    ("", 2, "class.txt: a list has 1 to 200 students, and this has 0"),
    (numbered_students(201), 2, "class.txt: a list has 1 to 200 students, and this has 201"),
    ("{"W".repeat(40)}\n{"W".repeat(41)}\n", 2, "class.txt: line 2: a name has 1 to 40 characters"),
    (
      "Ann\n\nBen: hrad\nCara\n",
      2,
      "class.txt: line 3: a colon has to be followed by easy, medium or hard",
    ),
  ]
  (list, exit_code, reason) = each(cases)
  with_tool(() => {
    if list is some(text) { write_file("class.txt", text) }
    expect run_command(each(class_command, "--class class.txt --key keys.html"))
      == CommandResult { exit_code, stderr: "bone: {reason}\n" }
    expect read_file("maps.html") is none and read_file("keys.html") is none
  })
}

test "a class needs a key, and no output may replace its list" with scenarios {
  (outputs, reason) = each(
    ("-o maps.html", "--class needs --key"),
    ("", "--class needs --key"),
    ("-o maps.html --key ./class.txt", "an output would replace this list"),
    ("--key class.txt", "an output would replace this list"),
    ("-o class.txt --key keys.html", "an output would replace this list"),
  )
  with_tool(() => {
    write_file("class.txt", "Ann\n")
    refused = run_command("--class class.txt {outputs}")
    expect refused.exit_code == 2 and refused.stdout == "" and refused.stderr.contains(reason)
    expect read_file("class.txt") == "Ann\n"
    expect read_file("maps.html") is none and read_file("keys.html") is none
  })
}

test "a seed with no level, a bad seed or more words make a bad line" with scenarios {
  bad_seed = "a level can only be followed by a seed, in digits, from 0 to 4294967295"
  no_level = "a colon has to be followed by easy, medium or hard"
  with_tool(() => {
    expect_refusal("Ann\n\nBen: hard 4294967296\n", "", "line 3: {bad_seed}")
    expect_refusal("Ann\nBen: 403052\n", "", "line 2: {no_level}")
    expect_refusal("Ann\nBen\nCara\nDev: easy -27\n", "", "line 4: {bad_seed}")
    expect_refusal("Ann\nBen: hard 403052 again\n", "", "line 2: {bad_seed}")
  })
}

test "a line that only looks blank is a bad line" with scenarios {
  list = "Ann\n \t\n{each("\u{a0}", "\u{200b}", "\u{3000}", "\u{a0}\u{200b}")}\nBen\n"
  reason =
    "line 3: this name is invisible, so type one in. Removing the line can change the maps below it"
  with_tool(() => expect_refusal(list, "--seed 2027", reason))
}

test "a name that looks blank is accepted, if it's not a separator or a format character"
    with scenarios {
  name = each("\u{3164}", "\u{2800}", "\u{fe0f}")
  with_tool(() => {
    write_file("class.txt", "Ann\n{name}\nBen\n")
    expect run_command("{class_command} --seed 2027") == CommandResult {}
    expect pieces(saved(:set).0, ">Name: ", "<") == ["Ann", name, "Ben"]
  })
}

const way_out = "so give this student a separate list, as a new set with its own files. For this list, leaving out --seed changes every map that isn't kept"

// Set 2027 deals Ann 525749 and Ben 73869. Both 73869 on medium and 375 on easy have the answer K.
test "a kept map that clashes is refused, with both lines and a way out" with scenarios {
  (list, reason) = each(
    ("Ann\n\nBen: easy 2027", "line 3: its seed is the set's too, {way_out}"),
    (
      "Ann: hard\nBen\nCara\nDev: easy 525749\n",
      "line 4: the new map for line 1 has the same seed, {way_out}",
    ),
    (
      "\nAnn: hard\nBen\nCara\nDev: easy 525749",
      "line 5: the new map for line 2 has the same seed, {way_out}",
    ),
    (
      "\nAnn: hard 27\nBen\nCara\nDev: easy 027",
      "line 5: line 2 gives the same seed, and no two students may share one",
    ),
    (
      "Ann: hard\n\nBen\nCara: easy 375",
      "line 4: the new map for line 3 has the same answer, {way_out}",
    ),
    (
      "Lee, Ann: Hard\nBen\nCara: easy\nBen\nDev: easy 563727\n",
      "line 5: the new map for line 4 has the same answer, {way_out}",
    ),
    (
      "Ben: medium 73869\n\nAnn\n\nCara: easy 375",
      "line 5: the map on line 1 has the same answer, so put them at least three places apart",
    ),
  )
  with_tool(() => expect_refusal(list, "--seed 2027", reason))
}

test "a latecomer who clashes is told of a way out that changes nobody else's map" (
  set_seed: u32,
  other: u32,
) with scenarios {
  with_fixed_luck(() => {
    list = "Ann: easy\nBen: easy\n"
    write_file("class.txt", list)
    expect run_command("{class_command} --seed {set_seed}") == CommandResult {}
    handed_out = saved(:set)

    // The set's seed, each map's, and one that may have a neighbour's answer.
    taken = pieces(handed_out.0, ">Seed ", ",")
    for seed in taken + ["{set_seed}", "{other}"] {
      write_file("class.txt", "{list}Cara: easy {seed}\n")
      ended = run_command("--class class.txt --seed {set_seed} --key joined.html")
      if ended.exit_code == 0 { continue }

      expect ended.stderr.contains(": line 3: ") and ended.stderr.ends_with("{way_out}\n")
      write_file("late.txt", "Cara: easy {seed}\n")
      late = run_command("--class late.txt --key late.html")
      expect late.exit_code == 0 and late.stdout.contains(">Seed {seed}, easy<")
      expect saved(:set) == handed_out
    }
  })
}

test "without --seed, two kept maps that clash are still refused" with scenarios {
  reason = "line 4: the map on line 2 has the same answer, so put them at least three places apart"
  with_fixed_luck(() => expect_refusal("Ann\nBen: medium 73869\nCara\nDev: easy 375", "", reason))
}

test "a repeated seed at the end of a long list is reported" with scenarios {
  var lines = every_third_kept(:hard, first: 102, kept: [
    276581, 139978, 467895, 607464, 523842, 321370, 810591, 865070, 151762, 439967, 883309, 589654,
    101787, 541492, 166309, 518438, 265837, 104125, 131151, 384214, 890380, 517650, 336377, 860119,
    306324, 58190, 83236, 112658, 218256, 19939, 74923, 317814, 349041,
  ])
  lines[199].add(" 349041")
  reason = "line 200: line 198 gives the same seed, and no two students may share one"
  with_fixed_luck(() => expect_refusal(lines.join("\n"), each("--seed 1", ""), reason))
}

test "two kept maps with one answer are reported ahead of a clash with a new map" with scenarios {
  list = "Lee, Ann: Hard\nBen\nCara: easy\nBen\nDev: easy 563727\nEve: medium 426400\n"
  reason = "line 6: the map on line 5 has the same answer, so put them at least three places apart"
  with_fixed_luck(() => expect_refusal(list, each("--seed 2027", ""), reason))
}

table OldMap  | level: Level | seed: Int | answer: Char {
  easy_f      | :easy        | 563727    | 'F'
  easy_h      | :easy        | 27        | 'H'
  easy_k      | :easy        | 375       | 'K'
  easy_2027   | :easy        | 2027      | 'H'
  medium_f    | :medium      | 426400    | 'F'
  medium_h    | :medium      | 235664    | 'H'
  medium_k    | :medium      | 73869     | 'K'
  medium_2027 | :medium      | 2027      | 'P'
}

// Returns what's wrong between the kept maps, in a list that has a blank line above each student.
fn first_mistake(kept: [OldMap?]) -> Text? {
  var twins = List<Text>(), neighbours = List<Text>()
  for i in 0..kept.size {
    for j in 0..i {
      (some(one), some(other)) = (kept[i], kept[j]) else continue
      (line, above) = (2 * i + 2, 2 * j + 2)
      if one.seed == other.seed {
        twins.push(
          "line {line}: line {above} gives the same seed, and no two students may share one"
        )
      } else if i - j <= 2 and one.answer == other.answer {
        neighbours.push(
          "line {line}: the map on line {above} has the same answer, so put them at least three places apart"
        )
      }
    }
  }

  (twins + neighbours).first()
}

test "in any list, the first repeated seed is reported, or else the first kept neighbours' answer" (
  kept: [OldMap?; 6],
  has_seed: Bool,
) with scenarios {
  reason = first_mistake(kept) else return
  lines = kept.map(map => if map is some(given) {
    "\nAnn: {given.level.name} {given.seed}\n"
  } else {
    "\nBen: easy\n"
  })

  with_fixed_luck(
    () => expect_refusal(lines.join(""), if has_seed { "--seed 2027" } else { "" }, reason)
  )
}
