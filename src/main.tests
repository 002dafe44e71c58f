// The command's options, and single maps. These tests run the real main on a simulated machine, and
// other modules' tests use the helpers here to do the same.
import clock { FakeRandom }
import codec
import sha256
import server/scenarios { CommandResult, read_file, run_command, write_file }
import ./excerpts { first_piece }
import ./guesses { Solved, good_guesses }
import ./samples { at }

pub fn with_tool(scene: fn()) { scenarios.run(main, autostart: false, scene) }

shared type RunCounter { count: u64 = 0 }
shared port Runs = RunCounter { next }

fn RunCounter.next(edit self) -> u64 {
  @count += 1
  @count
}

// The first command always gets the same random numbers, and so on, so a test can't fail by chance.
pub fn with_fixed_luck(scene: fn()) {
  with Runs = RunCounter {} {
    scenarios.run(
      () => with Random = FakeRandom { seed: Runs.next() } { main() },
      autostart: false,
      scene,
    )
  }
}

// Where these tests usually save one map and its key, or a class's set.
pub table Sheets | map_file: Str | key_file: Str {
  single         | "map.svg"     | "key.svg"
  set            | "maps.html"   | "keys.html"
}

pub fn saved(sheets: Sheets) -> (Text, Text) {
  (
    read_file(sheets.map_file) else panic("there's no map"),
    read_file(sheets.key_file) else panic("there's no key"),
  )
}

test "the map is printed, or saved if there's a name for it" with scenarios {
  with_tool(() => {
    printed = run_command("--seed 7")
    expect printed.exit_code == 0 and printed.stderr == ""
    expect printed.stdout.starts_with("<svg ") and printed.stdout.ends_with("</svg>\n")
    expect printed.stdout.contains(">Seed 7, medium<")

    expect run_command("--seed 7 -o map.svg") == CommandResult {}
    expect read_file("map.svg") == printed.stdout
  })
}

test "the key is saved beside the same map, whose own sheet has no working" with scenarios {
  with_tool(() => {
    map = run_command("--seed 7").stdout
    expect run_command("--seed 7 --key key.svg") == CommandResult { stdout: map }

    saved_key = read_file("key.svg") else panic("there's no key")
    for giveaway in ["Key: ", "Rules out", "'answer'", "'shade'", "'boundary'"] {
      expect saved_key.contains(giveaway) and not map.contains(giveaway)
    }
  })
}

// Unlike the values in reprints.tests, these may change, but only when a drawing is meant to.
test "a map, a key and a set's keys are the same, byte for byte" with scenarios {
  (options, fingerprint) = each(
    ("--level easy --seed 2027 -o sheet", "246d14b8b9bab4d5"),
    ("--level medium --seed 876398 -o map.svg --key sheet", "3c933c00c4e1098d"),
    ("--class class.txt --seed 2027 -o maps.html --key sheet", "0ba1dff23d2754f1"),
  )
  with_tool(() => {
    write_file("class.txt", "Ben: hard 403052\nAnn\n")
    expect run_command(options) == CommandResult {}
    expect read_file("sheet") is some(file) and codec.hex(sha256.sha256(file)[..8]) == fingerprint
  })
}

test "a wrong option is refused" with scenarios {
  with_tool(() => {
    refused = run_command(each("--seed -1", "--seed 4294967296", "--level fiendish", "map.svg"))
    expect refused.exit_code == 2 and refused.stdout == ""
  })
}

test "a class needs a key, and no output may replace its list" with scenarios {
  (outputs, reason) = each(
    ("-o maps.html", "--class needs --key"),
    ("", "--class needs --key"),
    ("-o maps.html --key ./class.txt", "an output would replace this list"),
    ("--key class.txt", "an output would replace this list"),
    ("-o class.txt --key keys.html", "an output would replace this list"),
  )
  with_tool(() => {
    write_file("class.txt", "Ann\n")
    refused = run_command("--class class.txt {outputs}")
    expect refused.exit_code == 2 and refused.stdout == "" and refused.stderr.contains(reason)
    expect read_file("class.txt") == "Ann\n"
    expect read_file("maps.html") is none and read_file("keys.html") is none
  })
}

test "a random map can be made again from the seed that's printed on it" with scenarios {
  with_tool(() => {
    map = run_command("--level easy").stdout
    expect run_command("--level easy --seed {first_piece(map, ">Seed ", ",")}").stdout == map
  })
}

test "both saved sheets are those of the seed in the map's corner" with scenarios {
  command = "--level {each(Level.all).name} -o map.svg --key key.svg"
  with_tool(() => {
    expect run_command(command) == CommandResult {}
    first = saved(:single)
    expect run_command("{command} --seed {first_piece(first.0, ">Seed ", ",")}") == CommandResult {}
    expect saved(:single) == first
  })
}

test "without a seed, it doesn't keep making the same map" with scenarios {
  with_tool(() => {
    maps = List.filled_by(3, _ => run_command("--level easy").stdout)
    expect Set.of(maps).size > 1
  })
}

// Takes the spots from the map, and the answer from the key.
fn read_sheets(map: Str, its_key: Str) -> Solved {
  spots = map.split_text("class='spot'").list()[1..].map(cross => {
    [x, y] = first_piece(cross, "translate(", ")").words().filter_map(word => word.to_int())
      else panic("a cross has two coordinates")
    Spot { letter: Char(first_piece(cross, "aria-hidden='true'>", "<")[0]), at: at(x, y) }
  })

  answer = spots.first_where(spot => its_key.contains(">Key: the bone is at {spot.letter}<"))
  Solved { spots, answer: answer else panic("the key names no spot") }
}

test "on the sheets that are saved without a seed, no guess is a good one" with scenarios {
  set_time_limit(300s)
  with_fixed_luck(() => {
    maps = List.filled_by(800, _ => {
      expect run_command("--level medium -o map.svg --key key.svg") == CommandResult {}
      (map, its_key) = saved(:single)
      read_sheets(map, its_key)
    })

    expect good_guesses(maps) == []
  })
}
