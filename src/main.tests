// These tests run the real main on a simulated machine.
import server/scenarios { CommandResult, read_file, run_command }

fn with_tool(scene: fn()) { scenarios.run(main, autostart: false, scene) }

test "the map is printed, or saved if there's a name for it" with scenarios {
  with_tool(() => {
    printed = run_command("--seed 7")
    expect printed.exit_code == 0 and printed.stderr == ""
    expect printed.stdout.starts_with("<svg ") and printed.stdout.ends_with("</svg>\n")
    expect printed.stdout.contains(">Seed 7, medium<")

    expect run_command("--seed 7 -o map.svg") == CommandResult {}
    expect read_file("map.svg") == printed.stdout
  })
}

test "a random map can be made again from the seed that's printed on it" with scenarios {
  with_tool(() => {
    map = run_command("--level easy").stdout
    (_, some(rest)) = map.cut_text(">Seed ") else panic("the map has no seed")
    expect run_command("--level easy --seed {rest.cut(',').0}").stdout == map
  })
}

test "without a seed, it doesn't keep making the same map" with scenarios {
  with_tool(() => {
    maps = List.filled_by(3, _ => run_command("--level easy").stdout)
    expect Set.of(maps).size > 1
  })
}

test "a wrong option is refused" with scenarios {
  with_tool(() => {
    refused = run_command(each("--seed -1", "--seed 4294967296", "--level fiendish", "map.svg"))
    expect refused.exit_code == 2 and refused.stdout == ""
  })
}

test "a sheet that can't be saved is reported" with scenarios {
  with_tool(() => {
    expect run_command("-o nowhere/map.svg") == CommandResult {
      exit_code: 1,
      stderr: "bone: \"nowhere/map.svg\": no such file or folder\n",
    }
  })
}

test "the key is saved beside the same map, whose own sheet has no working" with scenarios {
  with_tool(() => {
    map = run_command("--seed 7").stdout
    expect run_command("--seed 7 --key key.svg") == CommandResult { stdout: map }

    saved_key = read_file("key.svg") else panic("there's no key")
    for giveaway in ["Key: ", "Rules out", "'answer'", "'shade'", "'boundary'"] {
      expect saved_key.contains(giveaway) and not map.contains(giveaway)
    }
  })
}

test "the key never takes the map's place" with scenarios {
  with_tool(() => {
    refused = run_command("--seed 7 -o sheet.svg --key {each("sheet.svg", "./sheet.svg")}")
    expect refused.exit_code == 2 and refused.stderr.contains("name the same file")
    expect read_file("sheet.svg") == run_command("--seed 7").stdout
  })
}

test "a key marks a map that was printed before the pictures changed" with scenarios {
  (options, letter) = each(
    ("--level easy --seed 924332", "G"),
    ("--level medium --seed 235664", "H"),
    ("--level hard --seed 403052", "M"),
    ("--level easy --seed 375", "K"),
    ("--level easy --seed 27", "H"),
  )
  with_tool(() => {
    expect run_command("{options} -o map.svg --key key.svg") == CommandResult {}
    expect read_file("key.svg") is some(saved) and saved.contains(">Key: the bone is at {letter}<")
  })
}
