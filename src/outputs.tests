// Saving, by the real command on a simulated disk. test/destinations.py and test/unwritable.py try
// real links, pipes and devices.
import server/scenarios { CommandResult, main_host, read_file, run_command, write_file }
import ./main { saved, with_tool }

test "the key never takes the map's place" with scenarios {
  with_tool(() => {
    refused = run_command("--seed 7 -o sheet.svg --key {each("sheet.svg", "./sheet.svg")}")
    expect refused.exit_code == 2 and refused.stderr.contains("name the same file")
    expect read_file("sheet.svg") == run_command("--seed 7").stdout
  })
}

test "if a set's keys share the maps' file, it gets the maps" with scenarios {
  with_tool(() => {
    write_file("class.txt", "Ann\n")
    command = "--class class.txt --seed 7 --level easy"
    expect run_command("{command} -o maps.html --key ./maps.html").exit_code == 2
    expect read_file("maps.html") == run_command("{command} --key keys.html").stdout
  })
}

test "a sheet that can't be saved is reported" with scenarios {
  with_tool(() => {
    expect run_command("-o nowhere/map.svg") == CommandResult {
      exit_code: 1,
      stderr: "bone: \"nowhere/map.svg\": no such file or folder\n",
    }
  })
}

test "a key that can't be saved leaves the old maps" with scenarios {
  with_tool(() => {
    write_file("class.txt", "Ann\nBen\n")
    write_file("maps.html", "Last week\n")
    expect run_command("{each("--class class.txt", "")} -o maps.html --key missing/keys.html")
      == CommandResult {
        exit_code: 1,
        stderr: "bone: \"missing/keys.html\": no such file or folder\n",
      }

    expect read_file("maps.html") == "Last week\n"
    expect run_command("--class maps.html --seed 2027 -o a.html --key b.html") == CommandResult {}
  })
}

test "whichever step the disk fails at, both files are saved or neither is" with scenarios {
  set_time_limit(120s)
  command = "{each("", "--class class.txt")} --seed 7 --level easy"
  olds: List<Text?> = [none, "Last week"]
  before = (each(olds), each(olds).map(text => "{text}'s key"))
  with_tool(() => {
    write_file("class.txt", "Ann\n")
    expect run_command("{command} -o map.svg --key key.svg") == CommandResult {}
    (new_map, new_key) = saved(:single)

    var step = 0
    while main_host().edit_disk(disk => disk.failing_calls.is_empty()) {
      if before.0 is some(text) { write_file("map{step}", text) }
      if before.1 is some(text) { write_file("key{step}", text) }
      main_host().edit_disk(disk => { disk.failing_calls = [step] })
      exit_code = run_command("{command} -o map{step} --key key{step}").exit_code
      after = (read_file("map{step}"), read_file("key{step}"))
      if exit_code == 0 {
        expect after.0 == new_map and after.1 == new_key
      } else {
        expect exit_code == 1 and after == before
      }

      step += 1
    }

    expect step > 10
  })
}

test "if the disk goes on failing, the old map outlasts its key, and a changed file is reported"
    with scenarios {
  with_tool(() => {
    var reports = 0
    for step in 0..100 {
      for file in ["map.svg", "key.svg"] { write_file(file, "Last week") }
      main_host().edit_disk(disk => { disk.failing_changes = [step] + List.filled(100, 0) })
      ended = run_command("--seed 7 --level easy -o map.svg --key key.svg")
      main_host().edit_disk(disk => disk.failing_changes.clear())
      if ended.exit_code == 0 { break }

      (map, its_key) = saved(:single)
      expect ended.exit_code == 1
      expect ended.stderr.contains("couldn't be put back") == (its_key != "Last week")
      if its_key == "Last week" { expect map == "Last week" } else { reports += 1 }
    }

    expect reports > 0
  })
}
