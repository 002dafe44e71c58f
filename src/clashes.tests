// What the real command says of each clash, and whether its advice is safe to follow.
import server/scenarios { CommandResult, run_command, write_file }
import ./class_set { class_command, expect_refusal }
import ./excerpts { pieces }
import ./main { saved, with_fixed_luck, with_tool }

const advice = "so give this student a separate list, as a new set with its own files. For this list, leaving out --seed changes every map that isn't kept"

// Set 2027 deals Ann 525749 and Ben 73869. Both 73869 on medium and 375 on easy have the answer K.
test "a kept map that clashes is refused, with both lines and a way out" with scenarios {
  (list, reason) = each(
    ("Ann\n\nBen: easy 2027", "line 3: its seed is the set's too, {advice}"),
    (
      "Ann: hard\nBen\nCara\nDev: easy 525749\n",
      "line 4: the new map for line 1 has the same seed, {advice}",
    ),
    (
      "\nAnn: hard\nBen\nCara\nDev: easy 525749",
      "line 5: the new map for line 2 has the same seed, {advice}",
    ),
    (
      "\nAnn: hard 27\nBen\nCara\nDev: easy 027",
      "line 5: line 2 gives the same seed, and no two students may share one",
    ),
    (
      "Ann: hard\n\nBen\nCara: easy 375",
      "line 4: the new map for line 3 has the same answer, {advice}",
    ),
    (
      "Lee, Ann: Hard\nBen\nCara: easy\nBen\nDev: easy 563727\n",
      "line 5: the new map for line 4 has the same answer, {advice}",
    ),
    (
      "Ben: medium 73869\n\nAnn\n\nCara: easy 375",
      "line 5: the map on line 1 has the same answer, so put them at least three places apart",
    ),
  )
  with_tool(() => expect_refusal(list, "--seed 2027", reason))
}

test "a latecomer who clashes is told of a way out that changes nobody else's map" (
  set_seed: u32,
  other: u32,
) with scenarios {
  with_fixed_luck(() => {
    list = "Ann: easy\nBen: easy\n"
    write_file("class.txt", list)
    expect run_command("{class_command} --seed {set_seed}") == CommandResult {}
    handed_out = saved(:set)

    // The set's seed, each map's, and one that may have a neighbour's answer.
    taken = pieces(handed_out.0, ">Seed ", ",")
    for seed in taken + ["{set_seed}", "{other}"] {
      write_file("class.txt", "{list}Cara: easy {seed}\n")
      ended = run_command("--class class.txt --seed {set_seed} --key joined.html")
      if ended.exit_code == 0 { continue }

      expect ended.stderr.contains(": line 3: ") and ended.stderr.ends_with("{advice}\n")
      write_file("late.txt", "Cara: easy {seed}\n")
      late = run_command("--class late.txt --key late.html")
      expect late.exit_code == 0 and late.stdout.contains(">Seed {seed}, easy<")
      expect saved(:set) == handed_out
    }
  })
}
