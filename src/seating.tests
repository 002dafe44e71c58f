// Kept maps that clash with each other, as the real command reports them.
import server/scenarios
import ./class_set { every_third_kept, expect_refusal }
import ./main { with_fixed_luck }
import ./search { Level }

test "without --seed, two kept maps that clash are still refused" with scenarios {
  reason = "line 4: the map on line 2 has the same answer, so put them at least three places apart"
  with_fixed_luck(() => expect_refusal("Ann\nBen: medium 73869\nCara\nDev: easy 375", "", reason))
}

test "a repeated seed at the end of a long list is reported" with scenarios {
  var lines = every_third_kept(:hard, first: 102, kept: [
    276581, 139978, 467895, 607464, 523842, 321370, 810591, 865070, 151762, 439967, 883309, 589654,
    101787, 541492, 166309, 518438, 265837, 104125, 131151, 384214, 890380, 517650, 336377, 860119,
    306324, 58190, 83236, 112658, 218256, 19939, 74923, 317814, 349041,
  ])
  lines[199].add(" 349041")
  reason = "line 200: line 198 gives the same seed, and no two students may share one"
  with_fixed_luck(() => expect_refusal(lines.join("\n"), each("--seed 1", ""), reason))
}

test "two kept maps with one answer are reported ahead of a clash with a new map" with scenarios {
  list = "Lee, Ann: Hard\nBen\nCara: easy\nBen\nDev: easy 563727\nEve: medium 426400\n"
  reason = "line 6: the map on line 5 has the same answer, so put them at least three places apart"
  with_fixed_luck(() => expect_refusal(list, each("--seed 2027", ""), reason))
}

table OldMap  | level: Level | seed: Int | answer: Char {
  easy_f      | :easy        | 563727    | 'F'
  easy_h      | :easy        | 27        | 'H'
  easy_k      | :easy        | 375       | 'K'
  easy_2027   | :easy        | 2027      | 'H'
  medium_f    | :medium      | 426400    | 'F'
  medium_h    | :medium      | 235664    | 'H'
  medium_k    | :medium      | 73869     | 'K'
  medium_2027 | :medium      | 2027      | 'P'
}

// Returns what's wrong between the kept maps, in a list that has a blank line above each student.
fn first_mistake(kept: [OldMap?]) -> Text? {
  var twins = List<Text>(), neighbours = List<Text>()
  for i in 0..kept.size {
    for j in 0..i {
      (some(one), some(other)) = (kept[i], kept[j]) else continue
      (line, above) = (2 * i + 2, 2 * j + 2)
      if one.seed == other.seed {
        twins.push(
          "line {line}: line {above} gives the same seed, and no two students may share one"
        )
      } else if i - j <= 2 and one.answer == other.answer {
        neighbours.push(
          "line {line}: the map on line {above} has the same answer, so put them at least three places apart"
        )
      }
    }
  }

  (twins + neighbours).first()
}

test "in any list, the first repeated seed is reported, or else the first kept neighbours' answer" (
  kept: [OldMap?; 6],
  has_seed: Bool,
) with scenarios {
  reason = first_mistake(kept) else return
  lines = kept.map(map => if map is some(given) {
    "\nAnn: {given.level.name} {given.seed}\n"
  } else {
    "\nBen: easy\n"
  })

  with_fixed_luck(
    () => expect_refusal(lines.join(""), if has_seed { "--seed 2027" } else { "" }, reason)
  )
}
