import ./excerpts { pieces }
import ./roster
import ./seating { Seating }

fn dealt(list: Str) -> List<Handout> { dealing.deal(987654321, Seating(roster.parse(list, :easy))) }

test "the maps are in the list's order, with no answer and not the set's seed" {
  handouts = dealt("Lee, Ann: hard\nBen\nCara")
  file = maps(handouts)
  expect pieces(file, ">Name: ", "<") == ["Lee, Ann", "Ben", "Cara"]
  expect pieces(file, ">Seed ", "<") == handouts.map(one => "{one.seed}, {one.student.level.name}")
  for giveaway in ["987654321", "Key: ", "Rules out", "'answer'", "'shade'", "'boundary'"] {
    expect keys(987654321, handouts).contains(giveaway) and not file.contains(giveaway)
  }
}

test "the answer list comes first, and agrees with the keys" {
  handouts = dealt("Lee, Ann: hard\nBen\nCara")
  (list, some(sheets)) = keys(987654321, handouts).cut_text("<svg") else panic("there's no key")
  expect list.contains(">Set's seed: 987654321<")

  names = pieces(sheets, ">Name: ", "<")
  letters = pieces(sheets, "<title>Key: the bone is at ", "<")
  rows = pieces(list, "<tr><td>", "</td></tr>")
  expect rows.size == 3 and names == ["Lee, Ann", "Ben", "Cara"]
  for i, one in handouts {
    expect letters[i] == "{one.puzzle.answer().letter}"
    expect rows[i]
      == "{i + 1}</td><td class='short'><bdi>{names[i]}</bdi></td><td>{one.student.level.name}</td><td>{one.seed}</td><td>{letters[i]}"
  }
}

test "the answer list has 35 students to a page" {
  (count, rows) = each((1, "1"), (35, "35"), (36, "35 1"), (70, "35 35"), (71, "35 35 1"))
  pages = pieces(keys(1, dealt("Ann\n".repeat(count))), "<section>", "</section>")
  expect pages.map(page => "{page.count("<tr><td>")}").join(" ") == rows
}

test "no two keys share an id, and each uses just its own" {
  file = keys(1, dealt("Ann: hard\n".repeat(3) + "Ben\n".repeat(10)))
  ids = pieces(file, " id='", "'")
  expect Set.of(ids).size == ids.size
  for page in pieces(file, "<svg", "</svg>") {
    expect pieces(page, "url(#", ")").sorted() == pieces(page, " id='", "'").sorted()
  }
}

test "a name is never read as markup" {
  handouts = dealt("</svg><script>&amp;")
  for file in [maps(handouts), keys(1, handouts)] {
    expect file.contains("&lt;/svg&gt;&lt;script&gt;&amp;amp;") and not file.contains("<script")
  }
}
