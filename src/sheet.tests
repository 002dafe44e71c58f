import ./excerpts { attributes }
import ./search

test "the name doesn't run on from the answer's blank" {
  puzzle = search.make_puzzle(7, :easy)
  svg = map(puzzle.plan, puzzle.spots, puzzle.clues, "Seed 7, easy")
  (_, some(rest)) = svg.cut_text(">The bone is at ") else panic("there's no line for the answer")

  // Inside one text, SVG prints any run of spaces as a single one.
  expect rest.contains("Name ") and not rest.cut('<').0.contains("Name")
}

test "a name takes the place of its blank, as typed, and nothing else changes" {
  puzzle = search.make_puzzle(7, :easy)
  usual = map(puzzle.plan, puzzle.spots, puzzle.clues, "Seed 7, easy").lines()
  named = map(puzzle.plan, puzzle.spots, puzzle.clues, "Seed 7, easy", "<b>Tom</b>  & Jo").lines()
  expect usual.size == named.size
  for i, row in named {
    if usual[i].contains(">Name _") {
      expect row.ends_with(">Name: &lt;b&gt;Tom&lt;/b&gt;  &amp; Jo</text>")
    } else {
      expect row == usual[i]
    }
  }
}

test "any name ends by the margin, and starts 10 mm after the answer's blank" (name: Text) {
  element = name_line(each(name, "I", "W".repeat(40), "王".repeat(40), "\u{200b}"), 0).xml()
  x = attributes(element, "x")[0].to_int() else panic("x isn't a number")
  expect x >= 900
  expect attributes(element, "textLength")[0].to_int() == 1880 - x
  expect attributes(element, "font-size")[0].to_int() is some(size) and size >= 28
}
