// A class's two HTML files: the maps, and the answer list with the keys.
import markup
import ./dealing { Handout }
import ./key { Owner }
import ./lettering
import ./pen { ink }
import ./sheet

const rows_per_page = 35

// It isn't told the set's seed.
pub fn maps(handouts: [Handout]) -> Text {
  // A name goes with its own student's garden, spots, clues and seed.
  claim before sheet.map(plan, spots, clues, corner, name) {
    any handout in handouts {
      name == handout.student.name
        and corner == "Seed {handout.seed}, {handout.student.level.name}"
        and plan == handout.puzzle.plan
        and spots == handout.puzzle.spots
        and clues == handout.puzzle.clues
    }
  }

  document("Where the Bone Is Buried", handouts.map(handout => student_map(handout)))
}

pub fn keys(set_seed: u32, handouts: [Handout]) -> Text {
  // A key has the name, puzzle and seed of the student at its place.
  claim before key.key(puzzle, corner, owner) {
    owner is some(Owner { place, name })
      and handouts.get(place - 1) is some(handout)
      and name == handout.student.name
      and corner == "Seed {handout.seed}, {handout.student.level.name}"
      and identical(puzzle, handout.puzzle)
  }

  rows = List.filled_by(handouts.size, i => answer_row(i + 1, handouts[i]))
  lists = rows.chunks(rows_per_page).map(chunk => answer_page(set_seed, chunk))
  sheets = List.filled_by(handouts.size, i => student_key(i + 1, handouts[i]))
  document("Answers and keys", lists + sheets)
}

fn student_map(handout: Handout) -> Text {
  puzzle = handout.puzzle
  sheet.map(puzzle.plan, puzzle.spots, puzzle.clues, edition(handout), handout.student.name)
}

fn student_key(place: Int, handout: Handout) -> Text {
  key.key(handout.puzzle, edition(handout), Owner { place, name: handout.student.name })
}

fn edition(handout: Handout) -> Text { sheet.edition_of(handout.seed, handout.student.level) }

// In hundredths of the font's size. The name's column holds a third as much again.
const long_name = 2000

// A row has the height for two lines, and a name that's likely to need them is set smaller.
fn answer_row(place: Int, handout: Handout) -> Html {
  student = handout.student
  length = if lettering.width(student.name) > long_name { "long" } else { "short" }
  "<tr><td>{place}</td><td class='{length}'><bdi>{student.name}</bdi></td><td>{student.level.name}</td><td>{handout.seed}</td><td>{handout.puzzle.answer().letter}</td></tr>\n"
}

fn answer_page(set_seed: u32, rows: [Html]) -> Text {
  page: Html = """
    <section>
    <h1>Answer list</h1>
    <p>Set's seed: {set_seed}</p>
    <table>
    <thead><tr><th>Place</th><th>Name</th><th>Level</th><th>Seed</th><th>Answer</th></tr></thead>
    <tbody>
    {rows}</tbody>
    </table>
    </section>

    """
  page.into_text()
}

// A sheet fills the paper, so a margin or a gap would shrink it or spill onto a blank page.
const style = """
  @page \{ margin: 0 }
  body \{ margin: 0; font: 3.7mm/1 Georgia, "Liberation Serif", serif; color: {ink} }
  body > * \{ display: block; break-inside: avoid }
  body > * + * \{ break-before: page }
  section \{ width: 170mm; padding: 13mm 20mm 0 }
  h1 \{ margin: 0; font-size: 7.6mm }
  p \{ margin: 3mm 0; font-size: 4.2mm }
  table \{ width: 100%; border-collapse: collapse; table-layout: fixed }
  tr \{ height: 6.2mm; break-inside: avoid; border-bottom: 0.2mm solid #bbb }
  th, td \{ padding: 0 2mm 0 0; text-align: left; white-space: pre-wrap; overflow-wrap: anywhere }
  th \{ width: 17mm }
  th:first-child \{ width: 12mm }
  th:nth-child(2) \{ width: auto }
  td \{ line-height: 2.9mm }
  td:last-child \{ font-weight: bold }
  .long \{ font-size: 2.8mm }
  """

// The pages are already markup, and the title is a constant.
fn document(title: Literal, pages: [Text]) -> Text {
  """
    <!doctype html>
    <html lang='en'>
    <head>
    <meta charset='utf-8'>
    <title>{title}</title>
    <style>
    {style}
    </style>
    </head>
    <body>
    {pages.join("")}</body>
    </html>

    """
}
