// The teacher's key: the same map at the same scale, with each clue drawn and the answer marked.
import markup
import ./clues { Clue }
import ./constructions { curves }
import ./garden
import ./numbering
import ./pen { ink }
import ./pictures
import ./puzzle { Puzzle }
import ./scenery
import ./shading
import ./sheet { Page }

// One for each clue. Each line has its clue's number too, for a key that's printed in grey.
const colours: List<Text> = ["#1565b0", "#c62f45", "#12805c", "#7b45a8", "#a85f00"]

const ruled_out_colour = "#7d7871"

// Below the last of five clues' working, and above the seed.
const name_y = sheet.words_top + 515

// Whose key it is, in a class's set. Places start at 1.
pub data Owner { place: Int, name: Text }

// A set's keys share one document, where a repeated id would give them all the first's shading. So
// each place has its own run of ids. A key takes one for each clue, so ten is enough for any level.
const ids_per_key = 10

pub fn key(puzzle: Puzzle, edition: Str, owner: Owner? = none) -> Text {
  first_id = ids_per_key * (owner?.place else 0)
  name: Html = if owner is some(student) { sheet.name_line(student.name, name_y) } else { "" }
  answer = puzzle.answer()
  crosses = puzzle.spots.map(
    spot => scenery.spot(spot, if spot == answer { ink } else { ruled_out_colour })
  )

  svg = Page {
    title: "Key: the bone is at {answer.letter}",
    introduction: [
      "{puzzle.plan.terrier}'s garden, at the same scale as the map. Lay one over the other to mark it.",
      "The shaded ground fits all of the clues. Thin arcs show one way to draw each line.",
    ],
    drawing: """
      {scenery.background(puzzle.plan)}
      {shading.shade(puzzle.clues, "#ffd23f", first_id)}
      {drawn_marks(puzzle.clues)}
      {drawn_clues(puzzle.clues, first_id)}
      {scenery.foreground(puzzle.plan)}
      {crosses}
      <circle class='answer' cx='{answer.at.x}' cy='{answer.at.y}' r='19' fill='none' stroke='{ink}' stroke-width='4'/>
      {drawn_numbers(puzzle)}
      """,
    words: "{workings(puzzle)}{name}",
    edition,
  }.svg()

  // On a key that's not in a set, the garden's id has no 0. Html allows only an Int in that place,
  // and has no way to leave one out, so it's dropped from the finished text.
  if owner is none { svg.replace("garden0", "garden") } else { svg }
}

fn drawn_clues(clues: [Clue], first_id: Int) -> Html {
  drawn = List<Html>.filled_by(clues.size, i => {
    strokes = curves(clues[i]).map(curve => pen.stroke(curve.outline(), colours[i], 5))
    "<g class='boundary'>{strokes}</g>\n"
  })

  """
    <clipPath id='garden{first_id}'><rect width='{garden.width}' height='{garden.height}'/></clipPath>
    <g clip-path='url(#garden{first_id})'>{drawn}</g>
    """
}

fn drawn_marks(clues: [Clue]) -> List<Html> {
  var drawn = List<Html>()
  for i, clue in clues {
    for mark in constructions.marks(clue) {
      drawn.push(match mark {
        :arc(arc) => pen.stroke(arc.outline(), colours[i], 3)
        :guide(segment) => pen.stroke(segment.outline(), colours[i], 2, dashes: "6 9")
      })
    }
  }

  drawn
}

fn drawn_numbers(puzzle: Puzzle) -> List<Html> {
  numbering.numbers(puzzle)
    .map(number => scenery.placed(number.at, sheet.clue_number(number.clue, colours[number.clue])))
}

// Lists the clues, each with the spots that it's the first to rule out.
fn workings(puzzle: Puzzle) -> Html {
  var rows = List<Html>(), y = sheet.words_top
  for i, clue in puzzle.clues {
    letters = puzzle.ruled_out_by(i).map(spot => "{spot.letter}").join(", ")
    rows.push("""
      {sheet.clue_line(i, clue, y, colours[i])}
      <text class='working' x='{sheet.left_margin + 70}' y='{y + 42}' font-size='30'>{constructions.method(clue)} Rules out {letters}.</text>
      """)
    y += 104
  }

  """
    {rows}
    <g transform='translate({sheet.left_margin + sheet.number_radius} {y - 4}) rotate(-30) scale(0.55)'>{pictures.bone}</g>
    <text x='{sheet.left_margin + 70}' y='{y + 10}' font-size='42' font-weight='bold'>That leaves {puzzle.answer().letter}.</text>
    """
}
