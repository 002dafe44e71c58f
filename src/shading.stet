// Shades the ground where every clue is true.
import markup
import ./boundaries { boundaries }
import ./clues { Clue }
import ./geometry { Circle, Line, Point }
import ./pen { Vector, garden_corners }

// A convex polygon.
type Cell = List<Vector>

// The whole garden is painted, through one stencil for each clue. So the edges are true arcs. The
// stencils are numbered from `first_id`.
pub fn shade(clues: [Clue], colour: Str, first_id: Int) -> Html {
  var shaded: Html =
    "<path class='shade' d='{outline(garden_corners)}' fill='{colour}' fill-opacity='0.55'/>"
  for i, clue in clues {
    shaded = """
      <clipPath id='clue{first_id + i}'><path d='{stencil(clue)}' clip-rule='evenodd'/></clipPath>
      <g clip-path='url(#clue{first_id + i})'>{shaded}</g>
      """
  }

  shaded
}

// Returns the outline of the ground where a clue is true, by the even-odd rule.
fn stencil(clue: Clue) -> Text {
  var cells: List<Cell> = [garden_corners]
  for boundary in boundaries(clue) {
    match boundary {
      :circle(circle) => {
        disc = pen.circle_outline(circle)
        return if clue.fits(circle.centre) { disc } else { "{outline(garden_corners)} {disc}" }
      }
      :line(line, _) => cells = cells.flat_map(cell => split(cell, line))
    }
  }

  // No boundary runs through a cell, so its middle speaks for all of it.
  cells.filter(cell => clue.fits(middle(cell))).map(cell => outline(cell)).join(" ")
}

// Returns the cell's two parts, or the whole of it if the line passes by.
fn split(cell: Cell, line: Line) -> List<Cell> {
  var positive = Cell(), negative = Cell()
  for i, from in cell {
    to = cell[(i + 1) % cell.size]
    (before, after) = (pen.offset(line, from), pen.offset(line, to))
    if before >= 0.0 { positive.push(from) }
    if before <= 0.0 { negative.push(from) }
    if before * after < 0.0 {
      crossing = from.part_way(to, before / (before - after))
      positive.push(crossing)
      negative.push(crossing)
    }
  }

  // Where two lines meet on the garden's edge, rounding can cut off a speck that's all one point.
  [positive, negative].filter(
    part => part.size >= 3 and part.any(corner => corner.distance(part[0]) > 0.5)
  )
}

fn middle(cell: Cell) -> Point {
  var total = Vector { x: 0.0, y: 0.0 }
  for corner in cell { total = total.plus(corner) }
  total.times(1.0 / F64(cell.size)).rounded()
}

fn outline(cell: [Vector]) -> Text { "M {cell.map(corner => corner.pair()).join(" L ")} Z" }
