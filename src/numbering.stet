// Decides where on the key each line gets its clue's number.
import ./constructions { curves }
import ./geometry { Point, millimetre }
import ./pen { Vector }
import ./puzzle { Puzzle }
import ./scenery

// `clue` is an index into the puzzle's clues.
pub data Number { clue: Int, at: Vector }

// Numbers each curve at the point that's furthest from everything else.
pub fn numbers(puzzle: Puzzle) -> List<Number> {
  // A number never hides a dot, a cross, a letter or another number.
  claim every number in result { hides_no_mark(number.at.rounded(), puzzle) }
  claim every i, number in result {
    every j in 0..i {
      not number.at.rounded().is_within(2 * 27, result[j].at.rounded())
    }
  }

  var taken = scenery.busy_places(puzzle.plan, puzzle.spots), placed = List<Number>()
  for mark in puzzle.clues.flat_map(constructions.marks) {
    if mark is :arc(arc) { taken.push(arc.through) }
  }

  for i, clue in puzzle.clues {
    other_lines = puzzle.clues
      .filter(other => other != clue)
      .flat_map(curves)
      .flat_map(curve => curve.samples())
    for curve in curves(clue) {
      // A curve that only clips a corner has no room for a number.
      place = curve.samples().max_by(point => suitability(point, taken, other_lines)) else continue
      placed.push(Number { clue: i, at: place })
      taken.push(place)
    }
  }

  placed
}

// From this far, a number can't hide what's at a busy place.
const badge_clearance = F64(6 * millimetre)

// Hiding nothing comes before keeping away from the other lines.
fn suitability(point: Vector, taken: [Vector], other_lines: [Vector]) -> (F64, F64) {
  gap = room(point, taken)
  (min(gap, badge_clearance), min(gap, 2.0 * room(point, other_lines)))
}

fn room(point: Vector, others: [Vector]) -> F64 {
  others.map(other => point.distance(other)).min() else F64.infinity()
}

// The boxes hold a cross, the widest letter in a wide font, and a dot, as scenery.stet draws them.
spec fn hides_no_mark(disc: Point, puzzle: Puzzle) -> Bool {
  (every spot in puzzle.spots {
    misses(disc, spot.at.x, spot.at.y, 13, 13)
      and misses(disc, spot.at.x + 30, spot.at.y - 18, 20, 18)
  }) and every dot in puzzle.plan.landmarks { misses(disc, dot.at.x, dot.at.y, 8, 8) }
}

// No point of the box is on a number's disc, which is 25.5 to its rim and is here rounded.
spec fn misses(disc: Point, x: Int, y: Int, half_width: Int, half_height: Int) -> Bool {
  every east in x - half_width - disc.x..=x + half_width - disc.x {
    every south in y - half_height - disc.y..=y + half_height - disc.y {
      east * east + south * south > 27 * 27
    }
  }
}
