// Decides where on the key each line gets its clue's number.
import ./constructions { Curve, curves }
import ./geometry { Point, millimetre }
import ./pen { Vector }
import ./puzzle { Puzzle }
import ./scenery
import ./sheet

// `clue` is an index into the puzzle's clues.
pub data Number { clue: Int, at: Vector }

// Numbers each curve at the point that's furthest from everything else.
pub fn numbers(puzzle: Puzzle) -> List<Number> {
  claim hide_nothing(result, puzzle)

  var taken = busy_places(puzzle), placed = List<Number>()
  for i, clue in puzzle.clues {
    invariant hide_nothing(placed, puzzle)

    other_lines = puzzle.clues
      .filter(other => other != clue)
      .flat_map(curves)
      .flat_map(curve => curve.samples())
    for curve in curves(clue) {
      free = free_places(curve, puzzle, placed)
      place = free.max_by(point => suitability(point, taken, other_lines)) else continue
      placed.push(Number { clue: i, at: place })
      taken.push(place)
    }
  }

  placed
}

// How far a number reaches from its middle. Half of its rim is outside its radius, and the 1 allows
// for rounding the middle to a whole point.
const number_reach = sheet.number_radius + sheet.number_rim.ceil_div(2) + 1

// Returns places on the curve where a number would hide nothing.
fn free_places(curve: Curve, puzzle: Puzzle, placed: [Number]) -> List<Vector> {
  claim every place in result {
    hides_no_mark(place.rounded(), puzzle) and hides_no_number(place.rounded(), placed)
  }

  // A curve that only clips a corner has no room for a number.
  inner = curve.samples()
  if inner.is_empty() { return [] }

  free = inner.filter(place => is_free(place.rounded(), puzzle, placed))
  if not free.is_empty() { return free }

  // A short one may have room only where the number overhangs the garden's edge.
  curve.samples(inset: 0.0).filter(place => is_free(place.rounded(), puzzle, placed))
}

fn is_free(middle: Point, puzzle: Puzzle, placed: [Number]) -> Bool {
  claim if result {
    hides_no_mark(middle, puzzle) and hides_no_number(middle, placed)
  }

  puzzle.spots.all(
    spot => is_off(middle, scenery.cross_bounds, spot.at)
      and is_off(middle, scenery.letter_bounds, spot.at)
  )
    and puzzle.plan.landmarks.all(landmark => is_off(middle, scenery.dot_bounds, landmark.at))
    and placed.all(other => not middle.is_within(2 * number_reach, other.at.rounded()))
}

fn is_off(middle: Point, bounds: scenery.Bounds, mark: Point) -> Bool {
  claim if result {
    every east in mark.x + bounds.left - middle.x..=mark.x + bounds.right - middle.x {
      every south in mark.y + bounds.top - middle.y..=mark.y + bounds.bottom - middle.y {
        east * east + south * south > 27 * 27
      }
    }
  }

  (x, y) = (mark.x - middle.x, mark.y - middle.y)
  least_square(x + bounds.left, x + bounds.right) + least_square(y + bounds.top, y + bounds.bottom)
    > number_reach * number_reach
}

fn least_square(low: Int, high: Int) -> Int {
  claim every n in low..=high { n * n >= result }

  if low > 0 { low * low } else if high < 0 { high * high } else { 0 }
}

// Returns points that between them cover the spots, the pictures, the names and the compass arcs. A
// number had better keep away from them, but only the bounds in `is_free` can rule a place out.
fn busy_places(puzzle: Puzzle) -> List<Vector> {
  // One point does for both a cross and its letter.
  var places =
    puzzle.spots.map(spot => Vector.of(spot.at).part_way(scenery.letter_middle(spot), 0.5))
  east = Vector { x: 1.0, y: 0.0 }
  for landmark in puzzle.plan.landmarks {
    dot = Vector.of(landmark.at)
    places.push(dot)
    places.extend(either_side(dot, east))
    places.extend(either_side(scenery.landmark_name_middle(landmark), east))
  }

  for straight in puzzle.plan.straights {
    places.push(Vector.of(straight.through))
    along = scenery.extent(straight).heading()
    places.extend(either_side(scenery.straight_name_middle(straight), along))
  }

  for mark in puzzle.clues.flat_map(constructions.marks) {
    if mark is :arc(arc) { places.push(arc.through) }
  }

  places
}

// A picture or a name is too wide for one point, so it has one this far to each side of its middle.
const side_step = F64(5 * millimetre)

fn either_side(middle: Vector, along: Vector) -> [Vector; 2] {
  [middle.minus(along.times(side_step)), middle.plus(along.times(side_step))]
}

// From this far, a number doesn't crowd what's at a busy place.
const number_clearance = F64(6 * millimetre)

// Crowding nothing comes before keeping away from the other lines.
fn suitability(point: Vector, taken: [Vector], other_lines: [Vector]) -> (F64, F64) {
  gap = room(point, taken)
  (min(gap, number_clearance), min(gap, 2.0 * room(point, other_lines)))
}

fn room(point: Vector, others: [Vector]) -> F64 {
  others.map(other => point.distance(other)).min() else F64.infinity()
}

// No number hides a dot, a cross, a letter or another number.
spec fn hide_nothing(placed: [Number], puzzle: Puzzle) -> Bool {
  every i, number in placed {
    hides_no_mark(number.at.rounded(), puzzle) and hides_no_number(number.at.rounded(), placed[..i])
  }
}

spec fn hides_no_number(middle: Point, others: [Number]) -> Bool {
  every other in others { not middle.is_within(2 * 27, other.at.rounded()) }
}

// The boxes hold a cross, the widest letter in a wide font, and a dot, as scenery.stet draws them.
spec fn hides_no_mark(middle: Point, puzzle: Puzzle) -> Bool {
  (every spot in puzzle.spots {
    misses(middle, spot.at.x, spot.at.y, 13, 13)
      and misses(middle, spot.at.x + 30, spot.at.y - 18, 20, 18)
  }) and every dot in puzzle.plan.landmarks { misses(middle, dot.at.x, dot.at.y, 8, 8) }
}

// No point of the box is under the number. That reaches 25.5 from its true middle, which is rounded
// here.
spec fn misses(middle: Point, x: Int, y: Int, half_width: Int, half_height: Int) -> Bool {
  every east in x - half_width - middle.x..=x + half_width - middle.x {
    every south in y - half_height - middle.y..=y + half_height - middle.y {
      east * east + south * south > 27 * 27
    }
  }
}
