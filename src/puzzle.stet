// A fair puzzle. This module is the only way to make one, so whatever is drawn has passed its
// check.
import ./boundaries { is_clear_cut, is_alike_from_the_side, survives_a_skew, survives_a_slip }
import ./clues { Clue, has_one_reading }
import ./garden { Garden }
import ./geometry { Point }

pub data Spot { letter: Char, at: Point }

// `bone` is an index into `spots`.
pub type Puzzle {
  pub readonly plan: Garden,
  pub readonly spots: List<Spot>,
  pub readonly clues: List<Clue>,
  pub readonly bone: Size,
}
  claim @bone < @spots.size

  // The bone's spot fits every clue, and no other spot does.
  claim every i, spot in @spots {
    (every clue in @clues { clue.fits(spot.at) }) == (i == @bone)
  }

  // Every clue is needed, since there's a spot that no other clue rules out.
  claim every i in 0..@clues.size {
    any spot in @spots { fails_only(@clues, i, spot.at) }
  }

  // No spot is close to any clue's boundary.
  claim every clue in @clues {
    every spot in @spots { is_clear_cut(clue, spot.at) }
  }

  // A pencil error doesn't change what any clue says of any spot.
  claim every clue in @clues {
    every spot in @spots { survives_a_slip(clue, spot.at) }
  }

  // Nor does that error together with a line that's ruled 2° askew.
  claim every clue in @clues {
    every spot in @spots { survives_a_skew(clue, spot.at) }
  }

  // Nor does measuring yards from the side of the path or the picket fence.
  claim every clue in @clues {
    every spot in @spots { is_alike_from_the_side(clue, spot.at) }
  }

  // An angle has a corner, without which `survives_a_skew` would allow nothing for the 2°.
  claim every clue in @clues {
    if clue is :nearer_straight(near, far) { near.line().crossing(far.line()) is not none }
  }

  // A letter on the key names just one spot.
  claim every i, spot in @spots {
    every j in 0..i { @spots[j].letter != spot.letter }
  }

  // A clue holds its own copy of a landmark or a straight, which has to be the one that's drawn.
  claim every clue in @clues { clue.is_about(@plan) }
  claim every clue in @clues { has_one_reading(clue, @plan) }

spec fn fails_only(clues: [Clue], failed: Int, point: Point) -> Bool {
  every i, clue in clues { clue.fits(point) == (i != failed) }
}

// Returns none unless these clues make a fair puzzle whose answer is `bone`.
pub fn Puzzle.checked(plan: Garden, spots: [Spot], clues: [Clue], bone: Size) -> Puzzle? {
  if bone >= spots.size { return none }
  for i, spot in spots {
    if clues.all(clue => clue.fits(spot.at)) != (i == bone) { return none }
    if spots[..i].any(other => other.letter == spot.letter) { return none }
  }

  for i in 0..clues.size {
    if not spots.any(spot => is_ruled_out_only_by(clues, i, spot.at)) { return none }
  }

  if not clues.all(clue => spots.all(spot => is_clear_cut(clue, spot.at))) { return none }
  if not clues.all(clue => clue.is_about(plan)) { return none }
  Puzzle { plan, spots, clues, bone }
}

pub fn is_ruled_out_only_by(clues: [Clue], failed: Int, point: Point) -> Bool {
  claim result == fails_only(clues, failed, point)

  for i, clue in clues {
    if clue.fits(point) != (i != failed) { return false }
  }

  true
}

pub fn Puzzle.answer(self) -> Spot {
  // A student who finds a spot that fits has the key's letter, and nobody else has.
  claim @spots.has(result)
  claim every spot in @spots {
    (every clue in @clues { clue.fits(spot.at) }) == (spot.letter == result.letter)
  }

  @spots[@bone]
}

// Returns the spots that clue `index` rules out, for a student who takes the clues in order.
pub fn Puzzle.ruled_out_by(self, index: Size) -> List<Spot> {
  require index < @clues.size
  claim result.size > 0

  @spots.filter(
    spot => not @clues[index].fits(spot.at) and @clues[..index].all(clue => clue.fits(spot.at))
  )
}
