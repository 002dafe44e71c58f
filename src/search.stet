// Proposes gardens and clues until they make a puzzle. Puzzle.checked decides whether one is fair.
import random { Rng }
import ./boundaries { is_clear_cut }
import ./clues { Clue, Direction, Reach }
import ./garden { Garden }
import ./geometry { Point, millimetre, yard }
import ./layout
import ./puzzle { Puzzle, Spot, is_ruled_out_only_by }

pub table Level | spot_count: Size {
  easy          | 10
  medium        | 15
  hard          | 20
}

type Construction = circle | bisector | parallel | perpendicular | angle_bisector | quarter_turn

// A map has one clue for each, so a teacher knows what a level calls for.
fn Level.constructions(self) -> List<Construction> {
  match self {
    :easy => [:circle, :bisector, :parallel]
    :medium => [:circle, :bisector, :parallel, :perpendicular]
    :hard => [:angle_bisector, :quarter_turn, :circle, :bisector, :parallel]
  }
}

// I and O are left out, since they look like numbers.
const letters = "ABCDEFGHJKLMNPQRSTUV"

const spot_spacing = 15 * millimetre
const tries_per_garden = 100

// Only a bug could use these up, since on every level at least one garden in four will do.
const garden_tries = 1000

pub fn make_puzzle(seed: u32, level: Level) -> Puzzle {
  var rng = random.stream(seed, Int(level))
  for _ in 0..garden_tries {
    if try_garden(edit rng, level) is some(puzzle) { return puzzle }
  }

  panic("no garden had a fair set of clues")
}

// Spots that are scattered first seldom leave room for five clues that are all needed. So this
// buries the bone, chooses clues that are true of it, and then digs the other holes to suit.
fn try_garden(edit rng: Rng, level: Level) -> Puzzle? {
  plan = try layout.lay_out(edit rng)
  ground = layout.open_ground(edit rng, plan)
  pools = level.constructions().map(
    construction => candidates(plan, construction).filter(clue => is_interesting(clue, ground))
  )

  for _ in 0..tries_per_garden {
    bone = try rng.choice(ground)
    clues = choose_clues(edit rng, pools, ground, bone) else continue
    if is_exposed(clues, ground, level.spot_count) { continue }
    places = choose_places(ground, clues, bone, level.spot_count) else continue
    spots = lettered(places)
    index = spots.find_where(spot => spot.at == bone) else panic("the bone is one of the places")
    if Puzzle.checked(plan, spots, clues, index) is some(puzzle) { return puzzle }
  }

  none
}

// A clue is dull if it all but gives the answer away, or hardly narrows the search.
fn is_interesting(clue: Clue, ground: [Point]) -> Bool {
  kept = ground.count(point => clue.fits(point))
  ground.size <= 4 * kept <= 3 * ground.size
}

// Returns a clue from each pool, in a random order.
fn choose_clues(edit rng: Rng, pools: [List<Clue>], ground: [Point], bone: Point) -> List<Clue>? {
  var chosen = List<Clue>()
  for pool in pools {
    var options = pool.filter(clue => clue.fits(bone) and is_clear_cut(clue, bone))
    rng.shuffle(edit options)
    chosen.push(try options.first_where(clue => has_decoys(copy chosen + [clue], ground)))
  }

  rng.shuffle(edit chosen)
  chosen
}

fn has_decoys(clues: [Clue], ground: [Point]) -> Bool {
  for i in 0..clues.size {
    if not ground.any(point => is_ruled_out_only_by(clues, i, point) and is_fair(point, clues)) {
      return false
    }
  }

  true
}

// Returns whether the surviving ground is more than one spot's share. The bone would then stand in
// a clearing, where a student could pick it out without reading the clues.
fn is_exposed(clues: [Clue], ground: [Point], spot_count: Size) -> Bool {
  ground.count(point => clues.all(clue => clue.fits(point))) * spot_count > ground.size
}

fn is_fair(point: Point, clues: [Clue]) -> Bool { clues.all(clue => is_clear_cut(clue, point)) }

// Returns the bone's place, a decoy for each clue that only it rules out, and others up to `count`.
fn choose_places(ground: [Point], clues: [Clue], bone: Point, count: Size) -> List<Point>? {
  var places: List<Point> = [bone]
  for i in 0..clues.size {
    decoy = try ground.first_where(
      point => is_ruled_out_only_by(clues, i, point) and has_room(point, places, clues)
    )
    places.push(decoy)
  }

  for point in ground {
    if not clues.all(clue => clue.fits(point)) and has_room(point, places, clues) {
      places.push(point)
    }

    if places.size == count { return places }
  }

  none
}

fn has_room(point: Point, places: [Point], clues: [Clue]) -> Bool {
  places.all(other => not point.is_within(spot_spacing, other)) and is_fair(point, clues)
}

// Lettering from west to east makes a spot easy to find, and hides which was placed first.
fn lettered(places: [Point]) -> List<Spot> {
  sorted = places.sorted_by(place => (place.x, place.y))
  List.filled_by(sorted.size, i => Spot { letter: Char(letters[i]), at: sorted[i] })
}

// Returns the clues of one kind that can be constructed on the sheet.
fn candidates(plan: Garden, construction: Construction) -> List<Clue> {
  var found = List<Clue>()
  match construction {
    :circle => for landmark in plan.landmarks {
      for yards in 3..=8 {
        for reach in Reach.all { found.push(:around(reach, yards, landmark)) }
      }
    }
    :parallel => for straight in plan.straights {
      for yards in 2..=6 {
        for reach in Reach.all { found.push(:beside(reach, yards, straight)) }
      }
    }
    // The compasses have to open to more than half of the way between the two.
    :bisector => for near in plan.landmarks {
      for far in plan.landmarks {
        if near != far and near.at.is_within(12 * yard, far.at) { found.push(:nearer(near, far)) }
      }
    }
    // The compass point goes where the two meet.
    :angle_bisector => for near in plan.straights {
      for far in plan.straights {
        if near.meets(far) { found.push(:nearer_straight(near, far)) }
      }
    }
    :perpendicular => for landmark in plan.landmarks {
      for direction in Direction.all { found.push(:further(direction, landmark)) }
    }
    :quarter_turn => for landmark in plan.landmarks {
      for direction in Direction.all { found.push(:toward(direction, landmark)) }
    }
  }

  found
}
