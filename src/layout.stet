// Lays out a garden at random, with room on the paper for every picture and label.
import random { Rng }
import ./garden { Garden, Landmark, LandmarkKind, Normal, Straight, StraightKind }
import ./geometry { Point, millimetre, yard }

const terriers: List<Text> = ["Biscuit", "Pickle", "Scrap", "Tuppence", "Bramble", "Digby", "Midge"]

// From 13° to 28° off square.
const slants = [(15, 8, 17), (24, 7, 25), (35, 12, 37), (12, 5, 13), (40, 9, 41)]

// How many places are tried for one thing before the garden is given up as too crowded.
const placing_tries = 200

// About four to the square yard.
const ground_samples = 800

// Returns none if things fell so that the rest won't fit.
pub fn lay_out(edit rng: Rng) -> Garden? {
  terrier = terriers[rng.below(terriers.size)]
  straights = edges(edit rng) + crossing_straights(edit rng)
  landmarks = try place_landmarks(edit rng, straights)
  Garden { terrier, landmarks, straights }
}

// Each edge's normal points out of the garden.
fn edges(edit rng: Rng) -> List<Straight> {
  var kinds = StraightKind.all.filter(kind => kind.is_edge)
  rng.shuffle(edit kinds)
  [
    edge(kinds[0], Point { x: garden.width / 2, y: 0 }, 0, -1),
    edge(kinds[1], Point { x: garden.width, y: garden.height / 2 }, 1, 0),
    edge(kinds[2], Point { x: garden.width / 2, y: garden.height }, 0, 1),
    edge(kinds[3], Point { x: 0, y: garden.height / 2 }, -1, 0),
  ]
}

fn edge(kind: StraightKind, through: Point, a: Int, b: Int) -> Straight {
  Straight { kind, through, normal: Normal { a, b, length: 1 } }
}

// One runs roughly north to south, and the other roughly east to west.
fn crossing_straights(edit rng: Rng) -> List<Straight> {
  var kinds = StraightKind.all.filter(kind => not kind.is_edge)
  rng.shuffle(edit kinds)
  through = random_point(edit rng, inset: 4 * yard + yard / 2)
  down = random_slant(edit rng)
  across = random_slant(edit rng)
  [
    Straight { kind: kinds[0], through, normal: down },
    Straight { kind: kinds[1], through, normal: Normal { ..across, a: across.b, b: across.a } },
  ]
}

fn random_slant(edit rng: Rng) -> Normal {
  (a, b, length) = slants[rng.below(slants.size)]
  Normal { a, b: if rng.below(2) == 0 { b } else { -b }, length }
}

fn place_landmarks(edit rng: Rng, straights: [Straight]) -> List<Landmark>? {
  kinds = rng.sample(LandmarkKind.all.filter(kind => kind.is_tree), 3)
    + rng.sample(LandmarkKind.all.filter(kind => not kind.is_tree), 2)

  var landmarks = List<Landmark>()
  for kind in kinds {
    at = try find_place(
      edit rng,
      14 * millimetre,
      point => is_off_straights(point, straights, 17 * millimetre)
        and landmarks.all(other => not point.is_within(4 * yard, other.at)),
    )
    landmarks.push(Landmark { kind, at })
  }

  landmarks
}

// Returns places, in a random order, where there's room to mark a spot. They may be close together.
pub fn open_ground(edit rng: Rng, plan: Garden) -> List<Point> {
  var places = List<Point>()
  for _ in 0..ground_samples {
    point = random_point(edit rng, inset: 7 * millimetre)
    is_open = is_off_straights(point, plan.straights, 9 * millimetre)
      and plan.landmarks.all(landmark => is_off_landmark(point, landmark))
    if is_open { places.push(point) }
  }

  places
}

fn is_off_straights(point: Point, straights: [Straight], gap: Int) -> Bool {
  straights.all(straight => straight.kind.is_edge or straight.line().is_clear_of(point, gap))
}

// A landmark's name is written below its picture.
fn is_off_landmark(point: Point, landmark: Landmark) -> Bool {
  is_by_name = (point.x - landmark.at.x).abs() <= 15 * millimetre
    and 0 <= point.y - landmark.at.y <= 17 * millimetre
  not is_by_name and not point.is_within(14 * millimetre, landmark.at)
}

fn find_place(edit rng: Rng, inset: Int, is_free: fn(Point) -> Bool) -> Point? {
  for _ in 0..placing_tries {
    point = random_point(edit rng, inset)
    if is_free(point) { return point }
  }

  none
}

// Whole millimetres keep the midpoint of two landmarks exact.
fn random_point(edit rng: Rng, inset: Int) -> Point {
  x = rng.between(inset / millimetre, (garden.width - inset) / millimetre)
  y = rng.between(inset / millimetre, (garden.height - inset) / millimetre)
  Point { x: x * millimetre, y: y * millimetre }
}
