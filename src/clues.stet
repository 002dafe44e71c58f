// What a clue says, and where it's true.
import ./garden { Garden, Landmark, Straight, is_only_landmark, is_only_straight }
import ./geometry { Point, yard }

// With a yard to the centimetre, school compasses open this far.
pub type Yards = Int where 2 <= it <= 9

pub table Reach | words: Str {
  within        | "within"
  beyond        | "more than"
}

// Each has a step that way on the paper, and the compass points to its left and right.
pub table Direction | dx: Int | dy: Int | left: Str    | right: Str {
  north             | 0       | -1      | "north-west" | "north-east"
  east              | 1       | 0       | "north-east" | "south-east"
  south             | 0       | 1       | "south-east" | "south-west"
  west              | -1      | 0       | "south-west" | "north-west"
}

pub type Clue =
  | around(reach: Reach, yards: Yards, landmark: Landmark)
  | beside(reach: Reach, yards: Yards, straight: Straight)
  | nearer(near: Landmark, far: Landmark)
  | nearer_straight(near: Straight, far: Straight)
  | further(direction: Direction, landmark: Landmark)
  | toward(direction: Direction, landmark: Landmark)

pub fn Clue.sentence(self) -> Text {
  match self {
    :around(reach, yards, landmark) => distance_sentence(reach, yards, landmark.kind.label)
    :beside(reach, yards, straight) => distance_sentence(reach, yards, straight.kind.label)
    :nearer(near, far) => "It is nearer the {near.kind.label} than the {far.kind.label}."
    :nearer_straight(near, far) => "It is nearer the {near.kind.label} than the {far.kind.label}."
    :further(direction, landmark) =>
      "It is further {direction.name} than the {landmark.kind.label}."
    :toward(direction, landmark) =>
      "Seen from the {landmark.kind.label}, it is between {direction.left} and {direction.right}."
  }
}

const number_words: List<Text> = ["two", "three", "four", "five", "six", "seven", "eight", "nine"]

fn distance_sentence(reach: Reach, yards: Yards, label: Str) -> Text {
  preposition = if reach is :within { "of" } else { "from" }
  "It is {reach.words} {number_words[yards - 2]} yards {preposition} the {label}."
}

// Returns whether a student who looks up the clue's names on this plan finds just the things that
// it's measured from, and for two straights, the corner where they meet.
pub fn Clue.is_about(self, plan: Garden) -> Bool {
  claim if result { has_one_reading(self, plan) }

  match self {
    :around(_, _, landmark) | :further(_, landmark) | :toward(_, landmark) =>
      plan.names_landmark(landmark)
    :beside(_, _, straight) => plan.names_straight(straight)
    :nearer(near, far) => plan.names_landmark(near) and plan.names_landmark(far)
    :nearer_straight(near, far) =>
      plan.names_straight(near) and plan.names_straight(far) and near.meets(far)
  }
}

// This is worded without `is_about`, so that a slip there can't change the claim too.
pub spec fn has_one_reading(clue: Clue, plan: Garden) -> Bool {
  match clue {
    :around(_, _, landmark) | :further(_, landmark) | :toward(_, landmark) =>
      is_only_landmark(landmark, plan)
    :beside(_, _, straight) => is_only_straight(straight, plan)
    :nearer(near, far) => is_only_landmark(near, plan) and is_only_landmark(far, plan)
    :nearer_straight(near, far) => is_only_straight(near, plan) and is_only_straight(far, plan)
  }
}

// Returns whether the clue would be true of a bone that's buried at `point`.
pub fn Clue.fits(self, point: Point) -> Bool {
  match self {
    :around(reach, yards, landmark) =>
      point.is_within(yards * yard, landmark.at) == (reach is :within)
    :beside(reach, yards, straight) => (scaled_distance(point, straight)
        <= yards * yard * straight.normal.length)
      == (reach is :within)
    :nearer(near, far) => point.squared_distance(near.at) < point.squared_distance(far.at)
    :nearer_straight(near, far) => scaled_distance(point, near) * far.normal.length
      < scaled_distance(point, far) * near.normal.length
    :further(direction, landmark) => ahead(point, landmark.at, direction) > 0
    :toward(direction, landmark) =>
      ahead(point, landmark.at, direction) > aside(point, landmark.at, direction).abs()
  }
}

// Returns the distance times the length of the straight's normal.
fn scaled_distance(point: Point, straight: Straight) -> Int { straight.line().offset(point).abs() }

fn ahead(point: Point, from: Point, direction: Direction) -> Int {
  (point.x - from.x) * direction.dx + (point.y - from.y) * direction.dy
}

fn aside(point: Point, from: Point, direction: Direction) -> Int {
  (point.y - from.y) * direction.dx - (point.x - from.x) * direction.dy
}
