// A garden's plan: what stands in it, and what runs across it.
import ./geometry { Line, Point, yard }

// The north-west corner is at (0, 0).
pub const width = 17 * yard
pub const height = 13 * yard

pub fn contains(point: Point) -> Bool { 0 <= point.x <= width and 0 <= point.y <= height }

pub table LandmarkKind | label: Str    | is_tree: Bool {
  oak                  | "oak"         | true
  apple                | "apple tree"  | true
  cherry               | "cherry tree" | true
  pine                 | "pine"        | true
  shed                 | "shed"        | false
  kennel               | "kennel"      | false
  birdbath             | "birdbath"    | false
}

// Something that's measured from a single point.
pub data Landmark { kind: LandmarkKind, at: Point }

// `spread` is how far its picture reaches into the garden from its black line.
pub table StraightKind | label: Str     | is_edge: Bool | spread: Int {
  house                | "house"        | true          | 0
  wall                 | "wall"         | true          | 0
  hedge                | "hedge"        | true          | 0
  tall_fence           | "tall fence"   | true          | 0
  picket_fence         | "picket fence" | false         | 13
  path                 | "path"         | false         | 18
}

// A step at right angles to a straight. Each is a Pythagorean triple, so that distances from the
// straight, its parallels and its angle bisectors are all exact in whole numbers.
pub data Normal { a: Step, b: Step, length: Step }
  where length > 0, a * a + b * b == length * length

type Step = Int where -50 <= it <= 50

// A wall, a fence or a path, which runs from one side of the garden to the other.
pub data Straight { kind: StraightKind, through: Point, normal: Normal }

pub fn Straight.line(self) -> Line { Line.facing(@through, @normal.a, @normal.b) }

// Returns the nearest point on the straight or its extension, to within a unit.
pub fn Straight.foot(self, point: Point) -> Point {
  offset = @line().offset(point)
  squared = @normal.length * @normal.length
  Point { x: point.x - @normal.a * offset / squared, y: point.y - @normal.b * offset / squared }
}

// Returns whether the two cross in the garden, or on its edge.
pub fn Straight.meets(self, other: Straight) -> Bool {
  @line().crossing(other.line()) is some(corner) and contains(corner)
}

pub data Garden { terrier: Text, landmarks: List<Landmark>, straights: List<Straight> }

// Returns whether the landmark is here, and nothing else has its name.
pub fn Garden.names_landmark(self, landmark: Landmark) -> Bool {
  claim if result { is_only_landmark(landmark, self) }

  @landmarks.has(landmark) and @count_named(landmark.kind.label) == 1
}

pub fn Garden.names_straight(self, straight: Straight) -> Bool {
  claim if result { is_only_straight(straight, self) }

  @straights.has(straight) and @count_named(straight.kind.label) == 1
}

fn Garden.count_named(self, label: Str) -> Int {
  @landmarks.count(landmark => landmark.kind.label == label)
    + @straights.count(straight => straight.kind.label == label)
}

// It's on the plan, and whatever there has its name is the same thing.
pub spec fn is_only_landmark(named: Landmark, plan: Garden) -> Bool {
  plan.landmarks.has(named)
    and plan.landmarks.all(other => other == named or other.kind.label != named.kind.label)
    and plan.straights.all(other => other.kind.label != named.kind.label)
}

pub spec fn is_only_straight(named: Straight, plan: Garden) -> Bool {
  plan.straights.has(named)
    and plan.straights.all(other => other == named or other.kind.label != named.kind.label)
    and plan.landmarks.all(other => other.kind.label != named.kind.label)
}
