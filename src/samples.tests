// A few parts of a garden, for tests that are worked out by hand.
import ./garden { Landmark, Normal, Straight }
import ./geometry { Coordinate, Point }

pub fn at(x: Coordinate, y: Coordinate) -> Point { Point { x, y } }

pub const oak = Landmark { kind: :oak, at: at(400, 400) }
pub const shed = Landmark { kind: :shed, at: at(1000, 400) }

// Along the north side.
pub const wall = Straight {
  kind: :wall,
  through: at(850, 0),
  normal: Normal { a: 0, b: -1, length: 1 },
}

// From the wall toward the south-west.
pub const path = Straight {
  kind: :path,
  through: at(900, 0),
  normal: Normal { a: 4, b: 3, length: 5 },
}
