import random
import ./garden { Garden }
import ./layout
import ./samples { oak, path, shed }
import ./search { Level }

fn arcs(clue: Clue) -> List<Arc> {
  marks(clue).filter_map(mark => if mark is :arc(found) { some(found) } else { none })
}

fn is_on_a_line(clue: Clue, point: Vector) -> Bool {
  boundaries(clue).any(
    boundary => boundary is :line(line, _)
      and pen.offset(line, point).abs() < 2.0 * F64(line.a).hypot(F64(line.b))
  )
}

test "an arc is a piece of its circle" {
  piece = Arc { centre: Vector { x: 0.0, y: 0.0 }, through: Vector { x: 100.0, y: 0.0 } }
  expect piece.outline() == "M 95.5 -29.6 A 100 100 0 0 1 95.5 29.6"
}

test "a bisector is found from both landmarks, on both sides" {
  expect arcs(:nearer(oak, shed)).map(each => "{each.centre.pair()} to {each.through.pair()}")
    == ["400 400 to 700 200", "1000 400 to 700 200", "400 400 to 700 600", "1000 400 to 700 600"]
}

test "arcs that cross have one radius, and cross on the clue's line" (seed: u32, level: Level) {
  for clue in search.make_puzzle(seed, level).clues {
    var crossings = 0
    drawn = arcs(clue)
    for i, one in drawn {
      if clue is :beside(..) { expect is_on_a_line(clue, one.through) }
      for other in drawn[..i] {
        if other.through != one.through or other.centre == one.centre { continue }
        crossings += 1
        expect is_on_a_line(clue, one.through)
        expect one.centre.distance(one.through).is_near(other.centre.distance(one.through), 1e-6)
      }
    }

    expect (crossings > 0) == (clue is not :around(..) | :beside(..))
  }
}

test "the compasses open no further than 9 cm, and their marks are by the garden" (
  seed: u32,
  level: Level,
) {
  for each in search.make_puzzle(seed, level).clues.flat_map(arcs) {
    expect each.centre.distance(each.through) <= 900.0
    expect -150.0 < each.through.x < 1850.0 and -150.0 < each.through.y < 1450.0
  }
}

test "a parallel that leaves the garden early still has two arcs" {
  expect arcs(:beside(:within, 3, path)).size == 4
}

test "the arcs for an edge's parallel are half of its length apart" {
  var rng = random.new(1)
  plan = layout.lay_out(edit rng) else panic("this garden has room")
  edge = each(plan.straights.filter(straight => straight.kind.is_edge))
  [one, other] = arcs(:beside(:within, each(2..=6), edge)) else panic("a parallel has two arcs")
  expect one.through.distance(other.through).is_near(extent(edge).length() / 2.0, 1e-6)
}

// Returns each clue that takes a ruler, including those that few maps would choose.
fn ruled_clues(plan: Garden) -> List<Clue> {
  var found = List<Clue>()
  for straight in plan.straights {
    for yards in 2..=6 { found.push(:beside(:within, yards, straight)) }
    for other in plan.straights {
      if straight.meets(other) { found.push(:nearer_straight(straight, other)) }
    }
  }

  for i, landmark in plan.landmarks {
    for way in Direction.all {
      found.extend([:further(way, landmark), :toward(way, landmark)])
    }

    for other in plan.landmarks[..i] { found.push(:nearer(landmark, other)) }
  }

  found
}

// It takes this many gardens to have some whose path ends right by a corner.
fn for_each_ruled_clue(check: fn(Garden, Clue)) {
  var rng = random.new(1)
  for _ in 0..2000 {
    plan = layout.lay_out(edit rng) else continue
    for clue in ruled_clues(plan) { check(plan, clue) }
  }
}

// To within 0.2 mm, since a corner is rounded.
fn Segment.is_in_line_with(self, point: Vector) -> Bool {
  point.minus(@from).dot(@heading().turned()).abs() < 2.0
}

test "each line has two points to lay the ruler on" {
  for_each_ruled_clue((_, clue) => {
    var points = arcs(clue).map(each => each.through)
    match clue {
      :further(_, landmark) | :toward(_, landmark) => points.push(Vector.of(landmark.at))
      :nearer_straight(near, far) =>
        points.push(Vector.of(near.line().crossing(far.line()) else panic("they meet")))
      :around(..) | :beside(..) | :nearer(..) => {}
    }

    for line in ruled_lines(clue) {
      on_line = points.filter(point => line.is_in_line_with(point))
      expect on_line.any(one => on_line.any(other => one.distance(other) > 30.0))
    }
  })
}

test "an angle by the garden's corner isn't bisected on top of the terrier" {
  expect search.make_puzzle(553916, :hard).clues.flat_map(arcs).all(each => each.through.y > -140.0)
}

fn Segment.touches(self, point: Vector) -> Bool {
  @is_in_line_with(point) and -2.0 < @distance_along(point) < @length() + 2.0
}

test "the compass point stands on something that's drawn, and each arc is by the garden" {
  for_each_ruled_clue((plan, clue) => {
    var lines = plan.straights.map(extent)
    for mark in marks(clue) {
      if mark is :guide(guide) { lines.push(guide) }
    }

    for each in arcs(clue) {
      is_on_a_dot = plan.landmarks.any(landmark => Vector.of(landmark.at) == each.centre)
      expect is_on_a_dot or lines.any(line => line.touches(each.centre))
      expect -110.0 < each.through.x < 1810.0 and -110.0 < each.through.y < 1410.0
    }
  })
}
