test "everything is in the garden, under a name of its own" (seed: u32) {
  var rng = random.new(seed)
  plan = lay_out(edit rng) else return

  expect Set.of(plan.landmarks.map(landmark => landmark.kind)).size == 5
  expect plan.straights.size == 6
  expect Set.of(plan.straights.map(straight => straight.kind)).size == 6

  for i, landmark in plan.landmarks {
    expect garden.contains(landmark.at)
    expect plan.landmarks[..i].all(other => not landmark.at.is_within(yard, other.at))
  }

  for place in open_ground(edit rng, plan) {
    expect garden.contains(place)
    expect plan.landmarks.all(landmark => not place.is_within(yard, landmark.at))
  }
}

test "most gardens have room for their landmarks, and ground to spare" {
  var rng = random.new(1), fitted = 0
  for _ in 0..100 {
    if lay_out(edit rng) is some(plan) and open_ground(edit rng, plan).size > 200 { fitted += 1 }
  }

  expect fitted >= 80
}
