test "everything is in the garden, under a name of its own" (seed: u32, count: SpotCount) {
  var rng = random.new(seed)
  plan = lay_out(edit rng, count) else return

  expect plan.spots.size == count and Set.of(plan.spots.map(spot => spot.letter)).size == count
  expect Set.of(plan.landmarks.map(landmark => landmark.kind)).size == 5
  expect plan.straights.size == 6
  expect Set.of(plan.straights.map(straight => straight.kind)).size == 6

  places = plan.spots.map(spot => spot.at) + plan.landmarks.map(landmark => landmark.at)
  for i, place in places {
    expect garden.contains(place)
    expect places[..i].all(other => not place.is_within(yard, other))
  }
}

test "most gardens have room for twenty spots" {
  var rng = random.new(1), fitted = 0
  for _ in 0..100 {
    if lay_out(edit rng, 20) is not none { fitted += 1 }
  }

  expect fitted >= 80
}
