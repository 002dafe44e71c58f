import ./samples { at, oak, path, shed, wall }

test "a spot has to be more than 3 mm from a circle" {
  clue = Clue.around(:within, 3, oak)
  expect is_clear_cut(clue, at(669, 400)) and not is_clear_cut(clue, at(670, 400))
  expect is_clear_cut(clue, at(731, 400)) and not is_clear_cut(clue, at(730, 400))
}

test "a spot has to be more than 3 mm from the parallel on each side of a path" {
  clue = Clue.beside(:within, 2, path)
  expect is_clear_cut(clue, at(785, 538)) and not is_clear_cut(clue, at(784, 538))
  expect is_clear_cut(clue, at(415, 262)) and not is_clear_cut(clue, at(416, 262))
}

test "the margin around a bisector widens by 2° from where it's constructed" {
  clue = Clue.nearer(oak, shed)
  expect is_clear_cut(clue, at(733, 400)) and not is_clear_cut(clue, at(730, 400))

  // 80 mm along the line, 2° comes to 2.8 mm.
  expect is_clear_cut(clue, at(760, 1200)) and not is_clear_cut(clue, at(758, 1200))
}

test "both bisectors of two straights count" {
  clue = Clue.nearer_straight(path, wall)
  expect not is_clear_cut(clue, at(500, 210)) and is_clear_cut(clue, at(500, 300))
  expect not is_clear_cut(clue, at(1100, 410)) and is_clear_cut(clue, at(1000, 500))
}

test "a spot that's near only a path's extension is left out of the argument" {
  // It's 2.5 yards from the extension, and 3.1 from where the path meets the wall.
  expect not is_clear_cut(:beside(:within, 3, path), at(1210, 10))
  expect not is_clear_cut(:beside(:beyond, 3, path), at(1210, 10))
  expect is_clear_cut(:beside(:within, 2, path), at(1210, 10))
}
