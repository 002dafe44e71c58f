import ./samples { at, oak, path, shed, wall }

test "a spot has to be more than 3 mm from a circle" {
  clue = Clue.around(:within, 3, oak)
  expect is_clear_cut(clue, at(669, 400)) and not is_clear_cut(clue, at(670, 400))
  expect is_clear_cut(clue, at(731, 400)) and not is_clear_cut(clue, at(730, 400))
}

test "a spot has to be more than 3 mm from the parallel on each side of a path" {
  clue = Clue.beside(:within, 2, path)
  expect is_clear_cut(clue, at(785, 538)) and not is_clear_cut(clue, at(784, 538))
  expect is_clear_cut(clue, at(415, 262)) and not is_clear_cut(clue, at(416, 262))
}

test "the margin around a bisector widens by 2° from where it's constructed" {
  clue = Clue.nearer(oak, shed)
  expect is_clear_cut(clue, at(733, 400)) and not is_clear_cut(clue, at(730, 400))

  // 80 mm along the line, 2° comes to 2.8 mm.
  expect is_clear_cut(clue, at(760, 1200)) and not is_clear_cut(clue, at(758, 1200))
}

test "the margin around a perpendicular widens by 2° from its landmark" {
  // 120 mm along the line, 2° comes to 4.2 mm.
  side = each(-1, 1)
  across = Clue.further(each(:north, :south), oak)
  expect is_clear_cut(across, at(400, 400 + side * 33))
  expect is_clear_cut(across, at(1600, 400 + side * 74))
  expect not is_clear_cut(across, at(1600, 400 + side * 71))

  down = Clue.further(each(:east, :west), oak)
  expect is_clear_cut(down, at(400 + side * 60, 1200))
  expect not is_clear_cut(down, at(400 + side * 57, 1200))
}

test "the margin around each arm of a quarter turn widens by 2° from its landmark" {
  way = each(clues.Direction.all)
  side = each(-1, 1)

  // 99 mm along an arm, 3 mm and 2° come to 6.46 mm. These are 6.4 and 6.8 mm from it.
  (off, is_clear) = each((45, false), (-45, false), (48, true), (-48, true))
  (ahead, aside) = (700 + off, side * (700 - off))
  spot = at(400 + ahead * way.dx - aside * way.dy, 400 + ahead * way.dy + aside * way.dx)
  expect is_clear_cut(:toward(way, oak), spot) == is_clear
}

test "the margin around each angle bisector widens by 2° from the corner" {
  clue = each(Clue.nearer_straight(path, wall), Clue.nearer_straight(wall, path))
  (dx, dy) = each((-2, 1), (1, 2))

  // 89 mm from the corner, 3 mm and 2° come to 6.12 mm. These are 6.0 and 6.5 mm from the line.
  (off, is_clear) = each((27, false), (-27, false), (29, true), (-29, true))
  expect is_clear_cut(clue, at(900 + 400 * dx - off * dy, 400 * dy + off * dx)) == is_clear
}

test "both bisectors of two straights count" {
  clue = Clue.nearer_straight(path, wall)
  expect not is_clear_cut(clue, at(500, 210)) and is_clear_cut(clue, at(500, 300))
  expect not is_clear_cut(clue, at(1100, 410)) and is_clear_cut(clue, at(1000, 500))
}

test "a spot that's near only a path's extension is left out of the argument" {
  // It's 2.5 yards from the extension, and 3.1 from where the path meets the wall.
  expect not is_clear_cut(:beside(:within, 3, path), at(1210, 10))
  expect not is_clear_cut(:beside(:beyond, 3, path), at(1210, 10))
  expect is_clear_cut(:beside(:within, 2, path), at(1210, 10))
}
