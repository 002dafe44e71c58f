import ./samples { at, oak, path, shed, wall }

test "a distance from a landmark" {
  near = Clue.around(:within, 3, oak)
  expect near.sentence() == "It is within three yards of the oak."
  expect near.fits(at(580, 640)) and not near.fits(at(580, 641))

  far = Clue.around(:beyond, 9, oak)
  expect far.sentence() == "It is more than nine yards from the oak."
  expect far.fits(at(1301, 400)) and not far.fits(at(1300, 400))
}

test "a distance from a straight is taken at right angles, on either side" {
  near = Clue.beside(:within, 2, path)
  expect near.sentence() == "It is within two yards of the path."
  expect near.fits(at(760, 520)) and not near.fits(at(761, 520))
  expect near.fits(at(440, 280)) and not near.fits(at(439, 280))

  far = Clue.beside(:beyond, 3, wall)
  expect far.sentence() == "It is more than three yards from the wall."
  expect far.fits(at(5, 301)) and not far.fits(at(5, 300))
}

test "nearer one landmark than another, where a tie isn't nearer" {
  clue = Clue.nearer(oak, shed)
  expect clue.sentence() == "It is nearer the oak than the shed."
  expect clue.fits(at(699, 1200)) and not clue.fits(at(700, 1200))
}

test "nearer one straight than another, in both of their angles" {
  clue = Clue.nearer_straight(path, wall)
  expect clue.sentence() == "It is nearer the path than the wall."
  expect clue.fits(at(500, 201)) and not clue.fits(at(500, 200))
  expect clue.fits(at(1100, 401)) and not clue.fits(at(1100, 400))
}

test "north is up the page, and east is to the right" {
  expect Clue.further(:north, oak).sentence() == "It is further north than the oak."
  expect Direction.all.filter(way => Clue.further(way, oak).fits(at(900, 399))) == [:north, :east]
  expect Direction.all.filter(way => Clue.further(way, oak).fits(at(399, 900))) == [:south, :west]
}

test "a direction from a landmark covers a quarter turn" {
  expect Clue.toward(:east, oak).sentence()
    == "Seen from the oak, it is between north-east and south-east."
  expect Direction.all.filter(way => Clue.toward(way, oak).fits(at(600, 201))) == [:east]
  expect Direction.all.filter(way => Clue.toward(way, oak).fits(at(600, 199))) == [:north]
  expect Direction.all.filter(way => Clue.toward(way, oak).fits(at(200, 601))) == [:south]
  expect Direction.all.filter(way => Clue.toward(way, oak).fits(at(200, 599))) == [:west]
}
