import ./samples { oak, path, shed, wall }

test "a half plane is cut from the garden" {
  expect stencil(:nearer(oak, shed)) == "M 0 0 L 700 0 L 700 1300 L 0 1300 Z"
  expect stencil(:beside(:within, 3, wall)) == "M 0 0 L 1700 0 L 1700 300 L 0 300 Z"
}

test "the ground far from a path is in two pieces" {
  expect stencil(:beside(:beyond, 2, path))
    == "M 1150 0 L 1700 0 L 1700 1300 L 175 1300 Z M 0 0 L 650 0 L 0 866.7 Z"
}

test "the outside of a circle is the garden with a hole in it" {
  disc = "M 100 400 A 300 300 0 0 1 700 400 A 300 300 0 0 1 100 400 Z"
  expect stencil(:around(:within, 3, oak)) == disc
  expect stencil(:around(:beyond, 3, oak)) == "M 0 0 L 1700 0 L 1700 1300 L 0 1300 Z {disc}"
}
