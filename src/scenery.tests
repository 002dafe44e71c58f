import ./excerpts { attributes }
import ./samples { at }
import ./search

test "on easy 924332, D is more than four yards from the path's side too" {
  puzzle = search.make_puzzle(924332, :easy)
  path = puzzle.plan.straights.first_where(each => each.kind is :path) else panic("there's no path")
  decoy = puzzle.spots.first_where(each => each.letter == 'D') else panic("there's no D")
  from_line = path.line().offset(decoy.at).abs() / path.normal.length

  widths = attributes(surface(path).xml(), "stroke-width").filter_map(width => width.to_int())
  expect widths.max() is some(widest) and from_line - widest / 2 > 400
}

test "no apple or cherry is a disc of about the dot's size" {
  tree = Landmark { kind: each(:apple, :cherry), at: at(0, 0) }
  expect attributes(named_dot(tree).xml(), "r") == ["7"]

  radii =
    attributes(pictures.landmark(tree.kind).xml(), "r").filter_map(radius => radius.to_float())
  expect radii.filter(radius => 5.0 <= radius <= 9.0) == []
}
