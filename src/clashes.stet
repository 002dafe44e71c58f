// The ways in which a kept map can break a set's rules, and what the teacher is told about each.

// Students up to this many places apart are neighbours, and never have the same answer.
pub const neighbour_reach = 2

// `line` is the line of the list that gives the kept map's seed.
pub data Clash { line: Int, cause: Cause }

// What the kept map has that it mustn't. `above` is the line of the other map. The first two show
// in the list alone, and seating.stet finds them. The rest depend on the set's seed, and
// dealing.stet finds them.
pub type Cause =
  | seed_of_kept_map(above: Int)
  | answer_of_kept_map(above: Int)
  | seed_of_set
  | seed_of_new_map(above: Int)
  | answer_of_new_map(above: Int)

const way_out: LogLine = "so give this student a separate list, as a new set with its own files. For this list, leaving out --seed changes every map that isn't kept"

pub Clash is Shown {
  fn text(self) -> LogLine {
    reason: LogLine = match @cause {
      :seed_of_kept_map(above) =>
        "line {above} gives the same seed, and no two students may share one"
      :answer_of_kept_map(above) =>
        "the map on line {above} has the same answer, so put them at least three places apart"
      :seed_of_set => "its seed is the set's too, {way_out}"
      :seed_of_new_map(above) => "the new map for line {above} has the same seed, {way_out}"
      :answer_of_new_map(above) => "the new map for line {above} has the same answer, {way_out}"
    }

    "line {@line}: {reason}"
  }
}
