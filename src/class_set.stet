// Makes a class's set from its list, in three steps. roster.stet reads the students, seating.stet
// checks their kept maps against each other, and dealing.stet deals the rest from the set's seed.
import ./clashes { Clash }
import ./dealing { Handout }
import ./roster
import ./search { Level }
import ./seating { Seating }
import ./seeds

// Returns the set's seed and its maps. Each failure's text says why the list is refused.
pub fn make(list: [u8], usual: Level, given_seed: u32?) -> (u32, List<Handout>) {
  students = roster.parse(list, usual)
  deal_set(given_seed, Seating(students))
}

// About one set's seed in 25 suits even an awkward class of 30. But none may suit a long list with
// many kept maps among new ones, so the search has to end.
const set_seed_tries = 100

pub type NoSetFound {}

pub NoSetFound is Shown {
  fn text(self) -> LogLine {
    "no set was found to suit the kept maps, so split the class into shorter lists, each with its own files"
  }
}

// Unless a set's seed is given, it passes over those that clash.
fn deal_set(given: u32?, class: Seating) -> (u32, List<Handout>) {
  // A clash is with one set's seed, so it only means something to a user who gave that seed.
  claim if fails { (fails Clash) == (given is not none) }

  var tries = 0
  loop {
    tries += 1
    set_seed = given else u32(Random.below(seeds.fresh_seeds))
    handouts = dealing.deal(set_seed, class) catch clash {
      if given is not none { fail clash }
      if tries == set_seed_tries { fail NoSetFound {} }
      continue
    }

    return (set_seed, handouts)
  }
}
