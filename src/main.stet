// The command, which makes one puzzle or a class's set, and prints or saves the sheets.
import cli
import io
import random
import ./booklets
import ./class_set
import ./clues { Clue }
import ./dealing
import ./garden { Garden }
import ./key
import ./outputs { NotPutBack, Output, SameFile }
import ./puzzle { Spot }
import ./roster
import ./search { Level }
import ./seating { students_in }
import ./seeds
import ./sheet

// Makes a ruler-and-compass treasure map and its key as SVG, or a whole class's as HTML.
data Options {
  out: cli.File?,          // where to save the student's map, in place of printing it
  key: cli.File?,          // where to save the teacher's key
  level: Level = :medium,  // 3, 4 or 5 clues
  seed: u32?,              // which map or set to make, or else one at random
  class: cli.File?,        // make a map for each line of this list, such as "Lee, Ann: hard"
}

Options is cli.Cli {
  out as "-o --out MAP", level as "--level", seed as "--seed N", class as "--class LIST"
}

fn main() -> u8 {
  // Picking among several chosen seeds could spoil the odds.
  claim if run_class never called { seeds.choose.calls.size <= 1 }
  claim before run_class(used, _) {
    any cli.read<Options>(_, _, _, _, _) returned given {
      given.class is not none and used.seed == given.seed and used.level == given.level
    }
  }

  // The claims on `run_one_map` cover every other sheet, and no seed is filled in on the way there.
  claim never uses sheet.map except [run_one_map, run_class]
  claim never uses key.key except [run_one_map, run_class]
  claim before run_one_map(used) {
    any cli.read<Options>(_, _, _, _, _) returned given { used.seed == given.seed }
  }

  options = cli.read<Options>("bone") catch e { return cli.report(e) }
  {
    if options.class is some(list) { run_class(options, list.path()) } else { run_one_map(options) }
  } catch e {
    return match e {
      NoKey(_) => cli.report(cli.invalid("bone", "--class needs --key"))
      RefusedList(refused) => io.report(2, "bone: {refused.list}: {refused.reason}")
      SameFile(_) if options.out is none =>
        cli.report(cli.invalid("bone", "--key names the file that the map is printed to"))
      SameFile(_) => cli.report(cli.invalid("bone", "--out and --key name the same file"))
      io.Error(reason) => io.report(1, "bone: {reason}")
      NotPutBack(left) => io.report(
        1,
        "bone: {left.cause}, and {left.path} couldn't be put back, so the files may not match",
      )
    }
  }

  0
}

type NoKey {}
type RefusedList { list: Path, reason: LogLine }

fn run_one_map(options: Options) {
  // Only a seed that's chosen there keeps the middle of the garden from being a good guess.
  claim if options.seed is none { seeds.choose called }

  // Both sheets are drawn from that choice.
  claim before sheet.map(plan, spots, clues, edition) {
    if options.seed is none { was_chosen(options.level, plan, spots, clues, edition) }
  }

  claim before key.key(puzzle, edition) {
    if options.seed is none {
      was_chosen(options.level, puzzle.plan, puzzle.spots, puzzle.clues, edition)
    }
  }

  (seed, puzzle) = if options.seed is some(given) {
    (given, search.make_puzzle(given, options.level))
  } else {
    var rng = random.new(Random.below(Int.max_value()))
    seeds.choose(edit rng, options.level)
  }

  edition = sheet.edition_of(seed, options.level)
  map = Output(options.out?.path(), sheet.map(puzzle.plan, puzzle.spots, puzzle.clues, edition))
  key_file = options.key else return outputs.write_one(map)
  outputs.write_both(map, Output(key_file.path(), key.key(puzzle, edition)))
}

// Its claims cover the calls inside class_set.make too, so they reach from the options to the
// files.
fn run_class(options: Options, list: Path) {
  // One set is dealt, to the list that was read. Picking among several could spoil the odds, so it
  // only starts again after a clash.
  claim before dealing.deal(_, _) { dealing.deal never returned _ }
  claim if options.seed is not none { dealing.deal.calls.size <= 1 }
  claim before dealing.deal(used, _) {
    if options.seed is some(given) { used == given } else { used < 1_000_000 }
  }

  claim before dealing.deal(_, dealt_to) {
    any roster.parse(_, usual) returned listed {
      usual == options.level and students_in(dealt_to.seats) == listed
    }
  }

  // Both files are drawn from that set, and the answer list is given the seed that makes it again.
  claim before booklets.maps(drawn) {
    any dealing.deal(_, _) returned dealt { identical(drawn, dealt) }
  }

  claim before booklets.keys(shown, drawn) {
    any dealing.deal(used, _) returned dealt { shown == used and identical(drawn, dealt) }
  }

  // A list that's refused leaves every file alone.
  claim before outputs.write_both(_, _) { roster.parse returned _ and dealing.deal returned _ }
  claim never uses files except [files.read, outputs.write_both]
  claim never uses Stdout except [outputs.write_both]

  key_file = options.key else fail NoKey {}
  contents = io.read(list)
  if io.is_same_file(list, options.map_file()) or io.is_same_file(list, key_file.path()) {
    fail RefusedList { list, reason: "an output would replace this list" }
  }

  (set_seed, handouts) = class_set.make(contents, options.level, options.seed) catch e {
    fail RefusedList { list, reason: "{e}" }
  }

  outputs.write_both(
    Output(options.out?.path(), booklets.maps(handouts)),
    Output(key_file.path(), booklets.keys(set_seed, handouts)),
  )
}

// A sheet of these has the puzzle that was chosen for this level, and names its seed.
spec fn was_chosen(level: Level, plan: Garden, spots: [Spot], clues: [Clue], edition: Str) -> Bool {
  any seeds.choose(_, asked) returned (seed, puzzle) {
    asked == level
      and plan == puzzle.plan
      and spots == puzzle.spots
      and clues == puzzle.clues
      and edition == "Seed {seed}, {level.name}"
  }
}

fn Options.map_file(self) -> Path { @out?.path() else outputs.standard_output }
