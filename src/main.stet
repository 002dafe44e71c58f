// The command, which makes one puzzle and prints or saves its sheets.
import cli
import io
import random
import ./clues { Clue }
import ./garden { Garden }
import ./key
import ./puzzle { Spot }
import ./search { Level }
import ./seeds
import ./sheet

// Makes a ruler-and-compass treasure map and its key, as SVG.
data Options {
  out: cli.File?,          // where to save the student's map, in place of printing it
  key: cli.File?,          // where to save the teacher's key
  level: Level = :medium,  // 3, 4 or 5 clues
  seed: u32?,              // which map to make, or else one at random
}

Options is cli.Cli {
  out as "-o --out MAP", level as "--level", seed as "--seed N"
}

fn main() -> u8 {
  // Picking among several chosen seeds could spoil the odds.
  claim seeds.choose.calls.size <= 1

  // The claims on `run` cover every sheet, and no seed is filled in on the way there.
  claim never uses sheet.map except [run]
  claim never uses key.key except [run]
  claim before run(used) {
    any cli.read<Options>(_, _, _, _, _) returned given { used.seed == given.seed }
  }

  options = cli.read<Options>("bone") catch e { return cli.report(e) }
  run(options) catch e {
    return match e {
      SameFile(_) if options.out is none =>
        cli.report(cli.invalid("bone", "--key names the file that the map is printed to"))
      SameFile(_) => cli.report(cli.invalid("bone", "--out and --key name the same file"))
      io.Error(reason) => io.report(1, "bone: {reason}")
    }
  }

  0
}

type SameFile {}

fn run(options: Options) {
  // Only a seed that's chosen there keeps the middle of the garden from being a good guess.
  claim if options.seed is none { seeds.choose called }

  // Both sheets are drawn from that choice.
  claim before sheet.map(plan, spots, clues, edition) {
    if options.seed is none { was_chosen(options.level, plan, spots, clues, edition) }
  }

  claim before key.key(puzzle, edition) {
    if options.seed is none {
      was_chosen(options.level, puzzle.plan, puzzle.spots, puzzle.clues, edition)
    }
  }

  (seed, puzzle) = if options.seed is some(given) {
    (given, search.make_puzzle(given, options.level))
  } else {
    var rng = random.new(Random.below(Int.max_value()))
    seeds.choose(edit rng, options.level)
  }

  edition = sheet.edition_of(seed, options.level)

  // Saving the map puts a new file in the old one's place, and standard output stays with the old.
  was_shared = options.sheets_share_a_file()

  // The map goes first. Two names for a new file can only be told once it exists, and by then it
  // should hold the sheet that's safe to hand out.
  map = sheet.map(puzzle.plan, puzzle.spots, puzzle.clues, edition)
  io.save_or_print(options.out?.path(), add => add(map))

  key_file = options.key else return
  if was_shared or options.sheets_share_a_file() { fail SameFile {} }

  io.save_or_print(key_file.path(), add => add(key.key(puzzle, edition)))
}

// A sheet of these has the puzzle that was chosen for this level, and names its seed.
spec fn was_chosen(level: Level, plan: Garden, spots: [Spot], clues: [Clue], edition: Str) -> Bool {
  any seeds.choose(_, asked) returned (seed, puzzle) {
    asked == level
      and plan == puzzle.plan
      and spots == puzzle.spots
      and clues == puzzle.clues
      and edition == "Seed {seed}, {level.name}"
  }
}

fn Options.sheets_share_a_file(self) -> Bool {
  key_file = @key else return false
  map_file: Path = @out?.path() else "/dev/stdout"
  io.is_same_file(map_file, key_file.path())
}
