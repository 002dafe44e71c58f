// The command, which makes one puzzle and prints or saves its sheets.
import cli
import io
import ./search { Level }
import ./sheet

// Makes a ruler-and-compass treasure map, as SVG.
data Options {
  out: cli.File?,          // where to save the student's map, in place of printing it
  level: Level = :medium,  // 3, 4 or 5 clues
  seed: u32?,              // which map to make, or else one at random
}

Options is cli.Cli {
  out as "-o --out FILE", level as "--level", seed as "--seed N"
}

// A seed that's chosen for the user is short enough to copy from the sheet.
const fresh_seeds = 1_000_000

fn main() -> u8 {
  options = cli.read<Options>("bone") catch e { return cli.report(e) }
  seed = options.seed else u32(Random.below(fresh_seeds))
  puzzle = search.make_puzzle(seed, options.level)
  edition = "Seed {seed}, {options.level.name}"

  map = sheet.map(puzzle.plan, puzzle.spots, puzzle.clues, edition)
  io.save_or_print(options.out?.path(), add => add(map)) catch e {
    return io.report(1, "bone: {e}")
  }

  0
}
