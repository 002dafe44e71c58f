// A lost key is made again from its seed. If a test here fails, the seeds on maps that are already
// printed no longer give their keys, so mend the code and leave these values as they are.
import codec
import sha256
import server/scenarios { CommandResult, read_file, run_command }
import ./dealing { class_of }
import ./geometry { Point }
import ./main { with_tool }
import ./puzzle { Puzzle }
import ./search { Level, make_puzzle }
import ./seating { Seating }

// Returns all that a sheet takes from its puzzle.
fn described(puzzle: Puzzle) -> Text {
  var lines: List<Text> = ["{puzzle.plan.terrier}'s bone is at {puzzle.answer().letter}."]
  lines.append(puzzle.clues.map(clue => clue.sentence()))
  lines.push(puzzle.plan.landmarks.map(each => placed(each.kind.label, each.at)).join("; "))
  for straight in puzzle.plan.straights {
    normal = straight.normal
    lines.push("{placed(straight.kind.label, straight.through)} facing {normal.a},{normal.b}")
  }

  for row in puzzle.spots.chunks(5) {
    lines.push(row.map(spot => placed("{spot.letter}", spot.at)).join("; "))
  }

  lines.join("\n")
}

fn placed(name: Str, at: Point) -> Text { "{name} {at.x},{at.y}" }

// Covers the lowest hundred seeds, and a hundred that are spread down from the highest.
fn fingerprint(level: Level) -> Text {
  var puzzles = ""
  for i in 0..100 {
    for seed in [i, 4_294_967_295 - i * 42_949_673] {
      puzzles.add(described(make_puzzle(u32(seed), level)))
    }
  }

  codec.hex(sha256.sha256(puzzles)[..8])
}

test "a seed keeps its easy puzzle" {
  expect described(make_puzzle(2027, :easy)) == """
    Tuppence's bone is at H.
    It is nearer the shed than the kennel.
    It is more than seven yards from the shed.
    It is more than six yards from the wall.
    cherry tree 840,270; apple tree 280,700; oak 1470,770; shed 1450,350; kennel 300,190
    tall fence 850,0 facing 0,-1
    wall 1700,650 facing 1,0
    hedge 850,1300 facing 0,1
    house 0,650 facing -1,0
    picket fence 1020,760 facing 35,12
    path 1020,760 facing 5,12
    A 90,310; B 150,560; C 240,390; D 440,1140; E 500,290
    F 680,1200; G 1050,130; H 1050,1220; J 1450,1180; K 1550,170
    """
}

test "a seed keeps its medium puzzle" {
  expect described(make_puzzle(2027, :medium)) == """
    Biscuit's bone is at P.
    It is more than three yards from the picket fence.
    It is nearer the apple tree than the oak.
    It is further south than the pine.
    It is within eight yards of the pine.
    pine 1170,290; apple tree 1550,730; oak 460,240; kennel 240,850; birdbath 750,1000
    hedge 850,0 facing 0,-1
    tall fence 1700,650 facing 1,0
    house 850,1300 facing 0,1
    wall 0,650 facing -1,0
    path 1060,610 facing 35,-12
    picket fence 1060,610 facing 8,15
    A 80,490; B 100,730; C 200,180; D 250,1230; E 430,1200
    F 470,80; G 520,1060; H 570,450; J 810,580; K 910,920
    L 1000,1230; M 1060,190; N 1310,100; P 1470,970; Q 1560,240
    """
}

test "a seed keeps its hard puzzle" {
  expect described(make_puzzle(2027, :hard)) == """
    Biscuit's bone is at J.
    It is nearer the kennel than the pine.
    It is more than six yards from the tall fence.
    It is within six yards of the kennel.
    It is nearer the wall than the tall fence.
    Seen from the pine, it is between north-east and south-east.
    cherry tree 1430,980; pine 380,730; oak 1530,230; birdbath 640,1050; kennel 870,370
    house 850,0 facing 0,-1
    tall fence 1700,650 facing 1,0
    wall 850,1300 facing 0,1
    hedge 0,650 facing -1,0
    picket fence 1050,660 facing 15,8
    path 1050,660 facing 5,12
    A 70,760; B 120,90; C 230,400; D 260,1120; E 360,590
    F 370,110; G 480,1190; H 640,730; J 830,600; K 850,130
    L 1040,270; M 1050,1020; N 1140,130; P 1140,860; Q 1170,1140
    R 1280,450; S 1500,1190; T 1520,590; U 1550,810; V 1610,960
    """
}

// A small change to the search may alter only a few maps.
test "two hundred seeds keep their puzzles on each level" {
  set_time_limit(120s)
  expect fingerprint(:easy) == "7918d29ee0457015"
  expect fingerprint(:medium) == "7f77418931762fd7"
  expect fingerprint(:hard) == "52a27f26b41f9108"
}

// Returns each student's seed and answer.
fn dealt(set_seed: u32, levels: [Level]) -> Text {
  handouts = dealing.deal(set_seed, Seating(class_of(levels)))
  handouts.map(handout => "{handout.seed} {handout.puzzle.answer().letter}").join(", ")
}

test "a set's seed keeps its maps" {
  expect dealt(2027, [:hard, :medium, :easy, :medium]) == "525749 F, 73869 K, 109679 A, 111058 F"
}

test "a full class's set keeps its maps, on every level" {
  set_time_limit(120s)
  levels = List.filled_by(200, i => Level.all[i % 3])
  expect codec.hex(sha256.sha256(dealt(4_294_967_295, levels))[..8]) == "7d7abfbab16803c1"
}

test "a key marks a map that was printed before the pictures changed" with scenarios {
  (options, letter) = each(
    ("--level easy --seed 924332", "G"),
    ("--level medium --seed 235664", "H"),
    ("--level hard --seed 403052", "M"),
    ("--level easy --seed 375", "K"),
    ("--level easy --seed 27", "H"),
  )
  with_tool(() => {
    expect run_command("{options} -o map.svg --key key.svg") == CommandResult {}
    expect read_file("key.svg") is some(its_key)
      and its_key.contains(">Key: the bone is at {letter}<")
  })
}
