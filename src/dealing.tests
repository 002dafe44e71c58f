import ./guesses { Solved, good_guesses }
import ./search

pub fn class_of(levels: [Level]) -> List<Student> {
  List.filled_by(levels.size, i => Student { name: "Ann", level: levels[i], line: i + 1 })
}

fn map_seeds(handouts: [Handout]) -> List<u32> { handouts.map(handout => handout.seed) }

test "in a full class, seeds all differ, and so do answers one or two places apart" {
  levels = List<Level>.filled_by(200, i => if i % 7 == 3 { :medium } else { :easy })
  handouts = deal(each(0, 4_294_967_295), Seating(class_of(levels)))
  expect handouts.map(handout => handout.student) == class_of(levels)
  expect Set.of(map_seeds(handouts)).size == 200

  letters = handouts.map(handout => handout.puzzle.answer().letter)
  for i in 2..200 { expect Set.of(letters[i - 2..i + 1]).size == 3 }
}

test "each map is the ordinary one for its seed and level" {
  for handout in deal(2027, Seating(class_of([:hard, :medium, :easy, :medium]))) {
    (dealt, again) = (handout.puzzle, search.make_puzzle(handout.seed, handout.student.level))
    expect again.plan == dealt.plan and again.spots == dealt.spots and again.clues == dealt.clues
  }
}

test "a corrected name or a latecomer changes nobody's map" (set_seed: u32, late: Level) {
  var students = class_of([:easy, :medium, :easy])
  before = map_seeds(deal(set_seed, Seating(students)))
  students[1].name = "Anne"
  students.push(Student { name: "Ben", level: late, line: 4 })
  expect map_seeds(deal(set_seed, Seating(students)))[..3] == before
}

test "giving any students the seeds that they were dealt changes nobody's map" (
  set_seed: u32,
  is_kept: [Bool; 5],
) {
  var students = class_of([:easy; 5])
  before = map_seeds(deal(set_seed, Seating(students)))
  for i in 0..5 {
    if is_kept[i] { students[i].seed = before[i] }
  }

  expect map_seeds(deal(set_seed, Seating(students))) == before
}

test "a kept map changes none above it, and is refused just if it clashes" (
  set_seed: u32,
  seed: u32,
) {
  var students = class_of([:easy; 6])
  above = deal(set_seed, Seating(students[..3]))
  students[3].seed = seed

  letter = search.make_puzzle(seed, :easy).answer().letter
  if seed == set_seed
      or map_seeds(above).has(seed)
      or above[1..].any(handout => handout.puzzle.answer().letter == letter) {
    expect deal(set_seed, Seating(students)) fails Clash { line: 4, .. }
  } else {
    handouts = deal(set_seed, Seating(students))
    expect map_seeds(handouts)[..4] == map_seeds(above) + [seed]
    expect handouts[4..].all(handout => handout.puzzle.answer().letter != letter)
  }
}

test "a new map gives way to the same one that's kept above it" {
  var students = class_of([:easy; 4])
  first_choice = deal(7, Seating(students))[3].seed
  students[0].seed = first_choice
  dealt = map_seeds(deal(7, Seating(students)))
  expect dealt[0] == first_choice and dealt[3] != first_choice
}

// Two seeds in a set are seldom drawn alike, so this makes it happen.
test "a seed that's taken is passed over" {
  (first_choice, _) = next_map(7, :easy, [0], ['Z'])
  expect next_map(7, :easy, [first_choice], ['Z']).0 != first_choice
}

// At the second place, the first seed that these two draw is their own.
test "no map has the set's seed" {
  set_seed: u32 = each(98517, 300501)
  var rng = random.stream(set_seed, 1)
  expect seeds.choose(edit rng, :easy).0 == set_seed
  expect next_map(set_seed, :easy, [0], ['Z']).0 != set_seed
}

test "sets with made-up seeds share no maps" {
  dealt = List.filled_by(10, i => map_seeds(deal(u32(i), Seating(class_of([:easy; 5])))))
  expect Set.of(dealt.flat_map(each_set => each_set)).size == 50
}

test "over made-up set seeds, no guess is a good one at any place" {
  set_time_limit(300s)
  students = class_of([:easy, :easy, :medium, :easy])
  sets = List.filled_by(400, i => deal(u32(i + 1), Seating(students)))
  for place in 0..students.size {
    maps =
      sets.map(set => Solved { spots: set[place].puzzle.spots, answer: set[place].puzzle.answer() })
    expect good_guesses(maps) == []
  }
}

// The first is the worst case that was found: the neighbours hold D, E, F and G, which leaves six
// spots of ten. The best guess then wins nearly 1.9 times as often as a blind one, so it takes many
// sets.
test "between four kept maps, no guess is a good one" {
  set_time_limit(300s)
  (list, sets, letters_left) = each(
    ("D: easy 444085\nE: easy 362537\nAnn\nF: easy 563727\nG: easy 764392", 3000, "ABCHJK"),
    (
      "H: medium 839128\nJ: medium 705738\nAnn: medium\nG: medium 698323\nK: medium 448236",
      1500,
      "ABCDEFLMNPQ",
    ),
  )
  class = Seating(roster.parse(list, :easy))
  var maps = List<Solved>()
  for set_seed in 1..=sets {
    set = deal(u32(set_seed), class) catch _ { continue }
    maps.push(Solved { spots: set[2].puzzle.spots, answer: set[2].puzzle.answer() })
  }

  expect Set.of(maps.map(map => map.answer.letter)) == Set.of(letters_left.char_list())
  expect good_guesses(maps) == []
}
