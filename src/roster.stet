// Reads a class list, which has a line for each student, in seating order. A line is like "Cara",
// "Lee, Ann: hard" or "Ben: hard 403052".
import unicode
import ./search { Level }

const max_students = 200
const max_name_characters = 40

// A student with a seed keeps that map, and the others get new ones.
pub data Student { name: Text, level: Level, seed: u32? = none, line: Int }

pub table Problem | message: LogLine {
  not_utf8        | "it isn't UTF-8 text"
  name_length     | "a name has 1 to 40 characters"
  control         | "a name can't hold a tab or another control character"
  invisible       | "this name is invisible, so type one in. Removing the line can change the maps below it"
  unknown_level   | "a colon has to be followed by easy, medium or hard"
  bad_seed        | "a level can only be followed by a seed, in digits, from 0 to 4294967295"
}

pub type BadList = line(number: Int, problem: Problem) | count(students: Int)

pub BadList is Shown {
  fn text(self) -> LogLine {
    match self {
      :line(number, problem) => "line {number}: {problem.message}"
      :count(students) => "a list has 1 to {max_students} students, and this has {students}"
    }
  }
}

const padding = ascii_set(" \t")

// A student whose line has no level gets `usual`.
pub fn parse(list: [u8], usual: Level) -> List<Student> {
  claim if succeeds { 1 <= result.size <= 200 }

  var students = List<Student>(), number = 0
  for ended in (list.strip_prefix("\u{feff}") else list).split('\n') {
    number += 1
    line = (ended.strip_suffix("\r") else ended).trim_chars(padding)
    if line.is_empty() { continue }
    student = parse_line(line, number, usual) catch problem { fail BadList.line(number, problem) }
    students.push(student)
  }

  if students.is_empty() or students.size > max_students { fail BadList.count(students.size) }
  students
}

fn parse_line(line: [u8], number: Int, usual: Level) -> Student {
  text = line.utf8() else fail Problem.not_utf8
  (padded, after_colon) = text.cut(':')
  name = padded.trim_chars(padding)
  if name.char_list().any(c => unicode.category(c) is :control) { fail Problem.control }
  if not (1 <= unicode.grapheme_count(name) <= max_name_characters) { fail Problem.name_length }
  if name.char_list().all(is_invisible) { fail Problem.invisible }

  choice = after_colon else return Student { name, level: usual, line: number }
  words = choice.split_in(padding).filter(word => not word.is_empty())
  level_name = words.first() else fail Problem.unknown_level
  level = Level.from_name(level_name.lower_ascii()) else fail Problem.unknown_level
  if words.size == 1 { return Student { name, level, line: number } }

  [_, digits] = words else fail Problem.bad_seed
  seed = parse_seed(digits) else fail Problem.bad_seed
  Student { name, level, seed, line: number }
}

fn is_invisible(c: Char) -> Bool {
  unicode.category(c) is :space_separator | :line_separator | :paragraph_separator | :format
}

fn parse_seed(digits: Str) -> u32? { u32.of(try digits.to_u64()) }
