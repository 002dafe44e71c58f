// Guesses how wide words are, since the font is the browser's choice.
import unicode

// Returns their width in a usual book font, in hundredths of its size.
pub fn width(words: Str) -> Int {
  unicode.graphemes(words).list().sum(character => character_width(character))
}

fn character_width(character: Str) -> Int {
  match character {
    " " | "'" | "," | "." | ":" | "i" | "j" | "l" | "t" => 28
    "-" | "I" | "J" | "f" | "r" | "s" => 38
    "m" | "w" => 78
    "M" | "W" => 94
    _ if character.char_list().any(c => unicode.is_upper(c)) => 70
    else => 50 * unicode.display_width(character)
  }
}
