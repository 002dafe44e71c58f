// Cuts text out of a sheet, for tests that read one back.

// Returns each piece of the text that runs from `start` to `end`, without them.
pub fn pieces(text: Str, start: Str, end: Str) -> List<Text> {
  text.split_text(start).list()[1..].map(rest => copy rest.cut_text(end).0)
}

pub fn first_piece(text: Str, start: Str, end: Str) -> Text {
  pieces(text, start, end).first() else panic("the sheet lacks a part")
}

// Returns the value of each attribute that has this name.
pub fn attributes(svg: Str, name: Str) -> List<Text> {
  pieces(svg.replace("\n", " "), " {name}='", "'")
}
