part of template

// Up to its first brace, a line is plain text.
proof fn text_is_plain(line: [u8], size: Int) {
  require 0 <= size <= line.size, not line[..size].has('{')
  claim marks_in(line) == plain(line[..size]) + marks_in(line[size..])

  if size > 0 { text_is_plain(line[1..], size - 1) }
}

pub proof fn fills_piece(pieces: [Piece], at: Int, values: Map<Text, Text>) {
  require 0 <= at < pieces.size
  claim filled(marks_of(pieces[..at + 1]), values)
    == filled(marks_of(pieces[..at]), values) + match pieces[at] {
      :text(text) => text
      :placeholder(found) => values.get(found.name) else ""
    }
}
