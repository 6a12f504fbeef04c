// Splits a line of a transcript into plain text and placeholders.
part proofs/template

import unicode
import ./limits
import ./mistake { Mistake }

// `{name}`, or `{name...}` for the rest of the line. Either may show a sample, as `{name=ann}`
// does.
pub data Placeholder { name: Text, takes_rest: Bool = false, sample: Text? = none }

pub type Piece = text(Text) | placeholder(Placeholder)

// A brace only opens a placeholder if a letter follows it, so JSON needs no escapes. No piece of
// text in the result is empty, or is next to another.
pub fn parse(line: Str) -> List<Piece> {
  claim if succeeds { marks_of(result) == marks_in(line) }

  var pieces = List<Piece>(), text = "", rest: Str = line
  loop {
    invariant marks_of(pieces) + plain(text) + marks_in(rest) == marks_in(line)

    (before, after_brace) = rest.cut('{')
    proof text_is_plain(rest, before.size)
    text.add(before)
    after = after_brace else break
    if not (after.get(0) is some(first) and first.is_letter()) {
      // Names are ASCII, but any other letter was meant to begin one too.
      if after.chars.first() is some(c) and unicode.is_letter(c) { fail Mistake.bad_placeholder }

      text.push('{')
      rest = after.trim_prefix(`{`)
      continue
    }

    (inside, after_placeholder) = after.cut('}')
    rest = after_placeholder else fail Mistake.bad_placeholder
    if not text.is_empty() { pieces.push(:text(replace(edit text, ""))) }
    pieces.push(:placeholder(parse_placeholder(inside)))
  }

  if not text.is_empty() { pieces.push(:text(text)) }
  pieces
}

fn parse_placeholder(inside: Str) -> Placeholder {
  (head, sample) = inside.cut('=')
  name = head.trim_suffix("...")
  if not is_name(name) or inside.has('{') { fail Mistake.bad_placeholder }
  Placeholder { name, takes_rest: head.ends_with("..."), sample }
}

// Whether this can name a placeholder or a state.
pub fn is_name(text: Str) -> Bool {
  1 <= text.size <= limits.max_name_size
    and text[0].is_letter()
    and text.bytes.all(c => c.is_letter() or c.is_digit() or c is '-' | '_')
}

// What a caller types here to follow the example. With no sample, that's the placeholder itself.
pub fn Placeholder.typed(self) -> Text {
  if @sample is some(sample) { return sample }
  if @takes_rest { "\{{@name}...}" } else { "\{{@name}}" }
}

// Joins the pieces, with `value` for each placeholder.
pub fn fill(pieces: [Piece], value: fn(Placeholder) -> Text) -> Text {
  var line = ""
  for piece in pieces {
    match piece {
      :text(text) => line.add(text)
      :placeholder(placeholder) => line.add(value(placeholder))
    }
  }

  line
}

pub fn placeholders(pieces: [Piece]) -> List<Placeholder> {
  claim result.size == placeholder_count(pieces)
  claim every found: Placeholder { result.has(found) == pieces.has(:placeholder(found)) }

  pieces.filter_map(piece => if piece is :placeholder(found) { found } else { none })
}

// ## What a line means, for claims

// A byte that stands for itself, or the value that was captured by a name.
pub spec type Mark = byte(u8) | value(List<u8>)

// Reads a line as README.md says to, a byte at a time.
pub spec fn marks_in(line: [u8]) -> List<Mark> {
  decreases line.size

  first = line.first() else return []
  if first != '{' or line.size == 1 { return [Mark.byte(first)] + marks_in(line[1..]) }
  if line[1] == '{' { return [Mark.byte('{')] + marks_in(line[2..]) }
  if not line[1].is_letter() { return [Mark.byte('{')] + marks_in(line[1..]) }

  (inside, after) = line[1..].cut('}')
  head = inside.cut('=').0
  [Mark.value(head.strip_suffix("...") else head)] + marks_in(after else [])
}

pub spec fn marks_of(pieces: [Piece]) -> List<Mark> {
  pieces.flat_map(piece => match piece {
    :text(text) => plain(text)
    :placeholder(found) => [Mark.value(found.name)]
  })
}

pub spec fn plain(text: [u8]) -> List<Mark> { text.map(byte => Mark.byte(byte)) }

pub spec fn placeholder_count(pieces: [Piece]) -> Int {
  pieces.count(piece => piece is :placeholder(_))
}

// What the marks come to, with these values.
pub spec fn filled(marks: [Mark], values: Map<Text, Text>) -> [u8] {
  marks.flat_map(mark => match mark {
    :byte(byte) => [byte]
    :value(name) => values.get(name) else ""
  })
}
