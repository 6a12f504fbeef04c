// The characters that pasted text brings along, and that an author can't see.

pub fn first_in(text: Str) -> Char? {
  claim (result is none) == has_none(text)

  text.chars.first_where(c => is_unseen(c))
}

fn is_unseen(c: Char) -> Bool {
  (Int(c) > 0x7f and c.is_space()) or c is '\u{200b}' | '\u{feff}'
}

// Names a character as in U+00A0.
pub fn code_of(c: Char) -> Text { "U+{Int(c).hex(4).upper_ascii()}" }

// Quotes a line of a reply or a greeting, with codes for its unseen characters and for the spaces
// at its end.
pub fn quote(line: Str) -> Text {
  end = line.trim_end_chars(" ").size
  var quoted = "", at = 0
  for c in line.chars {
    if is_unseen(c) or at >= end { quoted.add("<{code_of(c)}>") } else { quoted.push_char(c) }
    at += c.utf8_size()
  }

  quoted
}

// The white space outside ASCII, and then U+200B and U+FEFF. This mustn't be written in terms of
// `is_unseen`, or one slip would change the code and its claims.
pub spec fn has_none(text: [u8]) -> Bool {
  every code in utf8_chars(text) {
    code is not 0x85 | 0xa0 | 0x1680 | 0x2000..=0x200a | 0x2028 | 0x2029 | 0x202f | 0x205f | 0x3000
      and code is not 0x200b | 0xfeff
  }
}
