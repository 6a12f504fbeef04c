// A replay doesn't know the values that were captured before its example began, so it uses a
// stand-in for each.
//
// A session's values are text, so a stand-in is the value's name between two line feeds. No line of
// a page has a line feed. So none can be mistaken for a stand-in, and an example that replays with
// stand-ins does with any values.

const mark = '\n'

pub fn for_name(name: Str) -> Text { "{mark}{name}{mark}" }

// Returns two different lines as an author reads them, with `{earlier name}` for each stand-in.
pub fn spell_out_both(line: read Text?, other: read Text?) -> (Text?, Text?) {
  plain = (spell_out(line), spell_out(other))
  if plain.0 != plain.1 { return plain }

  // One line's own text spells the other's stand-in. Doubling the text's braces, as a page does,
  // tells them apart.
  (spell_out(line, doubles_braces: true), spell_out(other, doubles_braces: true))
}

fn spell_out(line: read Text?, doubles_braces: Bool = false) -> Text? {
  var spelled = ""
  for index, part in (try line).split(mark) {
    is_name = index % 2 == 1
    if is_name {
      spelled.add("\{earlier {part}}")
    } else if doubles_braces {
      spelled.add(part.replace(`{`, `{{`))
    } else {
      spelled.add(part)
    }
  }

  spelled
}
