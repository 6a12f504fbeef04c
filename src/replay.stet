// Plays an example against the merged machine, as a caller would, and compares what comes back.
import ./machine { Machine, Session }
import ./template
import ./transcript { Example, Exchange, Source }
import ./unseen

const max_quote_size = 1_024  // A filled line can be far longer than the page that it's from.

// `answered_by` is the example that the machine used for `exchange`'s command.
pub data Mismatch { exchange: Exchange, answered_by: Source, written: Text, played: Text }

// `names` are all those that the manual's replies use. The machine has to be merged from examples
// that include this one.
pub fn first_mismatch(machine: Machine, example: Example, names: [Text]) -> Mismatch? {
  first = try example.exchanges.first()

  // What came before the example is unknown. No text from a page has a line feed, so none can be
  // mistaken for these stand-ins, and an example that replays with them does with any values.
  var written_values = Map.of(names, name => (name, "\n\{earlier {name}}"))
  var session = Session { state: first.state, values: written_values }
  for exchange in example.exchanges {
    for index, name in exchange.command.names {
      written_values[name] = exchange.command.samples[index]
    }

    written = exchange.reply.map(line => {
      template.fill(line.pieces, found => found.sample else written_values[found.name])
    })

    answer = session.answer(machine, exchange.command.typed)
      else panic("a command matches its own example")
    if answer.lines != written or session.state != exchange.next {
      (expected, played) = first_difference(written, exchange.next, answer.lines, session.state)
      return Mismatch { exchange, answered_by: answer.source, written: expected, played }
    }
  }

  none
}

// Returns the first line where two replies differ, or else the states that follow them.
fn first_difference(
  reply: [Text],
  state: Str,
  other_reply: [Text],
  other_state: Str,
) -> (Text, Text) {
  for at in 0..max(reply.size, other_reply.size) {
    if reply.get(at) != other_reply.get(at) {
      return quote_both(reply.get(at), other_reply.get(at))
    }
  }

  ("[{state}]", "[{other_state}]")
}

fn quote_both(line: read Text?, other: read Text?) -> (Text, Text) {
  // A page's text can spell a stand-in. If that's the only difference, plain braces are doubled.
  are_alike = line?.replace("\n", "") == other?.replace("\n", "")
  (quote(line, doubles_braces: are_alike), quote(other, doubles_braces: are_alike))
}

fn quote(reply_line: read Text?, doubles_braces: Bool) -> Text {
  line = reply_line else return "(the reply ends)"
  text = if doubles_braces {
    line.replace(`{`, `{{`).replace("\n\{", "")
  } else {
    line.replace("\n", "")
  }

  "S: {unseen.quote(text, max_quote_size)}"
}
