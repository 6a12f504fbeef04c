// Plays an example against the merged machine, as a caller would, and compares what comes back.
import ./machine { Machine, Session }
import ./stand_in
import ./template
import ./transcript { Example, Exchange, Source }

// A filled line can be far longer than the page that it's from, and thousands of examples can each
// get that line, so a mismatch keeps only this many of its bytes.
const max_excerpt_size = 1_024

// `answered_by` is the example that the machine used for `exchange`'s command.
pub data Mismatch { exchange: Exchange, answered_by: Source, written: Outcome, played: Outcome }

// What an example or the machine has at the first place where the two differ.
pub type Outcome = line(excerpt: Text, rest: Rest) | end_of_reply | state(Text)

// What follows the excerpt in its line.
pub type Rest = nothing | only_spaces | more_text

// `names` are all those that the manual's replies use. The machine has to be merged from examples
// that include this one.
pub fn first_mismatch(machine: Machine, example: Example, names: [Text]) -> Mismatch? {
  first = try example.exchanges.first()
  var written_values = Map.of(names, name => (name, stand_in.for_name(name)))
  var session = Session { state: first.state, values: written_values }
  for exchange in example.exchanges {
    for index, name in exchange.command.names {
      written_values[name] = exchange.command.samples[index]
    }

    written = exchange.reply.map(line => {
      template.fill(line.pieces, found => found.sample else written_values[found.name])
    })

    answer = session.answer(machine, exchange.command.typed)
      else panic("a command matches its own example")
    if answer.lines != written or session.state != exchange.next {
      (expected, played) = first_difference(written, exchange.next, answer.lines, session.state)
      return Mismatch { exchange, answered_by: answer.source, written: expected, played }
    }
  }

  none
}

// Returns the first line where two replies differ, or else the states that follow them.
fn first_difference(
  reply: [Text],
  state: Str,
  other_reply: [Text],
  other_state: Str,
) -> (Outcome, Outcome) {
  for at in 0..max(reply.size, other_reply.size) {
    if reply.get(at) != other_reply.get(at) {
      (line, other_line) = stand_in.spell_out_both(reply.get(at), other_reply.get(at))
      return (outcome_of(line), outcome_of(other_line))
    }
  }

  (:state(state), :state(other_state))
}

fn outcome_of(reply_line: read Text?) -> Outcome {
  line = reply_line else return :end_of_reply
  excerpt = line.first_bytes(max_excerpt_size)
  rest = line[excerpt.size..]
  if rest.is_empty() { return :line(excerpt, :nothing) }
  :line(excerpt, if rest.trim_end_chars(" ").is_empty() { :only_spaces } else { :more_text })
}
