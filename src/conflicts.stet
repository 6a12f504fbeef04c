// Finds the examples that contradict one another.
part proofs/conflicts

import ./template { Piece, Placeholder, marks_of }
import ./transcript { Example, Exchange, Greeting, ReplyLine }

// Returns a group for each pattern whose examples in some state disagree. A group has all of those
// examples, so that it shows every pair that differs.
pub fn among_exchanges(exchanges: [Exchange]) -> List<List<Exchange>> {
  // Any two examples that disagree are reported together.
  claim every a in exchanges {
    every b in exchanges {
      if contradict(a, b) {
        any group in result { group.has(a) and group.has(b) }
      }
    }
  }

  // Nothing is reported that isn't a contradiction.
  claim every group in result {
    (every a in group { exchanges.has(a) }) and any b in group { contradict(group[0], b) }
  }

  prove every a in exchanges {
    every b in exchanges { (effect(a) == effect(b)) == agree(a, b) }
  } by {
    effects_match_if_agreed(a, b)
  }

  groups = exchanges.group_by(exchange => exchange.situation()).values()
  groups.filter(group => group.any(other => effect(other) != effect(group[0])))
}

// This mustn't be written in terms of `effect`, or one slip would change the code and its claims.
pub spec fn contradict(a: Exchange, b: Exchange) -> Bool {
  a.state == b.state and a.command.pattern == b.command.pattern and not agree(a, b)
}

pub spec fn agree(a: Exchange, b: Exchange) -> Bool {
  a.next == b.next
    and a.command.names == b.command.names
    and a.reply.size == b.reply.size
    and every at in 0..a.reply.size { is_same_line(a.reply[at], b.reply[at]) }
}

spec fn is_same_line(a: ReplyLine, b: ReplyLine) -> Bool {
  a.pieces.size == b.pieces.size
    and every at in 0..a.pieces.size { is_same_piece(a.pieces[at], b.pieces[at]) }
}

spec fn is_same_piece(a: Piece, b: Piece) -> Bool {
  match a {
    :text(text) => b is :text(other) and other == text
    :placeholder(found) => b is :placeholder(other) and other.name == found.name
  }
}

// All that a caller could notice about an exchange, now or later. Samples aren't part of it.
data Effect { reply: List<List<Piece>>, next: Text, captured_names: List<Text> }

fn effect(exchange: Exchange) -> Effect {
  Effect {
    reply: exchange.reply.map(line => line.pieces.map(piece => without_sample(piece))),
    next: exchange.next,
    captured_names: exchange.command.names,
  }
}

fn without_sample(piece: Piece) -> Piece {
  if piece is :placeholder(found) { :placeholder(Placeholder { name: found.name }) } else { piece }
}

// Returns every greeting if any two differ, and otherwise none of them.
pub fn among_greetings(greetings: [Greeting]) -> List<Greeting> {
  claim every a in greetings {
    every b in greetings {
      if a.lines != b.lines { result.has(a) and result.has(b) }
    }
  }

  if greetings.all(greeting => greeting.lines == greetings[0].lines) { [] } else { greetings }
}
