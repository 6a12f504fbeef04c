// Finds the examples that contradict one another.
import ./template { Piece, Placeholder }
import ./transcript { Example, Exchange, Greeting }

// Returns a group for each pattern whose examples in some state disagree. A group has all of those
// examples, so that it shows every pair that differs.
pub fn among_exchanges(exchanges: [Exchange]) -> List<List<Exchange>> {
  // Any two examples that disagree are reported together.
  claim every a in exchanges {
    every b in exchanges {
      if contradict(a, b) {
        any group in result { group.has(a) and group.has(b) }
      }
    }
  }

  // Nothing is reported that isn't a contradiction.
  claim every group in result {
    (every a in group { exchanges.has(a) }) and any b in group { contradict(group[0], b) }
  }

  groups = exchanges.group_by(exchange => exchange.situation()).values()
  groups.filter(group => group.any(other => effect(other) != effect(group[0])))
}

pub spec fn contradict(a: Exchange, b: Exchange) -> Bool {
  a.state == b.state and a.command.pattern == b.command.pattern and effect(a) != effect(b)
}

// All that a caller could notice about an exchange, now or later. Samples aren't part of it.
data Effect { reply: List<List<Piece>>, next: Text, captured_names: List<Text> }

fn effect(exchange: Exchange) -> Effect {
  Effect {
    reply: exchange.reply.map(line => line.pieces.map(piece => without_sample(piece))),
    next: exchange.next,
    captured_names: exchange.command.names,
  }
}

fn without_sample(piece: Piece) -> Piece {
  if piece is :placeholder(found) { :placeholder(Placeholder { name: found.name }) } else { piece }
}

// Returns every greeting if any two differ, and otherwise none of them.
pub fn among_greetings(greetings: [Greeting]) -> List<Greeting> {
  claim every a in greetings {
    every b in greetings {
      if a.lines != b.lines { result.has(a) and result.has(b) }
    }
  }

  if greetings.all(greeting => greeting.lines == greetings[0].lines) { [] } else { greetings }
}
