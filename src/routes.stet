// Follows the routes between states, to find where a caller can't go, gets stuck, or arrives
// without a value that a reply needs.
import graph
import ./template
import ./transcript { Exchange, Source, closed, start }

// Returns the first exchange of each state that no caller can reach.
pub fn unreachable(exchanges: [Exchange]) -> List<Exchange> {
  by_state = exchanges.group_by(exchange => exchange.state)
  reached = reached_from_start(by_state, _ => true)
  by_state.filter_map((state, group) => if reached.has(state) { none } else { group[0] })
}

fn reached_from_start(
  by_state: Map<Text, List<Exchange>>,
  may_use: fn(Exchange) -> Bool,
) -> Set<Text> {
  graph.reachable<Text>([start], state => {
    group = by_state.get(state) else return []
    group.filter_map(exchange => if may_use(exchange) { exchange.next } else { none })
  })
}

// Returns the states from which no commands lead to the end of the connection.
pub fn dead_ends(exchanges: [Exchange]) -> List<Text> {
  claim every state: Text {
    result.has(state)
      == (is_named(exchanges, state) and not states_with_way_out(exchanges).has(state))
  }

  var states = Set.of<Text>([start])
  for at, exchange in exchanges {
    invariant every state: Text { states.has(state) == is_named(exchanges[..at], state) }

    states.add(exchange.state)
    states.add(exchange.next)
  }

  open = states_with_way_out(exchanges)
  states.keys().filter(state => not open.has(state))
}

spec fn is_named(exchanges: [Exchange], state: Str) -> Bool {
  state == start or any exchange in exchanges { exchange.state == state or exchange.next == state }
}

fn states_with_way_out(exchanges: [Exchange]) -> Set<Text> {
  // No state with a way out is missed.
  claim result.has(closed)
  claim every exchange in exchanges {
    if result.has(exchange.next) { result.has(exchange.state) }
  }

  // Each state has a command that leads to one found earlier, and so in the end to [closed].
  claim every at, state in result.keys() {
    state == closed or any exchange in exchanges {
      exchange.state == state and result.keys()[..at].has(exchange.next)
    }
  }

  graph.reachable<Text>([closed], state => {
    exchanges.filter(exchange => exchange.next == state).map(exchange => exchange.state)
  })
}

// A reply at `source` uses `name`, but a caller can get to its state without having given one.
// `arrival` is the last exchange on such a route, or none if the caller only has to connect.
pub data Uncaptured { source: Source, name: Text, arrival: Source? }

pub fn uncaptured(exchanges: [Exchange]) -> List<Uncaptured> {
  by_state = exchanges.group_by(exchange => exchange.state)
  var arrivals_by_name = Map<Text, Map<Text, Source?>>(), found = List<Uncaptured>()
  for exchange in exchanges {
    for name, line in inherited_names(exchange) {
      arrivals = arrivals_by_name.get_or_insert_by(name, () => arrivals_without(by_state, name))
      arrival = arrivals.get(exchange.state) else continue
      found.push(Uncaptured { source: Source { page: exchange.source.page, line }, name, arrival })
    }
  }

  found
}

// The names that a reply takes from earlier commands, each with the first line that uses it.
fn inherited_names(exchange: Exchange) -> Map<Text, Int> {
  var names = Map<Text, Int>()
  for reply_line in exchange.reply {
    for placeholder in template.placeholders(reply_line.pieces) {
      if not exchange.command.names.has(placeholder.name) {
        _ = names.get_or_insert(placeholder.name, reply_line.line)
      }
    }
  }

  names
}

// The states that a caller can reach without capturing `name`, each with the exchange that leads
// there.
fn arrivals_without(by_state: Map<Text, List<Exchange>>, name: Str) -> Map<Text, Source?> {
  var arrivals = Map<Text, Source?>()
  arrivals.put(start, none)
  for state in reached_from_start(by_state, exchange => not exchange.command.names.has(name)) {
    for exchange in by_state.get(state) else continue {
      if not exchange.command.names.has(name) and not arrivals.has(exchange.next) {
        arrivals.put(exchange.next, exchange.source)
      }
    }
  }

  arrivals
}
