// Follows the routes between states, to find where a caller can't go, gets stuck, or arrives
// without a value that a reply needs.
part proofs/routes

import graph
import ./template
import ./transcript { Exchange, ReplyLine, Source, closed, start }

// Returns the first exchange of each state that no caller can reach. One that's there by `*` says
// nothing about where the state came from, so it's the last resort.
pub fn unreachable(exchanges: [Exchange]) -> List<Exchange> {
  by_state = exchanges.group_by(exchange => exchange.state)
  reached = reached_from_start(by_state, _ => true)
  by_state.filter_map((state, group) => {
    if reached.has(state) { return none }
    group.min_by(exchange => (exchange.placement is :starred, exchange.source))
  })
}

// Returns the first command in the manual that leads to each state from another.
pub fn entrances(exchanges: [Exchange]) -> Map<Text, Source> {
  var firsts = Map<Text, Source>()
  for exchange in exchanges {
    if exchange.next == exchange.state { continue }
    edit first = firsts.get_or_insert(exchange.next, exchange.source)
    if exchange.source < first { first = exchange.source }
  }

  firsts
}

fn reached_from_start(
  by_state: Map<Text, List<Exchange>>,
  may_use: fn(Exchange) -> Bool,
) -> Set<Text> {
  claim result.has(start)
  claim every state in result {
    every exchange in by_state.get(state) else [] {
      if may_use(exchange) { result.has(exchange.next) }
    }
  }

  graph.reachable<Text>([start], state => {
    group = by_state.get(state) else return []
    group.filter(exchange => may_use(exchange)).map(exchange => exchange.next)
  })
}

// Returns the states from which no commands lead to the end of the connection.
pub fn dead_ends(exchanges: [Exchange]) -> List<Text> {
  claim every state: Text {
    result.has(state)
      == (is_named(exchanges, state) and not states_with_way_out(exchanges).has(state))
  }

  var states = Set.of<Text>([start])
  for at, exchange in exchanges {
    invariant every state: Text { states.has(state) == is_named(exchanges[..at], state) }

    states.add(exchange.state)
    states.add(exchange.next)
  }

  open = states_with_way_out(exchanges)
  states.keys().filter(state => not open.has(state))
}

spec fn is_named(exchanges: [Exchange], state: Str) -> Bool {
  state == start or any exchange in exchanges { exchange.state == state or exchange.next == state }
}

fn states_with_way_out(exchanges: [Exchange]) -> Set<Text> {
  // No state with a way out is missed.
  claim result.has(closed)
  claim every exchange in exchanges {
    if result.has(exchange.next) { result.has(exchange.state) }
  }

  // Each state has a command that leads to one found earlier, and so in the end to [closed].
  claim every at, state in result.keys() {
    state == closed or any exchange in exchanges {
      exchange.state == state and result.keys()[..at].has(exchange.next)
    }
  }

  graph.reachable<Text>([closed], state => {
    exchanges.filter(exchange => exchange.next == state).map(exchange => exchange.state)
  })
}

// A reply at `source` uses `name`, but a caller can get to its state without having given one.
// `arrival` is the last exchange on such a route, or none if the caller only has to connect.
// `shared_in` is that state, if the reply is to a shared command.
pub data Uncaptured { source: Source, name: Text, arrival: Source?, shared_in: Text? }

pub fn uncaptured(exchanges: [Exchange]) -> List<Uncaptured> {
  claim if result.is_empty() {
    every exchange in exchanges { always_has_values(exchanges, exchange) }
  }

  by_state = exchanges.group_by(exchange => exchange.state)
  var arrivals_by_name = Map<Text, Map<Text, Source?>>(), found = List<Uncaptured>()
  for at, exchange in exchanges {
    invariant every name, known in arrivals_by_name { has_all_arrivals(known, by_state, name) }
    invariant if found.is_empty() {
      every done in exchanges[..at] { always_has_values(exchanges, done) }
    }

    inherited = inherited_names(exchange)
    for name, line in inherited {
      invariant every other, known in arrivals_by_name { has_all_arrivals(known, by_state, other) }
      invariant if found.is_empty() {
        every done in exchanges[..at] { always_has_values(exchanges, done) }
      }

      invariant if found.is_empty() {
        every done, _ in inherited {
          _rest.has(done) or is_captured_before(exchanges, exchange.state, done)
        }
      }

      arrivals = arrivals_by_name.get_or_insert_by(name, () => arrivals_without(by_state, name))
      prove every route: List<Exchange> {
        if is_route(exchanges, route) and not captures(route, name) { arrivals.has(end_of(route)) }
      } by {
        route_arrives(exchanges, by_state, arrivals, name, route)
      }

      arrival = arrivals.get(exchange.state) else continue
      source = Source { page: exchange.source.page, line }
      found.push(Uncaptured { source, name, arrival, shared_in: exchange.shared_in() })
    }
  }

  found
}

// However a caller gets to this exchange, they've given each value that its reply uses.
pub spec fn always_has_values(exchanges: [Exchange], exchange: Exchange) -> Bool {
  every name: Text {
    if shows(exchange.reply, name) {
      exchange.command.names.has(name) or is_captured_before(exchanges, exchange.state, name)
    }
  }
}

spec fn shows(reply: [ReplyLine], name: Text) -> Bool {
  any line in reply {
    any piece in line.pieces { piece is :placeholder(found) and found.name == name }
  }
}

spec fn is_captured_before(exchanges: [Exchange], state: Text, name: Text) -> Bool {
  every route: List<Exchange> {
    if is_route(exchanges, route) and end_of(route) == state { captures(route, name) }
  }
}

// Whether a caller who has just connected could go through these, one after another.
spec fn is_route(exchanges: [Exchange], route: [Exchange]) -> Bool {
  last = route.last() else return true
  before = route[..route.size - 1]
  is_route(exchanges, before) and exchanges.has(last) and last.state == end_of(before)
}

spec fn end_of(route: [Exchange]) -> Text { route.last()?.next else start }

spec fn captures(route: [Exchange], name: Text) -> Bool {
  any step in route { step.command.names.has(name) }
}

spec fn has_all_arrivals(
  arrivals: Map<Text, Source?>,
  by_state: Map<Text, List<Exchange>>,
  name: Str,
) -> Bool {
  arrivals.has(start) and every state, _ in arrivals { leads_into(arrivals, by_state, state, name) }
}

// Whether each command of `state` either captures `name` or leads to one of the arrivals.
spec fn leads_into(
  arrivals: Map<Text, Source?>,
  by_state: Map<Text, List<Exchange>>,
  state: Text,
  name: Str,
) -> Bool {
  every exchange in by_state.get(state) else [] {
    exchange.command.names.has(name) or arrivals.has(exchange.next)
  }
}

// The names that a reply takes from earlier commands, each with the first line that uses it.
fn inherited_names(exchange: Exchange) -> Map<Text, Int> {
  claim every name: Text {
    result.has(name) == (shows(exchange.reply, name) and not exchange.command.names.has(name))
  }

  var names = Map<Text, Int>()
  for at, reply_line in exchange.reply {
    placeholders = template.placeholders(reply_line.pieces)
    for index, placeholder in placeholders {
      invariant every name: Text {
        names.has(name)
          == ((shows(exchange.reply[..at], name)
              or any done in placeholders[..index] { done.name == name })
            and not exchange.command.names.has(name))
      }

      if not exchange.command.names.has(placeholder.name) {
        _ = names.get_or_insert(placeholder.name, reply_line.line)
      }
    }
  }

  names
}

// The states that a caller can reach without capturing `name`, each with the exchange that leads
// there.
fn arrivals_without(by_state: Map<Text, List<Exchange>>, name: Str) -> Map<Text, Source?> {
  claim has_all_arrivals(result, by_state, name)

  var arrivals = Map<Text, Source?>()
  arrivals.put(start, none)
  reached = reached_from_start(by_state, exchange => not exchange.command.names.has(name))
  for state in reached {
    invariant arrivals.has(start) and every known, _ in arrivals { reached.has(known) }
    invariant every done in reached {
      _rest.has(done) or leads_into(arrivals, by_state, done, name)
    }

    group = by_state.get(state) else continue
    spec before = arrivals
    for at, exchange in group {
      invariant every known, _ in arrivals { reached.has(known) }
      invariant every known, _ in before { arrivals.has(known) }
      invariant every done in group[..at] {
        done.command.names.has(name) or arrivals.has(done.next)
      }

      if not exchange.command.names.has(name) and not arrivals.has(exchange.next) {
        arrivals.put(exchange.next, exchange.source)
      }
    }
  }

  arrivals
}
