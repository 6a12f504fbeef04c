// Copies an example that's written for several states into each of them.
import ./transcript { Example, Exchange, StateLine, Unreadable, closed, each_state, start }

// Returns the states that `*` means.
pub fn star_states(examples: [Example]) -> Set<Text> {
  var states = Set.of<Text>([start])
  for example in examples {
    if example.state_line is some(line) and not line.has_star { states.add_all(line.names) }
    for exchange in example.exchanges {
      states.add(exchange.state)
      states.add(exchange.next)
    }
  }

  states.swap_remove(each_state)
  states.swap_remove(closed)
  states
}

// Returns the mistake after the example's `except`, if there is one.
pub fn bad_exception(example: Example, star: Set<Text>) -> Unreadable? {
  line = try example.state_line
  if not line.has_star { return none }

  unknown = line.names.keys().filter(name => not star.has(name))
  if not unknown.is_empty() {
    return Unreadable { source: line.source, mistake: :unknown_exception, states: unknown }
  }

  if line.names.size < star.size { return none }
  Unreadable { source: line.source, mistake: :no_state_left }
}

// Returns how many copies an example would have, without making them or listing its states.
pub fn copy_count(example: Example, star: Set<Text>) -> Int {
  line = example.state_line else return 1
  if line.has_star { star.size - line.names.count(name => star.has(name)) } else { line.names.size }
}

// Returns the examples as they'd be if none had a line for several states. Each one's copies come
// in the order that reports list their states in.
pub fn copies(examples: [Example], star: Set<Text>) -> List<Example> {
  examples.flat_map(example => {
    line = example.state_line else return [example]
    states_of(line, star).map(state => copy_in(example, state))
  })
}

fn states_of(line: StateLine, star: Set<Text>) -> List<Text> {
  in_order(if line.has_star { star.difference(line.names).keys() } else { line.names.keys() })
}

// Returns the states other than [start] whose commands are all there by `*`. Each is probably a
// misspelling.
pub fn bare_states(exchanges: [Exchange]) -> List<Text> {
  var starred = Set<Text>(), intended = Set.of<Text>([start])
  for exchange in exchanges {
    if exchange.placement is :starred {
      starred.add(exchange.state)
    } else {
      intended.add(exchange.state)
    }
  }

  in_order(starred.difference(intended).keys())
}

// [start] comes first, and the rest are in order of name.
fn in_order(states: [Text]) -> List<Text> { states.sorted_by(state => (state != start, state[..])) }

fn copy_in(example: Example, state: Text) -> Example {
  Example {
    ..example,
    state_line: none,
    exchanges: example.exchanges.map(exchange => Exchange {
      ..exchange,
      state: if exchange.state == each_state { state } else { exchange.state },
      next: if exchange.next == each_state { state } else { exchange.next },
    }),
  }
}
