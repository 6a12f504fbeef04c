// Copies an example that's written for several states into each of them.
import ./transcript { Example, Exchange, StateLine, Unreadable, closed, each_state, start }

// Returns the states that `*` means.
pub fn star_states(examples: [Example]) -> Set<Text> {
  claim every state: Text {
    if state != each_state {
      result.has(state)
        == (state != closed
          and (state == start or any example in examples { names(example, state) }))
    }
  }

  var states = Set.of<Text>([start])
  for at, example in examples {
    invariant every state: Text {
      states.has(state) == (state == start or any done in examples[..at] { names(done, state) })
    }

    states.add_all(states_named_by(example))
  }

  states.swap_remove(each_state)
  states.swap_remove(closed)
  states
}

fn states_named_by(example: Example) -> Set<Text> {
  claim every state: Text { result.has(state) == names(example, state) }

  var states = Set<Text>()
  for at, exchange in example.exchanges {
    invariant every state: Text {
      states.has(state)
        == any done in example.exchanges[..at] { done.state == state or done.next == state }
    }

    states.add(exchange.state)
    states.add(exchange.next)
  }

  if example.state_line is some(line) and not line.has_star { states.add_all(line.names) }
  states
}

spec fn names(example: Example, state: Text) -> Bool {
  (example.state_line is some(line) and not line.has_star and line.names.has(state))
    or any exchange in example.exchanges { exchange.state == state or exchange.next == state }
}

// Returns the mistake after the example's `except`, if there is one.
pub fn bad_exception(example: Example, star: Set<Text>) -> Unreadable? {
  line = try example.state_line
  if not line.has_star { return none }

  unknown = line.names.keys().filter(name => not star.has(name))
  if not unknown.is_empty() {
    return Unreadable { source: line.source, mistake: :unknown_exception(unknown) }
  }

  if line.names.size < star.size { return none }
  Unreadable { source: line.source, mistake: :no_state_left }
}

// Returns how many copies an example would have, without making them or listing its states.
pub fn copy_count(example: Example, star: Set<Text>) -> Int {
  line = example.state_line else return 1
  if line.has_star { star.size - line.names.count(name => star.has(name)) } else { line.names.size }
}

// Returns the examples as they'd be if none had a line for several states. Each one's copies come
// in the order that reports list their states in.
pub fn copies(examples: [Example], star: Set<Text>) -> List<Example> {
  // No example or state is left out.
  claim every example in examples { example.state_line is not none or result.has(example) }
  claim every example in examples {
    every state: Text {
      if holds_in(example, star, state) {
        any made in result { is_copy(made, example, state) }
      }
    }
  }

  // Nothing else is added.
  claim every made in result {
    any example in examples {
      (example.state_line is none and made == example) or any state: Text {
        holds_in(example, star, state) and is_copy(made, example, state)
      }
    }
  }

  examples.flat_map(example => copies_of(example, star))
}

fn copies_of(example: Example, star: Set<Text>) -> List<Example> {
  claim example.state_line is not none or result == [example]
  claim every state: Text {
    if holds_in(example, star, state) {
      any made in result { is_copy(made, example, state) }
    }
  }

  claim example.state_line is none or every made in result {
    any state: Text {
      holds_in(example, star, state) and is_copy(made, example, state)
    }
  }

  line = example.state_line else return [example]
  states_of(line, star).map(state => copy_in(example, state))
}

// Whether the example has a line for several states, and this is one of them.
pub spec fn holds_in(example: Example, star: Set<Text>, state: Text) -> Bool {
  example.state_line is some(line)
    and if line.has_star {
      star.has(state) and not line.names.has(state)
    } else {
      line.names.has(state)
    }
}

// Whether `made` says just what the example does, to a caller who begins it in `state`.
pub spec fn is_copy(made: Example, example: Example, state: Text) -> Bool {
  made.greeting == example.greeting
    and made.exchanges.size == example.exchanges.size
    and every at in 0..made.exchanges.size {
      is_copied(made.exchanges[at], example.exchanges[at], state)
    }
}

spec fn is_copied(made: Exchange, written: Exchange, state: Text) -> Bool {
  made.source == written.source
    and made.command == written.command
    and made.reply == written.reply
    and made.state == (if written.state == each_state { state } else { written.state })
    and made.next == (if written.next == each_state { state } else { written.next })
}

fn states_of(line: StateLine, star: Set<Text>) -> List<Text> {
  in_order(if line.has_star { star.difference(line.names).keys() } else { line.names.keys() })
}

// Returns the states other than [start] whose commands are all there by `*`. Each is probably a
// misspelling.
pub fn bare_states(exchanges: [Exchange]) -> List<Text> {
  var starred = Set<Text>(), intended = Set.of<Text>([start])
  for exchange in exchanges {
    if exchange.placement is :starred {
      starred.add(exchange.state)
    } else {
      intended.add(exchange.state)
    }
  }

  in_order(starred.difference(intended).keys())
}

// [start] comes first, and the rest are in order of name.
fn in_order(states: [Text]) -> List<Text> { states.sorted_by(state => (state != start, state[..])) }

fn copy_in(example: Example, state: Text) -> Example {
  claim is_copy(result, example, state)

  Example {
    ..example,
    state_line: none,
    exchanges: example.exchanges.map(exchange => Exchange {
      ..exchange,
      state: if exchange.state == each_state { state } else { exchange.state },
      next: if exchange.next == each_state { state } else { exchange.next },
    }),
  }
}
