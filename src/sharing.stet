// Copies an example that's written for several states into each of them.
import ./transcript { Example, Exchange, StateLine, each_state, start }

// Returns the examples as they'd be if none had a line for several states.
pub fn copies(examples: [Example]) -> List<Example> {
  examples.flat_map(example => {
    line = example.state_line else return [example]
    states_of(line).map(state => copy_in(example, state))
  })
}

fn states_of(line: StateLine) -> List<Text> { in_order(line.names.keys()) }

// [start] comes first, and the rest are in order of name.
fn in_order(states: [Text]) -> List<Text> { states.sorted_by(state => (state != start, state[..])) }

fn copy_in(example: Example, state: Text) -> Example {
  Example {
    greeting: example.greeting,
    exchanges: example.exchanges.map(exchange => Exchange {
      ..exchange,
      state: if exchange.state == each_state { state } else { exchange.state },
      next: if exchange.next == each_state { state } else { exchange.next },
    }),
  }
}
