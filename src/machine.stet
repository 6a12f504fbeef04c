// The state machine that the examples merge into, and one caller's way through it.
import ./pattern { Pattern }
import ./template
import ./transcript { Example, Exchange, Source }

pub type Machine {
  pub readonly greeting: List<Text>,
  rules: Map<Text, List<Exchange>>,  // For each state, one exchange for each of its patterns.
}

// The examples mustn't conflict, since only the first of those with the same pattern is kept.
pub fn merge(examples: [Example]) -> Machine {
  var rules = Map<Text, List<Exchange>>(), seen = Set<(Text, Pattern)>()
  for example in examples {
    for exchange in example.exchanges {
      if seen.add(exchange.situation()) { rules.get_or_insert(exchange.state, []).push(exchange) }
    }
  }

  greetings = examples.filter_map(example => example.greeting)
  Machine { greeting: greetings.first()?.lines else [], rules }
}

// Returns the exchange that answers a line in a state, or none if no example explains it.
pub fn Machine.rule_for(self, state: Str, line: Str) -> read Exchange? {
  rules = try @rules.get(state)
  rules[try choose(rules, line.words().list())]
}

// Returns the index of the rule that wins.
fn choose(rules: [Exchange], words: [Str]) -> Size? {
  claim (result is none) == every rule in rules { not rule.command.pattern.matches(words) }
  claim if result is some(index) {
    index < rules.size and rules[index].command.pattern.matches(words)
  }

  // A command that's written out in full never loses to one that has a placeholder.
  claim if result is some(index) {
    every rule in rules {
      if rule.command.pattern.matches(words) and is_literal(rule.command.pattern) {
        is_literal(rules[index].command.pattern)
      }
    }
  }

  // And where two patterns begin alike, a placeholder never beats a literal as the next word.
  claim if result is some(index) {
    every rule in rules {
      if rule.command.pattern.matches(words) {
        not passes_over_literal(rules[index].command.pattern, rule.command.pattern)
      }
    }
  }

  var best: Size? = none
  for index, rule in rules {
    invariant every earlier in rules[..index] {
      if earlier.command.pattern.matches(words) {
        best is some(top) and earlier.command.pattern.rank() <= rules[top].command.pattern.rank()
      }
    }

    if not rule.command.pattern.matches(words) { continue }
    if best is some(leader)
        and rule.command.pattern.rank() <= rules[leader].command.pattern.rank() {
      continue
    }

    best = index
  }

  best
}

spec fn is_literal(pattern: Pattern) -> Bool {
  every word in pattern.words { word is :literal(_) }
}

spec fn passes_over_literal(winner: Pattern, loser: Pattern) -> Bool {
  any at in 0..min(winner.words.size, loser.words.size) {
    winner.words[..at] == loser.words[..at]
      and loser.words[at] is :literal(_)
      and winner.words[at] is not :literal(_)
  }
}

pub data Session { state: Text = transcript.start, values: Map<Text, Text> = Map() }

// `source` is the exchange that gave the reply.
pub data Answer { source: Source, lines: List<Text> }

// Returns none if no example explains the line.
pub fn Session.answer(edit self, machine: Machine, line: Str) -> Answer? {
  claim if result is none { identical(self, old self) }

  rule = try machine.rule_for(@state, line)
  for index, value in rule.command.pattern.capture(line) {
    @values[rule.command.names[index]] = value
  }

  @state = rule.next
  lines =
    rule.reply.map(reply_line => template.fill(reply_line.pieces, found => @value(found.name)))
  Answer { source: rule.source, lines }
}

fn Session.value(self, name: Str) -> Text {
  @values.get(name) else panic("a reply only uses names that every route to it captures")
}
