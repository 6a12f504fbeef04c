// The state machine that the examples merge into, and one caller's way through it.
import ./conflicts { agree, contradict }
import ./pattern { Casing, Pattern, are_values_in, as_compared, beats, fits, is_same_but_for_case }
import ./template { Piece, filled, marks_of }
import ./transcript { Example, Exchange, Source }

pub type Machine {
  pub readonly greeting: List<Text>,
  pub readonly casing: Casing,
  rules: Map<Text, List<Exchange>>,  // For each state, one exchange for each of its patterns.
  pub readonly exchanges: ProofOnly<List<Exchange>>,  // All those that it was merged from.
}
  claim stands_for(@rules, @exchanges)
  claim is_consistent(@exchanges)

// Every rule is one of the exchanges, and every exchange has a rule for its pattern in its state.
spec fn stands_for(rules: Map<Text, List<Exchange>>, exchanges: [Exchange]) -> Bool {
  (every state, group in rules {
    every rule in group { rule.state == state and exchanges.has(rule) }
  }) and every exchange in exchanges { has_rule(rules, exchange.state, exchange.command.pattern) }
}

spec fn has_rule(rules: Map<Text, List<Exchange>>, state: Text, pattern: Pattern) -> Bool {
  rules.get(state) is some(group) and any rule in group { rule.command.pattern == pattern }
}

spec fn is_consistent(exchanges: [Exchange]) -> Bool {
  every a in exchanges {
    every b in exchanges { not contradict(a, b) }
  }
}

// `casing` is the one that the examples were read with.
pub fn merge(examples: [Example], casing: Casing = :exact) -> Machine {
  // Only the first exchange of a pattern is kept, which would quietly settle a conflict.
  proved require is_consistent(examples.flat_map(example => example.exchanges))
  claim result.exchanges == examples.flat_map(example => example.exchanges)
  claim result.casing == casing
  claim if result.greeting.size > 0 or examples.any(example => example.greeting is not none) {
    any example in examples { example.greeting?.lines == result.greeting }
  }

  var rules = Map<Text, List<Exchange>>(), seen = Set<(Text, Pattern)>()
  spec var done = List<Exchange>()
  for example in examples {
    invariant stands_for(rules, done)
    invariant every (state, pattern) in seen { has_rule(rules, state, pattern) }

    for exchange in example.exchanges {
      invariant stands_for(rules, done)
      invariant every (state, pattern) in seen { has_rule(rules, state, pattern) }

      if seen.add(exchange.situation()) { rules.get_or_insert(exchange.state, []).push(exchange) }
      spec done = done + [exchange]
    }
  }

  greetings = examples.filter_map(example => example.greeting)
  Machine { greeting: greetings.first()?.lines else [], casing, rules, exchanges: proof_only(done) }
}

// Returns the exchange that answers a line in a state, or none if no example explains it.
pub fn Machine.rule_for(self, state: Str, line: Str) -> read Exchange? {
  claim (result is none) == every exchange in @exchanges { not @explains(exchange, state, line) }
  claim if result is some(rule) { @exchanges.has(rule) and @wins(rule, state, line) }

  // Other examples of the winning pattern say the same, so it doesn't matter which one was kept.
  claim every exchange in @exchanges {
    if @wins(exchange, state, line) {
      result is some(rule)
        and rule.command.pattern == exchange.command.pattern
        and agree(rule, exchange)
    }
  }

  rules = try @rules.get(state)
  folded = @casing.fold(line)
  rules[try choose(rules, folded.words().list())]
}

spec fn Machine.explains(self, exchange: Exchange, state: Str, line: Str) -> Bool {
  exchange.state == state and fits(exchange.command.pattern, as_compared(line, @casing).word_list())
}

spec fn Machine.wins(self, exchange: Exchange, state: Str, line: Str) -> Bool {
  @explains(exchange, state, line) and every other in @exchanges {
    if @explains(other, state, line) { not beats(other.command.pattern, exchange.command.pattern) }
  }
}

// If case is ignored, the same example answers whichever letters are typed as capitals, or none
// does.
pub proof fn capitals_never_decide(machine: Machine, state: Str, line: Str, other: Str) {
  require machine.casing is :ignored, is_same_but_for_case(line, other)
  claim machine.rule_for(state, line) == machine.rule_for(state, other)

  pattern.folding_ignores_just_case(line, other)
}

// Returns the index of the rule that wins.
fn choose(rules: [Exchange], words: [Str]) -> Size? {
  claim (result is none) == every rule in rules { not rule.command.pattern.matches(words) }
  claim if result is some(index) {
    index < rules.size and rules[index].command.pattern.matches(words)
  }

  // The winner beats every other pattern that matches, wherever the two are in the list.
  claim if result is some(index) {
    every rule in rules {
      if rule.command.pattern.matches(words) {
        prevails(rules[index].command.pattern, rule.command.pattern)
      }
    }
  }

  var best: Size? = none
  for index, rule in rules {
    invariant every earlier in rules[..index] {
      if earlier.command.pattern.matches(words) {
        best is some(top) and earlier.command.pattern.rank() <= rules[top].command.pattern.rank()
      }
    }

    if not rule.command.pattern.matches(words) { continue }
    if best is some(leader)
        and rule.command.pattern.rank() <= rules[leader].command.pattern.rank() {
      continue
    }

    best = index
  }

  prove every rule in rules {
    if best is some(top) and fits(rule.command.pattern, words) {
      prevails(rules[top].command.pattern, rule.command.pattern)
    }
  } by {
    if best is some(top) {
      pattern.rank_decides(rule.command.pattern, rules[top].command.pattern, words)
    }
  }

  best
}

spec fn prevails(winner: Pattern, other: Pattern) -> Bool {
  (winner == other or beats(winner, other)) and not beats(other, winner)
}

spec fn is_literal(pattern: Pattern) -> Bool {
  every word in pattern.words { word is :literal(_) }
}

pub data Session { state: Text = transcript.start, values: Map<Text, Text> = Map() }

// `source` is the exchange that gave the reply.
pub data Answer { source: Source, lines: List<Text> }

// Returns none if no example explains the line.
pub fn Session.answer(edit self, machine: Machine, line: Str) -> Answer? {
  claim if result is none { identical(self, old self) }

  claim (result is none)
    == every exchange in machine.exchanges { not machine.explains(exchange, old @state, line) }

  // Some example wins, and the session does just what any example that wins says.
  claim if result is not none {
    any exchange in machine.exchanges { machine.wins(exchange, old @state, line) }
  }

  claim every exchange in machine.exchanges {
    if machine.wins(exchange, old @state, line) {
      result is some(answer) and has_followed(exchange, line, old self, self, answer.lines)
    }
  }

  // A caller who types a command that's written out in full gets that command's reply.
  claim every exchange in machine.exchanges {
    if machine.explains(exchange, old @state, line) and is_literal(exchange.command.pattern) {
      result is some(answer) and has_followed(exchange, line, old self, self, answer.lines)
    }
  }

  rule = try machine.rule_for(@state, line)
  proof pattern.match_leaves_room(rule.command.pattern, line, machine.casing)
  @keep(rule.command.names, rule.command.pattern.capture(line))
  @state = rule.next
  lines = rule.reply.map(reply_line => @fill(reply_line.pieces))
  prove every exchange in machine.exchanges {
    if exchange.command.pattern == rule.command.pattern and agree(rule, exchange) {
      has_followed(exchange, line, old self, self, lines)
    }
  } by {
    conflicts.replies_mean_the_same(rule, exchange)
  }

  Answer { source: rule.source, lines }
}

// The command's names now hold what was typed in their places, and no other value has changed. The
// reply is the exchange's, with those values.
spec fn has_followed(
  exchange: Exchange,
  line: Str,
  before: Session,
  after: Session,
  reply: [Text],
) -> Bool {
  names = exchange.command.names
  after.state == exchange.next
    and are_values_in(
      exchange.command.pattern.words,
      line,
      names.map(name => after.values.get(name) else ""),
    )
    and (every name: Text {
      names.has(name) or after.values.get(name) == before.values.get(name)
    })
    and reply.size == exchange.reply.size
    and every at, written in exchange.reply {
      reply[at] == filled(marks_of(written.pieces), after.values)
    }
}

fn Session.keep(edit self, names: [Text], values: [Text]) {
  proved require names.size == values.size
  proved require every at in 0..names.size { not names[..at].has(names[at]) }
  claim names.map(name => @values.get(name) else "") == values
  claim every name: Text {
    names.has(name) or @values.get(name) == (old @values).get(name)
  }

  for index, value in values { @values[names[index]] = value }
}

fn Session.fill(self, pieces: [Piece]) -> Text {
  claim result == filled(marks_of(pieces), @values)

  var line = ""
  for at, piece in pieces {
    invariant line == filled(marks_of(pieces[..at]), @values)

    proof template.fills_piece(pieces, at, @values)
    match piece {
      :text(text) => line.add(text)
      :placeholder(found) => line.add(@value(found.name))
    }
  }

  line
}

fn Session.value(self, name: Str) -> Text {
  @values.get(name) else panic("a reply only uses names that every route to it captures")
}
