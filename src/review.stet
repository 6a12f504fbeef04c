// Decides whether a set of examples is accepted. Only an accepted set gets a machine to play.
import ./conflicts
import ./limits { max_command_words, max_commands, max_manual_size, max_names }
import ./machine { Machine }
import ./page { Contents, Skipped }
import ./pattern { Casing }
import ./replay { Mismatch }
import ./routes { Uncaptured }
import ./sharing
import ./template
import ./transcript { Example, Exchange, Greeting, Source, Unreadable, each_state }

// Any one of these refuses the whole set.
pub type Problem =
  | unreadable(Unreadable)
  | no_examples
  | too_many_commands
  | too_many_words
  | too_many_names
  | greeting_conflict(List<Greeting>)
  | conflict(List<Exchange>)
  | unreachable(Exchange)
  | uncaptured(Uncaptured)
  | mismatch(Mismatch)

// `entered_at` is the first command that leads to the state from another.
pub type Warning =
  | skipped(Skipped)
  | dead_end(state: Text, entered_at: Source?)
  | bare(state: Text, entered_at: Source?)

// Why a manual is refused before its examples are judged.
pub type Obstacle = cant_read(Text) | too_many_bytes | server_stopping

pub type Verdict = accepted(Machine) | refused(List<Problem>) | not_judged(Obstacle)

pub data Review { verdict: Verdict, warnings: List<Warning> = [], example_count: Size = 0 }

pub fn review(contents: Contents) -> Review {
  spec all_copies = sharing.copies(contents.examples, contents.star)
  spec all_exchanges = all_copies.flat_map(example => example.exchanges)

  // A set is never accepted with a contradiction in it, or with an example left out.
  claim if result.verdict is :accepted(_) {
    contents.unreadable.is_empty() and every a in all_exchanges {
      every b in all_exchanges { not conflicts.contradict(a, b) }
    }
  }

  // The machine is made of all the examples, and greets callers as each of them says.
  claim if result.verdict is :accepted(played) { is_made_of(played, all_copies) }

  // It folds a caller's line just as the patterns were folded.
  claim if result.verdict is :accepted(played) { played.casing == contents.casing }

  // Every example has been replayed against that machine.
  claim if result.verdict is :accepted(played) {
    every example in all_copies {
      replay.first_mismatch(played, example, names_in(all_copies)) is none
    }
  }

  // One for several states has been replayed from every one of them.
  claim if result.verdict is :accepted(played) {
    every example in contents.examples {
      every state: Text {
        if sharing.holds_in(example, contents.star, state) {
          any made in all_copies {
            sharing.is_copy(made, example, state)
              and replay.first_mismatch(played, made, names_in(all_copies)) is none
          }
        }
      }
    }
  }

  // No command is played in a state that its author didn't put it in.
  claim if result.verdict is :accepted(played) {
    every exchange in played.exchanges { is_meant_for(contents, exchange.source, exchange.state) }
  }

  // No caller can reach a reply without having given each value that it uses.
  claim if result.verdict is :accepted(_) {
    every exchange in all_exchanges { routes.always_has_values(all_exchanges, exchange) }
  }

  // Once every example can be read, the states with no way out are reported, and no others.
  claim if limit_refusal(contents) is none
      and contents.unreadable.is_empty()
      and not contents.examples.is_empty() {
    every state: Text {
      warns_of(result.warnings, state) == routes.dead_ends(all_exchanges).has(state)
    }
  }

  // Unless the set is too large to look at, each contradiction is among its problems.
  claim if limit_refusal(contents) is none {
    every a in all_exchanges {
      every b in all_exchanges {
        if conflicts.contradict(a, b) {
          result.verdict is :refused(problems) and reports(problems, a, b)
        }
      }
    }
  }

  var warnings = contents.skipped.map(skipped => Warning.skipped(skipped))
  example_count = contents.examples.size
  if example_count == 0 and contents.unreadable.is_empty() {
    return Review { verdict: :refused([:no_examples]), warnings, example_count }
  }

  // This comes before any copy is made, since a small manual can ask for billions.
  if limit_refusal(contents) is some(refusal) {
    return Review { verdict: refusal, warnings, example_count }
  }

  copies = sharing.copies(contents.examples, contents.star)
  exchanges = copies.flat_map(example => example.exchanges)

  // An unreadable example may be the one that joins two states, so routes wait until there's none.
  if contents.unreadable.is_empty() { warnings.append(state_warnings(exchanges)) }

  verdict = judge(contents.unreadable, copies, exchanges, contents.casing)
  Review { verdict, warnings, example_count }
}

spec fn is_meant_for(contents: Contents, command: Source, state: Text) -> Bool {
  any example in contents.examples {
    any written in example.exchanges {
      written.source == command
        and (written.state == state
          or (written.state == each_state and sharing.holds_in(example, contents.star, state)))
    }
  }
}

// Returns the verdict on a manual whose copies would pass a limit.
fn limit_refusal(contents: Contents) -> Verdict? {
  var commands = 0, words = 0, bytes = contents.size
  for example in contents.examples {
    count = sharing.copy_count(example, contents.star)
    commands += count * example.exchanges.size
    words += count * example.exchanges.sum(exchange => exchange.command.pattern.words.size)
    if count > 1 { bytes += (count - 1) * example.size }
  }

  if commands > max_commands { return :refused([:too_many_commands]) }
  if words > max_command_words { return :refused([:too_many_words]) }
  if names_in(contents.examples).size > max_names { return :refused([:too_many_names]) }
  if bytes > max_manual_size { return :not_judged(:too_many_bytes) }
  none
}

fn names_in(examples: [Example]) -> List<Text> {
  var names = Set<Text>()
  for example in examples {
    for exchange in example.exchanges {
      names.extend(exchange.command.names)
      for line in exchange.reply {
        for placeholder in template.placeholders(line.pieces) { names.add(placeholder.name) }
      }
    }
  }

  names.keys()
}

spec fn warns_of(warnings: [Warning], state: Text) -> Bool {
  any warning in warnings { warning is :dead_end(reported, _) and reported == state }
}

fn state_warnings(exchanges: [Exchange]) -> List<Warning> {
  claim every state: Text {
    warns_of(result, state) == routes.dead_ends(exchanges).has(state)
  }

  entrances = routes.entrances(exchanges)
  routes.dead_ends(exchanges).map(state => Warning.dead_end(state, entrances.get(state)))
    + sharing.bare_states(exchanges).map(state => Warning.bare(state, entrances.get(state)))
}

spec fn is_made_of(played: Machine, examples: [Example]) -> Bool {
  played.exchanges == examples.flat_map(example => example.exchanges)
    and every example in examples {
      if example.greeting is some(greeting) { played.greeting == greeting.lines }
    }
}

fn judge(
  unreadable: [Unreadable],
  examples: [Example],
  exchanges: [Exchange],
  casing: Casing,
) -> Verdict {
  proved require exchanges == examples.flat_map(example => example.exchanges)
  claim if result is :accepted(played) {
    unreadable.is_empty()
      and is_made_of(played, examples)
      and played.casing == casing
      and every exchange in exchanges { routes.always_has_values(exchanges, exchange) }
  }

  // Two examples that disagree are reported together, whatever else is wrong.
  claim every a in exchanges {
    every b in exchanges {
      if conflicts.contradict(a, b) { result is :refused(problems) and reports(problems, a, b) }
    }
  }

  // No machine is played unless every example has been replayed against it.
  claim if result is :accepted(played) {
    every example in examples {
      replay.first_mismatch(played, example, names_in(examples)) is none
    }
  }

  contradictions = find_contradictions(examples, exchanges)
  if not unreadable.is_empty() {
    return :refused(unreadable.map(found => Problem.unreadable(found)) + contradictions)
  }

  // With a conflict there's no one machine to replay the examples against.
  gaps = find_gaps(exchanges)
  if not contradictions.is_empty() { return :refused(contradictions + gaps) }

  merged = machine.merge(examples, casing)
  names = names_in(examples)
  mismatches = examples.filter_map(example => replay.first_mismatch(merged, example, names))
  problems = gaps + mismatches.map(found => Problem.mismatch(found))
  if problems.is_empty() { :accepted(merged) } else { :refused(problems) }
}

spec fn reports(problems: [Problem], a: Exchange, b: Exchange) -> Bool {
  any problem in problems {
    problem is :conflict(group) and group.has(a) and group.has(b)
  }
}

fn find_contradictions(examples: [Example], exchanges: [Exchange]) -> List<Problem> {
  claim every a in exchanges {
    every b in exchanges {
      if conflicts.contradict(a, b) { reports(result, a, b) }
    }
  }

  claim every a in examples {
    every b in examples {
      if a.greeting is some(one) and b.greeting is some(other) and one.lines != other.lines {
        result.last() is some(:greeting_conflict(group)) and group.has(one) and group.has(other)
      }
    }
  }

  var problems = conflicts.among_exchanges(exchanges).map(group => Problem.conflict(group))
  greetings = conflicts.among_greetings(examples.filter_map(example => example.greeting))
  if not greetings.is_empty() { problems.push(:greeting_conflict(greetings)) }
  problems
}

fn find_gaps(exchanges: [Exchange]) -> List<Problem> {
  routes.unreachable(exchanges).map(first => Problem.unreachable(first))
    + routes.uncaptured(exchanges).map(found => Problem.uncaptured(found))
}
