// Compares the review and the machine with a slow model, on thousands of small random manuals. The
// model calls none of the program's code. It tries every session that a caller could have.
import random
import ./helpers { pages_of }
import ./machine { Session }

table Command  | written: Str       | typed: Str  | shape: Str {
  go           | "GO"               | "GO"        | "GO"
  stop         | "STOP"             | "STOP"      | "STOP"
  literal_root | "USER root"        | "USER root" | "USER root"
  sample_root  | `USER {name=root}` | "USER root" | "USER *"
  sample_ann   | `USER {name=ann}`  | "USER ann"  | "USER *"
}

const replies: List<Text> = ["ok", "ok", "ok", "no", `hi {name}`]
const states: List<Text> = ["start", "start", "near", "far", "closed"]
const callers_lines: List<Text> = ["GO", "STOP", "USER root", "USER ann", "USER zed", "USER", "X"]

data Step { source: Text, state: Text, command: Command, reply: Text, next: Text }
data Visit { state: Text = "start", name: Text? = none }

fn random_example(edit rng: random.Rng, page: Str) -> List<Step> {
  var steps = List<Step>(), state = states[rng.below(states.size - 1)]
  while steps.is_empty() or (state != "closed" and rng.below(3) > 0) {
    next = states[rng.below(states.size)]
    command = Command.all[rng.below(Command.all.size)]
    reply = replies[rng.below(replies.size)]
    steps.push(Step { source: "{page}:{3 + 3 * steps.size}", state, command, reply, next })
    state = next
  }

  steps
}

fn transcript_of(steps: [Step]) -> Text {
  lines = steps.map(step => "C: {step.command.written}\nS: {step.reply}\n[{step.next}]")
  "[{steps[0].state}]\n{lines.join("\n")}"
}

// Returns the reply, which says MISSING where it lacks a value.
fn Visit.say(edit self, steps: [Step], line: Str) -> Text? {
  here = steps.filter(step => step.state == @state)
  literal = here.first_where(step => step.command.shape == line)
  general = here.first_where(step => step.command.shape == "USER *" and line.starts_with("USER "))
  step = try (literal else general)
  if literal is none { @name = line.trim_prefix("USER ") }
  @state = step.next
  step.reply.replace(`{name}`, @name else "MISSING")
}

// Returns each visit that's possible from `first`, with the lines that lead to it.
fn explore(steps: [Step], first: Visit) -> List<(Visit, List<Text>)> {
  var found: List<(Visit, List<Text>)> = [(first, [])], done = 0
  while done < found.size {
    for line in callers_lines {
      var visit = found[done].0
      _ = visit.say(steps, line)
      if not found.any(((known, _)) => known == visit) {
        found.push((visit, found[done].1 + [line]))
      }
    }

    done += 1
  }

  found
}

fn replays_from(steps: [Step], example: [Step], first: Visit) -> Bool {
  var visit = copy first, name: Text = first.name else "MISSING"
  example.all(step => {
    if step.command.shape == "USER *" { name = step.command.typed.trim_prefix("USER ") }
    reply = visit.say(steps, step.command.typed)
    reply == step.reply.replace(`{name}`, name) and visit.state == step.next
  })
}

fn is_playable(examples: [List<Step>], steps: [Step]) -> Bool {
  visits = explore(steps, Visit {}).map(((visit, _)) => visit)
  for visit in visits {
    for line in callers_lines {
      var next = copy visit
      if next.say(steps, line) == "hi MISSING" { return false }
    }
  }

  examples.all(example => {
    firsts = visits.filter(visit => visit.state == example[0].state)
    not firsts.is_empty() and firsts.all(first => replays_from(steps, example, first))
  })
}

fn conflicting_pairs(steps: [Step]) -> List<(Text, Text)> {
  steps.flat_map(a => steps.filter_map(b => {
    is_same_question = a.state == b.state and a.command.shape == b.command.shape
    if is_same_question and (a.reply, a.next) != (b.reply, b.next) {
      (a.source, b.source)
    } else {
      none
    }
  }))
}

// Takes the real machine along the route to every visit, and tries every line there.
fn expect_same_play(machine: Machine, steps: [Step]) {
  for (visit, route) in explore(steps, Visit {}) {
    for line in callers_lines {
      var session = Session {}, model = copy visit
      for earlier in route { _ = session.answer(machine, earlier) }

      expect session.answer(machine, line)?.lines.join("\n") == model.say(steps, line)
      expect session.state == model.state
    }
  }
}

fn expect_same_dead_ends(warnings: [Warning], steps: [Step]) {
  for state in ["start", "near", "far"] {
    is_named = state == "start" or steps.any(step => step.state == state or step.next == state)
    can_leave = explore(steps, Visit { state }).any(((visit, _)) => visit.state == "closed")
    is_reported = warnings.any(warning => warning is :dead_end(reported, _) and reported == state)
    expect is_reported == (is_named and not can_leave)
  }
}

test "a set is accepted exactly when every caller can replay it, and then plays as the model does" {
  set_time_limit(120s)
  var rng = random.new(1), accepted_count = 0, conflict_count = 0, unplayable_count = 0
  for _ in 0..6_000 {
    pages = ["a.md", "b.md", "c.md"]
    examples = pages[..1 + rng.below(3)].map(name => random_example(edit rng, name))
    steps = examples.flat_map(example => example)
    transcripts = examples.map(example => transcript_of(example))
    contents = page.read_all(pages_of(transcripts.map(text => text[..])))
    found = review(contents)

    pairs = conflicting_pairs(steps)
    if pairs.is_empty() { expect_same_dead_ends(found.warnings, steps) }
    match found.verdict {
      :accepted(machine) => {
        expect pairs.is_empty() and is_playable(examples, steps)
        expect_same_play(machine, steps)
        accepted_count += 1
      }
      :refused(problems) => {
        groups = problems.filter_map(problem => {
          :conflict(group) = problem else return none
          group.map(exchange => "{exchange.source}")
        })

        expect groups.is_empty() == pairs.is_empty()
        for (a, b) in pairs { expect groups.any(group => group.has(a) and group.has(b)) }

        if pairs.is_empty() {
          expect not is_playable(examples, steps)
          unplayable_count += 1
        } else {
          conflict_count += 1
        }
      }
    }
  }

  expect accepted_count > 500 and conflict_count > 500 and unplayable_count > 500
}
