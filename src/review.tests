// Compares the review and the machine with a slow model, on thousands of small random manuals. The
// model calls none of the program's code. It tries every session that a caller could have.
import random
import ./helpers { pages_of }
import ./machine { Session }
import ./page { Page }
import ./report

// In a shape, `*` stands for a placeholder, and `...` for one that takes the rest of the line.
table Command  | written: Str               | typed: Str    | shape: Str   | names: Str {
  go           | "GO"                       | "GO"          | "GO"         | ""
  stop         | "STOP"                     | "STOP"        | "STOP"       | ""
  literal_root | "USER root"                | "USER root"   | "USER root"  | ""
  sample_root  | `USER {name=root}`         | "USER root"   | "USER *"     | "name"
  sample_ann   | `USER {name=ann}`          | "USER ann"    | "USER *"     | "name"
  other_name   | `USER {who=ann}`           | "USER ann"    | "USER *"     | "who"
  both_sides   | `USER <{who=bo}>`          | "USER <bo>"   | "USER <*>"   | "who"
  text_before  | `USER <{name=é}`           | "USER <é"     | "USER <*"    | "name"
  text_after   | `USER {name=di}>`          | "USER di>"    | "USER *>"    | "name"
  rest         | `USER {name...=x y  z}`    | "USER x y  z" | "USER ..."   | "name"
  marked_rest  | `USER <{who...=a b}`       | "USER <a b"   | "USER <..."  | "who"
  two          | `USER {name=<a} {who=b}`   | "USER <a b"   | "USER * *"   | "name who"
  swapped      | `USER {who=bo} {name=lee}` | "USER bo lee" | "USER * *"   | "who name"
  then_literal | `USER {who=bo}  lee`       | "USER bo lee" | "USER * lee" | "who"
  any_verb     | `{name=ME} root`           | "ME root"     | "* root"     | "name"
}

// Worked out by hand from NOTES.md: each shape that matches a line, the winner first, and then
// after each `=` a value that it captures.
const readings: List<(Text, List<Text>)> = [
  ("GO", ["GO"]),
  ("STOP", ["STOP"]),
  ("USER root", ["USER root", "USER *=root", "USER ...=root", "* root=USER"]),
  ("USER ann", ["USER *=ann", "USER ...=ann"]),
  ("USER zed", ["USER *=zed", "USER ...=zed"]),
  ("USER", []),
  ("X", []),
  (
    "USER <bo>",
    ["USER <*>=bo", "USER <*=bo>", "USER <...=bo>", "USER *>=<bo", "USER *=<bo>", "USER ...=<bo>"],
  ),
  (
    "USER <c>",
    ["USER <*>=c", "USER <*=c>", "USER <...=c>", "USER *>=<c", "USER *=<c>", "USER ...=<c>"],
  ),
  ("USER <>", ["USER <*=>", "USER <...=>", "USER *>=<", "USER *=<>", "USER ...=<>"]),
  ("USER <é", ["USER <*=é", "USER <...=é", "USER *=<é", "USER ...=<é"]),
  ("USER di>", ["USER *>=di", "USER *=di>", "USER ...=di>"]),
  ("USER bo lee", ["USER * lee=bo", "USER * *=bo=lee", "USER ...=bo lee"]),
  (" USER\tal \t lee ", ["USER * lee=al", "USER * *=al=lee", "USER ...=al \t lee"]),
  ("USER <a b", ["USER <...=a b", "USER * *=<a=b", "USER ...=<a b"]),
  ("USER < e", ["USER * *=<=e", "USER ...=< e"]),
  ("USER x y  z", ["USER ...=x y  z"]),
  ("ME root", ["* root=ME"]),
  ("YOU root", ["* root=YOU"]),
]

// What the random manuals are made of. A reply or a greeting has a "\n" after each of its lines.
// One of the `states` may stand for several, as it would between brackets.
data Vocabulary {
  commands: List<Command>,
  replies: List<Text>,
  greetings: List<Text>,
  states: List<Text>,
  casing: Casing = :exact,
}

// If case is ignored, an author or a caller may change it for some of the letters. No two of the
// shapes or lines above differ only in case, so a line has the same readings in every spelling.
table Spelling | flipped: Str {
  usual        | ""
  small        | "ABCDEFGHIJKLMNOPQRSTUVWXYZ"
  capital      | "abcdefghijklmnopqrstuvwxyz"
  mixed        | "AEIOUaeiou"
}

fn Spelling.apply(self, text: Str) -> Text {
  text.bytes.map(byte => if @flipped.bytes.has(byte) { byte ^ 32 } else { byte }).utf8_lossy()
}

// Leaves the placeholders as they are.
fn Spelling.of_command(self, written: Str) -> Text {
  parts = written.split_in(ascii_set(`{}`)).list()
  List
    .filled_by(parts.size, at => if at % 2 == 0 { @apply(parts[at]) } else { "\{{parts[at]}}" })
    .join("")
}

fn spellings(casing: Casing) -> List<Spelling> {
  Spelling.all.filter(spelling => casing is :ignored or spelling is :usual)
}

data Step {
  source: Text,
  state: Text,
  command: Command,
  spelling: Spelling,
  reply: Text,
  next: Text,
}

data Script { greeting: Text, steps: List<Step> }

fn pick<T: Copy>(edit rng: random.Rng, choices: [T]) -> T { choices[rng.below(choices.size)] }

fn random_script(edit rng: random.Rng, vocabulary: Vocabulary, page: Str) -> Script {
  var steps = List<Step>(), state = pick(edit rng, vocabulary.states)
  can_greet = state == "start" and not vocabulary.greetings.is_empty()
  greeting: Text = if can_greet { pick(edit rng, vocabulary.greetings) } else { "" }
  var line = 3 + greeting.count("\n")
  while steps.is_empty() or (state != "closed" and rng.below(3) > 0) {
    drawn = pick(edit rng, vocabulary.states + ["closed"])
    next = if is_several(drawn) { state } else { drawn }
    command = pick(edit rng, vocabulary.commands)
    reply = pick(edit rng, vocabulary.replies)
    spelling: Spelling = if vocabulary.casing is :ignored {
      pick(edit rng, Spelling.all)
    } else {
      :usual
    }

    steps.push(Step { source: "{page}:{line}", state, command, spelling, reply, next })
    line += 2 + reply.count("\n")
    state = next
  }

  Script { greeting, steps }
}

fn Script.transcript(self) -> Text {
  lines = @steps.map(step => {
    after: Text = if is_several(step.next) { "# The state stays." } else { "[{step.next}]" }
    "C: {step.spelling.of_command(step.command.written)}\n{as_replies(step.reply)}{after}"
  })

  "{as_replies(@greeting)}[{@steps[0].state}]\n{lines.join("\n")}"
}

fn as_replies(text: Str) -> Text { text.lines().map(line => "S: {line}\n").join("") }

fn as_sent(lines: [Text]) -> Text { lines.map(line => "{line}\n").join("") }

// ## The model

fn is_several(state: Str) -> Bool { state.has(',') or state.has('*') }

const all_states: List<Text> = ["start", "far", "near"]  // In the order that reports list them.

fn names_after_except(states: Str) -> Str { states.cut_text("except").1 else "" }

fn is_named(scripts: [Script], state: Str) -> Bool {
  state == "start" or scripts.any(script => script.steps.any(step => {
    step.next == state or (not step.state.has('*') and step.state.contains(state))
  }))
}

fn Script.states(self, scripts: [Script]) -> List<Text> {
  written = @steps[0].state
  all_states.filter(state => {
    if not written.has('*') { return written.contains(state) }
    is_named(scripts, state) and not names_after_except(written).contains(state)
  })
}

fn Script.has_bad_exception(self, scripts: [Script]) -> Bool {
  excepted = all_states.filter(state => names_after_except(@steps[0].state).contains(state))
  excepted.any(state => not is_named(scripts, state)) or @states(scripts).is_empty()
}

// What an author would have had to write for one of the states.
fn Script.written_out(self, state: Text) -> Script {
  var script = copy self
  for edit step in script.steps {
    if is_several(step.state) { step.state = state }
    if is_several(step.next) { step.next = state }
  }

  script
}

data Visit { state: Text = "start", name: Text = "MISSING", who: Text = "MISSING" }

// Returns the reply, which says MISSING where it lacks a value.
fn Visit.say(edit self, steps: [Step], line: Str, spelling: Spelling = :usual) -> Text? {
  for reading in readings_of(line) {
    shape = reading.cut('=').0
    step =
      steps.first_where(step => step.state == @state and step.command.shape == shape) else continue
    return @follow(step, spelling.apply(reading))
  }

  none
}

fn Visit.follow(edit self, step: Step, reading: Str) -> Text {
  values = reading.split('=').list()[1..]
  for at, name in step.command.names.words().list() {
    if name == "name" { @name = values[at] } else { @who = values[at] }
  }

  @state = step.next
  step.reply.replace(`{name}`, @name).replace(`{who}`, @who).replace(`{{`, `{`)
}

fn readings_of(line: Str) -> [Text] {
  (readings.first_where(((known, _)) => known == line) else panic("no readings of {line}")).1
}

// Returns each visit that's possible from `first`, with the lines that lead to it.
fn explore(steps: [Step], first: Visit) -> List<(Visit, List<Text>)> {
  var found: List<(Visit, List<Text>)> = [(first, [])], seen = Set.of([first]), done = 0
  while done < found.size {
    for (line, _) in readings {
      var visit = found[done].0
      _ = visit.say(steps, line)
      if seen.add(visit) { found.push((visit, found[done].1 + [line])) }
    }

    done += 1
  }

  found
}

fn replays_from(steps: [Step], example: [Step], first: Visit) -> Bool {
  var visit = copy first, as_written = copy first
  example.all(step => {
    own = readings_of(step.command.typed)
        .first_where(reading => reading.cut('=').0 == step.command.shape)
      else panic("a command's own shape is one of its readings")
    visit.say(steps, step.command.typed) == as_written.follow(step, own)
      and visit.state == step.next
  })
}

fn is_playable(scripts: [Script], steps: [Step]) -> Bool {
  visits = explore(steps, Visit {}).map(((visit, _)) => visit)
  for visit in visits {
    for (line, _) in readings {
      var next = copy visit
      if next.say(steps, line) is some(reply) and reply.contains("MISSING") { return false }
    }
  }

  scripts.all(script => {
    firsts = visits.filter(visit => visit.state == script.steps[0].state)
    not firsts.is_empty() and firsts.all(first => replays_from(steps, script.steps, first))
  })
}

fn conflicting_pairs(steps: [Step]) -> List<(Text, Text)> {
  steps.flat_map(a => steps.filter_map(b => {
    is_same_question = a.state == b.state and a.command.shape == b.command.shape
    is_same_answer = a.reply == b.reply and a.next == b.next and a.command.names == b.command.names
    if is_same_question and not is_same_answer { (a.source, b.source) } else { none }
  }))
}

// ## The comparison

// Takes the real machine along the route to every visit, and tries every line there.
fn expect_same_play(machine: Machine, steps: [Step], casing: Casing) {
  for (visit, route) in explore(steps, Visit {}) {
    var arrived = Session {}
    for earlier in route { _ = arrived.answer(machine, earlier) }

    for (line, _) in readings {
      for spelling in spellings(casing) {
        var session = copy arrived, model = copy visit
        expect session.answer(machine, spelling.apply(line)).map(answer => as_sent(answer.lines))
          == model.say(steps, line, spelling)
        expect model == Visit {
          state: session.state,
          name: session.values.get("name") else "MISSING",
          who: session.values.get("who") else "MISSING",
        }
      }
    }
  }
}

fn expect_same_dead_ends(warnings: [Warning], steps: [Step]) {
  for state in ["start", "near", "far"] {
    is_named = state == "start" or steps.any(step => step.state == state or step.next == state)
    can_leave = explore(steps, Visit { state }).any(((visit, _)) => visit.state == "closed")
    is_reported = warnings.any(warning => warning is :dead_end(reported, _) and reported == state)
    expect is_reported == (is_named and not can_leave)
  }
}

fn expect_same_bare_states(warnings: [Warning], scripts: [Script]) {
  bare = ["far", "near"].filter(state => {
    written = scripts.flat_map(script => script.steps.filter(step => {
      step.state == state or (is_several(step.state) and script.states(scripts).has(state))
    }))

    not written.is_empty() and written.all(step => step.state.has('*'))
  })

  reported = warnings.filter_map(warning => if warning is :bare(state, _) { state } else { none })
  expect reported.join(" ") == bare.join(" ")
}

const page_names = ["a.md", "b.md", "c.md"]

fn random_manual(edit rng: random.Rng, vocabulary: Vocabulary) -> List<Script> {
  page_names[..1 + rng.below(3)].map(name => random_script(edit rng, vocabulary, name))
}

fn review_of(scripts: [Script], casing: Casing = :exact) -> Review {
  transcripts = scripts.map(script => script.transcript())
  review(page.read_all(pages_of(transcripts.map(text => text[..])), casing))
}

// Reviews random manuals, and returns the steps of each one that was accepted.
fn expect_same_verdicts(vocabulary: Vocabulary, manual_count: Int) -> List<List<Step>> {
  var rng = random.new(1), accepted = List<List<Step>>(), conflict_count = 0, unplayable_count = 0
  for _ in 0..manual_count {
    written = random_manual(edit rng, vocabulary)
    found = review_of(written, vocabulary.casing)
    mistake_count = written.count(script => script.has_bad_exception(written))
    if mistake_count > 0 {
      expect found.warnings.is_empty()
        and found.verdict is :refused(problems)
        and problems.count(problem => problem is :unreadable(_)) == mistake_count
      continue
    }

    scripts =
      written.flat_map(script => script.states(written).map(state => script.written_out(state)))
    steps = scripts.flat_map(script => script.steps)
    expect_same_bare_states(found.warnings, written)

    pairs = conflicting_pairs(steps)
    greetings = Set.of(scripts.map(script => script.greeting).filter(text => text != "")).keys()
    has_conflict = not pairs.is_empty() or greetings.size > 1
    if pairs.is_empty() { expect_same_dead_ends(found.warnings, steps) }
    match found.verdict {
      :accepted(machine) => {
        expect not has_conflict and is_playable(scripts, steps)
        expect as_sent(machine.greeting) == greetings.join("")
        expect_same_play(machine, steps, vocabulary.casing)
        accepted.push(steps)
      }
      :refused(problems) => {
        groups = problems.filter_map(problem => {
          :conflict(group) = problem else return none
          group.map(exchange => "{exchange.source}")
        })

        expect groups.is_empty() == pairs.is_empty()
        for (a, b) in pairs { expect groups.any(group => group.has(a) and group.has(b)) }
        expect problems.any(problem => problem is :greeting_conflict(_)) == (greetings.size > 1)

        if has_conflict {
          conflict_count += 1
        } else {
          expect not is_playable(scripts, steps)
          unplayable_count += 1
        }
      }
      :not_judged(obstacle) => panic("a small manual wasn't judged: {obstacle}")
    }
  }

  expect accepted.size > 500 and conflict_count > 500 and unplayable_count > 500
  accepted
}

// With so few commands, examples often meet, in conflict or not.
test "a set is accepted exactly when every caller can replay it, and then plays as the model does" {
  set_time_limit(120s)
  vocabulary = Vocabulary {
    commands: [:go, :stop, :literal_root, :sample_root, :sample_ann],
    replies: ["ok\n", "ok\n", "ok\n", "no\n", "hi \{name}\n"],
    greetings: [],
    states: ["start", "start", "near", "far"],
  }

  _ = expect_same_verdicts(vocabulary, 6_000)
}

test "the model agrees on greetings, longer replies, two names and every kind of placeholder" {
  set_time_limit(120s)
  vocabulary = Vocabulary {
    commands: Command.all,
    replies: [
      "",
      "ok\n",
      "ok\n",
      "ok \n",
      " a\n\nb\n",
      "<\{name}>\n",
      "\{who}\n\{\{x} \n",
      "\{who}\{name}\n",
    ],
    greetings: ["", "", "ready \n\n", "ready \n\n", "ready\n"],
    states: ["start", "start", "start", "start", "near"],
  }

  accepted = expect_same_verdicts(vocabulary, 8_000)

  // The manuals were varied enough: every two shapes met in a state, and every reply was played.
  meetings = Set.of(accepted.flat_map(steps => steps.flat_map(a => {
    steps.filter(b => b.state == a.state).map(b => "{a.command.shape}|{b.command.shape}")
  })))

  for a in Command.all {
    for b in Command.all { expect meetings.has("{a.shape}|{b.shape}") }
  }

  for reply in vocabulary.replies {
    expect accepted.any(steps => steps.any(step => step.reply == reply))
  }
}

fn with_shared_commands() -> Vocabulary {
  Vocabulary {
    commands: [:go, :stop, :literal_root, :sample_root, :sample_ann, :rest],
    replies: ["ok\n", "ok\n", "ok\n", "no\n", "hi \{name}\n"],
    greetings: [],
    states: [
      "start",
      "start",
      "near",
      "near",
      "far",
      "*",
      "*",
      "near, start",
      "far,near",
      "far, start, near",
      "* except near",
      "* except start",
      "* except far, start",
    ],
  }
}

test "the model agrees on examples for several states, which it has written out in each" {
  set_time_limit(120s)
  accepted = expect_same_verdicts(with_shared_commands(), 10_000)
  expect accepted.count(steps => Set.of(steps.map(step => step.source)).size < steps.size) > 200
}

test "the model agrees if case is ignored, however authors and callers spell their commands" {
  set_time_limit(120s)
  vocabulary = Vocabulary { ..with_shared_commands(), casing: :ignored }
  accepted = expect_same_verdicts(vocabulary, 6_000)

  // Some of the accepted manuals spelled one command in two ways.
  expect accepted.count(steps => steps.any(a => steps.any(b => {
    a.state == b.state
      and a.command == b.command
      and a.spelling.of_command(a.command.written) != b.spelling.of_command(b.command.written)
  }))) > 10
}

// ## Reports about several states

// Maps each finding's subject to its last line, if that lists states.
fn states_by_subject(lines: [Text]) -> Map<Text, Text> {
  var found = Map<Text, Text>()
  for finding in lines[1..].join("\n").replace("\n ", "\t").lines() {
    parts = finding.split('\t').list()
    subject: Text = match parts[0].cut(':').0 {
      "conflict" => parts
        .filter_map(part => {
          (source, command) = part.cut_text(": C: ")
          command.map(_ => source.trim())
        })
        .join(" ")
      "missing value" => parts[0].cut_text(": a caller").0
      "doesn't replay" => parts[0].cut_text(": C: ").0
      else => continue
    }

    expect not found.has(subject)
    found[subject] = parts[parts.size - 1].strip_prefix(" in: ") else ""
  }

  found
}

// Returns the same for a manual that's been written out, with a page for each copy.
fn states_by_subject_if_copied(written: [Script]) -> Map<Text, Text> {
  var pages = List<Page>()
  for at, script in written {
    for state in script.states(written) {
      text = "```transcript\n{script.written_out(state).transcript()}\n```"
      pages.push(Page { name: "{page_names[at]} {state}", text })
    }
  }

  :refused(problems) = review(page.read_all(pages)).verdict else return Map()
  steps = written.flat_map(script => script.steps)
  var found = Map<Text, Set<Text>>()
  for problem in problems {
    // Each of these replies is one line, right below its command.
    (kind, sources, lines_below): (Str, List<Source>, Int) = match problem {
      :conflict(group) => ("", group.map(exchange => exchange.source), 0)
      :uncaptured(missing) => ("missing value: ", [missing.source], 1)
      :mismatch(mismatch) => ("doesn't replay: ", [mismatch.exchange.source], 0)
      else => continue
    }

    cited =
      Set.of(sources.map(source => (Text(source.page.cut(' ').0), source.line))).keys().sorted()
    subject = cited.map(((name, line)) => "{name}:{line}").join(" ")
    edit states = found.get_or_insert("{kind}{subject}", Set())
    for source in sources {
      (name, state) = source.page.cut(' ')
      command = "{name}:{source.line - lines_below}"
      if steps.any(step => step.source == command and is_several(step.state)) {
        states.add(state else panic("each page is named with its state"))
      }
    }
  }

  Map.of(found.keys(), subject => {
    states = all_states.filter(state => found[subject].has(state))
    (subject, states.map(state => "[{state}]").join(", "))
  })
}

test "a report has the findings that copies would get, each once and with all of its states" {
  set_time_limit(120s)
  var rng = random.new(2), kinds = Set<Text>()
  for _ in 0..6_000 {
    written = random_manual(edit rng, with_shared_commands())
    if written.any(script => script.has_bad_exception(written)) { continue }

    found = states_by_subject(report.lines(review_of(written)))
    expect found == states_by_subject_if_copied(written)
    for subject, states in found {
      kind = if subject.contains(": ") { subject.cut(':').0 } else { "conflict" }
      kinds.add("{kind} in {states.count("[")}")
    }
  }

  // Each kind came up for a command that isn't shared, and in one, two and three states.
  for kind in ["conflict", "missing value", "doesn't replay"] {
    for count in 0..=3 { expect kinds.has("{kind} in {count}") }
  }
}
