// Words a review for the authors. Each finding begins with its kind, and its details are indented.
import ./limits { max_command_words, max_commands, max_manual_size, max_names }
import ./mistake { Mistake }
import ./page { Skipped }
import ./replay { Outcome }
import ./review { Obstacle, Problem, Review, Warning }
import ./transcript { Exchange, Greeting, Source }
import ./unseen

// The first line is the verdict.
pub fn lines(found: Review) -> List<Text> {
  match found.verdict {
    :accepted(_) => {
      examples = found.example_count.with_noun("example", "examples")
      full_report("accepted: {examples}", [], found.warnings)
    }
    :refused(problems) => {
      findings = gather(problems)
      problem_count = findings.size.with_noun("problem", "problems")
      full_report("refused: {problem_count}", findings, found.warnings)
    }
    :not_judged(obstacle) => ["refused: {reason_for(obstacle)}"]
  }
}

fn full_report(verdict: Str, findings: [Finding], warnings: [Warning]) -> List<Text> {
  var worded: List<Text> = ["{verdict}, {warnings.size.with_noun("warning", "warnings")}"]
  for finding in findings { worded.append(finding_lines(finding)) }
  for warning in warnings { worded.push(warning_line(warning)) }
  worded
}

table reason_for(obstacle: Obstacle) -> Text {
  :cant_read(error) => "can't read {error}"
  :too_many_bytes   => "the pages come to more than {max_manual_size} bytes"
  :server_stopping  => "the server is stopping"
}

// A problem as it is in the first state that has it. If it's about a shared command, `states` are
// all those that have it.
data Finding { problem: read Problem, states: List<Text> = [] }

// Makes one finding of the problems that differ only in which copy of an example had them. The
// copies are made in order of state, so their problems come in that order too.
fn gather(problems: [Problem]) -> List<Finding> {
  var findings = List<Finding>(), places = Map<Subject, Size>()
  for problem in problems {
    place = if subject_of(problem) is some(subject) {
      places.get_or_insert(subject, findings.size)
    } else {
      findings.size
    }

    if place == findings.size { findings.push(Finding { problem }) }
    if shared_in(problem) is some(state) { findings[place].states.push(state) }
  }

  findings
}

// What the pages say that a problem is about, whichever copy had it.
type Subject = conflict(List<Source>) | value(Source, name: Text) | command(Source)

fn subject_of(problem: Problem) -> Subject? {
  match problem {
    :conflict(group) => :conflict(as_on_pages(group).map(exchange => exchange.source))
    :uncaptured(found) => :value(found.source, found.name)
    :mismatch(found) => :command(found.exchange.source)
    else => none
  }
}

fn shared_in(problem: Problem) -> Text? {
  match problem {
    :conflict(group) => group.filter_map(exchange => exchange.shared_in()).first()
    :uncaptured(found) => found.shared_in
    :mismatch(found) => found.exchange.shared_in()
    else => none
  }
}

// Each copy of an example repeats the commands that follow its shared ones.
fn as_on_pages(group: [Exchange]) -> List<Exchange> {
  var quoted = group.sorted_by(exchange => exchange.source)
  quoted.dedup_by(exchange => exchange.source)
  quoted
}

fn finding_lines(finding: Finding) -> List<Text> {
  var worded = problem_lines(finding.problem)
  if not finding.states.is_empty() { worded.push("  in: {state_list(finding.states)}") }
  worded
}

fn problem_lines(problem: Problem) -> List<Text> {
  match problem {
    :unreadable(found) => ["mistake: {found.source}: {advice_for(found.mistake)}"]
    :no_examples => ["empty: no .md page has a block that begins with ```transcript"]
    :too_many_commands => ["too large: a manual can have at most {max_commands} commands"]
    :too_many_words => ["too large: a manual's commands can have at most {max_command_words} words"]
    :too_many_names => ["too large: a manual can have at most {max_names} placeholder names"]
    :greeting_conflict(greetings) => {
      heading: List<Text> = ["conflict: these examples begin with different greetings"]
      heading + greetings.flat_map(greeting => greeting_lines(greeting))
    }
    :conflict(group) => {
      heading: List<Text> = [
        "conflict: these examples of one command in [{group[0].state}] disagree",
      ]
      heading + as_on_pages(group).flat_map(exchange => exchange_lines(exchange))
    }
    :unreachable(first) => [
      "unreachable: {first.source}: no commands lead from [start] to [{first.state}]",
    ]
    :uncaptured(found) => {
      how: Text = if found.arrival is some(source) {
        "by way of {source}"
      } else {
        "just by connecting"
      }

      ["missing value: {found.source}: a caller can get here with no \{{found.name}}, {how}"]
    }
    :mismatch(found) => [
      "doesn't replay: {found.exchange.source}: C: {found.exchange.command.typed}",
      "  as written:  {quote_outcome(found.written)}",
      "  as played:   {quote_outcome(found.played)}",
      "  answered by: {found.answered_by}",
    ]
  }
}

fn advice_for(mistake: Mistake) -> Text {
  match mistake {
    :bad_placeholder => `write {name}, {name=sample} or {name...} with an ASCII name, or {{ for {`
    :bad_sample => `a sample is one word, or for {name...} several, with no space around it`
    :crowded_word => "a word of a command can have only one placeholder"
    :rest_not_last => `nothing can follow {name...}, which takes the rest of the line`
    :repeated_name => "a command can capture each name only once"
    :command_too_long => "this command is longer than a caller may send"
    :unseen_in_command(character) =>
      "this command has {unseen.code_of(character)}, which can't be seen"
    :unknown_line => "a line of a transcript is `C: command`, `S: reply`, `[state]` or `# comment`"
    :bad_state_name => "a state's name is an ASCII letter, then up to 63 of those, digits, - or _"
    :no_command_between => "the state can't change without a command"
    :reply_after_state => "a reply goes right below its command, before the next state"
    :greeting_elsewhere => "a reply with no command is the greeting, which belongs in [start]"
    :late_state_line => "a line for several states goes before the example's first command"
    :second_state_line =>
      "a line for several states has to be the only state line before the first command"
    :shared_greeting =>
      "an example for several states can't have a greeting, so give that one of its own"
    :empty_state_name => "a state's name is missing from this list"
    :repeated_state => "this list has the same state twice"
    :closed_in_list => "the connection has ended at [closed], so leave it out of this list"
    :bad_star => "write [*] for every state, or [* except one, another] to leave some out"
    :unknown_exception(states) => "only a state that an example names can follow except, "
      + "so check the spelling of {state_list(states)}"
    :no_state_left => "except leaves this example no state, so name fewer"
    :after_closed => "the connection has ended at [closed], so no command can follow"
    :crowded_reply => "a reply can have at most 250 placeholders"
    :nothing_captured => "a greeting comes before any command, so it can't have a placeholder"
    :foreign_sample => `this example hasn't captured that value, so write {name} with no sample`
    :empty_example => "this transcript has no command and no greeting"
    :unclosed_block => "this transcript has no closing fence"
    :disguised_fence => "this fence has a character that can't be seen, such as a no-break space"
    :inside_block => "this transcript is inside a block, which needs closing or a longer fence"
  }
}

fn state_list(states: [Text]) -> Text { states.map(state => "[{state}]").join(", ") }

fn greeting_lines(greeting: Greeting) -> List<Text> {
  heading: List<Text> = ["  {greeting.source}:"]
  heading + greeting.lines.map(line => "      S: {unseen.quote(line)}")
}

fn exchange_lines(exchange: Exchange) -> List<Text> {
  var quoted: List<Text> = ["  {exchange.source}: C: {exchange.written}"]
  for line in exchange.reply { quoted.push("      S: {unseen.quote(line.written)}") }
  quoted.push("      [{exchange.next}]")
  quoted
}

// Spaces get codes only at the end of the whole line, and not wherever its excerpt ends.
pub table quote_outcome(outcome: Outcome) -> Text {
  :line(excerpt, :nothing)     => "S: {unseen.quote(excerpt)}"
  :line(excerpt, :only_spaces) => "S: {unseen.quote(excerpt)}..."
  :line(excerpt, :more_text)   => "S: {unseen.quote("{excerpt}...")}"
  :end_of_reply                => "(the reply ends)"
  :state(name)                 => "[{name}]"
}

fn warning_line(warning: Warning) -> Text {
  match warning {
    :skipped(skipped) => skipped_line(skipped)
    :dead_end(state, entered_at) =>
      "no way out: {citation(entered_at)}no commands lead from [{state}] to [closed]"
    :bare(state, entered_at) =>
      "bare state: {citation(entered_at)}only * examples have commands in [{state}]"
  }
}

fn skipped_line(skipped: Skipped) -> Text {
  match skipped {
    :unlabeled(source) =>
      "skipped: {source}: this block has a C: line, but isn't labeled transcript"
    :shown(source) => "skipped: {source}: this transcript is only the text of another block"
    :commented(source, _) => "skipped: {source}: this transcript is inside an HTML comment"
    :stray(source) => "skipped: {source}: this C: line isn't in any block"
    :unread(:link(name)) => "skipped: {name}: this is a link, and isn't followed"
    :unread(:other_markdown(name)) => "skipped: {name}: only pages that end in .md are read"
  }
}

fn citation(place: Source?) -> Text {
  if place is some(source) { "{source}: " } else { "" }
}
