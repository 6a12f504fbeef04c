// Words a review for the authors. Each finding begins with its kind, and its details are indented.
import ./limits { max_command_words, max_commands, max_manual_size, max_names }
import ./review { Problem, Review, Warning }
import ./transcript { Exchange, Greeting }

pub const too_many_bytes = "the pages come to more than {max_manual_size} bytes"

// The first line is the verdict.
pub fn lines(found: Review, example_count: Size) -> List<Text> {
  // This is all that's said of pages that are too large to read, and copies get the same.
  if found.verdict is :refused([:too_many_bytes]) { return problem_lines(:too_many_bytes) }

  examples = example_count.with_noun("example", "examples")
  warnings = found.warnings.size.with_noun("warning", "warnings")
  verdict_lines: List<Text> = match found.verdict {
    :accepted(_) => ["accepted: {examples}, {warnings}"]
    :refused(problems) => {
      summary: List<Text> = [
        "refused: {problems.size.with_noun("problem", "problems")}, {warnings}",
      ]
      summary + problems.flat_map(problem => problem_lines(problem))
    }
  }

  verdict_lines + found.warnings.map(warning => warning_line(warning))
}

fn problem_lines(problem: Problem) -> List<Text> {
  match problem {
    :unreadable(found) => {
      states: Text = if found.states.is_empty() { "" } else { " {state_list(found.states)}" }
      ["mistake: {found.source}: {found.mistake.advice}{states}"]
    }
    :no_examples => ["empty: no .md page has a block that begins with ```transcript"]
    :too_many_commands => ["too large: a manual can have at most {max_commands} commands"]
    :too_many_words => ["too large: a manual's commands can have at most {max_command_words} words"]
    :too_many_names => ["too large: a manual can have at most {max_names} placeholder names"]
    :too_many_bytes => ["refused: {too_many_bytes}"]
    :greeting_conflict(greetings) => {
      heading: List<Text> = ["conflict: these examples begin with different greetings"]
      heading + greetings.flat_map(greeting => greeting_lines(greeting))
    }
    :conflict(group) => {
      heading: List<Text> = [
        "conflict: these examples of one command in [{group[0].state}] disagree",
      ]
      heading + group.flat_map(exchange => exchange_lines(exchange))
    }
    :unreachable(first) => [
      "unreachable: {first.source}: no commands lead from [start] to [{first.state}]",
    ]
    :uncaptured(found) => {
      how: Text = if found.arrival is some(source) {
        "by way of {source}"
      } else {
        "just by connecting"
      }

      ["missing value: {found.source}: a caller can get here with no \{{found.name}}, {how}"]
    }
    :mismatch(found) => [
      "doesn't replay: {found.exchange.source}: C: {found.exchange.command.typed}",
      "  as written:  {found.written}",
      "  as played:   {found.played}",
      "  answered by: {found.answered_by}",
    ]
  }
}

fn state_list(states: [Text]) -> Text { states.map(state => "[{state}]").join(", ") }

fn greeting_lines(greeting: Greeting) -> List<Text> {
  heading: List<Text> = ["  {greeting.source}:"]
  heading + greeting.lines.map(line => "      S: {line}")
}

fn exchange_lines(exchange: Exchange) -> List<Text> {
  var quoted: List<Text> = ["  {exchange.source}: C: {exchange.written}"]
  for line in exchange.reply { quoted.push("      S: {line.written}") }
  quoted.push("      [{exchange.next}]")
  quoted
}

fn warning_line(warning: Warning) -> Text {
  match warning {
    :unlabeled(source) =>
      "skipped: {source}: this block has a C: line, but isn't labeled transcript"
    :shown(source) => "skipped: {source}: this transcript is only the text of another block"
    :commented(source) => "skipped: {source}: this transcript is inside an HTML comment"
    :link(name) => "skipped: {name}: this is a link, and isn't followed"
    :dead_end(state, entered_at) => {
      place: Text = if entered_at is some(source) { "{source}: " } else { "" }
      "no way out: {place}no commands lead from [{state}] to [closed]"
    }
  }
}
