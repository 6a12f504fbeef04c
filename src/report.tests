import ./helpers {
  char_of, pages_of, quit, report_beside_quit, report_on, report_on_pages, unseen_codes,
}
import ./page { Page }

expect report_on([quit]) == "accepted: 1 example, 0 warnings"

test "a conflict shows both source lines, and what each says" {
  expect report_on(["S: hi\nC: QUIT\nS: bye\n[closed]", "S: hello\n\nC: QUIT\nS: 221"]) == """
    refused: 2 problems, 0 warnings
    conflict: these examples of one command in [start] disagree
      a.md:3: C: QUIT
          S: bye
          [closed]
      b.md:4: C: QUIT
          S: 221
          [start]
    conflict: these examples begin with different greetings
      a.md:2:
          S: hi
      b.md:2:
          S: hello
    """
}

test "however many findings there are, each is listed with all of its source lines" {
  transcripts = List.filled_by(20, number => {
    "S: hi {number}\nC: A{number % 5}\nS: {number}\nC: B{number}\n[stuck{number}]"
  })

  found = report_on([quit] + transcripts.map(text => text[..])).lines()
  expect found[0] == "refused: 6 problems, 20 warnings"
  for number in 0..20 {
    name = "{Char(u8('b' + number))}.md"
    expect found.has("  {name}:2:") and found.has("  {name}:3: C: A{number % 5}")
    expect found.has("no way out: {name}:5: no commands lead from [stuck{number}] to [closed]")
  }
}

test "a state with no way out doesn't refuse the set, and nor does a skipped block" {
  pages = pages_of([quit, "C: A\n[stuck]"]) + [Page { name: "c.md", text: "```\nC: B\n```" }]
  expect report_on_pages(pages) == """
    accepted: 2 examples, 2 warnings
    skipped: c.md:1: this block has a C: line, but isn't labeled transcript
    no way out: b.md:2: no commands lead from [stuck] to [closed]
    """
}

test "a mislabeled block is reported even if it has no space after C:" {
  expect report_beside_quit("```transcirpt\nC:QUIT\nS:no\n```") == """
    accepted: 1 example, 1 warning
    skipped: b.md:1: this block has a C: line, but isn't labeled transcript
    """
}

test "a transcript inside another block is reported, and refuses the set unless it's only shown" {
  greeting = "```transcript\nS: hi\n```"
  expect report_beside_quit("~~~\n{greeting}\n~~~") == """
    accepted: 1 example, 1 warning
    skipped: b.md:2: this transcript is only the text of another block
    """
  expect report_beside_quit("```sh\n{greeting}") == """
    refused: 1 problem, 0 warnings
    mistake: b.md:2: this transcript is inside a block, which needs closing or a longer fence
    """
}

test "a conflict isn't accepted because its page was joined to another, byte order mark and all" {
  text = "\u{feff}```transcript\n{quit}\n```\n\u{feff}```transcript\nC: QUIT\nS: no\n```\n"
  expect report_on_pages([Page { name: "a.md", text }]) == """
    refused: 1 problem, 1 warning
    mistake: a.md:5: this fence has a character that can't be seen, such as a no-break space
    skipped: a.md:6: this C: line isn't in any block
    """
}

test "a placeholder whose name begins with an accent isn't accepted as literal text" {
  found = report_on([quit, "C: HELLO \{émetteur}\nS: hi \{émetteur}"])
  expect found.starts_with("refused: 1 problem, 0 warnings\nmistake: b.md:2: ")
}

test "an unseen character anywhere after C: is named, whatever else is wrong with the command" {
  command = each("", ` TO <{to=é}> {text...=hi you}`, ` {a}{b} {`)
  for code in unseen_codes {
    for at in 0..=command.size {
      before = command.first_bytes(at)
      line = "C:{before}{char_of(code)}{command[before.size..]}\u{2003}"
      expect report_on([quit, "C: A\n{line}"]) == """
        refused: 1 problem, 0 warnings
        mistake: b.md:3: this command has U+{code}, which can't be seen
        """
    }
  }
}

test "a command may have any character of the first two planes but the unseen ones" {
  refused = unseen_codes.map(code => char_of(code))
  var commands = ""
  for number in 0x80..0x20000 {
    if number % 128 == 0 { commands.add("\nC: A") }
    if Char.of(u32(number)) is some(c) and not refused.has(c) { commands.push_char(c) }
  }

  expect page.read_all(pages_of([commands])).unreadable == []
}

type Stroke = letter | accent | space | unseen(index: u8)

// Returns a reply's line, and how a report has to quote it in full and in a failed replay.
fn line_and_quotes(strokes: [Stroke]) -> (Text, Text, Text) {
  var line = "", quote = "", brief = ""
  for at, stroke in strokes {
    pair: (Text, Text) = match stroke {
      :letter => ("x", "x")
      :accent => ("é", "é")
      :space => (" ", if strokes[at..].all(later => later is :space) { "<U+0020>" } else { " " })
      :unseen(index) => {
        code = unseen_codes[Int(index) % unseen_codes.size]
        ("{char_of(code)}", "<U+{code}>")
      }
    }

    line.add(pair.0)
    quote.add(pair.1)
    if line.size <= 1_024 { brief.add(pair.1) }
  }

  if line.size > 1_024 { brief.add("...") }
  (line, quote, brief)
}

test "wherever a reply or a greeting is quoted, what can't be seen in it is written as its code" (
  strokes: List<Stroke>,
) {
  (line, quote, brief) = line_and_quotes(strokes)
  findings: List<(Text, Text, Text)> = [
    ("S: {line}", "S: other", "  b.md:2:\n      S: {quote}\n"),
    ("C: A\nS: {line}", "C: A\nS: other", "  b.md:2: C: A\n      S: {quote}\n"),
    ("C: A \{x=1}\nS: {line}", "C: A 1\nS: other", "  as written:  S: {brief}\n"),
    ("C: A \{x=1}\nS: other", "C: A 1\nS: {line}", "  as played:   S: {brief}\n"),
  ]
  for (one, other, expected) in findings { expect report_on([quit, one, other]).contains(expected) }
}

test "an example that no caller could replay refuses the set" {
  expect report_on([
    quit,
    "[typo]\n{quit}",
    "C: WHO\nS: \{name}",
    "C: USER \{name=root}\nS: hi",
    "C: USER root\nS: no",
  ]) == """
    refused: 3 problems, 0 warnings
    unreachable: b.md:3: no commands lead from [start] to [typo]
    missing value: c.md:3: a caller can get here with no \{name}, just by connecting
    doesn't replay: d.md:2: C: USER root
      as written:  S: hi
      as played:   S: no
      answered by: e.md:2
    """
}

test "a missing value is reported with the command that skips it" {
  expect report_on([quit, "C: GUEST\n[in]\nC: QUIT\nS: bye \{name}\n[closed]"]) == """
    refused: 1 problem, 0 warnings
    missing value: b.md:5: a caller can get here with no \{name}, by way of b.md:2
    """
}

test "a conflict is reported with its page's lines, wherever its blocks stand" {
  text = "> ```transcript\n> C: A\n> S: 1\n> ```\n\n1. ```transcript\n   C: A\n   S: 2\n   ```"
  found = report_on_pages([Page { name: "a.md", text }])
  expect found.contains("\n  a.md:2: C: A\n      S: 1\n")
    and found.contains("\n  a.md:7: C: A\n      S: 2\n")
}

test "a mistake doesn't hide a conflict, or cause reports about routes" {
  found = report_on(["C: GO\n[far]\noops", "[far]\nC: A\nS: 1", "[far]\nC: A\nS: 2"])
  expect found.lines().filter(line => not line.starts_with(" ")).map(line => line.cut(':').0)
    == ["refused", "mistake", "conflict"]
}

test "an empty manual is refused, and so is one over a limit" {
  expect report_on([]).starts_with("refused: 1 problem, 0 warnings\nempty: ")
  expect report_on(["C: A\n".repeat(10_000)]).starts_with("accepted")
  expect report_on(["C: A\n".repeat(10_001)]).ends_with("at most 10000 commands")

  wordy = "C: {"A ".repeat(500)}\n".repeat(100)
  expect report_on([wordy]).starts_with("accepted")
  expect report_on([wordy, "C: B"]).ends_with("at most 50000 words")

  commands = List.filled_by(251, number => "C: A{number} \{n{number}}")
  expect report_on([commands[..250].join("\n")]).starts_with("accepted")
  expect report_on([commands.join("\n")]).ends_with("at most 250 placeholder names")
}
