// The opening fence is on line 0, so the text's own lines count from 1.
fn parse_text(text: Str) -> Example { parse(Source { page: "a.md", line: 0 }, text.lines()) }

test "each command has its state, its reply and the state after it" {
  example = parse_text("""
    S: ready
    S:
    [start]
    C: USER ann
    S: hello
    S:   indented
    [named]

    # With no new state, the caller stays in the same one.
    C: NOOP
    C: QUIT
    S: bye
    [closed]
    """)
  expect example.greeting?.lines == ["ready", ""]
  summaries = example.exchanges.map(exchange => {
    reply = exchange.reply.map(line => line.written).join("|")
    "{exchange.source} {exchange.state} {exchange.written} <{reply}> {exchange.next}"
  })

  expect summaries == [
    "a.md:4 start USER ann <hello|  indented> named",
    "a.md:10 named NOOP <> named",
    "a.md:11 named QUIT <bye> closed",
  ]
}

test "an example can begin in any state" {
  expect parse_text("[named]\nC: WHO\nS: \{name}").exchanges[0].state == "named"
}

test "a list of states can have any space around its names" {
  list = each("[a,b]", "[a, b]", " [ \ta  ,\tb ] ", "[* except a,b]", "[ *\texcept\ta , b ]")
  expect parse_text("# Either\n\n{list}\nC: A").state_line?.names.keys() == ["a", "b"]
}

test "a mistake is reported with its line" {
  cases: List<(Str, Int, Mistake)> = [
    ("C: A\nhello", 2, :unknown_line),
    ("[two words]", 1, :bad_state_name),
    ("[]", 1, :bad_state_name),
    ("[a]\n[b]", 2, :no_command_between),
    ("C: A\n[a]\n[b]", 3, :no_command_between),
    ("C: A\n[a]\nS: ok", 3, :reply_after_state),
    ("[a]\nS: hi", 2, :greeting_elsewhere),
    ("S: hi\n[a]", 2, :greeting_elsewhere),
    ("C: A\n[closed]\nC: B", 3, :after_closed),
    ("S: hi \{name}", 1, :nothing_captured),
    ("[a]\nC: WHO\nS: \{name=ann}", 3, :foreign_sample),
    ("C: A \{x}\nS: {`{x}`.repeat(250)}\nS: \{x}", 3, :crowded_reply),
    ("C: A\nS: \{x", 2, :bad_placeholder),
    ("C: A\nC: B\u{a0}", 2, :unseen_in_command('\u{a0}')),
    ("[a]\n# nothing", 0, :empty_example),
    ("[a, b]", 0, :empty_example),
    ("C: A\n[a, b]", 2, :late_state_line),
    ("[a, b]\nC: A\n[a, b]", 3, :late_state_line),
    ("[start]\n[start, a]", 2, :second_state_line),
    ("[a, b]\n[a]", 2, :second_state_line),
    ("[a, b]\n[a, b]", 2, :second_state_line),
    ("S: hi\n[start, a]", 2, :shared_greeting),
    ("[start, a]\nS: hi", 2, :shared_greeting),
    ("[a,]", 1, :empty_state_name),
    ("[a, , b]", 1, :empty_state_name),
    ("[a, b, a]", 1, :repeated_state),
    ("[a, closed]", 1, :closed_in_list),
    ("[a, b c]", 1, :bad_state_name),
    ("[ a ]", 1, :bad_state_name),
    ("C: A\n[*]", 2, :late_state_line),
    ("[*]\n[*]", 2, :second_state_line),
    ("[*]\nS: hi", 2, :shared_greeting),
    ("[*, a]", 1, :bad_star),
    ("[* but a]", 1, :bad_star),
    ("[* excepta]", 1, :bad_star),
    ("[a, *]", 1, :bad_state_name),
    ("[* except]", 1, :empty_state_name),
    ("[* except a,]", 1, :empty_state_name),
    ("[* except a, a]", 1, :repeated_state),
    ("[* except closed]", 1, :closed_in_list),
  ]
  for (text, line, mistake) in cases {
    expected = Unreadable { source: Source { page: "a.md", line }, mistake }
    expect parse_text(text) fails Unreadable(found) and found == expected
  }
}
