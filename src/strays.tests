// C: lines outside any block or comment, which get a warning and aren't played.
import server/scenarios
import ./comments { Section }
import ./helpers { expect_added_warnings, pages_of, quit, report_beside_quit, report_on_pages }
import ./main { ask, quit_page, say, unexplained_in, with_server }
import ./page { Page }

test "a transcript whose fence is mistyped is reported by its command" {
  (opening, closing) = each(("``", "``"), ("'''", "'''"), ("``", "```"), ("Example: ```", "```"))
  text = "{opening}transcript\nC: QUIT\nS: later\n{closing}"
  expect report_beside_quit(text) == """
    accepted: 1 example, 1 warning
    skipped: b.md:2: this C: line isn't in any block
    """
}

// What can come before the text of a line that's outside any block or comment.
table Margin | text: Str    | is_ignored: Bool {
  flush      | ""           | true
  indented   | "     "      | true
  tabbed     | "\t"         | true
  quoted     | "> "         | true
  tight      | ">>"         | true
  nested     | "  > \t>   " | true
  item       | "- "         | false
  words      | "> Type "    | false
}

table Prose    | text: Str      | is_command: Bool {
  command      | "C: QUIT"      | true
  tight        | "C:QUIT"       | true
  blank        | "C:"           | true
  backslash    | `C: \quit`     | true
  slash        | "C:/join"      | true
  with_comment | "C: A <!-- x"  | true
  path         | `C:\Users`     | false
  reply        | "S: bye"       | false
  small        | "c: QUIT"      | false
  copy_to      | "CC: ann"      | false
  two_ticks    | "``transcript" | false
}

type Standing = accepted | conflicting | mistaken | empty | too_large

test "each C: line outside blocks and comments gets one warning, and changes nothing else" (
  stretches: List<(Section?, Margin, Prose)>,
  standing: Standing,
) {
  var text = "", blanked = "", sources = List<Text>()
  for (section, margin, prose) in stretches {
    for (part, _) in section?.parts() else [] {
      text.add("{part}\n")
      blanked.add("{part}\n")
    }

    if margin.is_ignored and prose.is_command { sources.push("z.md:{text.count("\n") + 1}") }
    text.add("{margin.text}{prose.text}\n")
    blanked.add("\n")
  }

  others = match standing {
    :accepted => pages_of([quit])
    :conflicting => pages_of([quit, "C: QUIT"])
    :mistaken => pages_of(["oops"])
    :empty => pages_of([])
    :too_large => pages_of([List.filled_by(251, number => "C: \{n{number}}").join("\n")])
  }

  found = report_on_pages(others + [Page { name: "z.md", text }])
  plain = report_on_pages(others + [Page { name: "z.md", text: blanked }])
  expect_added_warnings(found, plain, sources, "this C: line isn't in any block")
}

test "a C: line that isn't in any block gets a warning, and isn't played" with scenarios {
  text = """
    ``transcript
    C: QUIT
    S: later
    ``

    > C: PING

    C:\\Users is where it's kept, and C: marks a command.
    <!--
    C: HIDDEN
    -->
    """
  with_server([("a.md", quit_page), ("b.md", text)], () => {
    expect ask("REPORT") == """
      accepted: 1 example, 2 warnings
      skipped: b.md:2: this C: line isn't in any block
      skipped: b.md:6: this C: line isn't in any block
      """
    expect say("ann", "PING") == unexplained_in("start")
    expect say("ann", "QUIT") == "bye\r\n"
  })
}
