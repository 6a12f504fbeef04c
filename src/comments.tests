// Transcripts in HTML comments, which get a warning and aren't played.
import server/scenarios
import ./helpers { Container, expect_added_warnings, page_of, report_beside_quit, within }
import ./main { ask, quit_page, say, sign_in_page, unexplained_in, with_server }
import ./page { Page }

test "a comment can end on its first line, and none begins inside a block" {
  text = "<!-- check this -->\n```html\n<!--\n```\n```transcript\nC: NOOP\nS: ok\n```"
  expect report_beside_quit(text) == "accepted: 2 examples, 0 warnings"
}

test "a fence after <!-- gets a warning, even after some words or in a quote or a list" {
  opening = each("<!-- old: ", "<!-- <!-- ", "- <!-- ", "> <!--")
  text = "{opening}```transcript\nC: QUIT\nS: later\n```\n-->"
  expect report_beside_quit(text) == """
    accepted: 1 example, 1 warning
    skipped: b.md:1: this transcript is inside an HTML comment
    """
}

test "a fence after a <!-- that begins no comment gets a warning, and its command gets another" {
  text = "Some prose <!-- ```transcript\nC: QUIT\nS: later\n```\n-->"
  expect report_beside_quit(text) == """
    accepted: 1 example, 2 warnings
    skipped: b.md:1: this transcript is inside an HTML comment
    skipped: b.md:2: this C: line isn't in any block
    """
}

test "a comment is seen below a byte order mark, however its lines end" {
  sample = page_of("C: A\nS:   > ok \n\nS: ```\n[next]")
  text = "\u{feff}<!--\n{sample}-->\n{sample}".replace("\n", each("\n", "\r\n", "\r"))
  contents = page.read_all([Page { name: "a.md", text }])
  expect contents.skipped is [:commented(source, _)] and "{source}" == "a.md:2"
  expect contents.examples.flat_map(example => example.exchanges).map(found => found.source.line)
    == [11]
}

// ## Drawn comments

// What a page can have outside its comments. None of these begins one, or leaves a block open.
pub table Visible | text: Str {
  example         | "```transcript\nC: GET\nS: <!--\n```"
  rival           | "> ```transcript\n> C: GET\n> S: -->\n> ```"
  mistaken        | "```transcript\n<!--\n```"
  html            | "```html\n<!--\n```"
  shown           | "````\n<!--\n```transcript\nC: GET\n```\n-->\n````"
  partway         | "Some prose <!--"
  in_quote        | "> Some prose <!--"
  not_an_item     | "-<!--"
  nearly          | "<!- - <!--"
  stray_end       | "-->"
  toggle_shown    | "````markdown\n<!-- ```transcript\n````"
  toggle_reply    | "```transcript\nC: SHOW\nS: <!-- ```transcript\n```"
  toggle_told     | "Write `<!-- ```transcript` to withdraw one"
}

// What a comment can have. Where it has a transcript, that's opened by the first line.
pub table Withdrawn | text: Str                               | is_transcript: Bool {
  example           | "```transcript\nC: PURGE\nS: gone\n```" | true
  rival             | "~~~Transcript\nC: QUIT\nS: later\n~~~" | true
  mistaken          | "```transcript\noops\n```"              | true
  unclosed          | "```transcript"                         | true
  quoted            | "> - ```transcript\n>   S: hi\n>   ```" | true
  disguised         | "\u{200b}```transcript\nC: PURGE\n```"  | true
  toggled           | "<!-- ```transcript\nC: PURGE\n```"     | true
  mislabeled        | "```text\nC: PURGE\n```"                | false
  stray_fence       | "````sh"                                | false
  blank             | ""                                      | false
  second_start      | "<!--"                                  | false
  nearly_end        | "-> -- >"                               | false
}

pub table CommentStart | text: Str                          | is_transcript: Bool {
  alone                | "<!--"                             | false
  with_prose           | "<!--withdrawn"                    | false
  indented             | "     <!-- withdrawn"              | false
  tabbed               | "\t<!--"                           | false
  mention              | "<!-- add a ```transcript block"   | false
  other_fence          | "<!-- ```text"                     | false
  toggled              | "<!-- ```transcript"               | true
  tight                | "  <!--~~~Transcript with a title" | true
  quoted               | "<!-- > - ```transcript"           | true
  disguised            | "<!--\u{a0}```\u{200b}transcript"  | true
}

pub table CommentEnd | text: Str                     | is_transcript: Bool {
  alone              | "-->"                         | false
  in_prose           | "that's all--> and <!-- more" | false
  after_fence        | "``` -->"                     | false
  after_transcript   | "```transcript -->"           | true
}

// The quotes and lists that a comment begins in. Unless it `stays`, its other lines are outside.
pub data Nesting { containers: List<Container>, stays: Bool }

pub type Section =
  | visible(Visible)
  | one_line_comment(Nesting, CommentStart)
  | comment(Nesting, CommentStart, List<Withdrawn>, CommentEnd)

// Returns the section's parts, each with whether it's a transcript in a comment.
pub fn Section.parts(self) -> List<(Text, Bool)> {
  match self {
    :visible(part) => [(part.text, false)]
    :one_line_comment(nesting, start) => [
      (within(nesting.containers, "{start.text}-->"), start.is_transcript),
    ]
    :comment(nesting, start, body, end) => {
      var parts: List<(Text, Bool)> = [
        (within(nesting.containers, start.text), start.is_transcript),
      ]
      for part in body {
        parts.push((nesting.continued(part.text), part.is_transcript))
      }

      parts.push((nesting.continued(end.text), end.is_transcript))
      parts
    }
  }
}

fn Nesting.continued(self, text: Str) -> Text {
  if not @stays { return text }
  margin = @containers.map(container => container.later).join("")
  margin + text.replace("\n", "\n{margin}")
}

test "a page is judged as if its comments were blank, with a warning for each transcript in them" (
  sections: List<Section>,
) {
  var text = "", blanked = "", sources = List<Text>()
  for section in sections {
    for (part, is_withdrawn) in section.parts() {
      if is_withdrawn { sources.push("b.md:{text.count("\n") + 1}") }
      text.add("{part}\n")

      // The page to compare with has no comment, however a reader might look for one.
      blanked.add(
        if section is :visible(_) {
          part.replace("<!--", "<!++")
        } else {
          "\n".repeat(part.count("\n"))
        }
      )
      blanked.add("\n")
    }
  }

  found = report_beside_quit(text)
  plain = report_beside_quit(blanked).replace("<!++", "<!--")
  expect_added_warnings(found, plain, sources, "this transcript is inside an HTML comment")
}

// ## On the server

test "a transcript that's commented out isn't played, so authors see who tries it" with scenarios {
  old_page = "<!-- withdrawn\n{page_of("C: PURGE\nS: gone")}-->\n{page_of("C: NOOP\nS: ok")}"
  with_server([("a.md", quit_page), ("old.md", old_page)], () => {
    expect ask("REPORT") == """
      accepted: 2 examples, 1 warning
      skipped: old.md:2: this transcript is inside an HTML comment
      """
    expect say("ann", "NOOP") == "ok\r\n"
    expect say("ann", "PURGE") == unexplained_in("start")
    expect ask("UNEXPLAINED") == "unexplained: tried 1 time in [start]: PURGE"
  })
}

test "a transcript whose fence is on a comment's first line gets a warning" with scenarios {
  old_page = "<!-- ```transcript\nC: PURGE\nS: gone\n``` -->\n"
  with_server([("a.md", sign_in_page), ("old.md", old_page)], () => {
    expect ask("REPORT") == """
      accepted: 1 example, 1 warning
      skipped: old.md:1: this transcript is inside an HTML comment
      """
    expect say("ann", "PURGE") == unexplained_in("start")
  })
}

test "a transcript that's commented out in a quote or a list conflicts with nothing"
    with scenarios {
  comment = "<!--\n{page_of("C: QUIT\nS: withdrawn")}-->"
  quoted = "> {comment.replace("\n", "\n> ")}"
  listed = "1. {comment.replace("\n", "\n   ")}"
  with_server([("a.md", quit_page), ("b.md", quoted), ("c.md", listed)], () => {
    expect ask("REPORT") == """
      accepted: 1 example, 2 warnings
      skipped: b.md:2: this transcript is inside an HTML comment
      skipped: c.md:2: this transcript is inside an HTML comment
      """
    expect say("ann", "QUIT") == "bye\r\n"
  })
}

test "a fence on the first line of a list's comment spoils no later example" with scenarios {
  text = "- <!-- ```transcript\n  C: OLD\n  S: withdrawn\n  ``` -->\n\n{page_of("C: NEW\nS: ok")}"
  with_server([("a.md", quit_page), ("b.md", text)], () => {
    expect ask("REPORT") == """
      accepted: 2 examples, 1 warning
      skipped: b.md:1: this transcript is inside an HTML comment
      """
    expect say("ann", "NEW") == "ok\r\n"
    expect say("ann", "OLD") == unexplained_in("start")
  })
}

test "a comment that's never closed runs to the end of its page, and no further" with scenarios {
  old_page = "<!-- withdrawn\n{page_of("C: PURGE\nS: gone")}{page_of("C: NOOP\nS: ok")}"
  with_server([("old.md", old_page), ("quit.md", quit_page)], () => {
    expect ask("REPORT") == """
      accepted: 1 example, 2 warnings
      skipped: old.md:2: this transcript is inside an HTML comment
      skipped: old.md:6: this transcript is inside an HTML comment
      """
    for line in ["PURGE", "NOOP"] { expect say("ann", line) == unexplained_in("start") }
  })
}

test "comments don't nest, so a transcript below an inner one is played" with scenarios {
  text = "<!--\n<!-- note -->\n{page_of("C: OLD\nS: still here")}-->\n"
  with_server([("a.md", quit_page), ("b.md", text)], () => {
    expect ask("REPORT") == "accepted: 2 examples, 0 warnings"
    expect say("ann", "OLD") == "still here\r\n"
  })
}
