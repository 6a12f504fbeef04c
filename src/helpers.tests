import ./page { Page }
import ./pattern { Casing }
import ./report
import ./review
import ./transcript { Example, Exchange }

pub const quit = "C: QUIT\n[closed]"

pub fn page_of(transcript: Str) -> Text { "```transcript\n{transcript}\n```\n" }

// Makes a page of each transcript, named a.md, b.md and so on. Its first line is the page's second.
pub fn pages_of(transcripts: [Str]) -> List<Page> {
  List.filled_by(transcripts.size, index => Page {
    name: "{Char(u8('a' + index))}.md",
    text: page_of(transcripts[index]),
  })
}

pub fn examples_of(transcripts: [Str], casing: Casing = :exact) -> List<Example> {
  contents = page.read_all(pages_of(transcripts), casing)
  if contents.unreadable.first() is some(found) { panic("{found.source}: {found.mistake}") }
  contents.examples
}

pub fn exchanges_of(transcripts: [Str]) -> List<Exchange> {
  examples_of(transcripts).flat_map(example => example.exchanges)
}

pub fn report_on_pages(pages: [Page], casing: Casing = :exact) -> Text {
  report.lines(review.review(page.read_all(pages, casing))).join("\n")
}

pub fn report_on(transcripts: [Str], casing: Casing = :exact) -> Text {
  report_on_pages(pages_of(transcripts), casing)
}

// Reports on a manual whose a.md is just `quit`, and whose b.md has this text.
pub fn report_beside_quit(text: Str) -> Text {
  report_on_pages(pages_of([quit]) + [Page { name: "b.md", text }])
}

// Expects `found` to say just what the `plain` report does, and to give and count a warning for
// each of these sources, in this order and with this reason.
pub fn expect_added_warnings(found: Str, plain: Str, sources: [Text], reason: Str) {
  warnings = sources.map(source => "skipped: {source}: {reason}")
  lines = found.lines().map(line => Text(line))
  expect lines.filter(line => line.ends_with(reason)) == warnings
  expect lines[1..].filter(line => not warnings.has(line)).join("\n") == (plain.cut('\n').1 else "")

  count = warnings.size + plain.count("\nskipped: ") + plain.count("\nno way out: ")
  expect lines[0] == "{plain.cut(',').0}, {count.with_noun("warning", "warnings")}"
}

// What a block or a comment can stand in, with what goes before its first line and its others.
pub table Container | first: Str  | later: Str {
  quote             | "> "        | "> "
  tight_quote       | ">"         | ">"
  indented_quote    | "  >  "     | "> "
  dash              | "- "        | "  "
  star              | "*\t"       | "\t"
  plus              | " + "       | "   "
  numbered          | "1. "       | "   "
  bracketed         | "10) "      | "    "
  later_in_item     | "    "      | "    "
  definition        | ":   "      | "    "
  footnote          | "[^note]: " | "    "
}

pub fn within(containers: [Container], block: Str) -> Text {
  first = containers.map(container => container.first).join("")
  later = containers.map(container => container.later).join("")
  first + block.replace("\n", "\n{later}")
}

// The white space outside ASCII, and U+200B and U+FEFF.
pub const unseen_codes = [
  "0085", "00A0", "1680", "2000", "2001", "2002", "2003", "2004", "2005", "2006", "2007", "2008",
  "2009", "200A", "2028", "2029", "202F", "205F", "3000", "200B", "FEFF",
]

pub fn char_of(code: Str) -> Char {
  Char.of(u32(code.parse_digits(16) else panic("not a code"))) else panic("not a character")
}
