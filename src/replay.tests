import ./helpers { examples_of }
import ./report { quote_outcome }

fn mismatches_in(transcripts: [Str]) -> List<Text> {
  examples = examples_of(transcripts)
  merged = machine.merge(examples)
  examples.filter_map(example => {
    found = try first_mismatch(merged, example, ["name"])
    difference = "{quote_outcome(found.written)} / {quote_outcome(found.played)}"
    "{found.exchange.source} by {found.answered_by}: {difference}"
  })
}

test "examples that agree replay, with or without samples" {
  expect mismatches_in([
    "S: ready",
    "C: USER \{name=ann}\nS: hi \{name=ann}\n[named]\nC: WHO\nS: \{name=ann}",
    "C: USER \{name}\nS: hi \{name}\n[named]",
    "[named]\nC: WHO\nS: \{name}",
    "C: USER root\nS: no",
  ]) == []
}

test "a reply can't show a value other than the one that was typed" {
  expect mismatches_in(["C: USER \{name=ann}\nS: ok\nS: hi \{name=bo}"])
    == ["a.md:2 by a.md:2: S: hi bo / S: hi ann"]
}

test "an example doesn't replay if a literal elsewhere takes its command" {
  root = "C: USER \{name=root}\nS: hi \{name}\n[named]"
  (literal, difference) = each(
    ("C: USER root\nS: no", "S: hi root / S: no"),
    ("C: USER root\nS: hi root \n[named]", "S: hi root / S: hi root<U+0020>"),
    ("C: USER root\nS: hi \nS: root\n[named]", "S: hi root / S: hi<U+0020>"),
    ("C: USER root", "S: hi root / (the reply ends)"),
    ("C: USER root\nS: hi root\nS: more\n[named]", "(the reply ends) / S: more"),
    ("C: USER root\nS: hi root\n[admin]", "[named] / [admin]"),
  )
  expect mismatches_in([root, literal]) == ["a.md:2 by b.md:2: {difference}"]
}

test "an example doesn't replay if a literal gives its reply, but leaves an older value in place" {
  rename = "[named]\nC: NICK \{name=root}\nS: ok\nC: WHO\nS: \{name}"
  expect mismatches_in([rename, "[named]\nC: NICK root\nS: ok"])
    == ["a.md:5 by a.md:5: S: root / S: \{earlier name}"]
}

test "no text on a page can pass for an earlier value" {
  who = "[named]\nC: WHO \{which=am}\nS: \{name}"
  expect mismatches_in([who, "[named]\nC: WHO am\nS: \{\{earlier name}"])
    == ["a.md:3 by b.md:3: S: \{earlier name} / S: \{\{earlier name}"]
}

test "replies that differ are never quoted alike, however they mix braces, values and spaces" {
  pieces = ["", `{{`, `{name}`, `earlier name}`, " "]
  replies = Set.of(pieces.flat_map(a => pieces.flat_map(b => pieces.map(c => "{a}{b}{c}")))).keys()
  for index, reply in replies {
    for other in replies[..index] {
      [found] =
        mismatches_in(["C: A \{x=1}\nS: {reply}", "C: A 1\nS: {other}"]) else panic("no mismatch")
      (written, played) = found.trim_prefix("a.md:2 by b.md:2: ").cut_text(" / ")
      expect written.trim_end() != played?.trim_end()
    }
  }
}

test "a very long line is quoted in part" {
  [found] = mismatches_in(["C: A \{name={"x".repeat(1_000)}}\nS: \{name}\{name}\{name=y}"])
    else panic("no mismatch")
  expect found == "a.md:2 by a.md:2: S: {"x".repeat(1_024)}... / S: {"x".repeat(1_024)}..."
}

test "a long line is cut before codes are written, and only the line's last spaces get one" {
  (ending, quoted) = each(("", "<U+0020><U+0020>..."), ("x", "  ..."))
  reply = "{"\u{a0}".repeat(511)}   {ending}"
  expect mismatches_in(["C: A \{x=1}\nS: {reply}", "C: A 1\nS: no"])
    == ["a.md:2 by b.md:2: S: {"<U+00A0>".repeat(511)}{quoted} / S: no"]
}

test "braces are doubled only if nothing else tells two replies apart" {
  expect mismatches_in([`C: A {x=1}` + "\n" + `S: {"who": "{name}"}`, "C: A 1\nS: \{}"])
    == [`a.md:2 by b.md:2: S: {"who": "{earlier name}"} / S: {}`]
}
