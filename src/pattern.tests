fn captured(command: Str, line: Str) -> List<Text>? {
  pattern = parse(command).pattern
  if pattern.matches(line.words().list()) { pattern.capture(line) } else { none }
}

test "literal words have to match exactly, however they're spaced" {
  expect captured("LIST ALL", " LIST \t ALL ") == []
  expect captured("LIST ALL", each("list all", "LIST", "LIST ALL X", "LISTALL", "")) is none
  expect captured("", "  ") == []
  expect captured("", "LIST") is none
}

test "a placeholder captures one word, or the part of it that isn't literal" {
  expect captured(`COPY {from} {to}`, "COPY é b") == ["é", "b"]
  expect captured(`COPY {from} {to}`, each("COPY a", "COPY a b c")) is none
  expect captured(`MAIL FROM:<{who}>`, "MAIL FROM:<a@b>") == ["a@b"]
  expect captured(`MAIL FROM:<{who}>`, each("MAIL FROM:<>", "MAIL FROM:<a", "MAIL a>")) is none
  expect captured(`aa{x}aa`, "aaa") is none
}

test "a last placeholder can capture the rest of the line, with its spacing" {
  expect captured(`MSG {to} :{text...}`, "MSG bo :hi  there ") == ["bo", "hi  there"]
  expect captured(`SAY {text...}`, "SAY hi") == ["hi"]
  expect captured(`SAY {text...}`, "SAY ") is none
}

test "names, samples and spacing don't make a pattern different" {
  expect parse(`USER {name=ann}`).pattern == parse(`USER   {who}`).pattern
  expect parse(`USER {name}`).pattern != parse(`USER {name...}`).pattern
}

test "a command that could never be matched as written is a mistake" {
  expect parse(`TO {user}@{host}`) fails Mistake.crowded_word
  expect parse(each(`SAY {text...} now`, `SAY "{text...}"`)) fails Mistake.rest_not_last
  expect parse(`COPY {file} {file}`) fails Mistake.repeated_name
  expect parse(each(`A {x=}`, `A {x=a b}`, `A {x...= a}`, `A {x...=}`)) fails Mistake.bad_sample
  expect parse("A \{x={"a".repeat(1_022)}}").typed.size == 1_024
  expect parse("A \{x={"a".repeat(1_023)}}") fails Mistake.command_too_long
}

table Part | text: Str {
  word     | "é"
  space    | " "
  tab      | "\t"
  feed     | "\u{c}"
  brace    | `{{`
  bare     | `{a}`
  sampled  | `{b=x}`
  rest     | `{c...=y  z}`
}

test "a command matches its own example, and captures its samples" (parts: List<Part>) {
  command = parse(parts.map(part => part.text).join("")) catch _ { return }
  expect command.pattern.matches(command.typed.words().list())
  expect command.pattern.capture(command.typed) == command.samples
}
