import unicode

// Shows what was parsed, with each placeholder in angle brackets.
fn shown(line: Str) -> Text { fill(parse(line), found => "<{found.name} {found.typed()}>") }

expect parse("") == []
expect shown(`hi {name}, {n=3}{more...}`) == `hi <name {name}>, <n 3><more {more...}>`
expect shown(`{text...=a = b}!`) == `<text a = b>!`

test "a brace that no letter follows is plain text, and so is a doubled one" {
  expect shown(`{"user": "{name}", "tags": {}} {12}`)
    == `{"user": "<name {name}>", "tags": {}} {12}`
  expect parse(`a {{name} {`) == [:text(`a {name} {`)]
  expect shown(`{{{name}}`) == `{<name {name}>}`
}

test "a placeholder that's malformed is a mistake" {
  line = each(`{name`, `{first name}`, `{a..}`, `{a={b}}`, `{a {b}`, "\{{"n".repeat(65)}}")
  expect parse(line) fails Mistake.bad_placeholder
}

test "a brace is plain text exactly when no letter follows it, in any alphabet" {
  for code in 0..0x2_0100 {
    c = Char.of(u32(code)) else continue
    if c == '{' { continue }

    line = "\{{c}x}"
    pieces = parse(line) catch _ { List<Piece>() }
    expect (pieces == [:text(line)]) == not unicode.is_letter(c)
  }
}

test "any text can be written, by doubling its braces" (text: Text) {
  expect shown(text.replace(`{`, `{{`)) == text
}
