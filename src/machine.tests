import ./helpers { examples_of }

// Plays the lines in one session, and returns each reply, or "?" for none.
fn play(transcripts: [Str], lines: [Str]) -> List<Text> {
  machine = merge(examples_of(transcripts))
  var session = Session {}
  lines.map(line => session.answer(machine, line)?.lines.join("|") else "?")
}

test "examples merge where they name the same state" {
  sign_in = "C: USER \{name=ann}\nS: hello \{name}\n[named]"
  who = "[named]\nC: WHO\nS: you are\nS: \{name}\nC: OUT\n[start]"
  expect play([who, sign_in], ["WHO", "USER bo", "USER cy", "WHO", "OUT", "USER cy", "WHO"])
    == ["?", "hello bo", "?", "you are|bo", "", "hello cy", "you are|cy"]
}

test "any line can be a reply, and is played as the page has it" (text: Text) {
  for line in text.split_in(ascii_set("\r\n")) {
    written = line.replace(`{`, `{{`)
    expect play(["C: A \{x}\nS: {written}\nS: {written}\{x}{written}"], ["A b"])
      == ["{line}|{line}b{line}"]
  }
}

test "a value that looks like a placeholder is only text" {
  expect play(["C: A \{x} \{y}\nS: \{x}\{y}"], [`A {y} {{`]) == [`{y}{{`]
}

test "the more literal pattern wins, whichever comes first" {
  // Each has the winner, the loser, and a line that both match.
  (winner, loser, line) = each(
    (`USER root`, `USER {name}`, "USER root"),
    (`USER root`, `{anything...}`, "USER root"),
    (`USER root`, `USER roo{x}`, "USER root"),
    (`GET {key} NOW`, `GET {key} {when}`, "GET a NOW"),
    (`GET {a} {b}`, `{verb} x y`, "GET x y"),
    (`TO <{who}>`, `TO {who}`, "TO <bo>"),
    (`GET {name}.txt`, `GET {name}`, "GET a.txt"),
    (`SAY :{text...}`, `SAY {word}`, "SAY :hi"),
    (`SAY {word}`, `SAY {text...}`, "SAY hi"),
  )
  (first, second) = ("C: {winner}\nS: winner", "C: {loser}\nS: loser")
  expect play([first, second], [line]) == ["winner"]
  expect play([second, first], [line]) == ["winner"]
  expect play([second], [line]) == ["loser"]
}

test "any example can give the greeting" {
  expect merge(examples_of(["C: A", "S: hi\nS: there"])).greeting == ["hi", "there"]
  expect merge(examples_of(["C: A"])).greeting == []
}
