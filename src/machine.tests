import ./helpers { examples_of }

// Plays the lines in one session, and returns each reply, or "?" for none.
fn play(transcripts: [Str], lines: [Str], casing: Casing = :exact) -> List<Text> {
  machine = merge(examples_of(transcripts, casing), casing)
  var session = Session {}
  lines.map(line => session.answer(machine, line)?.lines.join("|") else "?")
}

test "examples merge where they name the same state" {
  sign_in = "C: USER \{name=ann}\nS: hello \{name}\n[named]"
  who = "[named]\nC: WHO\nS: you are\nS: \{name}\nC: OUT\n[start]"
  expect play([who, sign_in], ["WHO", "USER bo", "USER cy", "WHO", "OUT", "USER cy", "WHO"])
    == ["?", "hello bo", "?", "you are|bo", "", "hello cy", "you are|cy"]
}

test "any line can be a reply, and is played as the page has it" (text: Text) {
  for line in text.split_in(ascii_set("\r\n")) {
    written = line.replace(`{`, `{{`)
    expect play(["C: A \{x}\nS: {written}\nS: {written}\{x}{written}"], ["A b"])
      == ["{line}|{line}b{line}"]
  }
}

test "a value that looks like a placeholder is only text" {
  expect play(["C: A \{x} \{y}\nS: \{x}\{y}"], [`A {y} {{`]) == [`{y}{{`]
}

test "the more literal pattern wins, whichever comes first" {
  // Each has the winner, the loser, and a line that both match.
  (winner, loser, line) = each(
    (`USER root`, `USER {name}`, "USER root"),
    (`USER root`, `{anything...}`, "USER root"),
    (`USER root`, `USER roo{x}`, "USER root"),
    (`GET {key} NOW`, `GET {key} {when}`, "GET a NOW"),
    (`GET {a} {b}`, `{verb} x y`, "GET x y"),
    (`TO <{who}>`, `TO {who}`, "TO <bo>"),
    (`GET {name}.txt`, `GET {name}`, "GET a.txt"),
    (`SAY :{text...}`, `SAY {word}`, "SAY :hi"),
    (`SAY {word}`, `SAY {text...}`, "SAY hi"),
  )
  (first, second) = ("C: {winner}\nS: winner", "C: {loser}\nS: loser")
  expect play([first, second], [line]) == ["winner"]
  expect play([second, first], [line]) == ["winner"]
  expect play([second], [line]) == ["loser"]

  // If case is ignored, a loser gains nothing by being in the caller's case.
  lower = "C: {loser.lower_ascii()}\nS: loser"
  expect play([first, lower], [line.lower_ascii()], :ignored) == ["winner"]
  expect play([lower, first], [line.lower_ascii()], :ignored) == ["winner"]
}

test "any example can give the greeting" {
  expect merge(examples_of(["C: A", "S: hi\nS: there"])).greeting == ["hi", "there"]
  expect merge(examples_of(["C: A"])).greeting == []
}

test "case can be ignored in every word and beside a placeholder, and values stay as typed" {
  (command, line, reply) = each(
    (`LIST all Zones`, "list  ALL zONES", "Ok"),
    (`MAIL FROM:<{x}>End`, "mail from:<Bo>eND", "Ok Bo"),
    (`{x} Now`, "gO nOW", "Ok gO"),
    (`SAY Text:{x...}`, "say tEXT:Hi \t THERE É", "Ok Hi \t THERE É"),
    (`CAFÉ{x}É`, "cafÉİẞÉ", "Ok İẞ"),
    (`PUT {{Key}`, `put {kEY}`, "Ok"),
  )
  example = "C: {command}\nS: Ok{if reply == "Ok" { "" } else { ` {x}` }}"
  expect play([example], [line], :ignored) == [reply]
  expect play([example], [line], :exact) == ["?"]
}

test "only the letters A to Z have their case ignored" {
  // After the first pair come the neighbors of A and Z, and letters that Unicode folds into ASCII.
  (one, other) = each(("É", "é"), ("@", "`"), ("[", `{`), ("\u{212a}", "k"), ("ſ", "S"), ("İ", "i"))
  expect play(["C: A{one}\nS: ok"], ["a{one}", "a{other}"], :ignored) == ["ok", "?"]
  expect play(["C: A{other}\nS: ok"], ["a{one}", "a{other}"], :ignored) == ["?", "ok"]
}

test "the names of placeholders and states keep their case when commands don't" {
  example = "C: SET \{x} \{X}\n[Set]\nC: GET\nS: \{X}\{x}\n[set]"
  expect play([example], ["set a B", "get", "get"], :ignored) == ["", "Ba", "?"]
}
