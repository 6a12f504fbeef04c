// Examples that are written once for a list of states, or for `*`.
import server/scenarios { write_bytes, write_file }
import ./helpers { page_of, quit, report_on }
import ./main { ask, converse, noop_and_quit_in, unexplained_in, with_server }

with scenarios

// ## Reports

const typo_advice = "only a state that an example names can follow except, so check the spelling of"

test "a name after except has to be named somewhere else, and has to leave a state" {
  expect report_on([
    "C: GO\n[far]\n{quit}",
    "[* except fra, far, near]\nC: QUIT\nS: no conflict is reported",
    "[* except near]\nC: A",
    "# Nowhere\n[* except far, start]\nC: B",
  ]) == """
    refused: 3 problems, 0 warnings
    mistake: b.md:2: {typo_advice} [fra], [near]
    mistake: c.md:2: {typo_advice} [near]
    mistake: d.md:3: except leaves this example no state, so name fewer
    """
}

test "mistakes after except are only looked for once there's no other mistake" {
  exception = each("far", "start", "start, far")
  found = report_on(["C: GO\n[far]\noops", "[* except {exception}]\n{quit}"])
  expect found.starts_with("refused: 1 problem, 0 warnings\nmistake: a.md:4: ")
}

// Leads from [start] through `state_count` states in all, with one command in each.
fn chain(state_count: Size) -> Text {
  List.filled_by(state_count - 1, number => "C: NEXT\n[s{number + 1}]\n").join("") + quit
}

fn numbered_commands(count: Size) -> Text {
  List.filled_by(count, number => "C: X{number + 1}\n").join("")
}

const too_many_commands =
  "refused: 1 problem, 0 warnings\ntoo large: a manual can have at most 10000 commands"

test "an example's commands count once for each of its states" {
  set_time_limit(120s)
  expect report_on([chain(100), "[*]\n{numbered_commands(99)}"])
    == "accepted: 2 examples, 0 warnings"
  expect report_on([chain(100), "[*]\n{numbered_commands(100)}"]) == too_many_commands
}

test "an example's words, and the commands after its shared ones, count once for each state" {
  states = each("[s1, s2, s3, s4]", "[* except start]")
  brief = "{states}\nC: A\n[s1]\n{"C: B\n".repeat(2_497)}"
  expect report_on([chain(5), brief, "C: C\n".repeat(3)]).starts_with("accepted")
  expect report_on([chain(5), brief, "C: C\n".repeat(4)]) == too_many_commands

  wordy = "{states}\nC: A\n[s1]\n{"C: {"B ".repeat(480)}\n".repeat(26)}"
  expect report_on([chain(5), wordy, "C: {"C ".repeat(71)}"]).starts_with("accepted")
  expect report_on([chain(5), wordy, "C: {"C ".repeat(72)}"]).ends_with("at most 50000 words")
}

test "a manual that asks for 25 million copies of its commands is refused without making them" {
  expect report_on([chain(5_000), "[*]\n{numbered_commands(5_000)}"]) == too_many_commands
}

test "a conflict is one finding for each group of lines, and quotes each line once" {
  expect report_on([
    chain(4),
    "[*]\nC: A\nS: 1\n[s1]\nC: B\nS: 1",
    "[s3, s2, start]\nC: A\nS: 2\n[s1]",
    "[s2]\nC: A\nS: 1\n[s1]\nC: B\nS: 2",
  ]) == """
    refused: 3 problems, 0 warnings
    conflict: these examples of one command in [start] disagree
      b.md:3: C: A
          S: 1
          [s1]
      c.md:3: C: A
          S: 2
          [s1]
      in: [start], [s3]
    conflict: these examples of one command in [s1] disagree
      b.md:6: C: B
          S: 1
          [s1]
      d.md:6: C: B
          S: 2
          [s1]
    conflict: these examples of one command in [s2] disagree
      b.md:3: C: A
          S: 1
          [s1]
      c.md:3: C: A
          S: 2
          [s1]
      d.md:3: C: A
          S: 1
          [s1]
      in: [s2]
    """
}

test "a shared command can conflict with a later line of its own example" {
  expect report_on([chain(3), "[*]\nC: A\n[s2]\nC: A\nS: again"]) == """
    refused: 1 problem, 0 warnings
    conflict: these examples of one command in [s2] disagree
      b.md:3: C: A
          [s2]
      b.md:5: C: A
          S: again
          [s2]
      in: [s2]
    """
}

test "a missing value is one finding for each reply line and name" {
  expect report_on([
    "C: GO\n[s1]\nC: SET \{x}\n[s2]\n{quit}",
    "[s2, s1]\nC: GET\nS: \{x} \{y}\n[s2]\nC: MORE\nS: \{y}",
  ]) == """
    refused: 3 problems, 0 warnings
    missing value: b.md:4: a caller can get here with no \{x}, by way of a.md:2
      in: [s1], [s2]
    missing value: b.md:4: a caller can get here with no \{y}, by way of a.md:2
      in: [s1], [s2]
    missing value: b.md:7: a caller can get here with no \{y}, by way of a.md:4
    """
}

test "each command that doesn't replay is one finding, with the states where it doesn't" {
  expect report_on([
    chain(5),
    "[*]\nC: A \{x=1}\nC: B \{x=2}\n[s1]\nC: C \{x=3}",
    "[s4, s2]\nC: A 1\nS: a",
    "[s3]\nC: B 2\nS: b",
    "[s1]\nC: C 3\nS: c",
  ]) == """
    refused: 3 problems, 0 warnings
    doesn't replay: b.md:6: C: C 3
      as written:  (the reply ends)
      as played:   S: c
      answered by: e.md:3
    doesn't replay: b.md:3: C: A 1
      as written:  (the reply ends)
      as played:   S: a
      answered by: c.md:3
      in: [s2], [s4]
    doesn't replay: b.md:4: C: B 2
      as written:  (the reply ends)
      as played:   S: b
      answered by: d.md:3
      in: [s3]
    """
}

test "an unreachable state is cited by its first command that isn't there by a star" {
  expect report_on(["[*]\n{quit}", "[x, y]\nC: A\n[y]\nC: B\n[z]"]) == """
    refused: 3 problems, 1 warning
    unreachable: b.md:3: no commands lead from [start] to [x]
    unreachable: b.md:3: no commands lead from [start] to [y]
    unreachable: a.md:3: no commands lead from [start] to [z]
    bare state: b.md:5: only * examples have commands in [z]
    """
}

test "a state is bare if it has commands and all are there by a star, unless it's [start]" {
  expect report_on([
    "[* except silent]\nC: A\n[z]",
    "[* except silent, own]\nC: B\n[own]\nC: C\n[listed]",
    "[own, listed]\nC: D\n[silent]",
    "[listed]\nC: E\n[m]",
    "[* except silent]\n{quit}",
  ]) == """
    accepted: 5 examples, 3 warnings
    no way out: c.md:3: no commands lead from [silent] to [closed]
    bare state: d.md:3: only * examples have commands in [m]
    bare state: a.md:3: only * examples have commands in [z]
    """
}

test "a warning cites the first command that leads to its state, whichever copy has it" {
  expect report_on(["[a, b]\nC: A\n[a]\nC: B\n[b]\nC: C\n[a]", quit])
    .contains("no way out: a.md:3: no commands lead from [a] to [closed]")
}

test "bare states are reported whenever states with no way out would be" {
  bare: List<Str> = ["[*]\n{quit}", "C: A\n[typo]"]
  expect report_on(bare + ["C: QUIT"]).ends_with("only * examples have commands in [typo]")
  other: Text = each("oops", "[* except tpyo]\nC: B", "C: B\n".repeat(10_000))
  expect report_on(bare + [other[..]]).starts_with("refused: 1 problem, 0 warnings")
}

// ## On the server

const mail_page = page_of("""
  S: 220 ready
  C: HELO \{host=a}
  S: 250 Hello \{host}
  [ready]
  C: MAIL \{from=ann}
  S: 250 OK
  [mail]
  C: DATA
  S: 354 Go on
  [data]
  C: \{text...=Hi Bo}
  C: .
  S: 250 Queued
  [ready]
  """)

const outside_data_page = noop_and_quit_in("* except data")
const mail_manual: List<(Str, Str)> = [("mail.md", mail_page), ("any.md", outside_data_page)]

test "one example explains QUIT and NOOP in every state but those after except" {
  with_server([("mail.md", mail_page)], () => {
    expect converse("ann", ["NOOP"]) == [unexplained_in("start")]
    expect ask("REPORT").count("\nno way out: ") == 4

    write_file("manual/any.md", outside_data_page)
    expect ask("RELOAD") == "accepted: 2 examples, 0 warnings"
    expect write_bytes("bo", "", 1s).bytes() == "220 ready\r\n"
    lines: List<Str> = ["NOOP", "HELO me", "MAIL x", "NOOP", "DATA", "QUIT", ".", "QUIT"]
    expect converse("bo", lines) == [
      "250 OK\r\n", "250 Hello me\r\n", "250 OK\r\n", "250 OK\r\n", "354 Go on\r\n", "",
      "250 Queued\r\n", "221 Bye\r\n",
    ]

    write_file("manual/any.md", noop_and_quit_in("*"))
    expect ask("RELOAD") == "accepted: 2 examples, 0 warnings"
    expect converse("cy", lines[..6])[5] == "221 Bye\r\n"
  })
}

test "a line for several states that's wrong is one mistake" {
  states = each(
    "* except dta",
    "* except start, ready, mail, data",
    "* except",
    "ready,",
    "ready, ready",
    "ready, closed",
  )
  with_server([("mail.md", mail_page), ("any.md", noop_and_quit_in(states))], () => {
    found = ask("REPORT")
    expect found.starts_with("refused: 1 problem, 0 warnings\nmistake: any.md:2: ")
    expect found.lines().size == 2 and found.contains("dta") == states.contains("dta")
  })
}

const reset = "C: RSET\nS: 250 Reset, \{host}\n[ready]"

test "an example for a list of states answers in those, and in no other" {
  with_server(mail_manual + [("b.md", page_of("[ready, mail]\n{reset}"))], () => {
    expect ask("REPORT") == "accepted: 3 examples, 0 warnings"
    expect converse("ann", ["RSET", "HELO me", "RSET", "MAIL x", "RSET", "DATA"]) == [
      unexplained_in("start"),
      "250 Hello me\r\n",
      "250 Reset, me\r\n",
      "250 OK\r\n",
      "250 Reset, me\r\n",
      unexplained_in("ready"),
    ]
  })
}

test "all of an example's lines count toward the manual's bytes once for each of its states" {
  lines = "[* except data]\n# {"x".repeat(1 << 20)}\n\nC: QUIT\n[closed]"
  with_server([("mail.md", mail_page), ("any.md", page_of(lines))], () => {
    room = (4 << 20) - mail_page.size - page_of(lines).size - 2 * "{lines}\n".size
    write_file("manual/prose.md", "x".repeat(room))
    expect ask("RELOAD") == "accepted: 2 examples, 0 warnings"
    write_file("manual/prose.md", "x".repeat(room + 1))
    expect ask("RELOAD") == """
      refused: the pages come to more than 4194304 bytes
      callers still get the last manual that was accepted
      """
  })
}

test "a shared reply's missing value is reported once, with the states that lack it" {
  with_server(mail_manual + [("b.md", page_of("[* except data]\n{reset}"))], () => {
    expect ask("REPORT") == """
      refused: 1 problem, 0 warnings
      missing value: b.md:4: a caller can get here with no \{host}, just by connecting
        in: [start], [mail], [ready]
      """
  })
}

test "shared commands that disagree are one conflict, until except makes room" {
  later = page_of("[ready, mail]\nC: QUIT\nS: 221 Later\n[closed]")
  with_server(mail_manual + [("b.md", later)], () => {
    expect ask("REPORT") == """
      refused: 1 problem, 0 warnings
      conflict: these examples of one command in [mail] disagree
        any.md:5: C: QUIT
            S: 221 Bye
            [closed]
        b.md:3: C: QUIT
            S: 221 Later
            [closed]
        in: [mail], [ready]
      """

    write_file("manual/any.md", noop_and_quit_in("* except data, mail, ready"))
    expect ask("RELOAD") == "accepted: 3 examples, 0 warnings"
    expect converse("ann", ["QUIT"]) == ["221 Bye\r\n"]
    expect converse("bo", ["HELO me", "QUIT"])[1] == "221 Later\r\n"
  })
}

test "a state's own literal wins over a shared placeholder, so it mustn't take the sample" {
  help = page_of("[* except data]\nC: HELP \{topic=MAIL}\nS: 214 See \{topic}")
  done = page_of("[mail]\nC: HELP MAIL\nS: 214 Done")
  with_server(mail_manual + [("b.md", help), ("c.md", done)], () => {
    expect ask("REPORT") == """
      refused: 1 problem, 0 warnings
      doesn't replay: b.md:3: C: HELP MAIL
        as written:  S: 214 See MAIL
        as played:   S: 214 Done
        answered by: c.md:3
        in: [mail]
      """

    write_file("manual/b.md", help.replace("MAIL", "DATA"))
    expect ask("RELOAD") == "accepted: 4 examples, 0 warnings"
    expect converse("ann", ["HELO me", "HELP MAIL", "MAIL x", "HELP MAIL"])
      == ["250 Hello me\r\n", "214 See MAIL\r\n", "250 OK\r\n", "214 Done\r\n"]
  })
}

test "a star doesn't hide a misspelled state" {
  with_server(mail_manual + [("b.md", page_of("[ready]\nC: LOGOUT\n[strat]"))], () => {
    expect ask("REPORT") == """
      accepted: 3 examples, 1 warning
      bare state: b.md:3: only * examples have commands in [strat]
      """
  })
}

test "a star doesn't take the blame for a state that's unreachable" {
  with_server(mail_manual + [("b.md", page_of("[raedy]\nC: HELP"))], () => {
    expect ask("REPORT") == """
      refused: 1 problem, 0 warnings
      unreachable: b.md:3: no commands lead from [start] to [raedy]
      """
  })
}
