// What --ignore-case changes, and what it doesn't.
import tasks
import server/scenarios { remove_file, write_bytes, write_file }
import ./helpers { page_of, quit, report_on }
import ./main { ask, converse, noop_and_quit_in, unexplained_in, with_server }

with scenarios

// ## Reports

test "if case is ignored, commands that differ only in case conflict, and are quoted as written" {
  transcripts: List<Str> = [quit, "C: MAIL To:<\{to}>x\nS: OK", "C: mail TO:<\{to}>X\nS: ok"]
  expect report_on(transcripts, :exact) == "accepted: 3 examples, 0 warnings"
  expect report_on(transcripts, :ignored) == """
    refused: 1 problem, 0 warnings
    conflict: these examples of one command in [start] disagree
      b.md:2: C: MAIL To:<\{to}>x
          S: OK
          [start]
      c.md:2: C: mail TO:<\{to}>X
          S: ok
          [start]
    """
}

test "if case is ignored, examples can still agree, but only with their names in the same case" {
  expect report_on([quit, "C: quit\n[closed]"], :ignored) == "accepted: 2 examples, 0 warnings"
  (one, other) = each(("C: GET \{key}", "C: get \{Key}"), (quit, "C: quit\n[Closed]"))
  expect report_on([one, other], :ignored).contains("\nconflict: ")
}

test "if case is ignored, a literal takes a sample in any case, even a shared command's" {
  transcripts: List<Str> = [quit, "[*]\nC: User \{name=Root}\nS: Hi \{name}", "C: USER root\nS: No"]
  expect report_on(transcripts, :exact) == "accepted: 3 examples, 0 warnings"
  expect report_on(transcripts, :ignored) == """
    refused: 1 problem, 0 warnings
    doesn't replay: b.md:3: C: User Root
      as written:  S: Hi Root
      as played:   S: No
      answered by: c.md:2
      in: [start]
    """
}

// ## On the server

const sender_page = page_of("""
  S: 220 ready
  C: HELO \{host=a}
  S: 250 Hello \{host}
  [ready]
  C: MAIL FROM:<\{from=ann}>
  S: 250 Sender \{from} OK
  [mail]
  C: RSET
  S: 250 Reset
  [ready]
  """)

const anywhere_page = noop_and_quit_in("*")
const sender_manual: List<(Str, Str)> = [("mail.md", sender_page), ("any.md", anywhere_page)]

test "with --ignore-case, a caller can type commands in either case" {
  with_server(sender_manual, ["--ignore-case"], () => {
    expect ask("REPORT") == "accepted: 2 examples, 0 warnings"
    expect write_bytes("bo", "", 1s).bytes() == "220 ready\r\n"
    expect converse("bo", ["helo me", "Mail From:<bo>", "noop", "RSET"])
      == ["250 Hello me\r\n", "250 Sender bo OK\r\n", "250 OK\r\n", "250 Reset\r\n"]
    reply = write_bytes("bo", "qUiT\r\n", 1s)
    expect reply.bytes() == "221 Bye\r\n" and reply.is_closed()
    expect ask("UNEXPLAINED") == ""
  })
}

test "without --ignore-case, case matters, before a reload and after" {
  with_server(sender_manual, () => {
    for name in ["ann", "bo"] {
      expect write_bytes(name, "", 1s).bytes() == "220 ready\r\n"
      expect converse(name, ["helo me", "HELO me", "MAIL from:<bo>"])
        == [unexplained_in("start"), "250 Hello me\r\n", unexplained_in("ready")]
      expect ask("RELOAD").starts_with("accepted")
    }
  })
}

test "with --ignore-case, unexplained commands are listed as typed, and one page explains them all" {
  with_server(sender_manual, ["--ignore-case"], () => {
    _ = converse("ann", ["help", "HELP", "help"])
    expect ask("UNEXPLAINED") == """
      unexplained: tried 2 times in [start]: help
      unexplained: tried 1 time in [start]: HELP
      """

    write_file("manual/b.md", page_of("C: Help\nS: 214 See the manual"))
    expect ask("RELOAD") == "accepted: 3 examples, 0 warnings"
    expect converse("bo", ["HELP"]) == ["214 See the manual\r\n"]
  })
}

test "with --ignore-case, letters other than A to Z keep their case" {
  accented = page_of("C: CAFÉ\nS: 250 Black")
  with_server(sender_manual + [("b.md", accented)], ["--ignore-case"], () => {
    expect converse("ann", ["cafÉ", "café"]) == ["250 Black\r\n", unexplained_in("start")]
  })
}

test "with --ignore-case, the names of states keep their case" {
  with_server(sender_manual + [("b.md", page_of("[Ready]\nC: HELP"))], ["--ignore-case"], () => {
    expect ask("REPORT") == """
      refused: 1 problem, 0 warnings
      unreachable: b.md:3: no commands lead from [start] to [Ready]
      """
  })
}

test "--ignore-case outlasts a manual that it makes conflict, at the start or on a reload" {
  rival = page_of("C: noop\nS: 250 Fine")
  with_server(sender_manual + [("b.md", rival)], ["--ignore-case"], () => {
    found = ask("REPORT")
    expect found.contains("any.md:3: C: NOOP\n") and found.contains("b.md:2: C: noop\n")

    remove_file("manual/b.md")
    expect ask("RELOAD") == "accepted: 2 examples, 0 warnings"
    expect converse("ann", ["Noop"]) == ["250 OK\r\n"]

    write_file("manual/b.md", rival)
    expect ask("RELOAD").starts_with("refused: 1 problem")
    expect converse("bo", ["noop"]) == ["250 OK\r\n"]
  })
}

test "callers whose lines differ only in case each get their own values, even during a reload" {
  with_server(sender_manual, ["--ignore-case"], () => {
    names = ["ann", "Ann", "ANN"]
    (replies, _) = simulate(
      only: [],
      () => tasks.all(
        () => tasks.map(names, name => converse(name, ["helo {name}", "mail FROM:<{name}>"])),
        () => ask("RELOAD"),
      ),
    )

    for at, name in names {
      expect replies[at] == ["250 Hello {name}\r\n", "250 Sender {name} OK\r\n"]
    }
  })
}
