import tasks
import server/scenarios { close, write_bytes, write_file }
import ./helpers { page_of }
import ./main { Caller, ask, quit_page, say, sign_in_page, unexplained_in, with_server }

with scenarios

test "a caller is greeted, gets replies filled with their own values, and is hung up on" {
  with_server([("a.md", sign_in_page), ("more/hello.MD", page_of("S: ready"))], () => {
    expect write_bytes("bo", "", 1s).bytes() == "ready\r\n"
    expect say("bo", "USER bo") == "hello bo\r\n"
    reply = write_bytes("bo", "WHO\nQUIT\nWHO\n", 1s)
    expect reply.bytes() == "you are\r\nbo\r\nbye\r\n"
    expect reply.is_closed()
    expect ask("REPORT") == "accepted: 2 examples, 0 warnings"
  })
}

test "a greeting and a reply reach the caller to the byte, whatever space they have" {
  lines = ["after  ", "  before", "\ttabs\t", " ", "", "a  b", "# [x] C: é\u{a0}", ".", "```"]
  written = lines.map(line => "S: {line}").join("\n")
  with_server([("a.md", sign_in_page), ("b.md", page_of("{written}\nC: GET\n{written}"))], () => {
    sent = lines.map(line => "{line}\r\n").join("")
    expect write_bytes("ann", "", 1s).bytes() == sent
    expect say("ann", "GET") == sent
  })
}

test "the rest of a line comes back with the caller's own spacing" {
  echo = page_of("C: SAY \{text...}\nS: <\{text}>")
  with_server([("a.md", sign_in_page), ("b.md", echo)], () => {
    expect say("ann", " SAY \t Hi  there\t\{x} \t") == "<Hi  there\t\{x}>\r\n"
  })
}

test "the rest of a line has to begin in the same word as the text before its placeholder" {
  with_server([("a.md", quit_page), ("b.md", page_of("C: Subject:\{s...}\nS: got \{s}"))], () => {
    expect say("ann", "Subject:hi there") == "got hi there\r\n"
    expect say("ann", "Subject: hi there") == unexplained_in("start")

    write_file("manual/b.md", page_of("C: Subject: \{s...}\nS: got \{s}"))
    _ = ask("RELOAD")
    expect say("bo", "Subject: hi there") == "got hi there\r\n"
  })
}

test "a command that looks like HTTP replays, and so does a blank one" {
  web_page = page_of("C: GET \{path} HTTP/1.1\n[headers]\nC:\nS: 404 \{path}\n[closed]")
  with_server([("a.md", sign_in_page), ("web.md", web_page)], () => {
    expect say("ann", "GET /a HTTP/1.1\r\n") == "404 /a\r\n"
  })
}

test "a reply, a # line and a caller's line may have a character that can't be seen" {
  weigh = page_of("#\u{a0}\nC: WEIGH \{what}\nS: \{what} is 5\u{a0}kg")
  with_server([("a.md", quit_page), ("b.md", weigh)], () => {
    expect ask("REPORT") == "accepted: 2 examples, 0 warnings"
    expect say("ann", "WEIGH a\u{a0}b") == "a\u{a0}b is 5\u{a0}kg\r\n"
  })
}

test "a line that's too long or isn't text is refused, and the session goes on" {
  with_server([("a.md", sign_in_page)], () => {
    expect say("ann", "x".repeat(1_025)) == "? that line is over 1024 bytes\r\n"
    expect write_bytes("ann", [0xff, '\n'], 1s).bytes() == "? that line isn't UTF-8\r\n"
    expect ask("UNEXPLAINED") == ""
    expect say("ann", "x".repeat(1_024)) == unexplained_in("start")
  })
}

test "an unexplained command leaves the session as it was, and is reported with its state" {
  with_server([("a.md", sign_in_page)], () => {
    _ = say("ann", "USER ann")
    expect say("ann", "USER bo") == unexplained_in("named")
    expect say("ann", "WHO") == "you are\r\nann\r\n"
    expect ask("REPORT") == """
      accepted: 1 example, 0 warnings
      unexplained: tried 1 time in [named]: USER bo
      """
  })
}

test "callers who talk at once never get each other's values" {
  with_server([("a.md", sign_in_page)], () => {
    replies = simulate(only: [], () => tasks.map(["ann", "bo", "cy"], name => {
      say(name, "USER {name}") + say(name, "WHO")
    }))

    expect replies == ["ann", "bo", "cy"].map(name => "hello {name}\r\nyou are\r\n{name}\r\n")
  })
}

type Action =
  | sign_in(Caller)
  | ask_who(Caller)
  | try_unknown(Caller)
  | quit(Caller)
  | reload
  | clear

type Actions = List<Action> where it.size <= 16

// Each caller's replies are worked out from their own lines alone, so any leak would show.
test "callers hear only of what they typed, and authors of each unexplained line" (
  actions: Actions,
) {
  set_time_limit(120s)
  with_server([("a.md", sign_in_page)], () => {
    var names = Map<Caller, Text>(), tries = Map<Text, Int>()
    for number, action in actions + [:clear] {
      turn: (Caller, Text, Text?) = match action {
        :sign_in(who) =>
          (who, "USER n{number}", if names.has(who) { none } else { "hello n{number}" })
        :ask_who(who) => (who, "WHO", names.get(who).map(name => "you are\r\n{name}"))
        :try_unknown(who) => (who, "PASS {who.name}", none)
        :quit(who) => (who, "QUIT", names.get(who).map(_ => "bye"))
        :reload => {
          expect ask("RELOAD").starts_with("accepted")
          continue
        }
        :clear => {
          listed = tries.map(
            (place, count) => "unexplained: tried {count.with_noun("time", "times")} in {place}"
          )
          expect ask("CLEAR").lines().sorted().join("\n") == listed.sorted().join("\n")
          tries.clear()
          continue
        }
      }

      (caller, line, reply) = turn
      state = if names.has(caller) { "named" } else { "start" }
      expect say(caller.name, line) == (reply.map(text => "{text}\r\n") else unexplained_in(state))
      if reply is none {
        tries.increment("[{state}]: {line}")
      } else if action is :sign_in(_) {
        names[caller] = "n{number}"
      } else if action is :quit(_) {
        names.swap_remove(caller)
        close(caller.name)
      }
    }
  })
}
