// These tests run the real main on a simulated network, disk and clock.
import tasks
import server/scenarios { checkpoint, close, connect_to, send_sigterm, write_bytes }

with scenarios

fn with_server(scenario: fn()) {
  scenarios.run(main, settings: ["--listen", "127.0.0.1:8090", "--author-port", "7001"], scenario)
}

// Sends a line on the named caller's connection, which stays open, and returns what comes back.
fn say(connection: Str, line: Str) -> Text {
  write_bytes(connection, "{line}\r\n", 1s).bytes().utf8_lossy()
}

// Makes one request in author mode, and returns the reply's lines without the final ".".
fn ask(request: Str, connection: Str = "author") -> Text {
  connect_to(connection, 7001)
  reply = say(connection, request)
  close(connection)
  lines = reply.strip_suffix(".\r\n") else panic("the reply has no end: {reply}")
  lines.replace("\r\n", "\n").trim_end()
}

const unexplained_reply = "? no example explains that in [start]\r\n"

test "authors see the commands that no page explains, the most tried first" {
  with_server(() => {
    expect ask("UNEXPLAINED") == ""
    for line in ["HELP", "NOOP", " NOOP "] { expect say("ann", line) == unexplained_reply }
    expect ask("unexplained") == """
      unexplained: tried 2 times in [start]: NOOP
      unexplained: tried 1 time in [start]: HELP
      """
  })
}

test "callers who try a command at once are all counted" {
  with_server(() => {
    _ = simulate(only: [], () => tasks.map_index(3, i => say("caller-{i}", "HELP")))
    expect ask("UNEXPLAINED") == "unexplained: tried 3 times in [start]: HELP"
  })
}

test "a caller can't send control characters to an author's terminal" {
  with_server(() => {
    _ = say("ann", "A\u{1b}[2J\r.\u{9b}\u{202e}B")
    expect not ask("UNEXPLAINED").chars.any(c => c.is_unsafe_to_print())
  })
}

test "a line that's too long or isn't text is refused, and the session goes on" {
  with_server(() => {
    expect say("ann", "x".repeat(1_025)) == "? that line is over 1024 bytes\r\n"
    expect write_bytes("ann", [0xff, '\n'], 1s).bytes() == "? that line isn't UTF-8\r\n"
    expect ask("UNEXPLAINED") == ""
    expect say("ann", "x".repeat(1_024)) == unexplained_reply
  })
}

test "a line that isn't a request closes an author's connection" {
  with_server(() => {
    connect_to("author", 7001)
    reply = write_bytes("author", "HELLO\nUNEXPLAINED\n", 1s)
    expect reply.bytes() == "? the requests are UNEXPLAINED\r\n.\r\n"
    expect reply.is_closed()
  })
}

test "a shutdown doesn't wait for an idle caller" {
  with_server(() => {
    _ = say("ann", "HELP")
    since = checkpoint()
    send_sigterm()
    expect since.exit_codes() == [0]
    expect checkpoint().at - since.at < 1000
  })
}
