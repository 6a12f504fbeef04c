// Runs the real main on a simulated network, disk and clock. The tests that do so are in a file for
// each subject, and import what they need from here.
import server/scenarios { checkpoint, close, connect_to, send_sigterm, write_bytes }
import ./helpers { page_of }

with scenarios

pub const sign_in_page = """
  # Signing in
  ```transcript
  C: USER \{name=ann}
  S: hello \{name=ann}
  [named]
  C: WHO
  S: you are
  S: \{name}
  C: QUIT
  S: bye
  [closed]
  ```
  """

pub const quit_page = page_of("C: QUIT\nS: bye\n[closed]")

pub fn noop_and_quit_in(states: Str) -> Text {
  page_of("[{states}]\nC: NOOP\nS: 250 OK\nC: QUIT\nS: 221 Bye\n[closed]")
}

pub type Caller = ann | bo | cy

// Starts the server with just these files in the manual's folder.
pub fn with_server(files: [(Str, Str)], flags: [Str] = [], scenario: fn()) {
  paths = files.map(((name, _)) => "manual/{name}")
  var all_files = List<(Str, [u8])>()
  for index, (_, text) in files { all_files.push((paths[index], text.bytes)) }

  settings = ["--manual", "manual", "--listen", "127.0.0.1:8090", "--author-port", "7001"]
  scenarios.run(main, settings: settings + flags, files: all_files, scenario)
}

// Sends a line on the named caller's connection, which stays open, and returns what comes back.
pub fn say(connection: Str, line: Str) -> Text {
  write_bytes(connection, "{line}\r\n", 1s).bytes().utf8_lossy()
}

// Passes over any greeting, sends each line in turn, and returns the replies.
pub fn converse(connection: Str, lines: [Str]) -> List<Text> {
  _ = write_bytes(connection, "", 1s)
  lines.map(line => say(connection, line))
}

// The reply to a command that no example explains.
pub fn unexplained_in(state: Str) -> Text { "? no example explains that in [{state}]\r\n" }

// Makes one request in author mode, and returns the reply's lines without the final ".".
pub fn ask(request: Str, connection: Str = "author") -> Text {
  connect_to(connection, 7001)
  reply = say(connection, request)
  close(connection)
  lines = reply.strip_suffix(".\r\n") else panic("the reply has no end: {reply}")
  lines.replace("\r\n", "\n").trim_end()
}

test "a shutdown doesn't wait for an idle caller" {
  with_server([("a.md", sign_in_page)], () => {
    _ = say("ann", "HELP")
    since = checkpoint()
    send_sigterm()
    expect since.exit_codes() == [0]
    expect checkpoint().at - since.at < 1000
  })
}
