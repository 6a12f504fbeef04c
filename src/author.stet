// An author's connection. Each request is one word, and each reply ends with a line that's just
// ".".
import printf
import shared_state
import server/listener
import ./state { Shared }

const max_request_size = 256

pub const options: listener.Options = listener.Options {
  idle_timeout: 1h,  // An author keeps this open while editing.
  shutdown_timeout: 4s,
}

type Request = report | unexplained

pub fn handle_connection(edit connection: listener.Connection) {
  loop {
    connection.mark_idle()
    word = connection.read_line(max_request_size).utf8_lossy().trim().lower_ascii()

    // Anything else closes the connection, since the client may be speaking some other protocol.
    request = Request.from_name(word) else {
      names = Request.all.map(known => known.name.upper_ascii())
      return send_reply(edit connection, ["? the requests are {names.join(", ")}"])
    }

    send_reply(edit connection, run(request))
  }
}

fn run(request: Request) -> List<Text> {
  match request {
    :report => report_lines() + unexplained_lines()
    :unexplained => unexplained_lines()
  }
}

fn report_lines() -> List<Text> {
  shared_state.read(Shared, state => state.edition.report).value
}

fn unexplained_lines() -> List<Text> {
  (rows, unlisted_count) =
    shared_state.read(Shared, state => (state.list_unexplained(), state.unlisted_count))
  var lines = rows.map(((attempt, count)) => {
    "unexplained: tried {count.with_noun("time", "times")} in [{attempt.state}]: {attempt.command}"
  })

  if unlisted_count > 0 {
    lines.push("unexplained: {unlisted_count} more came while the list was full")
  }

  lines
}

// The lines quote what callers typed, which mustn't be able to control an author's terminal.
fn send_reply(edit connection: listener.Connection, lines: [Text]) {
  for line in lines { connection.send("{printf.replace_control_chars(line)}\r\n") }
  connection.send(".\r\n")
}
