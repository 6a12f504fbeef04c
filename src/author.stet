// An author's connection. Each request is one word, and each reply ends with a line that's just
// ".".
import cores
import printf
import shared_state
import tasks
import server/listener
import ./limits { max_added_per_connection }
import ./manual
import ./pattern { Casing }
import ./state { Shared, Tally }

const max_request_size = 256

pub const options: listener.Options = listener.Options {
  idle_timeout: 1h,  // An author keeps this open while editing.
  shutdown_timeout: 4s,
  limits: tasks.Limits { cpu: :per_slice(2m) },  // The largest manuals take seconds to replay.
}

type Request = report | reload | unexplained | clear | quit

pub fn handle_connection(edit connection: listener.Connection, folder: Path, casing: Casing) {
  loop {
    connection.mark_idle()
    word = connection.read_line(max_request_size).utf8_lossy().trim().lower_ascii()

    // Anything else closes the connection, since the client may be speaking some other protocol.
    request = Request.from_name(word) else {
      names = Request.all.map(known => known.name.upper_ascii())
      return send_reply(edit connection, ["? the requests are {names.join(", ")}"])
    }

    send_reply(edit connection, run(request, folder, casing))
    if request is :quit { return }
  }
}

fn run(request: Request, folder: Path, casing: Casing) -> List<Text> {
  match request {
    :report => report_lines()
    :reload => {
      load = shared_state.change(Shared, (state, _) => state.begin_load())
      edition = manual.load(folder, casing)
      shared_state.change(Shared, (state, _) => state.finish_load(load, edition))
      report_lines()
    }
    :unexplained => unexplained_lines(shared_state.read(Shared, state => state.tally()))
    :clear => unexplained_lines(shared_state.change(Shared, (state, _) => state.take_tally()))
    :quit => []
  }
}

fn report_lines() -> List<Text> {
  (latest, tally) = shared_state.read(Shared, state => (state.latest, state.tally()))
  var lines = latest.report.value
  if latest.machine is none and tally.machine is not none {
    lines.insert(1, "callers still get the last manual that was accepted")
  }

  lines + unexplained_lines(tally)
}

fn unexplained_lines(tally: Tally) -> List<Text> {
  counts = cores.compute(() => tally.still_unexplained()) else fail listener.EndReason.draining
  var lines = counts.map(((attempt, count)) => {
    times = count.with_noun("time", "times")
    "unexplained: tried {times} in [{attempt.state}]: {attempt.command}"
  })

  if tally.unlisted_count > 0 {
    lines.push(
      "unexplained: {tally.unlisted_count} more came while the list was full. CLEAR makes room"
    )
  }

  if tally.over_quota_count > 0 {
    lines.push(
      "unexplained: {tally.over_quota_count} more came from connections that had each added "
        + "{max_added_per_connection}"
    )
  }

  lines
}

// The lines quote what callers typed, which mustn't be able to control an author's terminal.
fn send_reply(edit connection: listener.Connection, lines: [Text]) {
  for line in lines { connection.send("{printf.replace_control_chars(line)}\r\n") }
  connection.send(".\r\n")
}
