// A caller's connection. The server's own messages begin with "? ", and the rest are the manual's.
import shared_state
import tasks
import server/listener
import ./limits { max_command_size }
import ./state { Attempt, Shared }

pub const options: listener.Options = listener.Options {
  idle_timeout: 15m,  // Callers type by hand, and stop to read the manual.
  shutdown_timeout: 4s,
  files_per_connection: 0,
  limits: tasks.Limits { cpu: :per_slice(10s), memory: 8 << 20 },
}

pub fn handle_connection(edit connection: listener.Connection) {
  loop {
    attempt = Attempt { state: "start", command: read_command(edit connection) }
    shared_state.change(Shared, (state, _) => state.count_unexplained(attempt))
    connection.send("? no example explains that in [{attempt.state}]\r\n")
  }
}

// Returns the next line that could be a command, and answers any before it that couldn't.
fn read_command(edit connection: listener.Connection) -> Text {
  loop {
    connection.mark_idle()
    line = connection.read_line(max_command_size) catch :too_long {
      connection.skip_line()
      connection.send("? that line is over {max_command_size} bytes\r\n")
      continue
    }

    if line.utf8() is some(command) { return command.trim() }
    connection.send("? that line isn't UTF-8\r\n")
  }
}
