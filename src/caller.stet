// A caller's connection. The server's own messages begin with "? ", and the rest are the manual's.
import shared_state
import tasks
import server/listener
import ./limits { max_added_per_connection, max_command_size, max_names }
import ./machine { Session }
import ./state { Attempt, Shared, State }
import ./transcript

pub const options: listener.Options = listener.Options {
  idle_timeout: 15m,  // Callers type by hand, and stop to read the manual.
  shutdown_timeout: 4s,
  files_per_connection: 0,
  memory_per_connection: 2 * max_names * max_command_size,  // Its values, and a reply made of them.
  limits: tasks.Limits { cpu: :per_slice(10s), memory: 64 << 20 },

  // A manual's commands may look like HTTP, and they have to replay too. All that a web page gains
  // by this is a line in the list of unexplained commands.
  http: true,
}

pub fn handle_connection(edit connection: listener.Connection) {
  // Each command that gets no answer is counted for the authors, as it was typed, and no other is.
  claim after Session.answer(_, _, _) returned none { State.count_unexplained called }
  claim before State.count_unexplained(_, attempt, _) {
    last Session.answer(asked, _, line) returned none
      and attempt.state == asked.state
      and attempt.command == line
  }

  // A connection may add commands until it has really added its quota, and never adds more.
  claim before count_try(_, may_add) {
    may_add == (count_try.calls.count(call => call.result == true) < max_added_per_connection)
  }

  claim count_try.calls.count(call => call.result == true) <= max_added_per_connection

  // A session keeps the machine that it began with, whatever is loaded later.
  machine = shared_state.read(Shared, state => state.in_play)
    else return connection.send("? the manual hasn't been accepted yet\r\n")
  send_lines(edit connection, machine.greeting)

  var session = Session {}, added_count = 0
  while session.state != transcript.closed {
    // This spares the prover a long search.
    invariant added_count == count_try.calls.count(call => call.result == true)

    command = read_command(edit connection)
    if session.answer(machine.value, command) is some(answer) {
      send_lines(edit connection, answer.lines)
    } else {
      attempt = Attempt { state: session.state, command }
      if count_try(attempt, may_add: added_count < max_added_per_connection) { added_count += 1 }
      connection.send("? no example explains that in [{session.state}]\r\n")
    }
  }
}

// Returns whether this try put its command on the list.
fn count_try(attempt: Attempt, may_add: Bool) -> Bool {
  claim before State.count_unexplained(_, _, allowed) { allowed == may_add }
  claim last State.count_unexplained returned is_added and result == is_added
  claim may_add or not result

  if may_add { make_room(attempt) }
  shared_state.change(Shared, (state, _) => state.count_unexplained(attempt, may_add))
}

// Counting would do this too, but all at once, and checking a full list can take seconds.
fn make_room(attempt: Attempt) {
  while shared_state.change(Shared, (state, _) => state.look_for_room(attempt)) {
    if not tasks.yield_now() { return }
  }
}

fn send_lines(edit connection: listener.Connection, lines: [Text]) {
  var reply = ""
  for line in lines { reply.add("{line}\r\n") }
  if not reply.is_empty() { connection.send(reply) }
}

// Returns the next line that could be a command, and answers any before it that couldn't.
fn read_command(edit connection: listener.Connection) -> Text {
  loop {
    connection.mark_idle()
    line = connection.read_line(max_command_size) catch :too_long {
      connection.skip_line()
      connection.send("? that line is over {max_command_size} bytes\r\n")
      continue
    }

    if line.utf8() is some(command) { return command.trim() }
    connection.send("? that line isn't UTF-8\r\n")
  }
}
