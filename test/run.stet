// Runs the built server on real sockets: the example manual, many callers, and the largest sizes.
// It starts in an empty folder, with the program's path in PROGRAM and free ports from PORT on.
import exec
import io
import net
import settings
import server/listener { Connection }

const example_pages = embed "../example/"

type Client { socket: net.Conn, connection: Connection }

fn Client.new(port: net.Port) -> Client {
  socket = net.connect("127.0.0.1", port)
  connection = listener.wrap_outgoing(socket.id(), 2m)
  Client { socket, connection }
}

fn Client.say(edit self, line: Str) { @connection.send("{line}\r\n") }

fn Client.hear(edit self) -> Text { @connection.read_line(32 << 20).utf8_lossy() }

fn Client.check(edit self, expected: Str) {
  heard = @hear()
  if heard != expected {
    panic("expected {expected.first_bytes(99)}, got {heard.first_bytes(99)}")
  }
}

// Makes an author's request, and returns the lines of its reply.
fn Client.ask(edit self, request: Str) -> List<Text> {
  @say(request)
  var lines = List<Text>()
  loop {
    line = @hear()
    if line == "." { return lines }
    lines.push(line)
  }
}

fn play_example_with_many_callers(port: net.Port) {
  var callers = List<Client>()
  for _ in 0..200 { callers.push(Client(port)) }
  for index, edit caller in callers {
    caller.say("HELLO c{index}\r\nVERSION\r\nTO <bo>\r\nNOOP\r\nWHOAMI\r\nSAY hi  there\r\nQUIT")
  }

  for index, edit caller in callers {
    caller.check("220 Pigeon Post is ready")
    caller.check("250 Good day, c{index}")
    caller.check("250 Pigeon Post 1.0")
    caller.check("354 What shall we tell bo?")
    caller.check("250 Coo")
    caller.check("250 You are c{index}")
    caller.check("250-From: c{index}")
    caller.check("250-To: bo")
    caller.check(`250 A pigeon has left with "hi  there"`)
    caller.check("221 Goodbye, c{index}")
  }
}

const filler_size = 360

// Returns 4 MiB of page, with 10,000 commands of five words. The first 250 each capture a name, all
// the rest are in one state, and the last reply uses every name.
fn largest_page() -> Text {
  var page = "```transcript\n"
  for number in 0..250 { page.add("C: 0 a b c \{n{number}}\n[s{number}]\n") }
  for number in 250..9_999 {
    page.add("C: {number} a b c d\nS: {"x".repeat(filler_size)}\n")
  }

  all_names = List.filled_by(250, number => "\{n{number}}").join("")
  page.add("C: END a b c d\nS: {all_names}\n[closed]\n```\n")
  page.pad_end(4 << 20)
}

fn play_largest_manual(port: net.Port, edit author: Client) {
  for (name, _) in example_pages { io.remove("manual/{name}") }
  io.save("manual/largest.md", largest_page())
  if author.ask("RELOAD") != ["accepted: 1 example, 0 warnings"] {
    panic("the largest was refused")
  }

  var caller = Client(port)
  value = "v".repeat(1_024 - "0 a b c ".size)
  for _ in 0..250 { caller.say("0 a b c {value}") }
  caller.say("9998 a b c d")
  caller.check("x".repeat(filler_size))
  caller.say("END a b c d")
  caller.check(value.repeat(250))
}

// Returns a page that leads through 5,000 states, and has these lines for every one of them.
fn page_with_most_states(lines: Str) -> Text {
  chain = List.filled_by(4_999, number => "C: NEXT\n[s{number}]\n").join("")
  "```transcript\n{chain}C: QUIT\n[closed]\n```\n```transcript\n[*]\n{lines}```\n"
}

fn play_most_copies(port: net.Port, edit author: Client) {
  reply = "x".repeat(800)
  io.save("manual/largest.md", page_with_most_states("C: PING\nS: {reply}\n"))
  if author.ask("RELOAD") != ["accepted: 2 examples, 0 warnings"] {
    panic("the most copies were refused")
  }

  var caller = Client(port)
  for _ in 0..4_999 {
    caller.say("NEXT\r\nPING")
    caller.check(reply)
  }

  // Each of these would be billions of lines if it were copied.
  io.save("manual/largest.md", page_with_most_states("C:\n".repeat(500_000)))
  if author.ask("RELOAD").last() != "too large: a manual can have at most 10000 commands" {
    panic("too many commands weren't refused")
  }

  io.save("manual/largest.md", page_with_most_states("C: PING\n{"S:\n".repeat(1_000_000)}"))
  if author.ask("RELOAD")[0] != "refused: the pages come to more than 4194304 bytes" {
    panic("too many bytes weren't refused")
  }
}

// Reports on a page of nothing but C: lines, and on a reply of nothing but spaces.
fn read_largest_reports(edit author: Client) {
  command_count = (4 << 20) / 3
  io.save("manual/largest.md", "C:\n".repeat(command_count))
  warnings = author.ask("RELOAD").count(line => line.ends_with("this C: line isn't in any block"))
  if warnings != command_count { panic("only {warnings} C: lines were reported") }

  space_count = (4 << 20) - 100
  reply = " ".repeat(space_count)
  io.save("manual/largest.md", "```transcript\nC: A\nS: {reply}\nC: A\n```\n")
  if not author.ask("RELOAD").has("      S: {"<U+0020>".repeat(space_count)}") {
    panic("the spaces weren't quoted")
  }
}

fn Client.try_unexplained(edit self, command: Str) {
  @say(command)
  @check("? no example explains that in [start]")
}

fn long_command(number: Int) -> Text { "{number}".pad_end(1_024, 'x') }

fn fill_unexplained_list(port: net.Port, edit author: Client) {
  // Ten connections fill it, and each tries two more than it may add.
  var floods = List<Client>()
  for _ in 0..10 { floods.push(Client(port)) }
  for number in 0..10_020 { floods[number % 10].try_unexplained(long_command(number)) }

  var caller = Client(port)
  for number in 10_020..10_025 { caller.try_unexplained(long_command(number)) }

  // A page for one of them makes room for one more, though not for those ten.
  io.save("manual/largest.md", "```transcript\nC: {long_command(7)}\n[closed]\n```")
  _ = author.ask("RELOAD")
  floods[0].try_unexplained("NOOP")
  caller.try_unexplained("HELP")

  lines = author.ask("CLEAR")
  if lines.size != 10_002 or not lines[10_000].contains(" 5 more ") { panic("the list is wrong") }
  if lines[10_001] != "unexplained: 21 more came from connections that had each added 1000" {
    panic("the tries over the quota are wrong")
  }

  if not lines.has("unexplained: tried 1 time in [start]: HELP") { panic("HELP got no room") }
}

// Plays 4 MiB of commands that are alike but for their last bytes, and the longest line.
fn play_in_another_case(port: net.Port, edit author: Client) {
  stem = "Ab".repeat(195)
  commands = List.filled_by(9_999, number => "C: {stem}{number.zero_pad(4)} a b c d\nS: {number}\n")
  last = "C: Say Text:\{text...}\nS: \{text}\n[closed]\n"
  io.save("manual/largest.md", "```transcript\n{commands.join("")}{last}```\n".pad_end(4 << 20))
  if author.ask("RELOAD") != ["accepted: 1 example, 0 warnings"] {
    panic("the longest commands were refused")
  }

  var caller = Client(port)
  caller.say("{"aB".repeat(195)}9998 A b C d")
  caller.check("9998")
  text = "É y{"Z".repeat(1_024 - "say text:É y".size)}"
  caller.say("sAY tEXT:{text}")
  caller.check(text)
}

// A simulated caller can't close just their sending side, so this needs real sockets.
fn leave_last_line_unended(port: net.Port, edit author: Client) {
  io.save("manual/largest.md", "```transcript\nC: QUIT\nS: bye\n[closed]\n```\n")
  if author.ask("RELOAD") != ["accepted: 1 example, 0 warnings"] { panic("QUIT was refused") }

  socket = net.connect("127.0.0.1", port)
  if Net.write(socket, "HELP\nQUIT") is not :sent { panic("the lines weren't sent") }
  Net.shutdown(socket)
  var heard = List<u8>()
  while Net.read(socket, edit heard, 1_024) is :ok(_) {}
  if heard != "? no example explains that in [start]\r\n" {
    panic("a line with no ending was answered")
  }

  if author.ask("UNEXPLAINED") != ["unexplained: tried 1 time in [start]: HELP"] {
    panic("a line with no ending was listed")
  }
}

// Runs the server on the folder "manual" while `play` talks to it.
fn with_server<E>(port: net.Port, flags: [Str], play: fn(edit Client) fails E) {
  program = Env.get("PROGRAM") else panic("PROGRAM isn't set")
  author_port = net.Port.of(Int(port) + 1) else panic("PORT is the last one")
  arguments: List<Text> = [
    "--manual",
    "manual",
    "--listen",
    "127.0.0.1:{port}",
    "--author-port",
    "{author_port}",
  ]
  command = exec.any_program(program, arguments + flags.map(flag => Text(flag)))
  :started(server) = exec.start(command, exec.Start { output: :pipe, error: :inherit })
    else panic("the server didn't start")
  output = Exec.stream(server, :output) else panic("the server has no output")
  var printed = ""
  while printed.count("\n") < 2 {
    printed.add((output.next() else panic("the server didn't listen")).utf8_lossy())
  }

  var author = Client(author_port)
  play(edit author)
  if exec.stop(server, :term, 10s) is not :exited(0) { panic("the server didn't stop cleanly") }
}

fn main() {
  port = settings.port("PORT") else panic("PORT isn't set")
  io.make_folders("manual")
  for (name, bytes) in example_pages { io.save("manual/{name}", bytes) }

  with_server(port, [], author => {
    if author.ask("REPORT") != ["accepted: 7 examples, 0 warnings"] {
      panic("the example was refused")
    }

    play_example_with_many_callers(port)
    play_largest_manual(port, edit author)
    play_most_copies(port, edit author)
    read_largest_reports(edit author)
    fill_unexplained_list(port, edit author)
    leave_last_line_unended(port, edit author)
  })

  with_server(port, ["--ignore-case"], author => play_in_another_case(port, edit author))
}
