// transcripts --manual DIR --listen HOST:PORT --author-port PORT [--ignore-case]
//
// A practice server for a line protocol. README.md describes it.
import cli
import net
import tasks
import server/listener
import ./author
import ./caller
import ./manual
import ./pattern { Casing }
import ./state { Shared }

data Options is cli.Cli {
  manual: cli.File,       // the folder of Markdown pages
  listen: net.Address,    // where callers connect
  author_port: net.Port,  // where authors connect, from this machine only
  ignore_case: Bool,      // match commands whether their letters A to Z are capitals or not
}

fn serve_callers(address: net.Address) {
  has_listened = listener.serve(
    address.host,
    address.port,
    caller.options,
    port => Console.line("callers: {address.line_with_port(port)}"),
    connection => caller.handle_connection(edit connection),
    send_goodbye,
  )
  if not has_listened { tasks.quit(1) }
}

fn serve_authors(port: net.Port, folder: Path, casing: Casing) {
  has_listened = listener.serve(
    "127.0.0.1",
    port,
    author.options,
    number => Console.line("authors: 127.0.0.1:{number}"),
    connection => author.handle_connection(edit connection, folder, casing),
    send_goodbye,
  )
  if not has_listened { tasks.quit(1) }
}

fn send_goodbye(socket: net.Conn, reason: listener.EndReason) {
  match reason {
    :full => _ = Net.write(socket, "? the server is full\r\n")
    :draining | :idle | :too_long | :stopped(_) | :closed | :aborted => {}
  }
}

// The exit code is 2 for a bad option, and 1 for any other failure.
fn main() {
  options = cli.read<Options>("transcripts")
  folder = options.manual.path()
  casing: Casing = if options.ignore_case { :ignored } else { :exact }
  edition = manual.load(folder, casing)

  // A refused manual doesn't stop the server, since author mode is where its problems are shown.
  Log.line("loaded the manual: {edition.report.value[0]}")
  with Shared = state.new(edition) {
    _ = tasks.all(
      () => serve_callers(options.listen),
      () => serve_authors(options.author_port, folder, casing),
    )
  }
}
