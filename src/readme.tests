// Follows README.md's "Try it", with the pages and sessions that it shows.
import server/scenarios { close, connect_to, write_bytes, write_file }
import ./main { ask, say, with_server }

with scenarios

const readme: [u8] = embed "../README.md"

// Returns the first indented text below these words, without its indentation.
fn shown_after(words: Str) -> Text {
  below = readme.utf8_lossy().cut_text(words).1.map(text => Text(text))
    else panic("README.md doesn't say {words}")
  var shown = ""
  for line in below.lines() {
    if line.strip_prefix("    ") is some(text) {
      shown.add("{text}\n")
    } else if not shown.is_empty() {
      if not line.is_empty() { break }
      shown.add("\n")
    }
  }

  "{shown.trim_end()}\n"
}

// Types the session's lines that begin with "> ", and expects just the others back.
fn expect_session(connection: Str, session: Str) {
  var played = Text(write_bytes(connection, "", 1s).bytes().utf8_lossy())
  for line in session.lines() {
    if line.strip_prefix("> ") is some(typed) { played.add("{line}\n{say(connection, typed)}") }
  }

  expect played.replace("\r\n", "\n") == session
  close(connection)
}

test "the example in README.md runs as shown" {
  with_server([("hello.md", shown_after("tmp/manual/hello.md"))], () => {
    expect_session("caller", shown_after("connect to port 7000"))

    leaving = shown_after("tmp/manual/leaving.md")
    write_file("manual/leaving.md", leaving)
    connect_to("author", 7001)
    expect_session("author", shown_after("Connect to the author port"))

    write_file("manual/leaving.md", leaving.replace("See you", `Goodbye, {name}`))
    expect ask("RELOAD").starts_with("accepted: 3 examples")
  })
}
