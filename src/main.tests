// These tests run the real main on a simulated network, disk and clock.
import file_details
import tasks
import server/scenarios {
  checkpoint, close, connect_to, main_host, remove_file, send_sigterm, write_bytes, write_file,
}
import ./helpers { page_of }

with scenarios

pub const sign_in_page = """
  # Signing in
  ```transcript
  C: USER \{name=ann}
  S: hello \{name=ann}
  [named]
  C: WHO
  S: you are
  S: \{name}
  C: QUIT
  S: bye
  [closed]
  ```
  """

pub const quit_page = page_of("C: QUIT\nS: bye\n[closed]")

pub fn noop_and_quit_in(states: Str) -> Text {
  page_of("[{states}]\nC: NOOP\nS: 250 OK\nC: QUIT\nS: 221 Bye\n[closed]")
}

// Starts the server with just these files in the manual's folder.
pub fn with_server(files: [(Str, Str)], flags: [Str] = [], scenario: fn()) {
  paths = files.map(((name, _)) => "manual/{name}")
  var all_files = List<(Str, [u8])>()
  for index, (_, text) in files { all_files.push((paths[index], text.bytes)) }

  settings = ["--manual", "manual", "--listen", "127.0.0.1:8090", "--author-port", "7001"]
  scenarios.run(main, settings: settings + flags, files: all_files, scenario)
}

// Sends a line on the named caller's connection, which stays open, and returns what comes back.
pub fn say(connection: Str, line: Str) -> Text {
  write_bytes(connection, "{line}\r\n", 1s).bytes().utf8_lossy()
}

// Passes over any greeting, sends each line in turn, and returns the replies.
pub fn converse(connection: Str, lines: [Str]) -> List<Text> {
  _ = write_bytes(connection, "", 1s)
  lines.map(line => say(connection, line))
}

// The reply to a command that no example explains.
pub fn unexplained_in(state: Str) -> Text { "? no example explains that in [{state}]\r\n" }

// Makes one request in author mode, and returns the reply's lines without the final ".".
pub fn ask(request: Str, connection: Str = "author") -> Text {
  connect_to(connection, 7001)
  reply = say(connection, request)
  close(connection)
  lines = reply.strip_suffix(".\r\n") else panic("the reply has no end: {reply}")
  lines.replace("\r\n", "\n").trim_end()
}

// Puts a symbolic link in or below the manual's folder.
fn make_link(name: Str, target: Path) {
  folder: Path = "manual"
  at = folder.inside(name) else panic("{name} isn't in the manual")
  main_host().edit_disk(disk => {
    with Fs, Disk, FileInfo, FileControl = edit disk {
      file_details.make_symlink(target, at) catch error { panic("{error}") }
    }
  })
}

test "a caller is greeted, gets replies filled with their own values, and is hung up on" {
  with_server([("a.md", sign_in_page), ("more/hello.MD", page_of("S: ready"))], () => {
    expect write_bytes("bo", "", 1s).bytes() == "ready\r\n"
    expect say("bo", "USER bo") == "hello bo\r\n"
    reply = write_bytes("bo", "WHO\nQUIT\nWHO\n", 1s)
    expect reply.bytes() == "you are\r\nbo\r\nbye\r\n"
    expect reply.is_closed()
    expect ask("REPORT") == "accepted: 2 examples, 0 warnings"
  })
}

test "a greeting and a reply reach the caller to the byte, whatever space they have" {
  lines = ["after  ", "  before", "\ttabs\t", " ", "", "a  b", "# [x] C: é\u{a0}", ".", "```"]
  written = lines.map(line => "S: {line}").join("\n")
  with_server([("a.md", sign_in_page), ("b.md", page_of("{written}\nC: GET\n{written}"))], () => {
    sent = lines.map(line => "{line}\r\n").join("")
    expect write_bytes("ann", "", 1s).bytes() == sent
    expect say("ann", "GET") == sent
  })
}

test "the rest of a line comes back with the caller's own spacing" {
  echo = page_of("C: SAY \{text...}\nS: <\{text}>")
  with_server([("a.md", sign_in_page), ("b.md", echo)], () => {
    expect say("ann", " SAY \t Hi  there\t\{x} \t") == "<Hi  there\t\{x}>\r\n"
  })
}

test "callers who talk at once never get each other's values" {
  with_server([("a.md", sign_in_page)], () => {
    replies = simulate(only: [], () => tasks.map(["ann", "bo", "cy"], name => {
      say(name, "USER {name}") + say(name, "WHO")
    }))

    expect replies == ["ann", "bo", "cy"].map(name => "hello {name}\r\nyou are\r\n{name}\r\n")
  })
}

test "an unexplained command leaves the session as it was, and is reported with its state" {
  with_server([("a.md", sign_in_page)], () => {
    _ = say("ann", "USER ann")
    expect say("ann", "USER bo") == unexplained_in("named")
    expect say("ann", "WHO") == "you are\r\nann\r\n"
    expect ask("REPORT") == """
      accepted: 1 example, 0 warnings
      unexplained: tried 1 time in [named]: USER bo
      """
  })
}

type Caller = ann | bo | cy

type Action =
  | sign_in(Caller)
  | ask_who(Caller)
  | try_unknown(Caller)
  | quit(Caller)
  | reload
  | clear

type Actions = List<Action> where it.size <= 16

// Each caller's replies are worked out from their own lines alone, so any leak would show.
test "callers hear only of what they typed, and authors of each unexplained line" (
  actions: Actions,
) {
  set_time_limit(120s)
  with_server([("a.md", sign_in_page)], () => {
    var names = Map<Caller, Text>(), tries = Map<Text, Int>()
    for number, action in actions + [:clear] {
      turn: (Caller, Text, Text?) = match action {
        :sign_in(who) =>
          (who, "USER n{number}", if names.has(who) { none } else { "hello n{number}" })
        :ask_who(who) => (who, "WHO", names.get(who).map(name => "you are\r\n{name}"))
        :try_unknown(who) => (who, "PASS {who.name}", none)
        :quit(who) => (who, "QUIT", names.get(who).map(_ => "bye"))
        :reload => {
          expect ask("RELOAD").starts_with("accepted")
          continue
        }
        :clear => {
          listed = tries.map(
            (place, count) => "unexplained: tried {count.with_noun("time", "times")} in {place}"
          )
          expect ask("CLEAR").lines().sorted().join("\n") == listed.sorted().join("\n")
          tries.clear()
          continue
        }
      }

      (caller, line, reply) = turn
      state = if names.has(caller) { "named" } else { "start" }
      expect say(caller.name, line) == (reply.map(text => "{text}\r\n") else unexplained_in(state))
      if reply is none {
        tries.increment("[{state}]: {line}")
      } else if action is :sign_in(_) {
        names[caller] = "n{number}"
      } else if action is :quit(_) {
        names.swap_remove(caller)
        close(caller.name)
      }
    }
  })
}

test "a manual with a conflict isn't played, and authors are told both lines" {
  rival = page_of("C: USER \{name}\nS: hi\n[named]")
  with_server([("a.md", sign_in_page), ("b.md", rival)], () => {
    reply = write_bytes("ann", "USER ann\n", 1s)
    expect reply.bytes() == "? the manual hasn't been accepted yet\r\n"
    expect reply.is_closed()
    found = ask("REPORT")
    expect found.contains("a.md:3: C: USER") and found.contains("b.md:2: C: USER")
  })
}

test "a conflict shows the spaces that end a reply, and its unseen characters" {
  spaced = quit_page.replace("bye", "bye  ")
  pasted = quit_page.replace("bye", "bye\u{a0}")
  with_server([("a.md", quit_page), ("b.md", spaced), ("c.md", pasted)], () => {
    expect ask("REPORT") == """
      refused: 1 problem, 0 warnings
      conflict: these examples of one command in [start] disagree
        a.md:2: C: QUIT
            S: bye
            [closed]
        b.md:2: C: QUIT
            S: bye<U+0020><U+0020>
            [closed]
        c.md:2: C: QUIT
            S: bye<U+00A0>
            [closed]
      """
  })
}

test "a failed replay tells an earlier value from text that spells one" {
  value = page_of("[s]\nC: Q \{x=1}\nS: \{n}\n[closed]")
  text = page_of("C: N \{n}\n[s]\nC: Q 1\nS: \{\{earlier n}\n[closed]")
  with_server([("a.md", quit_page), ("b.md", value), ("c.md", text)], () => {
    expect ask("REPORT") == """
      refused: 1 problem, 0 warnings
      doesn't replay: b.md:3: C: Q 1
        as written:  S: \{earlier n}
        as played:   S: \{\{earlier n}
        answered by: c.md:4
      """
  })
}

test "a command with a character that can't be seen is a mistake, which names the first" {
  pasted = page_of("C: HELO\u{a0}me\nS: hello")
  padded = page_of("C: PING\u{200b}\u{a0}\nS: pong")
  with_server([("a.md", quit_page), ("b.md", pasted), ("c.md", padded)], () => {
    expect ask("REPORT") == """
      refused: 2 problems, 0 warnings
      mistake: b.md:2: this command has U+00A0, which can't be seen
      mistake: c.md:2: this command has U+200B, which can't be seen
      """
  })
}

test "a reply, a # line and a caller's line may have one" {
  weigh = page_of("#\u{a0}\nC: WEIGH \{what}\nS: \{what} is 5\u{a0}kg")
  with_server([("a.md", quit_page), ("b.md", weigh)], () => {
    expect ask("REPORT") == "accepted: 2 examples, 0 warnings"
    expect say("ann", "WEIGH a\u{a0}b") == "a\u{a0}b is 5\u{a0}kg\r\n"
  })
}

test "a command that looks like HTTP replays, and so does a blank one" {
  web_page = page_of("C: GET \{path} HTTP/1.1\n[headers]\nC:\nS: 404 \{path}\n[closed]")
  with_server([("a.md", sign_in_page), ("web.md", web_page)], () => {
    expect say("ann", "GET /a HTTP/1.1\r\n") == "404 /a\r\n"
  })
}

test "hidden files, and files that aren't Markdown, aren't pages" {
  broken = page_of("oops")
  others = [".b.md", ".git/c.md", "d/.e.md", "f.txt"].map(name => (name, broken[..]))
  with_server([("a.md", sign_in_page[..])] + others, () => {
    expect ask("REPORT") == "accepted: 1 example, 0 warnings"
  })
}

test "a link to a folder of shared pages isn't followed, and authors are told" {
  with_server([("a.md", quit_page)], () => {
    write_file("shared/b.md", page_of("C: QUIT\nS: later\n[closed]"))
    make_link("common", "../shared")
    _ = ask("RELOAD")
    expect ask("REPORT") == """
      accepted: 1 example, 1 warning
      skipped: common: this is a link, and isn't followed
      """
    expect say("ann", "QUIT") == "bye\r\n"
  })
}

test "a link is reported even if it stays in the manual or leads nowhere, unless it's hidden" {
  with_server([("v2/a.md", quit_page)], () => {
    make_link("latest", "v2")
    make_link(".cache", "v2")
    make_link("v2/gone", "nothing")
    _ = ask("RELOAD")
    expect ask("REPORT") == """
      accepted: 1 example, 2 warnings
      skipped: latest: this is a link, and isn't followed
      skipped: v2/gone: this is a link, and isn't followed
      """
  })
}

test "a page that's named .mdx or .markdown isn't read, and authors are told" {
  rival = page_of("C: QUIT\nS: later\n[closed]")
  copies = ["b.mdx", ".f.mdx", "g.txt"].map(name => (name, rival[..]))
  with_server([("a.md", quit_page[..]), ("d/E.MARKDOWN", "")] + copies, () => {
    make_link("c.mdx", "a.md")
    _ = ask("RELOAD")
    expect ask("REPORT") == """
      accepted: 1 example, 3 warnings
      skipped: b.mdx: only pages that end in .md are read
      skipped: c.mdx: this is a link, and isn't followed
      skipped: d/E.MARKDOWN: only pages that end in .md are read
      """
    expect say("ann", "QUIT") == "bye\r\n"
  })
}

// Where a link or a file that isn't a page can stand, in order of name.
table Place     | path: Str        | is_hidden: Bool | is_markdown: Bool {
  hidden        | ".cache"         | true            | false
  in_hidden     | ".git/hooks"     | true            | false
  mdx_in_hidden | ".git/notes.mdx" | true            | true
  hidden_mdx    | ".mdx"           | true            | true
  capital_mdx   | "Y.MDX"          | false           | true
  capital       | "Z"              | false           | false
  markdown      | "b.markdown"     | false           | true
  before_slash  | "d-1"            | false           | false
  hidden_below  | "d/.cache"       | true            | false
  below         | "d/e"            | false           | false
  mixed_case    | "d/e.MarkDown"   | false           | true
  far_below     | "d/f.md/g"       | false           | false
  after_slash   | "d0"             | false           | false
  in_mdx        | "g.mdx/h"        | false           | false
  after_md      | "h.md.mdx"       | false           | true
  nearly_page   | "h.md.old"       | false           | false
  nearly_mdx    | "h.mdx.old"      | false           | false
  no_dot        | "md"             | false           | false
  mdx_no_dot    | "mdx"            | false           | false
  accented      | "é x"            | false           | false
}

table Holding | bytes: List<u8> {
  nothing     | []
  mistake     | copy page_of("oops").bytes
  rival       | copy page_of("C: QUIT\nS: later").bytes
  not_text    | [0xff]
}

table LinkTarget | path: Path {
  outer_folder   | "/here/shared"
  outer_page     | "/here/shared/b.md"
  inner_folder   | "/here/manual/d"
  inner_page     | "/here/manual/a.md"
  own_folder     | "."
  other_link     | "/here/manual/md"
  nothing        | "nothing"
}

type Standing = accepted | mistaken | empty

test "each link or Markdown file that isn't hidden or a page gets one warning, and changes no more" (
  links: Map<Place, LinkTarget>,
  files: Map<Place, Holding>,
  standing: Standing,
) {
  set_time_limit(120s)
  page: Text = match standing {
    :accepted => quit_page
    :mistaken => page_of("oops")
    :empty => ""
  }

  others = [".git/config", "d/f.md/notes.txt", "g.mdx/notes.txt"].map(name => (name, ""))
  with_server([("a.md", page[..])] + others, () => {
    write_file("shared/b.md", page_of("oops"))
    var expected = ask("RELOAD").lines().map(line => Text(line))
    var warnings = List<Text>()
    for place in Place.all {
      if links.get(place) is some(target) {
        make_link(place.path, target.path)
        if place.is_hidden { continue }
        warnings.push("skipped: {place.path}: this is a link, and isn't followed")
      } else if files.get(place) is some(holding) {
        write_file("manual/{place.path}", holding.bytes)
        if place.is_hidden or not place.is_markdown { continue }
        warnings.push("skipped: {place.path}: only pages that end in .md are read")
      }
    }

    expected[0] = expected[0].replace("0 warnings", warnings.size.with_noun("warning", "warnings"))
    expect ask("RELOAD") == (expected + warnings).join("\n")
  })
}

test "a link that's named as a page is read as one, or else refuses the manual" {
  with_server([("a.md", sign_in_page), ("noop.txt", page_of("C: NOOP"))], () => {
    make_link("b.MD", "noop.txt")
    expect ask("RELOAD") == "accepted: 2 examples, 0 warnings"

    write_file("shared/b.md", quit_page)
    targets: List<Path> = ["../shared", "../shared/b.md", ".", "nothing"]
    make_link("c.md", targets[each(0..4)])
    expect ask("RELOAD").starts_with("refused: can't read manual/c.md: ")
  })
}

test "warnings of what's skipped come kind by kind, and before those about states" {
  text = """
    C: X
    <!-- ```transcript
    -->
    ````
    ```transcript
    C: A
    ```
    ````
    <!--
    ```transcript
    -->
    """
  dead_end = page_of("C: Z\n[z]")
  with_server([("0.mdx", ""), ("a.md", quit_page), ("b.md", text), ("c.md", dead_end)], () => {
    expect ask("REPORT") == """
      accepted: 2 examples, 7 warnings
      skipped: b.md:4: this block has a C: line, but isn't labeled transcript
      skipped: b.md:5: this transcript is only the text of another block
      skipped: b.md:2: this transcript is inside an HTML comment
      skipped: b.md:10: this transcript is inside an HTML comment
      skipped: b.md:1: this C: line isn't in any block
      skipped: 0.mdx: only pages that end in .md are read
      no way out: c.md:2: no commands lead from [z] to [closed]
      """
  })
}

test "copies that pass the limit on bytes are refused in one line, with no warnings" {
  large = page_of("[start, far]\n# {"x".repeat(2_100_000)}\nC: A")
  with_server([("0.mdx", ""), ("a.md", quit_page), ("b.md", "C: X\n"), ("c.md", large)], () => {
    expect ask("REPORT") == "refused: the pages come to more than 4194304 bytes"
  })
}

test "copies that pass the limits on both bytes and commands get a finding, and the warnings" {
  large = page_of("[start, far]\n# {"x".repeat(2_100_000)}{"\nC: A".repeat(5_000)}")
  with_server([("0.mdx", ""), ("a.md", quit_page), ("b.md", "C: X\n"), ("c.md", large)], () => {
    expect ask("REPORT") == """
      refused: 1 problem, 2 warnings
      too large: a manual can have at most 10000 commands
      skipped: b.md:1: this C: line isn't in any block
      skipped: 0.mdx: only pages that end in .md are read
      """
  })
}

test "an unseen character is reported before a mistake in its command's text, but not in its place" {
  late = page_of("C: A\n[closed]\nC: B\u{a0}")
  unclosed = page_of("[*]\nC: \{x\u{2003}")
  with_server([("a.md", quit_page), ("b.md", late), ("c.md", unclosed)], () => {
    expect ask("REPORT") == """
      refused: 2 problems, 0 warnings
      mistake: b.md:4: the connection has ended at [closed], so no command can follow
      mistake: c.md:3: this command has U+2003, which can't be seen
      """
  })
}

test "a failed replay that doubles braces leaves an earlier value's single, and shows a last space" {
  value = page_of("[s]\nC: Q \{x=1}\nS: \{\{\{n} ")
  text = page_of("C: N \{n}\n[s]\nC: Q 1\nS: \{\{\{\{earlier n} \nC: QUIT\n[closed]")
  with_server([("a.md", quit_page), ("b.md", value), ("c.md", text)], () => {
    expect ask("REPORT") == """
      refused: 1 problem, 0 warnings
      doesn't replay: b.md:3: C: Q 1
        as written:  S: \{\{\{earlier n}<U+0020>
        as played:   S: \{\{\{\{earlier n}<U+0020>
        answered by: c.md:4
      """
  })
}

test "the rest of a line has to begin in the same word as the text before its placeholder" {
  with_server([("a.md", quit_page), ("b.md", page_of("C: Subject:\{s...}\nS: got \{s}"))], () => {
    expect say("ann", "Subject:hi there") == "got hi there\r\n"
    expect say("ann", "Subject: hi there") == unexplained_in("start")
  })
}

test "a reload reaches new callers, and a session that has begun keeps its manual" {
  with_server([("a.md", sign_in_page)], () => {
    _ = say("ann", "USER ann")
    write_file("manual/a.md", page_of("C: WHO\nS: nobody\n[closed]"))
    expect ask("RELOAD") == "accepted: 1 example, 0 warnings"
    expect say("bo", "WHO") == "nobody\r\n"
    expect say("ann", "WHO") == "you are\r\nann\r\n"
  })
}

test "a reload that's refused leaves the last accepted manual in play" {
  with_server([("a.md", sign_in_page)], () => {
    write_file("manual/b.md", page_of("C: USER \{name}\nS: hi\n[named]"))
    expect ask("RELOAD").lines()[..3] == [
      "refused: 1 problem, 0 warnings",
      "callers still get the last manual that was accepted",
      "conflict: these examples of one command in [start] disagree",
    ]
    expect say("ann", "USER ann") == "hello ann\r\n"

    remove_file("manual/b.md")
    expect ask("RELOAD") == "accepted: 1 example, 0 warnings"
  })
}

test "a page that can't be read refuses the manual, and so does too much text" {
  with_server([("a.md", sign_in_page)], () => {
    write_file("manual/b.md", [0xff])
    expect ask("RELOAD").starts_with(`refused: can't read manual/b.md: `)

    room = (4 << 20) - sign_in_page.size
    write_file("manual/b.md", "x".repeat(room + 1))
    expect ask("RELOAD").starts_with("refused: the pages come to more than 4194304 bytes\n")
    write_file("manual/b.md", "x".repeat(room))
    expect ask("RELOAD") == "accepted: 1 example, 0 warnings"
  })
}

test "a command leaves the report once a page explains it" {
  with_server([("a.md", sign_in_page)], () => {
    for line in ["HELP", "NOOP"] { _ = say("ann", line) }
    write_file("manual/b.md", page_of("C: HELP\nS: no"))
    expect ask("RELOAD") == """
      accepted: 2 examples, 0 warnings
      unexplained: tried 1 time in [start]: NOOP
      """
  })
}

test "authors can reload at once, while a caller gets all of one manual or all of the other" {
  with_server([("a.md", sign_in_page)], () => {
    write_file(
      "manual/a.md",
      page_of("C: USER \{name}\nS: new\n[known]\nC: WHO\nS: \{name}\n[closed]"),
    )
    (first, second, heard) = simulate(
      only: [],
      () => tasks.all(
        () => ask("RELOAD", "first author"),
        () => ask("RELOAD", "second author"),
        () => say("ann", "USER ann") + say("ann", "WHO"),
      ),
    )
    expect first == "accepted: 1 example, 0 warnings" and second == first
    expect heard == "new\r\nann\r\n" or heard == "hello ann\r\nyou are\r\nann\r\n"
    expect say("bo", "USER bo") == "new\r\n"
  })
}

test "authors see the commands that no page explains, the most tried first" {
  with_server([("a.md", sign_in_page)], () => {
    expect ask("UNEXPLAINED") == ""
    for line in ["HELP", "NOOP", " NOOP "] { expect say("ann", line) == unexplained_in("start") }
    expect ask("unexplained") == """
      unexplained: tried 2 times in [start]: NOOP
      unexplained: tried 1 time in [start]: HELP
      """
  })
}

// Sends `count` different commands that no page explains, from "VERB 1" on.
fn flood(connection: Str, verb: Str, count: Size) {
  for batch in List.filled_by(count, index => "{verb} {index + 1}").chunks(500) {
    expect say(connection, batch.join("\r\n")) == unexplained_in("start").repeat(batch.size)
  }
}

fn over_quota_line(count: Int) -> Text {
  "unexplained: {count} more came from connections that had each added 1000"
}

test "a runaway client doesn't hide another caller's commands, and CLEAR doesn't start it afresh" {
  set_time_limit(120s)
  with_server([("a.md", sign_in_page)], () => {
    flood("ann", "RETR", 10_000)
    expect say("ann", "RETR 1") == unexplained_in("start")
    for _ in 0..2 { _ = say("bo", "HELP") }

    twice =
      ["HELP", "RETR 1", "RETR 5000"].map(line => "unexplained: tried 2 times in [start]: {line}")
    once = List.filled_by(999, index => "unexplained: tried 1 time in [start]: RETR {index + 2}")
    rest = once.sorted() + [over_quota_line(9_000)]
    expect ask("UNEXPLAINED") == (twice[..2] + rest).join("\n")

    for caller in ["bo", "ann"] { _ = say(caller, "RETR 5000") }
    expect ask("CLEAR") == (twice + rest).join("\n")
    expect say("ann", "RETR 1") == unexplained_in("start")
    expect ask("UNEXPLAINED") == over_quota_line(1)
  })
}

test "a command that two callers add at once uses up the quota of only one" {
  set_time_limit(120s)
  with_server([("a.md", sign_in_page)], () => {
    for name in ["ann", "bo"] { flood(name, name, 999) }
    _ = simulate(only: [], () => tasks.map(["ann", "bo"], name => say(name, "HELP")))
    for name in ["ann", "bo"] { _ = say(name, "last of {name}") }

    listed = ask("UNEXPLAINED")
    expect listed.starts_with("unexplained: tried 2 times in [start]: HELP\n")
    expect listed.count("last of") == 1 and listed.lines().size == 2_001
    expect listed.ends_with(over_quota_line(1))
  })
}

type Word = get | put | list | help | noop
type Visit = try_words(Caller, Word, Word) | reconnect(Caller) | clear
type Visits = List<Visit> where it.size <= 12

// Ann begins two short of her 1,000, and all the callers have the same address.
test "a connection's tries are listed until it has added 1,000 commands, and are all counted" (
  visits: Visits,
) {
  set_time_limit(120s)
  with_server([("a.md", sign_in_page)], () => {
    flood("ann", "RETR", 998)
    _ = ask("CLEAR")
    var added = [998, 0, 0], tries = Map<Word, Int>(), over_count = 0
    for visit in visits + [:try_words(:ann, :get, :put), :try_words(:ann, :list, :help), :clear] {
      match visit {
        :try_words(caller, first, second) => for word in [first, second] {
          expect say(caller.name, word.name) == unexplained_in("start")
          if not tries.has(word) and added[Int(caller)] == 1_000 {
            over_count += 1
          } else {
            added[Int(caller)] += Int(not tries.has(word))
            tries.increment(word)
          }
        }
        :reconnect(caller) => {
          _ = say(caller.name, "USER {caller.name}\r\nQUIT")
          close(caller.name)
          added[Int(caller)] = 0
        }
        :clear => {
          var lines = tries.keys().sorted_by(word => (-tries[word], word.name)).map(word => {
            "unexplained: tried {tries[word].with_noun("time", "times")} in [start]: {word.name}"
          })

          if over_count > 0 { lines.push(over_quota_line(over_count)) }
          expect ask("CLEAR") == lines.join("\n")
          tries.clear()
          over_count = 0
        }
      }
    }
  })
}

test "callers who try a command at once are all counted" {
  with_server([("a.md", sign_in_page)], () => {
    _ = simulate(only: [], () => tasks.map_index(3, i => say("caller-{i}", "HELP")))
    expect ask("UNEXPLAINED") == "unexplained: tried 3 times in [start]: HELP"
  })
}

test "a command that's tried during a CLEAR is listed exactly once" {
  with_server([("a.md", sign_in_page)], () => {
    (_, cleared) = simulate(only: [], () => tasks.all(() => say("ann", "HELP"), () => ask("CLEAR")))
    expect cleared + ask("CLEAR") == "unexplained: tried 1 time in [start]: HELP"
    expect ask("UNEXPLAINED") == ""
  })
}

test "an author can quit" {
  with_server([("a.md", sign_in_page)], () => {
    connect_to("author", 7001)
    reply = write_bytes("author", "QUIT\n", 1s)
    expect reply.bytes() == ".\r\n" and reply.is_closed()
  })
}

test "a caller can't send control characters to an author's terminal" {
  with_server([("a.md", sign_in_page)], () => {
    _ = say("ann", "A\u{1b}[2J\r.\u{9b}\u{202e}B")
    expect not ask("UNEXPLAINED").chars.any(c => c.is_unsafe_to_print())
  })
}

test "a line that's too long or isn't text is refused, and the session goes on" {
  with_server([("a.md", sign_in_page)], () => {
    expect say("ann", "x".repeat(1_025)) == "? that line is over 1024 bytes\r\n"
    expect write_bytes("ann", [0xff, '\n'], 1s).bytes() == "? that line isn't UTF-8\r\n"
    expect ask("UNEXPLAINED") == ""
    expect say("ann", "x".repeat(1_024)) == unexplained_in("start")
  })
}

test "a line that isn't a request closes an author's connection" {
  with_server([("a.md", sign_in_page)], () => {
    connect_to("author", 7001)
    reply = write_bytes("author", "HELLO\nUNEXPLAINED\n", 1s)
    expect reply.bytes() == "? the requests are REPORT, RELOAD, UNEXPLAINED, CLEAR, QUIT\r\n.\r\n"
    expect reply.is_closed()
  })
}

test "a shutdown doesn't wait for an idle caller" {
  with_server([("a.md", sign_in_page)], () => {
    _ = say("ann", "HELP")
    since = checkpoint()
    send_sigterm()
    expect since.exit_codes() == [0]
    expect checkpoint().at - since.at < 1000
  })
}
