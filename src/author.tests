import tasks
import server/scenarios { connect_to, remove_file, write_bytes, write_file }
import ./helpers { page_of }
import ./main { ask, quit_page, say, sign_in_page, with_server }

with scenarios

// ## Requests

test "an author can quit" {
  with_server([("a.md", sign_in_page)], () => {
    connect_to("author", 7001)
    reply = write_bytes("author", "QUIT\n", 1s)
    expect reply.bytes() == ".\r\n" and reply.is_closed()
  })
}

test "a line that isn't a request closes an author's connection" {
  with_server([("a.md", sign_in_page)], () => {
    connect_to("author", 7001)
    reply = write_bytes("author", "HELLO\nUNEXPLAINED\n", 1s)
    expect reply.bytes() == "? the requests are REPORT, RELOAD, UNEXPLAINED, CLEAR, QUIT\r\n.\r\n"
    expect reply.is_closed()
  })
}

// ## Findings

test "a manual with a conflict isn't played, and authors are told both lines" {
  rival = page_of("C: USER \{name}\nS: hi\n[named]")
  with_server([("a.md", sign_in_page), ("b.md", rival)], () => {
    reply = write_bytes("ann", "USER ann\n", 1s)
    expect reply.bytes() == "? the manual hasn't been accepted yet\r\n"
    expect reply.is_closed()
    found = ask("REPORT")
    expect found.contains("a.md:3: C: USER") and found.contains("b.md:2: C: USER")
  })
}

test "a conflict shows the spaces that end a reply, and its unseen characters" {
  spaced = quit_page.replace("bye", "bye  ")
  pasted = quit_page.replace("bye", "bye\u{a0}")
  with_server([("a.md", quit_page), ("b.md", spaced), ("c.md", pasted)], () => {
    expect ask("REPORT") == """
      refused: 1 problem, 0 warnings
      conflict: these examples of one command in [start] disagree
        a.md:2: C: QUIT
            S: bye
            [closed]
        b.md:2: C: QUIT
            S: bye<U+0020><U+0020>
            [closed]
        c.md:2: C: QUIT
            S: bye<U+00A0>
            [closed]
      """
  })
}

test "a failed replay tells an earlier value from text that spells one" {
  value = page_of("[s]\nC: Q \{x=1}\nS: \{n}\n[closed]")
  text = page_of("C: N \{n}\n[s]\nC: Q 1\nS: \{\{earlier n}\n[closed]")
  with_server([("a.md", quit_page), ("b.md", value), ("c.md", text)], () => {
    expect ask("REPORT") == """
      refused: 1 problem, 0 warnings
      doesn't replay: b.md:3: C: Q 1
        as written:  S: \{earlier n}
        as played:   S: \{\{earlier n}
        answered by: c.md:4
      """
  })
}

test "a failed replay that doubles braces leaves an earlier value's single, and shows a last space" {
  value = page_of("[s]\nC: Q \{x=1}\nS: \{\{\{n} ")
  text = page_of("C: N \{n}\n[s]\nC: Q 1\nS: \{\{\{\{earlier n} \nC: QUIT\n[closed]")
  with_server([("a.md", quit_page), ("b.md", value), ("c.md", text)], () => {
    expect ask("REPORT") == """
      refused: 1 problem, 0 warnings
      doesn't replay: b.md:3: C: Q 1
        as written:  S: \{\{\{earlier n}<U+0020>
        as played:   S: \{\{\{\{earlier n}<U+0020>
        answered by: c.md:4
      """
  })
}

test "a command with a character that can't be seen is a mistake, which names the first" {
  pasted = page_of("C: HELO\u{a0}me\nS: hello")
  padded = page_of("C: PING\u{200b}\u{a0}\nS: pong")
  with_server([("a.md", quit_page), ("b.md", pasted), ("c.md", padded)], () => {
    expect ask("REPORT") == """
      refused: 2 problems, 0 warnings
      mistake: b.md:2: this command has U+00A0, which can't be seen
      mistake: c.md:2: this command has U+200B, which can't be seen
      """
  })
}

test "an unseen character is reported before a bad placeholder, but not before a closed connection" {
  late = page_of("C: A\n[closed]\nC: B\u{a0}")
  unclosed = page_of("[*]\nC: \{x\u{2003}")
  with_server([("a.md", quit_page), ("b.md", late), ("c.md", unclosed)], () => {
    expect ask("REPORT") == """
      refused: 2 problems, 0 warnings
      mistake: b.md:4: the connection has ended at [closed], so no command can follow
      mistake: c.md:3: this command has U+2003, which can't be seen
      """
  })
}

test "warnings of what's skipped come kind by kind, and before those about states" {
  text = """
    C: X
    <!-- ```transcript
    -->
    ````
    ```transcript
    C: A
    ```
    ````
    <!--
    ```transcript
    -->
    """
  dead_end = page_of("C: Z\n[z]")
  with_server([("0.mdx", ""), ("a.md", quit_page), ("b.md", text), ("c.md", dead_end)], () => {
    expect ask("REPORT") == """
      accepted: 2 examples, 7 warnings
      skipped: b.md:4: this block has a C: line, but isn't labeled transcript
      skipped: b.md:5: this transcript is only the text of another block
      skipped: b.md:2: this transcript is inside an HTML comment
      skipped: b.md:10: this transcript is inside an HTML comment
      skipped: b.md:1: this C: line isn't in any block
      skipped: 0.mdx: only pages that end in .md are read
      no way out: c.md:2: no commands lead from [z] to [closed]
      """
  })
}

// ## Reloading

test "a reload reaches new callers, and a session that has begun keeps its manual" {
  with_server([("a.md", sign_in_page)], () => {
    _ = say("ann", "USER ann")
    write_file("manual/a.md", page_of("C: WHO\nS: nobody\n[closed]"))
    expect ask("RELOAD") == "accepted: 1 example, 0 warnings"
    expect say("bo", "WHO") == "nobody\r\n"
    expect say("ann", "WHO") == "you are\r\nann\r\n"
  })
}

test "a reload that's refused leaves the last accepted manual in play" {
  with_server([("a.md", sign_in_page)], () => {
    write_file("manual/b.md", page_of("C: USER \{name}\nS: hi\n[named]"))
    expect ask("RELOAD").lines()[..3] == [
      "refused: 1 problem, 0 warnings",
      "callers still get the last manual that was accepted",
      "conflict: these examples of one command in [start] disagree",
    ]
    expect say("ann", "USER ann") == "hello ann\r\n"

    remove_file("manual/b.md")
    expect ask("RELOAD") == "accepted: 1 example, 0 warnings"
  })
}

test "authors can reload at once, while a caller gets all of one manual or all of the other" {
  with_server([("a.md", sign_in_page)], () => {
    write_file(
      "manual/a.md",
      page_of("C: USER \{name}\nS: new\n[known]\nC: WHO\nS: \{name}\n[closed]"),
    )
    (first, second, heard) = simulate(
      only: [],
      () => tasks.all(
        () => ask("RELOAD", "first author"),
        () => ask("RELOAD", "second author"),
        () => say("ann", "USER ann") + say("ann", "WHO"),
      ),
    )
    expect first == "accepted: 1 example, 0 warnings" and second == first
    expect heard == "new\r\nann\r\n" or heard == "hello ann\r\nyou are\r\nann\r\n"
    expect say("bo", "USER bo") == "new\r\n"
  })
}
