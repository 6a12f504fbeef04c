fn read(text: Str) -> Contents { read_all([Page { name: "a.md", text }]) }

fn command_lines(contents: Contents) -> List<Int> {
  contents.examples.flat_map(example => example.exchanges.map(exchange => exchange.source.line))
}

test "only the blocks labeled transcript are examples" {
  contents = read("""
    C: this is prose
    ```transcript``` is inline code
    ```transcript
    C: ONE
    ```
    - In a list:
      ~~~Transcript with a title
      C: TWO
      ~~~~
    ````markdown
    ```transcript
    C: this only shows how to write one
    ```
    ````
    ```sh
    ls
    ```
    """)
  expect command_lines(contents) == [4, 8]
  expect contents.unreadable == []
  expect contents.unlabeled == [Source { page: "a.md", line: 10 }]
}

test "a page from Windows reads the same" {
  expect read("\u{feff}```transcript\r\nC: A\r\nS: ok\r\n```\r\n")
    == read("```transcript\nC: A\nS: ok\n```")
}

test "a mistake in one example doesn't hide the others" {
  contents = read("```transcript\nC: A\nwhat\n```\n```transcript\nC: B\n```\n```transcript\nC: C")
  expect command_lines(contents) == [6]
  expect contents.unreadable.map(found => "{found.source} {found.mistake.name}")
    == ["a.md:3 unknown_line", "a.md:8 unclosed_block"]
}

test "no text makes the reader panic" (before: Text, command: Text, reply: Text) {
  _ = read("{before}\n```transcript\nC: {command}\nS: {reply}\n```")
}
