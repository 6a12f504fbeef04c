import ./helpers { Container, within }

fn read(text: Str) -> Contents { read_all([Page { name: "a.md", text }]) }

fn command_lines(contents: Contents) -> List<Int> {
  contents.examples.flat_map(example => example.exchanges.map(exchange => exchange.source.line))
}

// Returns the kind and the source of each thing that was skipped.
fn skipped_in(contents: Contents) -> List<Text> {
  contents.skipped.map(skipped => match skipped {
    :unlabeled(source) => "unlabeled {source}"
    :shown(source) => "shown {source}"
    :commented(source, _) => "commented {source}"
    :stray(source) => "stray {source}"
    :unread(entry) => "{entry}"
  })
}

// Two pages can differ in size, and still say the same.
fn expect_same_reading(text: Str, other: Str) {
  (one, two) = (read(text), read(other))
  expect one.examples == two.examples and one.unreadable == two.unreadable and one.star == two.star
  expect skipped_in(one) == skipped_in(two)
}

test "only the blocks labeled transcript are examples" {
  contents = read("""
    C: this is prose
    ```transcript``` is inline code
    ```transcript
    C: ONE
    ```
    - In a list:
      ~~~Transcript with a title
      C: TWO
      ~~~~
    ````markdown
    ```transcript
    C: this only shows how to write one
    ```
    ````
    ```sh
    ls
    ```
    """)
  expect command_lines(contents) == [4, 8]
  expect contents.unreadable == []
  expect skipped_in(contents) == ["unlabeled a.md:10", "shown a.md:11", "stray a.md:1"]
}

test "a block that has a command when it's labeled transcript is reported when it isn't" {
  indent = each("", "  ", "\t")
  command = each("", "A", "/join #a", `{x}`, "é", ":", "A\\b")
  body = "{each("", "S: hi\n", "[a]\n")}{indent}C:{each("", " ", "\t", "  ")}{command}\n```"
  expect command_lines(read("```transcript\n{body}")).size == 1
  expect skipped_in(read("```{each("", "text", "transcripts")}\n{body}")) == ["unlabeled a.md:1"]
}

test "a Windows path isn't taken for a command, unless there's a reply too" {
  expect skipped_in(read("```bat\nC:\\Users> dir\n```")) == []
  expect skipped_in(read("```\nC:\\quit\nS:bye\n```")) == ["unlabeled a.md:1"]
}

test "a page with CR LF and a byte order mark reads the same as a plain one" {
  expect_same_reading(
    "\u{feff}```transcript\r\nC: A\r\nS: ok\r\n```\r\n",
    "```transcript\nC: A\nS: ok\n```",
  )
}

test "a page whose lines end with CR alone reads the same as one with LF" {
  expect_same_reading(
    "Hi\r```transcript\rC: A\rS: ok\r```\r",
    "Hi\n```transcript\nC: A\nS: ok\n```",
  )
}

const sample = "```transcript\nC: A\nS:   > ok \n\nS: ```\n[next]\n```"

test "a transcript reads the same in any quotes and lists, and so does the one after it" {
  containers = [each(Container.all), each(Container.all), each(Container.all)]
  text = "{within(containers[..each(1..=3)], sample)}\n{sample}"
  expect_same_reading(text, "{sample}\n{sample}")
  expect command_lines(read(text)) == [2, 9]
}

test "another block in a quote or a list is seen, and doesn't hide the transcript after it" {
  other = within([each(Container.all), each(Container.all)], "```text\nC: A\n```")
  contents = read("{other}\n```transcript\nC: B\n```")
  expect command_lines(contents) == [5]
  expect skipped_in(contents) == ["unlabeled a.md:1"]
}

test "a block ends with its quote" {
  expect command_lines(read("> ```sh\n> ls\n```transcript\nC: A\n```")) == [4]
  expect read("> ```transcript\n> C: A\n\n> C: B\n> ```").unreadable
    == [Unreadable { source: Source { page: "a.md", line: 1 }, mistake: :unclosed_block }]
}

test "a fence opens no block after prose, and closes none from a quote or list inside it" {
  before = each("Type ```", "-```", "v1. ```", ". ```", "``", "```\n> ```\n```", "```\n- ```\n```")
  expect read("{before}\n```transcript\nC: A\n```").examples.size == 1
}

test "a transcript that a stray fence swallows is a mistake" {
  stray = each("```sh\nls", "- ```sh\n  ls", "\n    ```", "~~~\nls", "````\nls", "Hi <!--\n``` -->")
  contents = read("{stray}\n{within([each(Container.all)], "```transcript\nS: hi\n```")}")
  expect contents.examples == [] and not contents.skipped.any(skipped => skipped is :shown(_))
  expect contents.unreadable
    == [Unreadable { source: Source { page: "a.md", line: 3 }, mistake: :inside_block }]
}

// Pasted text brings these along. A NUL follows each letter of UTF-16.
const odd_spaces = ['\u{a0}', '\u{2003}', '\u{202f}', '\u{3000}', '\u{b}']
const widthless = ['\u{feff}', '\u{200b}', '\u{200e}', '\u{2060}', '\u{ad}', '\u{0}']

// Returns each line that looks like this one, but has one character that can't be seen.
fn lookalikes(line: Str) -> List<Text> {
  var found = List<Text>()
  for at in 0..=line.size {
    for c in widthless { found.push("{line[..at]}{c}{line[at..]}") }
    if line.get(at) != ' ' { continue }
    for c in odd_spaces { found.push("{line[..at]}{c}{line[at + 1..]}") }
  }

  found
}

test "whatever looks like a transcript's fence gives an example or a finding, wherever it is" {
  above = each("Some prose", "```sh", "````markdown", "```transcript")
  marks = each("```", "~~~")
  block = within([each(Container.all)], " {marks} transcript \nS: hi\n{marks}")
  (opening, rest) = block.cut('\n')
  for lookalike in lookalikes(opening) {
    contents = read("{above}\n{lookalike}\n{rest else ""}\n````")
    greetings = contents.examples.filter_map(example => example.greeting?.source.line)
    expect greetings == [3]
      or contents.unreadable.any(found => found.source.line == 2)
      or skipped_in(contents).has("shown a.md:2")
  }
}

test "a zero-width space can still keep a transcript that's only shown from closing its block" {
  contents = read("```markdown\n\u{200b}```transcript\nC: A\n\u{200b}```\n```\n{sample}")
  expect command_lines(contents) == [7] and contents.unreadable == []
}

test "a mistake in one example doesn't hide the others" {
  contents = read("```transcript\nC: A\nwhat\n```\n```transcript\nC: B\n```\n```transcript\nC: C")
  expect command_lines(contents) == [6]
  expect contents.unreadable.map(found => ("{found.source}", found.mistake))
    == [("a.md:3", :unknown_line), ("a.md:8", :unclosed_block)]
}

test "the contents have the size of all the pages, and end with what wasn't read" {
  pages = [Page { name: "b.md", text: "C: é\r\n" }, Page { name: "c.md", text: "```\nC:\n```" }]
  contents = read_all(pages, unread: [:link("a")])
  expect contents.size == 17
  expect skipped_in(contents)[..2] == ["unlabeled c.md:1", "stray b.md:1"]
  expect contents.skipped[2..] is [:unread(:link("a"))]
}

test "no text makes the reader panic" (before: Text, command: Text, reply: Text) {
  _ = read("{before}\n```transcript\nC: {command}\nS: {reply}\n```")
}
