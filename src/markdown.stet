// Finds the fenced blocks of a Markdown page, in quotes and lists too, and its HTML comments.
//
// Unlike Markdown, it takes no notice of indentation. So a block that's indented carelessly still
// runs from its opening fence to its closing one.
import unicode

// A line of Markdown may end with CR alone.
pub fn with_line_feeds(page: Str) -> Text { page.replace("\r\n", "\n").replace("\r", "\n") }

// `marks` are its backticks or tildes, and `label` is the first word after them, in lower case.
pub data Fence { marks: Text, label: Text, quote_depth: Int }

pub data Block {
  fence: Fence,
  opening: Size,    // The index of its first line, which has the fence.
  end: Size,        // The index of the first line below it.
  body: List<Str>,  // The lines between its fences, without the `>` of the quotes that it's in.
  is_closed: Bool,  // If not, the page or the quote ended before a closing fence came.
}

// Returns the block that begins at this line, which has this fence.
pub fn block_at(lines: [Str], opening: Size, fence: Fence) -> Block {
  from lines
  require opening < lines.size
  claim result.fence == fence
  claim result.opening == opening < result.end <= lines.size

  var body = List<Str>()
  for index in opening + 1..lines.size {
    line = unquote(lines[index], fence.quote_depth)
      else return Block { fence, opening, end: index, body, is_closed: false }
    if split_fence(line) is some((marks, "")) and marks.starts_with(fence.marks) {
      return Block { fence, opening, end: index + 1, body, is_closed: true }
    }

    body.push(line)
  }

  Block { fence, opening, end: lines.size, body, is_closed: false }
}

// Whether a line that has this fence is meant as text that the block shows. If it isn't, the block
// most likely lacks a closing fence of its own.
pub fn Block.can_show(self, inner: Fence) -> Bool {
  @is_closed and not inner.marks.starts_with(@fence.marks)
}

pub fn opening_fence(line: Str) -> Fence? {
  if not has_fence_mark(line) { return none }

  (rest, quote_depth) = after_markers(line)
  (marks, info) = try split_fence(rest)
  Fence { marks, label: (info.words().first() else "").lower_ascii(), quote_depth }
}

// The fence that a person sees on this line. Markdown may see none, or one with another label.
pub fn apparent_fence(line: Str) -> Fence? {
  if not has_fence_mark(line) { return none }
  if line.bytes.all(c => c is ' '..='~') { return opening_fence(line) }  // Nothing is hidden.

  var visible = ""
  for c in line.chars {
    if c.is_space() {
      visible.push(' ')
    } else if not c.is_unsafe_to_print() and not unicode.is_default_ignorable(c) {
      visible.push_char(c)
    }
  }

  opening_fence(visible)
}

// Most lines have none, and this rules them out quickly.
fn has_fence_mark(line: Str) -> Bool { line.has('`') or line.has('~') }

// An HTML comment is taken as whole lines, and one that begins after other text isn't seen.
pub fn begins_comment(line: Str) -> Bool { after_markers(line).0.starts_with("<!--") }

pub fn ends_comment(line: Str) -> Bool { line.contains("-->") }

// The fence that a person sees after `<!--` on this line. It comes first there, or else it's the
// last word, so that a comment can mention a fence in a sentence.
pub fn fence_after_comment_start(line: Str) -> Fence? {
  comment = try line.cut_text("<!--").1
  apparent_fence(comment.cut_text("-->").0) else apparent_fence(try comment.words().last())
}

// Quotes and items may begin on the same line as a fence or a comment, as in "> 1. ```". Returns
// what follows their markers, and how many of them are quotes.
fn after_markers(line: Str) -> (Str, Int) {
  var rest = line.trim_start(), quote_depth = 0
  loop {
    if rest.strip_prefix(">") is some(quoted) {
      quote_depth += 1
      rest = quoted.trim_start()
    } else if rest.words().first() is some(word) and begins_item(word) {
      rest = rest[word.size..].trim_start()
    } else {
      return (rest, quote_depth)
    }
  }
}

// Whether this word begins an item of a list, a definition or a footnote.
fn begins_item(word: Str) -> Bool {
  number = word.strip_suffix(".") else word.strip_suffix(")")
  word is "-" | "+" | "*" | ":"
    or (number is some(digits) and digits.to_u64() is not none)
    or (word.starts_with("[^") and word.ends_with("]:"))
}

// Returns what follows the line's indentation and the `>` of all its quotes.
pub fn after_quotes(line: Str) -> Str {
  var rest = line.trim_start()
  while rest.strip_prefix(">") is some(quoted) { rest = quoted.trim_start() }
  rest
}

// Returns none if the line is in fewer than `depth` quotes.
fn unquote(line: Str, depth: Int) -> Str? {
  var rest = line
  for _ in 0..depth { rest = try rest.trim_start().strip_prefix(">") }
  rest
}

// If the line begins with three or more backticks or tildes, returns those and the rest of it.
fn split_fence(line: Str) -> (Str, Str)? {
  text = line.trim()
  end = if text.starts_with("~") { text.skip(0, "~") } else { text.skip(0, "`") }
  is_inline_code = text.starts_with("`") and text[end..].has('`')
  if end < 3 or is_inline_code { none } else { (text[..end], text[end..]) }
}
