// Finds the examples in the manual's Markdown pages. Each is a fenced block labeled "transcript".
import ./transcript { Example, Source, Unreadable }

pub data Page { name: Text, text: Text }

pub data Contents {
  examples: List<Example> = [],
  unreadable: List<Unreadable> = [],
  unlabeled: List<Source> = [],  // Blocks that look like transcripts, but aren't labeled as one.
}

pub fn read_all(pages: [Page]) -> Contents {
  var contents = Contents {}
  for page in pages {
    lines = page.text.trim_prefix("\u{feff}").lines()
    for block in find_blocks(lines) { contents.add_block(page.name, block, lines) }
  }

  contents
}

// `opening` and `closing` are the indexes of its fences among the page's lines.
data Block { label: Text, opening: Size, closing: Size? }

fn Contents.add_block(edit self, page: Str, block: Block, page_lines: [Str]) {
  source = Source { page, line: block.opening + 1 }
  lines = page_lines[block.opening + 1..(block.closing else page_lines.size)]
  if block.label != "transcript" {
    if lines.any(line => line.trim_start().starts_with("C: ")) { @unlabeled.push(source) }
    return
  }

  if block.closing is none {
    return @unreadable.push(Unreadable { source, mistake: :unclosed_block })
  }

  example = transcript.parse(source, lines) catch failure { return @unreadable.push(failure) }
  @examples.push(example)
}

fn find_blocks(lines: [Str]) -> List<Block> {
  var blocks = List<Block>(), index = 0
  while index < lines.size {
    opening = index
    index += 1
    (fence, label) = split_fence(lines[opening]) else continue
    while index < lines.size and not closes(lines[index], fence) { index += 1 }

    closing: Size? = if index < lines.size { index } else { none }
    blocks.push(Block { label: (label.words().first() else "").lower_ascii(), opening, closing })
    index += 1
  }

  blocks
}

// If the line begins with three or more backticks or tildes, returns those and the rest of it.
fn split_fence(line: Str) -> (Str, Str)? {
  text = line.trim()
  end = if text.starts_with("~") { text.skip(0, "~") } else { text.skip(0, "`") }
  is_inline_code = text.starts_with("`") and text[end..].has('`')
  if end < 3 or is_inline_code { none } else { (text[..end], text[end..]) }
}

fn closes(line: Str, opening_fence: Str) -> Bool {
  split_fence(line) is some((fence, "")) and fence.starts_with(opening_fence)
}
