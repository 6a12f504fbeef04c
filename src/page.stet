// Finds the examples in the manual's Markdown pages. Each is a fenced block labeled "transcript".
import ./markdown { Block }
import ./transcript { Example, Source, Unreadable }

pub data Page { name: Text, text: Text }

pub data Contents {
  examples: List<Example> = [],
  unreadable: List<Unreadable> = [],
  unlabeled: List<Source> = [],  // Blocks that look like transcripts, but aren't labeled as one.
}

pub fn read_all(pages: [Page]) -> Contents {
  var contents = Contents {}
  for page in pages {
    text = markdown.with_line_feeds(page.text)
    for block in markdown.find_blocks(text.lines()) { contents.add_block(page.name, block) }
  }

  contents
}

fn Contents.add_block(edit self, page: Str, block: Block) {
  source = Source { page, line: block.opening + 1 }
  if block.fence.label != "transcript" {
    if block.body.any(line => line.trim_start().starts_with("C: ")) { @unlabeled.push(source) }
    return
  }

  if not block.is_closed {
    return @unreadable.push(Unreadable { source, mistake: :unclosed_block })
  }

  example = transcript.parse(source, block.body) catch failure { return @unreadable.push(failure) }
  @examples.push(example)
}
