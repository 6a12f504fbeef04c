import ./page { Page }
import ./pattern { Casing }
import ./transcript { Example, Exchange }

// Makes a page of each transcript, named a.md, b.md and so on. Its first line is the page's second.
pub fn pages_of(transcripts: [Str]) -> List<Page> {
  List.filled_by(transcripts.size, index => Page {
    name: "{Char(u8('a' + index))}.md",
    text: "```transcript\n{transcripts[index]}\n```\n",
  })
}

pub fn examples_of(transcripts: [Str], casing: Casing = :exact) -> List<Example> {
  contents = page.read_all(pages_of(transcripts), casing)
  if contents.unreadable.first() is some(found) { panic("{found.source}: {found.mistake.name}") }
  contents.examples
}

pub fn exchanges_of(transcripts: [Str]) -> List<Exchange> {
  examples_of(transcripts).flat_map(example => example.exchanges)
}
