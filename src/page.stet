// Finds the examples in the manual's Markdown pages. Each is a fenced block labeled "transcript".
import ./markdown { Block, Fence }
import ./mistake { Mistake }
import ./pattern { Casing }
import ./sharing
import ./transcript { Example, Source, Unreadable }

pub data Page { name: Text, text: Text }

// Something in the manual's folder that may hide examples, but isn't read.
pub type Unread = link(name: Text) | other_markdown(name: Text)

// What looks like an example, or may hide one, but isn't played. Authors get a warning for each.
pub type Skipped =
  | unlabeled(Source)  // A block that has a command, but another label.
  | shown(Source)  // A transcript that's only the text of another block.
  | commented(Source, is_opening: ProofOnly<Bool>)  // A transcript in an HTML comment.
  | stray(Source)  // A command that isn't in any block or comment.
  | unread(Unread)

table report_order(skipped: Skipped) -> Int {
  :unlabeled(_)    => 0
  :shown(_)        => 1
  :commented(_, _) => 2
  :stray(_)        => 3
  :unread(_)       => 4
}

pub data Contents {
  examples: List<Example> = [],
  unreadable: List<Unreadable> = [],
  skipped: List<Skipped>,   // Kind by kind, and each kind in the order of the manual.
  star: Set<Text> = Set(),  // The states that `*` means.
  size: Int,                // The bytes of all the pages.
  casing: Casing,           // How the examples' patterns were folded.
}

// `pages` and `unread` are each in order of name.
pub fn read_all(pages: [Page], casing: Casing = :exact, unread: [Unread] = []) -> Contents {
  // Each line that opens a transcript, or looks as if it does, leads to one example or one finding,
  // whatever is around it.
  claim outcome_count(result) == pages.sum(page => transcript_count(page))

  // No example has a command with a character that can't be seen.
  claim are_commands_visible(result)

  var contents = Contents {
    skipped: unread.map(entry => Skipped.unread(entry)),
    size: pages.sum(page => page.text.size),
    casing,
  }

  for index, page in pages {
    invariant outcome_count(contents) == pages[..index].sum(done => transcript_count(done))

    text = markdown.with_line_feeds(page.text)
    contents.add_page(page.name, text.lines())
  }

  contents.skipped.sort_by_int(skipped => report_order(skipped))
  contents.star = sharing.star_states(contents.examples)

  // An unreadable example may be the one that names a state, so `except` waits until there's none.
  if contents.unreadable.is_empty() { contents.check_exceptions() }
  contents
}

fn Contents.check_exceptions(edit self) {
  claim outcome_count(self) == outcome_count(old self)
  claim if are_commands_visible(old self) { are_commands_visible(self) }

  for example in take replace(edit @examples, []) {
    if sharing.bad_exception(example, @star) is some(found) {
      @unreadable.push(found)
    } else {
      @examples.push(example)
    }
  }
}

spec fn outcome_count(contents: Contents) -> Int {
  contents.examples.size
    + contents.unreadable.size
    + contents.skipped.count(skipped => cites_opening(skipped))
}

// A fence that follows `<!--` on its line opens no transcript, so its warning is an extra one.
spec fn cites_opening(skipped: Skipped) -> Bool {
  skipped is :shown(_) or (skipped is :commented(_, is_opening) and is_opening)
}

spec fn are_commands_visible(contents: Contents) -> Bool {
  every example in contents.examples { transcript.has_visible_commands(example) }
}

spec fn transcript_count(page: Page) -> Int {
  markdown.with_line_feeds(page.text).lines().count(line => opens_transcript(line))
}

spec fn opens_transcript(line: Str) -> Bool {
  (markdown.opening_fence(line) is some(fence) and fence.label == "transcript")
    or (markdown.apparent_fence(line) is some(seen) and seen.label == "transcript")
}

// `fence` is the one that Markdown sees on the line, whatever its label.
data Line { page: Str, number: Int, text: Str, fence: Fence? }

fn Line.source(self) -> Source { Source { page: @page, line: @number } }

fn Contents.add_page(edit self, page: Str, lines: [Str]) {
  claim outcome_count(self) == outcome_count(old self) + lines.count(line => opens_transcript(line))
  claim if are_commands_visible(old self) { are_commands_visible(self) }

  var current: Block? = none, is_in_comment = false
  for index, text in lines {
    invariant outcome_count(self)
      == outcome_count(old self) + lines[..index].count(done => opens_transcript(done))

    line = Line { page, number: index + 1, text, fence: markdown.opening_fence(text) }
    if current is some(block) and index < block.end {
      @add_line_in_block(line, block)
    } else if is_in_comment or markdown.begins_comment(text) {
      is_in_comment = not markdown.ends_comment(text)
      if line.transcript_fence() is some(fence) { @add_commented(line, fence) }
    } else if line.fence is some(fence) {
      block = markdown.block_at(lines, index, fence)
      @add_block(line, block)
      current = block
    } else {
      @add_prose(line)
    }
  }
}

// The ways that a line can have a transcript's fence.
type TranscriptFence =
  | sound(Fence)
  | disguised            // It would be sound, but for a character that can't be seen.
  | after_comment_start  // It follows `<!--`, as when an editor comments a transcript out.

fn Line.transcript_fence(self) -> TranscriptFence? {
  if @fence is some(fence) and fence.label == "transcript" { return :sound(fence) }
  if markdown.apparent_fence(@text)?.label == "transcript" { return :disguised }
  if markdown.fence_after_comment_start(@text)?.label != "transcript" { return none }
  :after_comment_start
}

// Takes a line that's outside any block or comment.
fn Contents.add_prose(edit self, line: Line) {
  match line.transcript_fence() {
    some(:disguised) => @add_mistake(line, :disguised_fence)
    some(:after_comment_start) => @add_commented(line, :after_comment_start)
    some(:sound(_)) | none => {}  // A sound fence would have begun a block.
  }

  if looks_like_command(markdown.after_quotes(line.text)) { @skipped.push(:stray(line.source())) }
}

// A transcript inside another block isn't played, so its author has to hear of it.
fn Contents.add_line_in_block(edit self, line: Line, outer: Block) {
  is_shown = match line.transcript_fence() {
    some(:sound(fence)) => outer.can_show(fence)
    some(:disguised) => outer.is_closed
    some(:after_comment_start) | none => return  // No comment begins inside a block.
  }

  if is_shown { @skipped.push(:shown(line.source())) } else { @add_mistake(line, :inside_block) }
}

// `opening` is the block's first line.
fn Contents.add_block(edit self, opening: Line, block: Block) {
  match opening.transcript_fence() {
    some(:sound(_)) => @add_transcript(opening, block)
    some(:disguised) => @add_mistake(opening, :disguised_fence)
    some(:after_comment_start) | none => if has_command(block.body) {
      @skipped.push(:unlabeled(opening.source()))
    }
  }
}

fn Contents.add_transcript(edit self, opening: Line, block: Block) {
  claim outcome_count(self) == outcome_count(old self) + 1
  claim if are_commands_visible(old self) { are_commands_visible(self) }

  if not block.is_closed { return @add_mistake(opening, :unclosed_block) }

  example = transcript.parse(opening.source(), block.body, @casing) catch failure {
    return @unreadable.push(failure)
  }

  @examples.push(example)
}

fn Contents.add_mistake(edit self, line: Line, mistake: Mistake) {
  @unreadable.push(Unreadable { source: line.source(), mistake })
}

fn Contents.add_commented(edit self, line: Line, fence: TranscriptFence) {
  @skipped.push(:commented(line.source(), proof_only(fence is not :after_comment_start)))
}

// In a block that has a reply, even a line that looks like a path is taken for a command.
fn has_command(body: [Str]) -> Bool {
  has_reply = body.any(line => line.trim_start().starts_with("S:"))
  body.any(line => {
    text = line.trim_start()
    if has_reply { text.starts_with("C:") } else { looks_like_command(text) }
  })
}

// A line such as C:\Users is taken for a Windows path.
fn looks_like_command(text: Str) -> Bool { text.starts_with("C:") and not text.starts_with(`C:\`) }
