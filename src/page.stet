// Finds the examples in the manual's Markdown pages. Each is a fenced block labeled "transcript".
import ./markdown { Block }
import ./pattern { Casing }
import ./sharing
import ./transcript { Example, Source, Unreadable }

pub data Page { name: Text, text: Text }

// Something in the manual's folder that may hide examples, but isn't read.
pub type Unread = link(name: Text) | other_markdown(name: Text)

// What looks like an example, or may hide one, but isn't played. Authors get a warning for each.
pub type Skipped =
  | unlabeled(Source)  // A block that has a command, but another label.
  | shown(Source)  // A transcript that's only the text of another block.
  | commented(Source, is_opening: ProofOnly<Bool>)  // A transcript in an HTML comment.
  | stray(Source)  // A command that isn't in any block or comment.
  | unread(Unread)

table report_order(skipped: Skipped) -> Int {
  :unlabeled(_)    => 0
  :shown(_)        => 1
  :commented(_, _) => 2
  :stray(_)        => 3
  :unread(_)       => 4
}

pub data Contents {
  examples: List<Example> = [],
  unreadable: List<Unreadable> = [],
  skipped: List<Skipped>,   // Kind by kind, and each kind in the order of the manual.
  star: Set<Text> = Set(),  // The states that `*` means.
  size: Int,                // The bytes of all the pages.
  casing: Casing,           // How the examples' patterns were folded.
}

// `pages` and `unread` are each in order of name.
pub fn read_all(pages: [Page], casing: Casing = :exact, unread: [Unread] = []) -> Contents {
  // Each line that opens a transcript, or looks as if it does, leads to one example or one finding,
  // whatever is around it.
  claim outcome_count(result) == pages.sum(page => transcript_count(page))

  // No example has a command with a character that can't be seen.
  claim are_commands_visible(result)

  var contents = Contents {
    skipped: unread.map(entry => Skipped.unread(entry)),
    size: pages.sum(page => page.text.size),
    casing,
  }

  for page in pages {
    text = markdown.with_line_feeds(page.text)
    contents.add_page(page.name, text.lines())
  }

  contents.skipped.sort_by_int(skipped => report_order(skipped))
  contents.star = sharing.star_states(contents.examples)

  // An unreadable example may be the one that names a state, so `except` waits until there's none.
  if contents.unreadable.is_empty() { contents.check_exceptions() }
  contents
}

fn Contents.check_exceptions(edit self) {
  claim outcome_count(self) == outcome_count(old self)
  claim if are_commands_visible(old self) { are_commands_visible(self) }

  for example in take replace(edit @examples, []) {
    if sharing.bad_exception(example, @star) is some(found) {
      @unreadable.push(found)
    } else {
      @examples.push(example)
    }
  }
}

spec fn outcome_count(contents: Contents) -> Int {
  contents.examples.size
    + contents.unreadable.size
    + contents.skipped.count(skipped => cites_opening(skipped))
}

// A fence that follows `<!--` on its line opens no transcript, so its warning is an extra one.
spec fn cites_opening(skipped: Skipped) -> Bool {
  skipped is :shown(_) or (skipped is :commented(_, is_opening) and is_opening)
}

spec fn are_commands_visible(contents: Contents) -> Bool {
  every example in contents.examples { transcript.has_visible_commands(example) }
}

spec fn transcript_count(page: Page) -> Int {
  markdown.with_line_feeds(page.text).lines().count(line => opens_transcript(line))
}

spec fn opens_transcript(line: Str) -> Bool {
  (markdown.opening_fence(line) is some(fence) and fence.label == "transcript")
    or (markdown.apparent_fence(line) is some(seen) and seen.label == "transcript")
}

fn Contents.add_page(edit self, page: Str, lines: [Str]) {
  claim outcome_count(self) == outcome_count(old self) + lines.count(line => opens_transcript(line))
  claim if are_commands_visible(old self) { are_commands_visible(self) }

  var current: Block? = none, is_in_comment = false
  for index, line in lines {
    if current is some(block) and index < block.end {
      @add_inner_line(Source { page, line: index + 1 }, line, block)
    } else if is_in_comment or markdown.begins_comment(line) {
      is_in_comment = not markdown.ends_comment(line)
      if is_disguised(line)
          or markdown.opening_fence(line)?.label == "transcript"
          or is_toggled(line) {
        @skipped.push(
          :commented(Source { page, line: index + 1 }, proof_only(opens_transcript(line)))
        )
      }
    } else {
      current = markdown.block_at(lines, index)
      if is_disguised(line) {
        source = Source { page, line: index + 1 }
        @unreadable.push(Unreadable { source, mistake: :disguised_fence })
      } else if current is some(block) {
        @add_block(page, block)
      } else if is_toggled(line) {
        @skipped.push(
          :commented(Source { page, line: index + 1 }, proof_only(opens_transcript(line)))
        )
      }

      if looks_like_command(markdown.after_quotes(line)) {
        @skipped.push(:stray(Source { page, line: index + 1 }))
      }
    }
  }
}

// Whether the line would open a transcript, but for a character that can't be seen.
fn is_disguised(line: Str) -> Bool {
  markdown.apparent_fence(line)?.label == "transcript"
    and markdown.opening_fence(line)?.label != "transcript"
}

fn is_toggled(line: Str) -> Bool {
  markdown.fence_after_comment_start(line)?.label == "transcript"
}

// A transcript inside another block isn't played, so its author has to hear of it.
fn Contents.add_inner_line(edit self, source: Source, line: Str, outer: Block) {
  is_shown = if is_disguised(line) {
    outer.is_closed
  } else {
    fence = markdown.opening_fence(line) else return
    if fence.label != "transcript" { return }
    outer.can_show(fence)
  }

  if is_shown {
    @skipped.push(:shown(source))
  } else {
    @unreadable.push(Unreadable { source, mistake: :inside_block })
  }
}

fn Contents.add_block(edit self, page: Str, block: Block) {
  source = Source { page, line: block.opening + 1 }
  if block.fence.label != "transcript" {
    if has_command(block.body) { @skipped.push(:unlabeled(source)) }
    return
  }

  if not block.is_closed {
    return @unreadable.push(Unreadable { source, mistake: :unclosed_block })
  }

  example = transcript.parse(source, block.body, @casing) catch failure {
    return @unreadable.push(failure)
  }

  @examples.push(example)
}

// In a block that has a reply, even a line that looks like a path is taken for a command.
fn has_command(body: [Str]) -> Bool {
  has_reply = body.any(line => line.trim_start().starts_with("S:"))
  body.any(line => {
    text = line.trim_start()
    if has_reply { text.starts_with("C:") } else { looks_like_command(text) }
  })
}

// A line such as C:\Users is taken for a Windows path.
fn looks_like_command(text: Str) -> Bool { text.starts_with("C:") and not text.starts_with(`C:\`) }
