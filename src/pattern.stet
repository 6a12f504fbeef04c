// The command of an example, and the lines that it matches.
part proofs/pattern

import ./limits { max_command_size }
import ./mistake { Mistake }
import ./template { Piece, placeholder_count }

// A placeholder stands for at least one character, and may have literal text beside it, as in
// `FROM:<{sender}>`.
pub type Word = literal(Text) | single(prefix: Text, suffix: Text) | rest(prefix: Text)

// Whether the letters A to Z have to be typed in the case that an example has them in.
pub type Casing = exact | ignored

// Returns text as it's compared. A pattern's text and a caller's line are both folded before they
// meet. No byte moves, so a place in the folded line is the same place in the typed one.
pub fn Casing.fold(self, text: Str) -> Text {
  claim result == as_compared(text, self)

  match self {
    :exact => text
    :ignored => text.lower_ascii()
  }
}

pub spec fn as_compared(text: [u8], casing: Casing) -> List<u8> {
  if casing is :exact { text } else { text.map(byte => small(byte)) }
}

spec fn small(byte: u8) -> u8 {
  if 'A' <= byte <= 'Z' { byte - 'A' + 'a' } else { byte }
}

// Whether the two are the same, but for which of the letters A to Z are capitals.
pub spec fn is_same_but_for_case(a: [u8], b: [u8]) -> Bool {
  a.size == b.size and every at in 0..a.size {
    a[at] == b[at]
      or ('A' <= a[at] <= 'Z' and b[at] - 'a' == a[at] - 'A')
      or ('A' <= b[at] <= 'Z' and a[at] - 'a' == b[at] - 'A')
  }
}

// It leaves out the placeholders' names, and its text is folded, so two patterns that match the
// same lines are equal.
pub type Pattern { pub readonly words: List<Word> }
  claim every at in 0..@words.size - 1 { @words[at] is not :rest(_) }

pub type Command {
  pub readonly pattern: Pattern,
  pub readonly names: List<Text>,    // The name of each placeholder, from left to right.
  pub readonly samples: List<Text>,  // What the example gives for each.
  pub readonly typed: Text,          // The line that a caller types to follow the example.
}
  claim @names.size == @pattern.words.count(word => word is not :literal(_))
  claim every at in 0..@names.size { not @names[..at].has(@names[at]) }

// ## Reading a command

pub fn parse(line: Str, casing: Casing = :exact) -> Command {
  pieces = template.parse(line.trim())
  placeholders = template.placeholders(pieces)
  names = placeholders.map(found => found.name)
  if Set.of(names).size < names.size { fail Mistake.repeated_name }
  if not placeholders.all(found => can_capture_sample(found)) { fail Mistake.bad_sample }

  typed = template.fill(pieces, found => found.typed())
  if typed.size > max_command_size { fail Mistake.command_too_long }

  var words = List<Word>()
  split = split_words(pieces)
  for at, word_pieces in split {
    invariant words.count(word => word is not :literal(_))
      == split[..at].sum(done => placeholder_count(done))

    if words.last() is some(:rest(_)) { fail Mistake.rest_not_last }
    words.push(parse_word(word_pieces).folded(casing))
  }

  samples = placeholders.map(found => found.typed())
  Command { pattern: Pattern { words }, names, samples, typed }
}

fn can_capture_sample(placeholder: template.Placeholder) -> Bool {
  sample = placeholder.typed()
  word_count = sample.words().count()
  sample == sample.trim() and (word_count == 1 or (word_count > 1 and placeholder.takes_rest))
}

// Groups the pieces by the white space in their text.
fn split_words(pieces: [Piece]) -> List<List<Piece>> {
  claim result.sum(word => placeholder_count(word)) == placeholder_count(pieces)

  var words = List<List<Piece>>(), current = List<Piece>()
  for at, piece in pieces {
    :text(text) = piece else {
      current.push(piece)
      continue
    }

    for index, part in text.split_in(spaces) {
      invariant words.sum(word => placeholder_count(word)) + placeholder_count(current)
        == placeholder_count(pieces[..at])

      if index > 0 and not current.is_empty() { words.push(replace(edit current, [])) }
      if not part.is_empty() { current.push(:text(part)) }
    }
  }

  if not current.is_empty() { words.push(current) }
  words
}

const spaces = ascii_set(" \t\n\r\u{c}")  // The same ones that `words` splits a caller's line at.

fn parse_word(pieces: [Piece]) -> Word {
  claim if succeeds { placeholder_count(pieces) == Int(result is not :literal(_)) }

  match pieces {
    [:text(text)] => :literal(text)
    [:placeholder(found)] => placeholder_word("", found, "")
    [:text(prefix), :placeholder(found)] => placeholder_word(prefix, found, "")
    [:placeholder(found), :text(suffix)] => placeholder_word("", found, suffix)
    [:text(prefix), :placeholder(found), :text(suffix)] => placeholder_word(prefix, found, suffix)
    else => fail Mistake.crowded_word
  }
}

fn placeholder_word(prefix: Str, placeholder: template.Placeholder, suffix: Str) -> Word {
  if not placeholder.takes_rest { return :single(prefix, suffix) }
  if not suffix.is_empty() { fail Mistake.rest_not_last }
  :rest(prefix)
}

fn Word.folded(self, casing: Casing) -> Word {
  match self {
    :literal(text) => :literal(casing.fold(text))
    :single(prefix, suffix) => :single(casing.fold(prefix), casing.fold(suffix))
    :rest(prefix) => :rest(casing.fold(prefix))
  }
}

// ## Matching a caller's line

fn Word.matches(self, word: Str) -> Bool {
  claim result == word_fits(self, word)

  match self {
    :literal(text) => word == text
    :single(prefix, suffix) => {
      word.size - prefix.size > suffix.size and word.starts_with(prefix) and word.ends_with(suffix)
    }
    :rest(prefix) => word.size > prefix.size and word.starts_with(prefix)
  }
}

// `words` are those of the folded line.
pub fn Pattern.matches(self, words: [Str]) -> Bool {
  claim result == fits(self, words)

  if words.size < @words.size { return false }
  if words.size > @words.size and @words.last() is not some(:rest(_)) { return false }
  for index, word in @words {
    if not word.matches(words[index]) { return false }
  }

  true
}

// Returns the value of each placeholder, from left to right. `line` is as it was typed, and the
// pattern has to match it once it's folded.
pub fn Pattern.capture(self, line: Str) -> List<Text> {
  claim if has_room_in(self, line.word_list()) { are_values_in(@words, line, result) }
  claim result.size == @words.count(word => word is not :literal(_))

  var values = List<Text>(), rest = line.trim()
  proof trim_keeps_words(line)
  for at, word in @words {
    invariant if has_room_in(self, line.word_list()) { is_from_word(line, at, rest) }
    invariant if has_room_in(self, line.word_list()) { are_values_in(@words[..at], line, values) }

    end = rest.find_in(spaces) else rest.size
    proof first_word_ends_at(rest, end)
    match word {
      :literal(_) => {}
      :single(prefix, suffix) => values.push(rest[prefix.size..end - suffix.size])
      :rest(prefix) => values.push(rest[prefix.size..])
    }

    rest = rest[end..].trim_start()
  }

  values
}

pub spec fn fits(pattern: Pattern, words: [List<u8>]) -> Bool {
  count = pattern.words.size
  (words.size == count or (words.size > count and pattern.words.last() is some(:rest(_))))
    and every at in 0..count { word_fits(pattern.words[at], words[at]) }
}

spec fn word_fits(word: Word, typed: [u8]) -> Bool {
  match word {
    :literal(text) => typed == text
    :single(prefix, suffix) => typed.size > prefix.size + suffix.size
      and typed[..prefix.size] == prefix
      and typed[typed.size - suffix.size..] == suffix
    :rest(prefix) => typed.size > prefix.size and typed[..prefix.size] == prefix
  }
}

// What a match says of the line as it was typed, whatever its case.
pub spec fn has_room_in(pattern: Pattern, words: [List<u8>]) -> Bool {
  words.size >= pattern.words.size and every at in 0..pattern.words.size {
    match pattern.words[at] {
      :literal(_) => true
      :single(prefix, suffix) => words[at].size > prefix.size + suffix.size
      :rest(prefix) => words[at].size > prefix.size
    }
  }
}

// There's a value for each placeholder, and it's just what was typed in that place, in its own
// case.
pub spec fn are_values_in(words: [Word], line: [u8], values: [Text]) -> Bool {
  word = words.last() else return values.is_empty()
  at = words.size - 1
  if word is :literal(_) { return are_values_in(words[..at], line, values) }

  value = values.last() else return false
  is_typed = match word {
    :literal(_) => true
    :single(prefix, suffix) => line.word_list().get(at) is some(typed)
      and typed.size == prefix.size + value.size + suffix.size
      and typed[prefix.size..prefix.size + value.size] == value
    :rest(prefix) => any tail: List<u8> {
      is_from_word(line, at, tail)
        and tail.size == prefix.size + value.size
        and tail[prefix.size..] == value
    }
  }

  value.size > 0 and is_typed and are_values_in(words[..at], line, values[..values.size - 1])
}

// Whether `tail` is the line from that word to its last one, with the spacing between them.
spec fn is_from_word(line: [u8], at: Int, tail: [u8]) -> Bool {
  0 <= at <= line.word_list().size
    and tail.word_list() == line.word_list()[at..]
    and line.trim().ends_with(tail)
    and tail.word_start(0) == 0
}

// ## Which pattern wins

// Of two patterns that match a line, the one with the higher rank wins. The first word where they
// differ decides. A literal is highest, then a placeholder with more text before it, then one with
// more text after it, and then one that takes a single word.
pub fn Pattern.rank(self) -> List<(Bool, Int, Int, Bool)> { @words.map(word => word.rank()) }

fn Word.rank(self) -> (Bool, Int, Int, Bool) {
  match self {
    :literal(_) => (true, 0, 0, true)
    :single(prefix, suffix) => (false, prefix.size, suffix.size, true)
    :rest(prefix) => (false, prefix.size, 0, false)
  }
}

// The same order as `rank`, in NOTES.md's words.
pub spec fn beats(winner: Pattern, loser: Pattern) -> Bool {
  any at in 0..min(winner.words.size, loser.words.size) {
    winner.words[..at] == loser.words[..at] and word_beats(winner.words[at], loser.words[at])
  }
}

spec fn word_beats(winner: Word, loser: Word) -> Bool {
  match (winner, loser) {
    (_, :literal(_)) => false
    (:literal(_), _) => true
    (:single(before, after), :single(other_before, other_after)) => before.size > other_before.size
      or (before.size == other_before.size and after.size > other_after.size)
    (:single(before, _), :rest(other_before)) => before.size >= other_before.size
    (:rest(before), :single(other_before, _) | :rest(other_before)) =>
      before.size > other_before.size
  }
}
