part of pattern

proof fn trim_keeps_words(line: [u8]) { claim line.trim().word_list() == line.word_list() }

proof fn first_word_ends_at(text: [u8], end: Int) {
  require end == (text.find_in(spaces) else text.size)
  claim if text.word_start(0) == 0 and text.size > 0 {
    text.word_list() == [text[..end]] + text[end..].trim_start_chars(spaces).word_list()
  }
}

// There are no ties, so the order of the pages never decides.
pub proof fn rank_decides(a: Pattern, b: Pattern, words: [List<u8>]) {
  require fits(a, words), fits(b, words)
  claim if a.rank() <= b.rank() { a == b or beats(b, a) }
  claim not (beats(a, b) and beats(b, a))
}

// Folding makes two texts equal if they differ only in the case of A to Z, and never otherwise.
pub proof fn folding_ignores_just_case(a: [u8], b: [u8]) {
  claim (as_compared(a, :ignored) == as_compared(b, :ignored)) == is_same_but_for_case(a, b)
}

pub proof fn match_leaves_room(pattern: Pattern, line: [u8], casing: Casing) {
  claim if fits(pattern, as_compared(line, casing).word_list()) {
    has_room_in(pattern, line.word_list())
  }

  folding_keeps_words(line, casing)
}

proof fn folding_keeps_words(line: [u8], casing: Casing) {
  decreases line.size
  claim as_compared(line, casing).word_list()
    == line.word_list().map(word => as_compared(word, casing))

  folded = as_compared(line, casing)
  start = line.word_start(0)
  if start < line.size {
    end = line.word_end(start + 1)
    prove folded.word_end(start + 1) == end
    prove folded[end..] == as_compared(line[end..], casing)
    folding_keeps_words(line[end..], casing)
  }
}
