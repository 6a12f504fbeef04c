part of pattern

proof fn trim_keeps_words(line: [u8]) { claim line.trim().word_list() == line.word_list() }

proof fn first_word_ends_at(text: [u8], end: Int) {
  require end == (text.find_in(spaces) else text.size)
  claim if text.word_start(0) == 0 and text.size > 0 {
    text.word_list() == [text[..end]] + text[end..].trim_start_chars(spaces).word_list()
  }
}

// There are no ties, so the order of the pages never decides.
pub proof fn rank_decides(a: Pattern, b: Pattern, words: [List<u8>]) {
  require fits(a, words), fits(b, words)
  claim if a.rank() <= b.rank() { a == b or beats(b, a) }
  claim not (beats(a, b) and beats(b, a))
}
