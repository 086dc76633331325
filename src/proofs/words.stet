part of words

// Spaces only count if there's a word after them.
pub proof fn words_join(font: Font, head: [Int], tail: [Int]) {
  decreases tail.size

  claim are_spaces(font, head + tail) == (are_spaces(font, head) and are_spaces(font, tail))
  claim words_width(font, head + tail)
    == if are_spaces(font, tail) {
      words_width(font, head)
    } else {
      font.advances(head) + words_width(font, tail)
    }

  claim last_spaces(font, head + tail)
    == last_spaces(font, tail) + if are_spaces(font, tail) { last_spaces(font, head) } else { 0 }

  if tail.size > 0 { words_join(font, head, tail[..tail.size - 1]) }
}

// Runs of spaces only count if there's a word after them.
pub proof fn words_of_runs_join(head: [Run], tail: [Run]) {
  decreases tail.size

  claim have_no_words(head + tail) == (have_no_words(head) and have_no_words(tail))
  claim words_width_of(head + tail)
    == if have_no_words(tail) {
      words_width_of(head)
    } else {
      width_of(head) + words_width_of(tail)
    }

  claim last_spaces_of(head + tail)
    == last_spaces_of(tail) + if have_no_words(tail) { last_spaces_of(head) } else { 0 }

  if tail.size > 0 { words_of_runs_join(head, tail[..tail.size - 1]) }
}

proof fn adds_one_char(text: Str, at: Int) {
  require starts_char(text, at)

  next = at + utf8_width(text[at])

  claim utf8_whole(text, at) and text.is_boundary(next)
  claim utf8_chars(text.bytes[..next]) == utf8_chars(text.bytes[..at]) + [utf8_point(text, at)]

  utf8_chars_join(text.bytes[..at], text.bytes[at..next])
}

// The bytes from `at` to `end` are all the space itself.
proof fn passes_padding(font: Font, text: Str, at: Int, end: Int) {
  require text.is_boundary(at),
    at <= end <= text.size,
    every inside in at..end { text[inside] == ' ' }
  require are_spaces(font, utf8_chars(text.bytes[at..])) == are_spaces(font, utf8_chars(text))
  decreases end - at

  claim text.is_boundary(end)
  claim are_spaces(font, utf8_chars(text.bytes[end..])) == are_spaces(font, utf8_chars(text))

  if at < end { passes_padding(font, text, at + 1, end) }
}

// Whether some characters have the same words as `all`, and so many fewer spaces after them.
spec fn is_short_by_spaces(font: Font, codes: [Int], all: [Int], spaces: Int) -> Bool {
  words_width(font, codes) == words_width(font, all)
    and are_spaces(font, codes) == are_spaces(font, all)
    and last_spaces(font, codes) + spaces == last_spaces(font, all)
}

proof fn adds_one_code(font: Font, codes: [Int], char: Char) {
  longer = codes + [Int(char)]

  claim font.advances(longer) == font.advances(codes) + font.advance_of(Int(char))
  claim if is_space(font, Int(char)) {
    is_short_by_spaces(font, codes, longer, 1)
  } else {
    words_width(font, longer) == font.advances(longer) and last_spaces(font, longer) == 0
  }
}
