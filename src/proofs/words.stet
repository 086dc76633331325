part of words

// Spaces only count if there's a word after them.
pub proof fn words_join(font: Font, head: [Int], tail: [Int]) {
  decreases tail.size

  claim are_spaces(font, head + tail) == (are_spaces(font, head) and are_spaces(font, tail))
  claim words_width(font, head + tail)
    == if are_spaces(font, tail) {
      words_width(font, head)
    } else {
      font.advances(head) + words_width(font, tail)
    }

  claim last_spaces(font, head + tail)
    == last_spaces(font, tail) + if are_spaces(font, tail) { last_spaces(font, head) } else { 0 }

  if tail.size > 0 { words_join(font, head, tail[..tail.size - 1]) }
}

// Runs of spaces only count if there's a word after them.
pub proof fn words_of_runs_join(head: [Run], tail: [Run]) {
  decreases tail.size

  claim have_no_words(head + tail) == (have_no_words(head) and have_no_words(tail))
  claim words_width_of(head + tail)
    == if have_no_words(tail) {
      words_width_of(head)
    } else {
      width_of(head) + words_width_of(tail)
    }

  claim last_spaces_of(head + tail)
    == last_spaces_of(tail) + if have_no_words(tail) { last_spaces_of(head) } else { 0 }

  if tail.size > 0 { words_of_runs_join(head, tail[..tail.size - 1]) }
}

proof fn adds_one_char(text: Str, at: Int) {
  require starts_char(text, at)

  next = at + utf8_width(text[at])

  claim utf8_whole(text, at) and text.is_boundary(next)
  claim utf8_chars(text.bytes[..next]) == utf8_chars(text.bytes[..at]) + [utf8_point(text, at)]

  utf8_chars_join(text.bytes[..at], text.bytes[at..next])
}

// The bytes from `at` to `end` are all the space itself.
proof fn passes_padding(font: Font, text: Str, at: Int, end: Int) {
  require text.is_boundary(at),
    at <= end <= text.size,
    every inside in at..end { text[inside] == ' ' }
  require are_spaces(font, utf8_chars(text.bytes[at..])) == are_spaces(font, utf8_chars(text))
  decreases end - at

  claim text.is_boundary(end)
  claim are_spaces(font, utf8_chars(text.bytes[end..])) == are_spaces(font, utf8_chars(text))

  if at < end { passes_padding(font, text, at + 1, end) }
}

// A span's words end no sooner than it starts, and no later than it ends.
pub proof fn words_end_inside(span: Span) {
  claim stripe_of(span, 0) <= words_end(span) <= stripe_of(span, span.text.size)

  (end, units) = (span.start + words_width(span.font, utf8_chars(span.text)), span.font.ruler.units)
  rounds_in_order(span.start, end, units)
  rounds_in_order(end, pen_at(span, span.text.size), units)
}

// The words end past byte `at` if there's one after it, and else where those before it do.
pub proof fn words_around(span: Span, at: Int) {
  (font, text) = (span.font, span.text)

  require text.is_boundary(at)

  (head, tail) = (utf8_chars(text.bytes[..at]), utf8_chars(text.bytes[at..]))

  claim are_spaces(font, utf8_chars(text)) == (are_spaces(font, head) and are_spaces(font, tail))
  claim if are_spaces(font, tail) {
    words_end(span) == rounded(span.start + words_width(font, head), font.ruler.units)
  }

  claim words_end(span) >= rounded(span.start + words_width(font, head), font.ruler.units)
  claim are_spaces(font, tail) or words_end(span) >= stripe_of(span, at)
  claim not are_spaces(font, tail)
    or last_spaces(font, utf8_chars(text)) == last_spaces(font, head) + tail.size

  utf8_chars_cut(text, at)
  words_join(font, head, tail)
}
