part of ideal_runs

pub proof fn letters_join(
  font: Font,
  smoothing: Smoothing,
  head: [Int],
  tail: [Int],
  pen: Int,
  x: Int,
  y: Int,
) {
  decreases head.size

  claim letters(font, smoothing, head + tail, pen, x, y)
    == letters(font, smoothing, head, pen, x, y)
      + letters(font, smoothing, tail, pen + font.advances(head), x, y)

  if head.first() is some(code) {
    letters_join(font, smoothing, head[1..], tail, pen + font.advances([code]), x, y)
  }
}

// Cutting a text between two characters moves none of them.
pub proof fn cuts_cleanly(
  font: Font,
  smoothing: Smoothing,
  text: Str,
  at: Int,
  pen: Int,
  x: Int,
  y: Int,
) {
  require text.is_boundary(at)

  (head, tail) = (text.bytes[..at], text.bytes[at..])

  claim font.width_of(text) == font.width_of(head) + font.width_of(tail)
  claim letters(font, smoothing, utf8_chars(text), pen, x, y)
    == letters(font, smoothing, utf8_chars(head), pen, x, y)
      + letters(font, smoothing, utf8_chars(tail), pen + font.width_of(head), x, y)

  utf8_chars_cut(text, at)
  letters_join(font, smoothing, utf8_chars(head), utf8_chars(tail), pen, x, y)
}

pub proof fn later_letters_fall_short(
  font: Font,
  smoothing: Smoothing,
  codes: [Int],
  pen: Int,
  x: Int,
  y: Int,
) {
  require x - rounded(pen, font.ruler.units) < 3 * font.reach.left
  decreases codes.size

  claim letters(font, smoothing, codes, pen, x, y) == 0

  if codes.first() is some(code) {
    next = pen + font.advances([code])
    later_letters_fall_short(font, smoothing, codes[1..], next, x, y)
  }
}

// A plain line's ideal picture has the same letters, from byte `at` on.
pub proof fn a_span_has_its_letters(span: Span, smoothing: Smoothing, at: Int, x: Int, y: Int) {
  (font, text) = (span.font, span.text)

  require text.is_boundary(at)
  decreases span.text.size - at

  claim ink_before(span, smoothing, text.size, x, y)
    == ink_before(span, smoothing, at, x, y)
      + letters(font, smoothing, utf8_chars(text.bytes[at..]), pen_at(span, at), x, y)

  if at < text.size {
    (code, next) = (utf8_point(text, at), at + utf8_width(text[at]))
    reads_one_char(text, at)
    moves_by_advance(span, at)
    adds_one_glyph(span, smoothing, at, x, y)
    a_span_has_its_letters(span, smoothing, next, x, y)
  }
}
