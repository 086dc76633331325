// Steps in the proofs of the laws.
part of laws

proof fn rounding_is_small(level: Int, distance: Int, width: Int) {
  require 0 <= level <= 255, 0 <= distance < width

  claim (faded(level, 256 * distance / width) * width - level * distance).abs() < 2 * width
}

proof fn each_span_counts(spans: [Span], span: Span, smoothing: Smoothing, x: Int, y: Int) {
  require spans.has(span)

  claim ink_before(span, smoothing, span.text.size, x, y) <= ink_of(spans, smoothing, x, y)

  if spans[spans.size - 1] != span {
    each_span_counts(spans[..spans.size - 1], span, smoothing, x, y)
  }
}

proof fn ink_only_grows(span: Span, smoothing: Smoothing, at: Int, end: Int, x: Int, y: Int) {
  require 0 <= at <= end
  decreases end

  claim ink_before(span, smoothing, at, x, y) <= ink_before(span, smoothing, end, x, y)

  if at < end { ink_only_grows(span, smoothing, at, end - 1, x, y) }
}

// A tab or a line break may have more bytes than a space, so each text has its own position.
proof fn rests_agree(
  span: Span,
  smoothing: Smoothing,
  at: Int,
  other: Span,
  other_at: Int,
  x: Int,
  y: Int,
) {
  (font, text, other_text) = (span.font, span.text, other.text)

  require other.font == font, text.is_boundary(at), other_text.is_boundary(other_at)
  require utf8_chars(other_text.bytes[other_at..]) == spaced(font, text.bytes[at..])
  require pen_at(span, at) == pen_at(other, other_at)
  require ink_before(span, smoothing, at, x, y) == ink_before(other, smoothing, other_at, x, y)
  decreases span.text.size - at

  claim pen_at(span, text.size) == pen_at(other, other_text.size)
  claim ink_before(span, smoothing, text.size, x, y)
    == ink_before(other, smoothing, other_text.size, x, y)

  if at < text.size { reads_one_char(text, at) }
  if other_at < other_text.size { reads_one_char(other_text, other_at) }
  prove (at == text.size) == (other_at == other_text.size)
  if at < text.size {
    moves_by_advance(span, at)
    moves_by_advance(other, other_at)
    prove id_at(font, text, at) == id_at(font, other_text, other_at)
    adds_one_glyph(span, smoothing, at, x, y)
    adds_one_glyph(other, smoothing, other_at, x, y)
    rests_agree(
      span,
      smoothing,
      at + utf8_width(text[at]),
      other,
      other_at + utf8_width(other_text[other_at]),
      x,
      y,
    )
  }
}

pub proof fn spaces_have_the_same_words(font: Font, codes: [Int], others: [Int]) {
  require others.size == codes.size
  require every at, code in codes {
    others[at] == if font.ids.stands_for_space(code) { space_code } else { code }
  }

  decreases codes.size

  claim font.advances(others) == font.advances(codes)
  claim are_spaces(font, others) == are_spaces(font, codes)
  claim words_width(font, others) == words_width(font, codes)
  claim last_spaces(font, others) == last_spaces(font, codes)

  if codes.last() is some(code) {
    last = codes.size - 1
    spaces_have_the_same_words(font, codes[..last], others[..last])
  }
}
