part of ideal

pub proof fn adds_one_glyph(span: Span, smoothing: Smoothing, at: Int, x: Int, y: Int) {
  (font, text) = (span.font, span.text)

  require starts_char(text, at)

  claim ink_before(span, smoothing, at + utf8_width(text[at]), x, y)
    == ink_before(span, smoothing, at, x, y)
      + font.sheet(smoothing).covered(id_at(font, text, at), x - stripe_of(span, at), y)

  moves_by_advance(span, at)
  unfold ink_before(span, smoothing, at + utf8_width(text[at]), x, y) 4
}

pub proof fn adds_one_span(spans: [Span], at: Int, smoothing: Smoothing, x: Int, y: Int) {
  require 0 <= at < spans.size

  claim ink_of(spans[..at + 1], smoothing, x, y)
    == ink_of(spans[..at], smoothing, x, y)
      + ink_before(spans[at], smoothing, spans[at].text.size, x, y)
}

pub proof fn earlier_glyphs_fall_short(
  span: Span,
  smoothing: Smoothing,
  end: Int,
  limit: Int,
  x: Int,
  y: Int,
) {
  require are_before(span, end, limit), x - limit >= 3 * (span.font.reach.right - 1)

  claim ink_before(span, smoothing, end, x, y) == 0

  if end > 0 {
    earlier_glyphs_fall_short(span, smoothing, end - 1, limit, x, y)
  }
}

pub proof fn later_glyphs_fall_short(
  span: Span,
  smoothing: Smoothing,
  at: Int,
  end: Int,
  x: Int,
  y: Int,
) {
  require span.text.is_boundary(at), at <= end <= span.text.size
  require at == span.text.size or x - stripe_of(span, at) < 3 * span.font.reach.left
  decreases end

  claim ink_before(span, smoothing, end, x, y) == ink_before(span, smoothing, at, x, y)

  stripes_are_in_order(span, at)
  if end > at { later_glyphs_fall_short(span, smoothing, at, end - 1, x, y) }
}

pub proof fn glyphs_keep_to_their_rows(span: Span, smoothing: Smoothing, end: Int, x: Int, y: Int) {
  require not span.font.reach.top <= y < span.font.reach.bottom

  claim ink_before(span, smoothing, end, x, y) == 0

  if end > 0 { glyphs_keep_to_their_rows(span, smoothing, end - 1, x, y) }
}

pub proof fn other_rows_are_blank(
  spans: [Span],
  smoothing: Smoothing,
  top: Int,
  bottom: Int,
  x: Int,
  y: Int,
) {
  require not top <= y < bottom, every span in spans { span.keeps_to(top, bottom) }

  claim ink_of(spans, smoothing, x, y) == 0

  if spans.last() is some(last) {
    other_rows_are_blank(spans[..spans.size - 1], smoothing, top, bottom, x, y)
    if not last.text.is_empty() {
      glyphs_keep_to_their_rows(last, smoothing, last.text.size, x, y)
    }
  }
}
