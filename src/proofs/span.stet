part of span

// The next character starts right after this one's bytes, and its pen is one advance further on.
pub proof fn moves_by_advance(span: Span, at: Int) {
  (font, text) = (span.font, span.text)

  require starts_char(text, at)

  next = at + utf8_width(text[at])

  claim utf8_whole(text, at) and text.is_boundary(next)
  claim every inside in at + 1..next { not starts_char(text, inside) }
  claim pen_at(span, next) == pen_at(span, at) + font.striped.glyphs[id_at(font, text, at)].advance

  prove utf8_whole(text, at)
  utf8_chars_cut(text, at)
  utf8_chars_join(text.bytes[..at], text.bytes[at..next])
  prove text.bytes[..next] == text.bytes[..at] + text.bytes[at..next]
  prove utf8_chars(text.bytes[at..next]) == [utf8_point(text, at)]
}

pub proof fn width_is_bounded(font: Font, text: [u8]) {
  claim 0 <= font.width_of(text) <= text.size * (1 << 32)

  if text.size > 0 and utf8_whole(text, 0) { width_is_bounded(font, text[utf8_width(text[0])..]) }
}

pub proof fn stripes_are_in_order(span: Span, at: Int) {
  text = span.text

  require text.is_boundary(at)

  claim every earlier in 0..=at {
    if text.is_boundary(earlier) { stripe_of(span, earlier) <= stripe_of(span, at) }
  } by {
    pair_is_in_order(span, earlier, at)
  }

  claim every later in at..=text.size {
    if text.is_boundary(later) { stripe_of(span, at) <= stripe_of(span, later) }
  }
}

proof fn pair_is_in_order(span: Span, at: Int, later: Int) {
  text = span.text

  require text.is_boundary(at), text.is_boundary(later), at <= later

  claim stripe_of(span, at) <= stripe_of(span, later)

  utf8_chars_join(text.bytes[..at], text.bytes[at..later])
  rounds_in_order(pen_at(span, at), pen_at(span, later), span.font.ruler.units)
}

pub proof fn reads_one_char(text: Str, at: Int) {
  require starts_char(text, at)

  claim utf8_whole(text, at) and text.is_boundary(at + utf8_width(text[at]))
  claim utf8_chars(text.bytes[at..])
    == [utf8_point(text, at)] + utf8_chars(text.bytes[at + utf8_width(text[at])..])
}
