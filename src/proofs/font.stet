part of font

// The next character starts right after this one's bytes, and its pen is one advance further on.
pub proof fn moves_by_advance(font: Font, text: Str, at: Int) {
  require starts_char(text, at)

  next = at + utf8_width(text[at])

  claim utf8_whole(text, at) and text.is_boundary(next)
  claim every inside in at + 1..next { not starts_char(text, inside) }
  claim pen_at(font, text, next)
    == pen_at(font, text, at) + font.striped.glyphs[id_at(font, text, at)].advance

  prove utf8_whole(text, at)
  utf8_chars_cut(text, at)
  utf8_chars_join(text.bytes[..at], text.bytes[at..next])
  prove text.bytes[..next] == text.bytes[..at] + text.bytes[at..next]
  prove utf8_chars(text.bytes[at..next]) == [utf8_point(text, at)]
}

proof fn width_is_bounded(font: Font, text: [u8]) {
  claim 0 <= font.width_of(text) <= text.size * (1 << 32)

  if text.size > 0 and utf8_whole(text, 0) { width_is_bounded(font, text[utf8_width(text[0])..]) }
}

pub proof fn stripes_are_in_order(font: Font, text: Str, at: Int) {
  require text.is_boundary(at)

  claim every earlier in 0..=at {
    if text.is_boundary(earlier) { stripe_of(font, text, earlier) <= stripe_of(font, text, at) }
  } by {
    pair_is_in_order(font, text, earlier, at)
  }

  claim every later in at..=text.size {
    if text.is_boundary(later) { stripe_of(font, text, at) <= stripe_of(font, text, later) }
  }
}

proof fn pair_is_in_order(font: Font, text: Str, at: Int, later: Int) {
  require text.is_boundary(at), text.is_boundary(later), at <= later

  claim stripe_of(font, text, at) <= stripe_of(font, text, later)

  utf8_chars_join(text.bytes[..at], text.bytes[at..later])
  rounds_in_order(pen_at(font, text, at), pen_at(font, text, later), font.ruler.units)
}
