part of laws

// A tab or a line break may have more bytes than a space, so each text has its own position.
proof fn rests_agree(
  font: Font,
  smoothing: Smoothing,
  text: Str,
  at: Int,
  other: Str,
  other_at: Int,
  x: Int,
  y: Int,
) {
  require text.is_boundary(at), other.is_boundary(other_at)
  require utf8_chars(other.bytes[other_at..]) == spaced(font, text.bytes[at..])
  require pen_at(font, text, at) == pen_at(font, other, other_at)
  require ink_before(font, smoothing, text, at, x, y)
    == ink_before(font, smoothing, other, other_at, x, y)
  decreases text.size - at

  claim pen_at(font, text, text.size) == pen_at(font, other, other.size)
  claim ink_before(font, smoothing, text, text.size, x, y)
    == ink_before(font, smoothing, other, other.size, x, y)

  if at < text.size { reads_one_char(text, at) }
  if other_at < other.size { reads_one_char(other, other_at) }
  prove (at == text.size) == (other_at == other.size)
  if at < text.size {
    moves_by_advance(font, text, at)
    moves_by_advance(font, other, other_at)
    prove id_at(font, text, at) == id_at(font, other, other_at)
    adds_one_glyph(font, smoothing, text, at, x, y)
    adds_one_glyph(font, smoothing, other, other_at, x, y)
    rests_agree(
      font,
      smoothing,
      text,
      at + utf8_width(text[at]),
      other,
      other_at + utf8_width(other[other_at]),
      x,
      y,
    )
  }
}

proof fn reads_one_char(text: Str, at: Int) {
  require starts_char(text, at)

  claim utf8_whole(text, at) and text.is_boundary(at + utf8_width(text[at]))
  claim utf8_chars(text.bytes[at..])
    == [utf8_point(text, at)] + utf8_chars(text.bytes[at + utf8_width(text[at])..])
}
