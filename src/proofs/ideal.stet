part of ideal

pub proof fn adds_one_glyph(font: Font, smoothing: Smoothing, text: Str, at: Int, x: Int, y: Int) {
  require starts_char(text, at)

  claim ink_before(font, smoothing, text, at + utf8_width(text[at]), x, y)
    == ink_before(font, smoothing, text, at, x, y)
      + font.sheet(smoothing).covered(id_at(font, text, at), x - stripe_of(font, text, at), y)

  moves_by_advance(font, text, at)
  unfold ink_before(font, smoothing, text, at + utf8_width(text[at]), x, y) 4
}

pub proof fn earlier_glyphs_fall_short(
  font: Font,
  smoothing: Smoothing,
  text: Str,
  end: Int,
  limit: Int,
  x: Int,
  y: Int,
) {
  require are_before(font, text, end, limit), x - limit >= 3 * (font.reach.right - 1)

  claim ink_before(font, smoothing, text, end, x, y) == 0

  if end > 0 {
    earlier_glyphs_fall_short(font, smoothing, text, end - 1, limit, x, y)
  }
}

pub proof fn later_glyphs_fall_short(
  font: Font,
  smoothing: Smoothing,
  text: Str,
  at: Int,
  end: Int,
  x: Int,
  y: Int,
) {
  require text.is_boundary(at), at <= end <= text.size
  require at == text.size or x - stripe_of(font, text, at) < 3 * font.reach.left
  decreases end

  claim ink_before(font, smoothing, text, end, x, y) == ink_before(font, smoothing, text, at, x, y)

  stripes_are_in_order(font, text, at)
  if end > at {
    later_glyphs_fall_short(font, smoothing, text, at, end - 1, x, y)
  }
}

pub proof fn glyphs_keep_to_their_rows(
  font: Font,
  smoothing: Smoothing,
  text: Str,
  end: Int,
  x: Int,
  y: Int,
) {
  require not font.reach.top <= y < font.reach.bottom

  claim ink_before(font, smoothing, text, end, x, y) == 0

  if end > 0 {
    glyphs_keep_to_their_rows(font, smoothing, text, end - 1, x, y)
  }
}

pub proof fn other_rows_are_blank(line: Line, x: Int, stripe: Int, y: Int) {
  require line.text.is_empty() or not line.font.reach.top <= y < line.font.reach.bottom

  claim line.coverage(x, stripe, y) == 0

  along = line.along(x, stripe)
  if not line.text.is_empty() {
    glyphs_keep_to_their_rows(line.font, line.smoothing, line.text, line.text.size, along, y)
  }
}
