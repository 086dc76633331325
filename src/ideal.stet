// What a line should look like, with no windows, tiles or caches. Only claims use this.

part proofs/ideal

import ./font {
  Font, are_before, id_at, moves_by_advance, starts_char, stripe_of, stripes_are_in_order,
}
import ./glyph { Smoothing }

// Adds up the glyphs of all the characters before byte `end`, each on its own nearest stripe. The
// column starts `x` stripes along the line, and the row is `y` below the baseline.
pub spec fn ink_before(
  font: Font,
  smoothing: Smoothing,
  text: Str,
  end: Int,
  x: Int,
  y: Int,
) -> Int {
  opaque

  claim result >= 0

  if end <= 0 { return 0 }
  (at, earlier) = (end - 1, ink_before(font, smoothing, text, end - 1, x, y))
  if not starts_char(text, at) { return earlier }
  earlier + font.sheet(smoothing).covered(id_at(font, text, at), x - stripe_of(font, text, at), y)
}
