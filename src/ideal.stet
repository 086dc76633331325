// What a line should look like, with no windows, tiles or caches. Only claims use this.

part proofs/ideal

import ./cell { Cell }
import ./glyph { Smoothing }
import ./span {
  Span, are_before, id_at, moves_by_advance, starts_char, stripe_of, stripes_are_in_order,
}
import ./stretch { Stretch }

// All that the coverage of a plain line, or of one stretch of a line, depends on.
pub spec data Line { stretch: Stretch, smoothing: Smoothing, column: Cell }

// It doesn't matter how far down its column a cell is, or how tall.
pub spec fn Line.of(stretch: Stretch, smoothing: Smoothing, cell: Cell) -> Line {
  Line { stretch, smoothing, column: Cell { ..cell, top: 0, height: 0, baseline: 0 } }
}

// How much the line covers of one stripe of the target's pixel `x`, `y` rows below the baseline. In
// gray, each stripe has the whole pixel's coverage.
pub spec fn Line.coverage(self, x: Int, stripe: Int, y: Int) -> Int {
  opaque

  faded(@unfaded(x, stripe, y), kept_at(@column, @overflows(), x))
}

pub spec fn Line.unfaded(self, x: Int, stripe: Int, y: Int) -> Int {
  min(ink_of(@stretch.spans, @smoothing, @along(x, stripe), y), 255)
}

// How many stripes along the line a stripe's column starts.
pub spec fn Line.along(self, x: Int, stripe: Int) -> Int {
  3 * (x - @column.left) - @column.indent + if @smoothing is :gray { 0 } else { stripe }
}

pub spec fn Line.overflows(self) -> Bool { @stretch.fit.is_overflow(@stretch.spans[0], @column) }

// How many 256ths of its coverage the pixel `x` keeps.
pub spec fn kept_at(cell: Cell, overflows: Bool, x: Int) -> Int {
  opaque

  length = min(cell.fade, cell.width / 2)
  (from_left, from_right) = (x - cell.left, cell.left + cell.width - 1 - x)
  if cell.indent < 0 and 0 <= from_left < length { return 256 * from_left / length }
  if overflows and 0 <= from_right < length { return 256 * from_right / length }
  256
}

pub spec fn faded(level: Int, strength: Int) -> Int {
  opaque

  claim if level == 0 or strength == 0 { result == 0 }
  claim if level >= 0 and strength == 256 { result == level }

  (level * strength + 128) / 256
}

// Adds up the glyphs of all the spans, as `ink_before` does for one.
pub spec fn ink_of(spans: [Span], smoothing: Smoothing, x: Int, y: Int) -> Int {
  opaque

  claim result >= 0

  last = spans.last() else return 0
  ink_of(spans[..spans.size - 1], smoothing, x, y)
    + ink_before(last, smoothing, last.text.size, x, y)
}

// Adds up the glyphs of all the characters before byte `end`, each on its own nearest stripe. The
// column starts `x` stripes along the line, and the row is `y` below the baseline.
pub spec fn ink_before(span: Span, smoothing: Smoothing, end: Int, x: Int, y: Int) -> Int {
  opaque

  claim result >= 0

  if end <= 0 { return 0 }
  (font, text) = (span.font, span.text)
  (at, earlier) = (end - 1, ink_before(span, smoothing, end - 1, x, y))
  if not starts_char(text, at) { return earlier }
  earlier + font.sheet(smoothing).covered(id_at(font, text, at), x - stripe_of(span, at), y)
}
