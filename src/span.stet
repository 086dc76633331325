// Walks along a text in one font, to find where each of its glyphs goes.
part proofs/span

import ./charmap { missing_id }
import ./font { Font }
import ./pen { Pen, is_nearest, last_pen, rounded, rounds_in_order }

// A text in a font, whose first pen is `start` units along its line.
pub data Span { font: read Font, text: Str, start: Pen = 0 }

// Whether a span has no ink outside the rows from `top` to `bottom`.
pub spec fn Span.keeps_to(self, top: Int, bottom: Int) -> Bool {
  @text.is_empty() or (top <= @font.reach.top and @font.reach.bottom <= bottom)
}

// Only hundreds of millions of letters, with the largest advances, can move a pen too far. The line
// has at least a byte before the span for each 2^32 units.
pub fn line_is_too_long(span: Span) -> never {
  proved require span.start / (1 << 32) + span.text.size > 256 << 20

  panic("the advances in a line of over 256 MB add up to too much")
}

// Checks a sum of a span's start and some of its advances.
pub inline fn to_pen(sum: Int, span: Span) -> Pen {
  proved require 0 <= sum <= span.start + span.text.size * (1 << 32)

  claim never panics except [line_is_too_long]

  if sum > last_pen { line_is_too_long(span) }
  sum
}

// Returns the pen after the last character.
pub inline fn Span.end(self) -> Pen {
  claim never panics except [line_is_too_long]
  claim result == @start + @font.width_of(@text)

  var pen = @start
  for char in @text.chars {
    invariant pen + @font.width_of(_rest) == @start + @font.width_of(@text)
      and pen <= @start + (@text.size - _rest.size) * (1 << 32)

    pen = to_pen(pen + @font.striped.glyphs[@font.id_of(char)].advance, self)
  }

  pen
}

pub spec fn starts_char(text: Str, at: Int) -> Bool { at < text.size and text.is_boundary(at) }

// The glyph of the character that starts at byte `at`.
pub spec fn id_at(font: Font, text: Str, at: Int) -> Int {
  opaque

  claim 0 <= result < font.striped.glyphs.size

  if 0 <= at < text.size and utf8_whole(text, at) {
    font.ids.get(utf8_point(text, at))
  } else {
    missing_id
  }
}

// The exact sum of the advances before byte `at`.
pub spec fn pen_at(span: Span, at: Int) -> Int {
  opaque

  claim 0 <= result - span.start <= span.text.size * (1 << 32) by {
    width_is_bounded(span.font, span.text.bytes[..at.clamp(0, span.text.size)])
  }

  claim at != 0 or result == span.start
  claim at != span.text.size or result == span.start + span.font.width_of(span.text)

  span.start + span.font.width_of(span.text.bytes[..at.clamp(0, span.text.size)])
}

// How many stripes along its line the character at byte `at` belongs.
pub spec fn stripe_of(span: Span, at: Int) -> Int {
  // Rounding never accumulates.
  claim is_nearest(result, pen_at(span, at), span.font.ruler.units)

  rounded(pen_at(span, at), span.font.ruler.units)
}

// Whether all the characters before byte `end` are less than `limit` stripes along.
pub spec fn are_before(span: Span, end: Int, limit: Int) -> Bool {
  every at in 0..end {
    not starts_char(span.text, at) or stripe_of(span, at) < limit
  }
}

// Returns the glyph of the character that starts at byte `at`, and where the next one starts.
pub inline fn glyph_at(font: Font, text: Str, at: Size) -> (Size, Size) {
  proved require starts_char(text, at)

  claim never panics
  claim result.0 == id_at(font, text, at) and result.1 == at + utf8_width(text[at])

  proof moves_by_advance(Span { font, text }, at)
  lead = Int(text[at])
  if lead < 0x80 { return (font.ids.get_ascii(lead), at + 1) }
  if lead < 0xe0 {
    return (font.ids.get((lead & 0x1f) * 64 + (text[at + 1] & 0x3f)), at + 2)
  }

  high = (lead & 0x0f) * 4096 + Int(text[at + 1] & 0x3f) * 64 + (text[at + 2] & 0x3f)
  if lead < 0xf0 { return (font.ids.get(high), at + 3) }
  (font.ids.get(high * 64 + (text[at + 3] & 0x3f)), at + 4)
}

// A place in a span: the byte where a character starts, and that character's pen.
pub data Cursor { at: Size, pen: Pen }

pub spec fn Cursor.is_on(self, span: Span) -> Bool {
  span.text.is_boundary(@at) and @pen == pen_at(span, @at)
}

pub inline fn Span.beginning(self) -> Cursor {
  claim result.is_on(self)

  Cursor { at: 0, pen: @start }
}

// Moves to the first character that's at least `limit` stripes along the line, or else to the end.
pub fn skip(span: Span, from: Cursor, limit: Int) -> Cursor {
  // `stet test --for` swaps the text, and only heeds the first kind.
  require span.text.is_boundary(from.at)
  proved require from.is_on(span)

  claim never panics except [line_is_too_long]
  claim result.is_on(span)
  claim if are_before(span, from.at, limit) { are_before(span, result.at, limit) }
  claim result.at == span.text.size or stripe_of(span, result.at) >= limit

  (font, text) = (span.font, span.text)
  var at = from.at, pen = from.pen
  while at < text.size and font.ruler.nearest_stripe(pen) < limit {
    invariant text.is_boundary(at) and pen == pen_at(span, at)

    proof moves_by_advance(span, at)
    (id, next) = glyph_at(font, text, at)
    (at, pen) = (next, to_pen(pen + font.striped.glyphs[id].advance, span))
  }

  Cursor { at, pen }
}

// Moves back over the characters that are at least `limit` stripes along the line.
pub fn rewind(span: Span, from: Cursor, limit: Int) -> Cursor {
  proved require from.is_on(span)

  claim never panics
  claim result.is_on(span) and are_before(span, result.at, limit)

  (font, text) = (span.font, span.text)
  var cursor = copy from
  for at in reverse 0..from.at {
    invariant at <= cursor.at and cursor.is_on(span)
    invariant every inside in at..cursor.at { not starts_char(text, inside) }

    if text[at] & 0xc0 == 0x80 { continue }  // This byte is inside a character.
    proof moves_by_advance(span, at)
    proof stripes_are_in_order(span, at)
    pen = cursor.pen - font.striped.glyphs[glyph_at(font, text, at).0].advance
    if font.ruler.nearest_stripe(pen) < limit { break }
    cursor = Cursor { at, pen }
  }

  cursor
}
