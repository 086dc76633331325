// What follows from the claims of Painter.draw, in a reader's terms. If the ideal picture were
// wrong, the code could still draw it, but these would fail.
//
// The terms come first, and every proof after them is a law. Their steps are in proofs/laws.stet.
part proofs/laws

import ./canvas { level_at, stripe_for }
import ./cell { Cell }
import ./charmap { space_code }
import ./font { Font }
import ./glyph { Smoothing }
import ./ideal { Line, adds_one_glyph, adds_one_span, faded, ink_before, ink_of, kept_at }
import ./ink { Ink }
import ./line { Drawing }
import ./pen { rounded }
import ./span { Span, id_at, moves_by_advance, pen_at, reads_one_char, starts_char, stripe_of }
import ./target { Byte, Target, is_in, same_outside }
import ./words { are_spaces, last_spaces, words_join, words_width }

// A fade takes at most half of its cell.
pub spec fn fade_width(cell: Cell) -> Int { min(cell.fade, cell.width / 2) }

// Whether a pixel is near an edge that the line overflows.
spec fn may_fade(drawing: Drawing, x: Int) -> Bool {
  cell = drawing.cell
  (cell.indent < 0 and x < cell.left + fade_width(cell))
    or (drawing.line().overflows() and x >= cell.left + cell.width - fade_width(cell))
}

pub spec fn pixel_at(pixels: [u8], target: Target, x: Int, y: Int) -> (Int, Int, Int, Int) {
  (
    level_at(pixels, target, x, y, 0),
    level_at(pixels, target, x, y, 1),
    level_at(pixels, target, x, y, 2),
    level_at(pixels, target, x, y, 3),
  )
}

// A text's characters, with a space for each tab or line break that the font wasn't given.
pub spec fn spaced(font: Font, text: [u8]) -> [Int] {
  utf8_chars(text).map(code => if font.ids.stands_for_space(code) { space_code } else { code })
}

// The claims leave no byte open, so any two painters draw the same picture.
pub proof fn there_is_one_picture(drawing: Drawing, before: [u8], after: [u8], other: [u8]) {
  (visible, stride) = (drawing.visible(), drawing.target.stride)

  require drawing.turns(before, after), same_outside(visible, stride, before, after)
  require drawing.turns(before, other), same_outside(visible, stride, before, other)

  claim after == other

  prove every at in 0..after.size {
    if is_in(visible, stride, at) { after[at] == other[at] }
  } by {
    (x, y, byte) = (at % stride / 4, at / stride, at % stride % 4)
    prove level_at(after, drawing.target, x, y, byte) == after[at]
    prove level_at(other, drawing.target, x, y, byte) == other[at]
  }
}

// A line is some `words` and then only spaces. It's the words' width that counts, as Font.measure
// gives it, or the whole line's if there are more than 4,096 spaces.
pub proof fn words_decide_overflow(
  target: Target,
  cell: Cell,
  text: Str,
  words: Str,
  spaces: Str,
  font: Font,
  ink: Ink,
) {
  counted = if utf8_chars(spaces).size > 4096 { text } else { words }

  require text.bytes == words.bytes + spaces.bytes
  require every code in spaced(font, spaces) { code == 0x20 }
  require spaced(font, words).last() != 0x20

  claim Drawing.plain(target, cell, text, font, ink).line().overflows()
    == (cell.indent + rounded(font.width_of(counted), font.ruler.units) > 3 * cell.width)

  utf8_chars_join(words, spaces)
  words_join(font, utf8_chars(words), utf8_chars(spaces))
}

// Moving a cell by a pixel moves its whole picture. Moving just its text leaves the fades behind.
pub proof fn three_stripes_are_one_pixel(
  drawing: Drawing,
  cell: Cell,
  before: [u8],
  after: [u8],
  moved_before: [u8],
  moved_after: [u8],
  x: Int,
  y: Int,
) {
  moved = Drawing { ..drawing, cell }

  require cell == Cell { ..drawing.cell, left: cell.left, indent: cell.indent }
  require 3 * cell.left + cell.indent == 3 * drawing.cell.left + drawing.cell.indent + 3
  require cell.indent == drawing.cell.indent or not (may_fade(drawing, x) or may_fade(moved, x + 1))
  require drawing.turns(before, after), moved.turns(moved_before, moved_after)
  require drawing.visible().has(x, y), moved.visible().has(x + 1, y)
  require pixel_at(moved_before, moved.target, x + 1, y) == pixel_at(before, drawing.target, x, y)

  claim pixel_at(moved_after, moved.target, x + 1, y) == pixel_at(after, drawing.target, x, y)

  prove kept_at(moved.line().column, moved.line().overflows(), x + 1)
    == kept_at(drawing.line().column, drawing.line().overflows(), x)
  prove every byte in 0..4 {
    moved.coverage(x + 1, y, byte) == drawing.coverage(x, y, byte)
  }
}

pub proof fn only_overflows_fade(drawing: Drawing, x: Int, stripe: Int, y: Int) {
  (now, whole) = (drawing.line().coverage(x, stripe, y), drawing.line().unfaded(x, stripe, y))

  claim 0 <= now <= whole and (may_fade(drawing, x) or now == whole)
}

// The pixel is `distance` pixels from an edge that the line overflows.
pub proof fn every_overflow_fades(
  drawing: Drawing,
  before: [u8],
  after: [u8],
  x: Int,
  y: Int,
  distance: Int,
) {
  (cell, line) = (drawing.cell, drawing.line())

  require (cell.indent < 0 and x == cell.left + distance)
    or (drawing.line().overflows() and x == cell.left + cell.width - 1 - distance)
  require 0 <= distance < fade_width(cell)
  require drawing.turns(before, after), drawing.visible().has(x, y)

  // None of the fade is solid, and no ink is left at the very edge.
  claim every byte in 0..4 { drawing.coverage(x, y, byte) < 255 }
  claim distance > 0
    or pixel_at(after, drawing.target, x, y) == pixel_at(before, drawing.target, x, y)

  // It's a straight ramp, to within two levels of coverage.
  claim every stripe in 0..3 {
    row = y - drawing.baseline()
    (now, whole) = (line.coverage(x, stripe, row), line.unfaded(x, stripe, row))
    (now * fade_width(cell) - whole * distance).abs() < 2 * fade_width(cell)
  } by {
    rounding_is_small(line.unfaded(x, stripe, y - drawing.baseline()), distance, fade_width(cell))
  }

  prove kept_at(line.column, line.overflows(), x) == 256 * distance / fade_width(cell)
  prove 0 <= kept_at(line.column, line.overflows(), x) < 256
}

pub proof fn gray_has_no_fringes(drawing: Drawing, before: [u8], after: [u8], x: Int, y: Int) {
  (was, now, ink) = (
    pixel_at(before, drawing.target, x, y),
    pixel_at(after, drawing.target, x, y),
    drawing.ink.id.levels,
  )

  require drawing.target.alpha is not :opaque or drawing.target.stripes is :unknown
  require drawing.turns(before, after), drawing.visible().has(x, y)

  // Each color is covered alike, by the unfiltered glyphs, so gray ink on a gray pixel stays gray.
  claim every span in drawing.stretch.spans {
    span.font.sheet(drawing.line().smoothing) == span.font.gray
  }

  claim every byte in 0..4 { drawing.coverage(x, y, byte) == drawing.coverage(x, y, 0) }
  claim if was.0 == was.1 and was.1 == was.2 and ink[0] == ink[1] and ink[1] == ink[2] {
    now.0 == now.1 and now.1 == now.2
  }
}

// Before it's faded, a stripe has at least the ink of any one character of any one span.
pub proof fn no_letter_is_dropped(line: Line, span: Span, at: Int, x: Int, stripe: Int, y: Int) {
  (font, text) = (span.font, span.text)
  from_pen = line.along(x, stripe) - stripe_of(span, at)

  require line.stretch.spans.has(span), starts_char(text, at)

  claim line.unfaded(x, stripe, y)
    >= font.sheet(line.smoothing).covered(id_at(font, text, at), from_pen, y)

  ink_only_grows(span, line.smoothing, at + 1, text.size, line.along(x, stripe), y)
  each_span_counts(line.stretch.spans, span, line.smoothing, line.along(x, stripe), y)
}

// A stripe with no coverage keeps its byte, and a solid one takes the ink's.
pub proof fn ink_is_true_to_its_color(
  drawing: Drawing,
  before: [u8],
  after: [u8],
  x: Int,
  y: Int,
  channel: Int,
) {
  byte = if drawing.target.format is :bgra { 2 - channel } else { channel }
  (was, now) =
    (level_at(before, drawing.target, x, y, byte), level_at(after, drawing.target, x, y, byte))

  require drawing.turns(before, after), drawing.visible().has(x, y), 0 <= channel < 3

  claim drawing.coverage(x, y, byte) != 0 or now == was
  claim drawing.coverage(x, y, byte) != 255 or now == drawing.ink.id.levels[channel]
}

// A line measures and looks just as it would with those spaces, fades and all.
pub proof fn tabs_and_breaks_are_spaces(
  target: Target,
  cell: Cell,
  font: Font,
  ink: Ink,
  given: Str,
  text: Str,
  before: [u8],
  after: [u8],
) {
  drawing = Drawing.plain(target, cell, given, font, ink)
  other = Drawing.plain(target, cell, text, font, ink)

  require utf8_chars(text) == spaced(font, given)

  claim font.width_of(given) == font.width_of(text)
  claim if drawing.turns(before, after) { other.turns(before, after) }

  spaces_have_the_same_words(font, utf8_chars(given), utf8_chars(text))
  rests_agree(Span { font, text: given }, :gray, 0, Span { font, text }, 0, 0, 0)
  prove every x: Int {
    every y: Int {
      every byte in 0..4 { drawing.coverage(x, y, byte) == other.coverage(x, y, byte) }
    }
  } by {
    (smoothing, row) = (drawing.line().smoothing, y - drawing.baseline())
    along = drawing.line().along(x, stripe_for(target, byte))
    rests_agree(Span { font, text: given }, smoothing, 0, Span { font, text }, 0, along, row)
    adds_one_span(drawing.stretch.spans, 0, smoothing, along, row)
    adds_one_span(other.stretch.spans, 0, smoothing, along, row)
  }
}
