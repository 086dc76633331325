// Draws small text with a screen's separate red, green and blue stripes.

pub module
must only panic explicitly

import ./src/cell as cells
import ./src/filter
import ./src/font as fonts
import ./src/ink as inks
import ./src/layout
import ./src/line { Drawing, Memory }
import ./src/mask
import ./src/ideal_runs { RunLine }
import ./src/pen
import ./src/run { check_units, collide_with, end_of, measure, share_units }
import ./src/span { Span, line_is_too_long }
import ./src/stretch { Stretch }
import ./src/target as targets

pub type Mask = mask.Mask
pub type Extent = mask.Extent
pub type Bearing = mask.Bearing
pub type WrongMaskSize = mask.WrongMaskSize
pub type Filter = filter.Filter

pub type Font = fonts.Font
pub type Scale = fonts.Scale
pub type Oversize = mask.Oversize
pub type UnitsPerPixel = pen.UnitsPerPixel
pub type Advance = pen.Advance

pub type Ink = inks.Ink
pub type Color = inks.Color
pub type Curve = inks.Curve
pub type Gamma = inks.Gamma

pub type Run = run.Run
pub type Measures = run.Measures
pub type MixedUnits = run.MixedUnits

pub type Target = targets.Target
pub type Format = targets.Format
pub type StripeOrder = targets.StripeOrder
pub type Alpha = targets.Alpha
pub type Coordinate = targets.Coordinate
pub type Length = targets.Length
pub type Cell = cells.Cell

// The pixels are fewer bytes than their Target describes.
pub data TooFewPixels { needed: Int, found: Int }

TooFewPixels is Shown {
  fn text(self) -> Text {
    "the target needs {@needed} bytes of pixels, but has {@found}"
  }
}

// Draws lines of text. It remembers the last frame's, so keep one and use it for every line.
pub type Painter { memory: Memory }

// A painter knows a font by its SHA-256 digest. This says that it has met no other with this one's.
pub spec fn Painter.tells_apart(self, font: Font) -> Bool { @memory.tells_apart(font) }

// Whether a painter keeps no more than it may after drawing on targets up to this wide.
pub spec fn Painter.is_bounded(self, width: Int) -> Bool { @memory.is_bounded(width) }

pub fn Painter.new() -> Painter {
  claim never panics
  claim terminates
  claim every font: Font { result.tells_apart(font) }
  claim every width: Length { result.is_bounded(width) }

  Painter { memory: Memory.new() }
}

// Draws one line of text over the pixels in a cell, and fades it toward any edge that it overflows.
pub fn Painter.draw(
  edit self,
  edit pixels: [u8],
  target: Target,
  cell: Cell,
  text: Str,
  font: Font,
  ink: Ink,
) fails TooFewPixels {
  claim never panics except [line_is_too_long]
  claim terminates

  // Nothing outside the cell changes, and nor does a row's padding.
  claim every at in 0..pixels.size {
    pixels[at] == (old pixels)[at] or is_in_cell(target, cell, at)
  }

  // Each pixel in the cell gets just the ink that src/ideal.stet says, whatever was drawn before.
  claim if succeeds and (old self).tells_apart(font) {
    Drawing.plain(target, cell, text, font, ink).turns(old pixels, pixels)
  }

  // Only two fonts that have the same digest can stop it from telling them apart.
  claim every other: Font {
    if (old self).tells_apart(other) and not font.collides_with(other) { @tells_apart(other) }
  }

  // What it keeps doesn't grow with the number of lines that it has drawn.
  claim every width: Length {
    if width >= target.width and (old self).is_bounded(width) { @is_bounded(width) }
  }

  // It only refuses pixels that end before the target's last one does, and then it changes nothing.
  claim fails == are_too_few(pixels, target)
  claim if fails { pixels == old pixels }

  check_size(pixels, target)
  @memory.draw(edit pixels, target, cell, Stretch { spans: [Span { font, text }] }, ink)
}

// Draws runs one after another as one line, which overflows and fades as a whole.
pub fn Painter.draw_runs(edit self, edit pixels: [u8], target: Target, cell: Cell, runs: [Run])
    fails TooFewPixels | MixedUnits {
  claim never panics except [line_is_too_long]
  claim terminates
  claim every at in 0..pixels.size {
    pixels[at] == (old pixels)[at] or is_in_cell(target, cell, at)
  }

  // Each pixel gets just the inks that src/ideal_runs.stet says, whatever was drawn before.
  claim if succeeds and every each in runs {
    (old self).tells_apart(each.font) and not collide_with(runs, each.font)
  } {
    RunLine { target, cell, runs }.turns(old pixels, pixels)
  }

  claim every other: Font {
    if (old self).tells_apart(other) and not collide_with(runs, other) { @tells_apart(other) }
  }

  claim every width: Length {
    if width >= target.width and (old self).is_bounded(width) { @is_bounded(width) }
  }

  claim fails == (are_too_few(pixels, target) or not share_units(runs))
  claim if fails { pixels == old pixels }

  check_size(pixels, target)
  check_units(runs)
  layout.draw_runs(edit @memory, edit pixels, target, cell, runs)
}

// Returns the width of a line of runs and where each starts, in stripes from the line's start.
pub fn measure_runs(runs: [Run]) -> Measures fails MixedUnits {
  claim never panics except [line_is_too_long]
  claim terminates
  claim fails == not share_units(runs)

  // Each is the exact sum of the advances before it, rounded once.
  claim if succeeds {
    result.width == end_of(runs)
      and result.starts.size == runs.size
      and every at, start in result.starts { start == end_of(runs[..at]) }
  }

  check_units(runs)
  measure(runs)
}

fn check_size(pixels: [u8], target: Target) fails TooFewPixels {
  needed = targets.bytes_needed(target)
  if pixels.size < needed { fail TooFewPixels { needed, found: pixels.size } }
}

spec fn are_too_few(pixels: [u8], target: Target) -> Bool {
  target.height > 0 and pixels.size < (target.height - 1) * target.stride + 4 * target.width
}

// Whether a byte belongs to a pixel that's in both the target and the cell.
spec fn is_in_cell(target: Target, cell: Cell, at: Int) -> Bool {
  if target.stride == 0 { return false }
  (x, y) = (at % target.stride / 4, at / target.stride)
  x < target.width
    and y < target.height
    and cell.left <= x < cell.left + cell.width
    and cell.top <= y < cell.top + cell.height
}
