// What a line of runs should look like, with no spans, windows or caches. Only claims use this.
part proofs/ideal_runs

import ./area { Area }
import ./canvas { level_at, stripe_for }
import ./cell { Cell }
import ./font { Font }
import ./glyph { Smoothing }
import ./ideal { adds_one_glyph, faded, ink_before, kept_at }
import ./ink { Ink }
import ./lanes { alpha_byte, pixel_bytes }
import ./line { visible_part }
import ./overflow { counted_end_of }
import ./pen { rounded }
import ./pixel { blended }
import ./run { Run, width_of }
import ./span { Span, moves_by_advance, pen_at, reads_one_char }
import ./target { Target, smoothing_of }

// What a call draws. It has nothing of the painter's.
pub spec data RunLine { target: Target, cell: Cell, runs: [Run] }

// Whether each byte of the cell has had the runs painted on it.
pub spec fn RunLine.turns(self, before: [u8], after: [u8]) -> Bool {
  opaque

  every x in @visible().left..@visible().right {
    every y in @visible().top..@visible().bottom {
      every byte in 0..pixel_bytes {
        level_at(after, @target, x, y, byte) == @site(before, x, y, byte).finished(@runs).level
      }
    }
  }
}

pub spec fn RunLine.visible(self) -> Area { visible_part(@target, @cell) }

pub spec fn RunLine.overflows(self) -> Bool {
  @cell.indent + counted_end_of(@runs) > 3 * @cell.width
}

// One byte of a pixel, which starts as `level`, with `alpha` as the pixel's fourth. It's `along`
// stripes from the line's start and `row` below the baseline, and keeps `kept` 256ths of any ink.
pub spec data Site {
  target: Target,
  byte: Int,
  level: Int,
  alpha: Int,
  along: Int,
  row: Int,
  kept: Int,
}

pub spec fn RunLine.site(self, pixels: [u8], x: Int, y: Int, byte: Int) -> Site {
  stripe = if smoothing_of(@target) is :gray { 0 } else { stripe_for(@target, byte) }
  Site {
    target: @target,
    byte,
    level: level_at(pixels, @target, x, y, byte),
    alpha: level_at(pixels, @target, x, y, alpha_byte),
    along: 3 * (x - @cell.left) - @cell.indent + stripe,
    row: y - @cell.top - @cell.baseline,
    kept: kept_at(@cell, @overflows(), x),
  }
}

// A site partway through a line. The latest stretch has left `wet` coverage of its ink there, which
// hasn't been blended in yet.
pub spec data Paint { level: Int, alpha: Int, ink: Ink? = none, wet: Int = 0 }

pub spec fn Site.finished(self, runs: [Run]) -> Paint { @dried(@after(runs)) }

pub spec fn Site.after(self, runs: [Run]) -> Paint {
  opaque

  run = runs.last() else return Paint { level: @level, alpha: @alpha }
  earlier = runs[..runs.size - 1]
  @painted(@after(earlier), run, @ink_of(run, width_of(earlier)))
}

// An empty run is left out. Any other adds to the latest stretch, or else starts a new one.
pub spec fn Site.painted(self, paint: Paint, run: Run, coverage: Int) -> Paint {
  if run.text.is_empty() { return paint }
  if paint.is_in(run.ink) { return Paint { ..paint, wet: paint.wet + coverage } }
  Paint { ..@dried(paint), ink: run.ink, wet: coverage }
}

pub spec fn Paint.is_in(self, other: Ink) -> Bool { @ink is some(ink) and ink.id == other.id }

// A stretch's coverage goes as far as solid, and is faded and blended once.
pub spec fn Site.dried(self, paint: Paint) -> Paint {
  ink = paint.ink else return Paint { level: paint.level, alpha: paint.alpha }
  coverage = faded(min(paint.wet, 255), @kept)
  Paint {
    level: blended(ink, @target, @byte, paint.level, paint.alpha, coverage),
    alpha: blended(ink, @target, alpha_byte, paint.alpha, paint.alpha, coverage),
  }
}

// How much a run covers of the site, if it starts `pen` units along the line.
pub spec fn Site.ink_of(self, run: Run, pen: Int) -> Int {
  letters(run.font, smoothing_of(@target), utf8_chars(run.text), pen, @along, @row)
}

// Adds up some characters' glyphs, each on the stripe that's nearest to its exact pen.
pub spec fn letters(
  font: Font,
  smoothing: Smoothing,
  codes: [Int],
  pen: Int,
  x: Int,
  y: Int,
) -> Int {
  opaque

  claim result >= 0

  code = codes.first() else return 0
  font.sheet(smoothing).covered(font.glyph_of(code), x - rounded(pen, font.ruler.units), y)
    + letters(font, smoothing, codes[1..], pen + font.advances([code]), x, y)
}
