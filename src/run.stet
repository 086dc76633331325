// A line that's made of runs, each with its own font and ink.
import ./font { Font }
import ./ink { Ink }
import ./pen { Pen, UnitsPerPixel, rounded, rounds_in_order }
import ./span { Cursor, Span, line_is_too_long }

// A run only borrows its parts, so making one copies none of them.
pub data Run { text: Str, font: read Font, ink: read Ink }

// A line's first font has `expected` units to a pixel, and a later one has `found`.
pub data MixedUnits { expected: UnitsPerPixel, found: UnitsPerPixel }

MixedUnits is Shown {
  fn text(self) -> Text {
    "a line's fonts must have the same units to a pixel, but these have {@expected} and {@found}"
  }
}

// A line's width, and where each of its runs starts. Both are in stripes from the line's start.
pub data Measures { width: Int, starts: List<Int> }

pub spec fn share_units(runs: [Run]) -> Bool {
  every run in runs { run.font.ruler.units == runs[0].font.ruler.units }
}

// The exact sum of all the runs' advances.
pub spec fn width_of(runs: [Run]) -> Int { runs.sum(run => run.font.width_of(run.text)) }

// The stripe that's nearest to that.
pub spec fn end_of(runs: [Run]) -> Int {
  if runs.size == 0 { 0 } else { rounded(width_of(runs), runs[0].font.ruler.units) }
}

// Whether a cursor is on the run `at`, with the pen that it has in the whole line.
pub spec fn is_in_run(cursor: Cursor, runs: [Run], at: Int) -> Bool {
  0 <= at < runs.size
    and runs[at].text.is_boundary(cursor.at)
    and cursor.pen
      == width_of(runs[..at]) + runs[at].font.width_of(runs[at].text.bytes[..cursor.at])
}

pub proof fn ends_are_in_order(runs: [Run], at: Int, later: Int) {
  require 0 <= at <= later <= runs.size, runs.size > 0

  units = runs[0].font.ruler.units

  claim end_of(runs[..at]) <= end_of(runs[..later])
  claim end_of(runs[..later]) == rounded(width_of(runs[..later]), units)

  prove width_of(runs[..at]) <= width_of(runs[..later])
  prove rounded(0, units) == 0
  rounds_in_order(width_of(runs[..at]), width_of(runs[..later]), units)
}

// Whether one of the runs' fonts is another than `font`, with the same digest.
pub spec fn collide_with(runs: [Run], font: Font) -> Bool {
  any run in runs { run.font.collides_with(font) }
}

// Advances can only be added up exactly if they're all in the same units.
pub fn check_units(runs: [Run]) fails MixedUnits {
  claim fails == not share_units(runs)

  for run in runs {
    (expected, found) = (runs[0].font.ruler.units, run.font.ruler.units)
    if found != expected { fail MixedUnits { expected, found } }
  }
}

pub fn measure(runs: [Run]) -> Measures {
  proved require share_units(runs)

  claim never panics except [line_is_too_long]
  claim result.width == end_of(runs) and result.starts.size == runs.size
  claim every at, start in result.starts { start == end_of(runs[..at]) }

  var starts = List<Int>(), pen: Pen = 0, stripe = 0
  for at, run in runs {
    invariant pen == width_of(runs[..at]) and stripe == end_of(runs[..at])

    starts.push(stripe)
    pen = Span { font: run.font, text: run.text, start: pen }.end()
    stripe = run.font.ruler.nearest_stripe(pen)
  }

  Measures { width: stripe, starts }
}
