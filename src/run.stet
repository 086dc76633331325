// A line that's made of runs, each with its own font and ink.
import ./font { Font }
import ./ink { Ink }
import ./pen { Pen, UnitsPerPixel, rounded, rounds_in_order }
import ./span { Span, line_is_too_long }
import ./words { are_spaces, last_spaces, most_spaces, words_width }

// A run only borrows its parts, so making one copies none of them.
pub data Run { text: Str, font: read Font, ink: read Ink }

// A line's first font has `expected` units to a pixel, and a later one has `found`.
pub data MixedUnits { expected: UnitsPerPixel, found: UnitsPerPixel }

MixedUnits is Shown {
  fn text(self) -> Text {
    "a line's fonts must have the same units to a pixel, but these have {@expected} and {@found}"
  }
}

// A line's width, and where each of its runs starts. Both are in stripes from the line's start.
pub data Measures { width: Int, starts: List<Int> }

pub spec fn share_units(runs: [Run]) -> Bool {
  every run in runs { run.font.ruler.units == runs[0].font.ruler.units }
}

// The exact sum of all the runs' advances.
pub spec fn width_of(runs: [Run]) -> Int { runs.sum(run => run.font.width_of(run.text)) }

// The stripe that's nearest to that.
pub spec fn end_of(runs: [Run]) -> Int {
  if runs.size == 0 { 0 } else { rounded(width_of(runs), runs[0].font.ruler.units) }
}

pub spec fn have_no_words(runs: [Run]) -> Bool {
  every run in runs { are_spaces(run.font, utf8_chars(run.text)) }
}

// The exact sum of the advances, without those of the spaces at the line's end.
pub spec fn words_width_of(runs: [Run]) -> Int {
  opaque

  claim 0 <= result <= width_of(runs)

  run = runs.last() else return 0
  (earlier, codes) = (runs[..runs.size - 1], utf8_chars(run.text))
  if are_spaces(run.font, codes) { return words_width_of(earlier) }
  width_of(earlier) + words_width(run.font, codes)
}

// The stripe that's nearest to that.
pub spec fn words_end_of(runs: [Run]) -> Int {
  if runs.size == 0 { 0 } else { rounded(words_width_of(runs), runs[0].font.ruler.units) }
}

// How many spaces the line ends in, whichever runs they're in.
pub spec fn last_spaces_of(runs: [Run]) -> Int {
  opaque

  claim result >= 0

  run = runs.last() else return 0
  (earlier, codes) = (runs[..runs.size - 1], utf8_chars(run.text))
  last_spaces(run.font, codes)
    + if are_spaces(run.font, codes) { last_spaces_of(earlier) } else { 0 }
}

// The stripe that decides whether the line overflows.
pub spec fn counted_end_of(runs: [Run]) -> Int {
  if last_spaces_of(runs) > most_spaces { end_of(runs) } else { words_end_of(runs) }
}

pub proof fn ends_are_in_order(runs: [Run], at: Int, later: Int) {
  require 0 <= at <= later <= runs.size, runs.size > 0

  units = runs[0].font.ruler.units

  claim end_of(runs[..at]) <= end_of(runs[..later])
  claim end_of(runs[..later]) == rounded(width_of(runs[..later]), units)

  prove width_of(runs[..at]) <= width_of(runs[..later])
  prove rounded(0, units) == 0
  rounds_in_order(width_of(runs[..at]), width_of(runs[..later]), units)
}

// Runs of spaces only count if there's a word after them.
pub proof fn words_of_runs_join(head: [Run], tail: [Run]) {
  decreases tail.size

  claim have_no_words(head + tail) == (have_no_words(head) and have_no_words(tail))
  claim words_width_of(head + tail)
    == if have_no_words(tail) {
      words_width_of(head)
    } else {
      width_of(head) + words_width_of(tail)
    }

  claim last_spaces_of(head + tail)
    == last_spaces_of(tail) + if have_no_words(tail) { last_spaces_of(head) } else { 0 }

  if tail.size > 0 { words_of_runs_join(head, tail[..tail.size - 1]) }
}

// Whether one of the runs' fonts is another than `font`, with the same digest.
pub spec fn collide_with(runs: [Run], font: Font) -> Bool {
  any run in runs { run.font.collides_with(font) }
}

// Advances can only be added up exactly if they're all in the same units.
pub fn check_units(runs: [Run]) fails MixedUnits {
  claim fails == not share_units(runs)

  for run in runs {
    (expected, found) = (runs[0].font.ruler.units, run.font.ruler.units)
    if found != expected { fail MixedUnits { expected, found } }
  }
}

pub fn measure(runs: [Run]) -> Measures {
  proved require share_units(runs)

  claim never panics except [line_is_too_long]
  claim result.width == end_of(runs) and result.starts.size == runs.size
  claim every at, start in result.starts { start == end_of(runs[..at]) }

  var starts = List<Int>(), pen: Pen = 0, stripe = 0
  for at, run in runs {
    invariant pen == width_of(runs[..at]) and stripe == end_of(runs[..at])

    starts.push(stripe)
    pen = Span { font: run.font, text: run.text, start: pen }.end()
    stripe = run.font.ruler.nearest_stripe(pen)
  }

  Measures { width: stripe, starts }
}
