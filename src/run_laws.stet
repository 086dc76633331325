// What follows from the claims of Painter.draw_runs and measure_runs, in a reader's terms. If the
// picture in ideal_runs.stet were wrong, the code could still draw it, but these would fail.
//
// This is laid out as laws.stet is. A law whose name ends in `_for_runs` has a twin there.
part proofs/run_laws

import ./canvas { inked, level_at }
import ./cell { Cell }
import ./charmap { space_code }
import ./font { Font }
import ./glyph { Smoothing }
import ./ideal { adds_one_span, faded, ink_of, kept_at }
import ./laws { fade_width, pixel_at, spaced, spaces_have_the_same_words }
import ./line { Drawing }
import ./ideal_runs { RunLine, Paint, Site, a_span_has_its_letters, cuts_cleanly, letters }
import ./overflow { counted_end_of }
import ./pen { rounded }
import ./run { Run, end_of, width_of }
import ./span { width_is_bounded }
import ./target { Target, is_in, same_outside, smoothing_of }
import ./words {
  are_spaces, have_no_words, is_space, last_spaces, last_spaces_of, words_end_of, words_join,
  words_of_runs_join, words_width, words_width_of,
}

// Whether a line is as wide with other runs, and turns `before` into `after` just the same.
spec fn is_alike_with(line: RunLine, runs: [Run], before: [u8], after: [u8]) -> Bool {
  end_of(runs) == end_of(line.runs)
    and RunLine { ..line, runs }.turns(before, after) == line.turns(before, after)
}

// Whether the other runs have a space for each tab or line break that its own font wasn't given.
spec fn are_spaced(runs: [Run], others: [Run]) -> Bool {
  others.size == runs.size and every at, run in runs {
    others[at].font == run.font
      and identical(others[at].ink, run.ink)
      and utf8_chars(others[at].text) == spaced(run.font, run.text)
  }
}

spec fn char_count(runs: [Run]) -> Int { runs.sum(run => utf8_chars(run.text).size) }

spec fn are_only_spaces(runs: [Run]) -> Bool {
  every run in runs {
    every code in spaced(run.font, run.text) { code == 0x20 }
  }
}

// Whether a pixel is near an edge that the whole line overflows.
spec fn may_fade(line: RunLine, x: Int) -> Bool {
  cell = line.cell
  (cell.indent < 0 and x < cell.left + fade_width(cell))
    or (cell.indent + counted_end_of(line.runs) > 3 * cell.width
      and x >= cell.left + cell.width - fade_width(cell))
}

spec fn is_gray(levels: [u8; 3]) -> Bool { levels[0] == levels[1] and levels[1] == levels[2] }

// The claims leave no byte open, so any two painters draw the same picture.
pub proof fn there_is_one_picture_for_runs(line: RunLine, before: [u8], after: [u8], other: [u8]) {
  (visible, stride) = (line.visible(), line.target.stride)

  require line.turns(before, after), same_outside(visible, stride, before, after)
  require line.turns(before, other), same_outside(visible, stride, before, other)

  claim after == other

  prove every at in 0..after.size {
    if is_in(visible, stride, at) { after[at] == other[at] }
  } by {
    (x, y, byte) = (at % stride / 4, at / stride, at % stride % 4)
    prove level_at(after, line.target, x, y, byte) == after[at]
  }
}

pub proof fn one_run_is_the_plain_line(
  target: Target,
  cell: Cell,
  run: Run,
  before: [u8],
  after: [u8],
) {
  line = RunLine { target, cell, runs: [run] }
  plain = Drawing.plain(target, cell, run.text, run.font, run.ink)

  claim end_of([run]) == rounded(run.font.width_of(run.text), run.font.ruler.units)
  claim if line.turns(before, after) { plain.turns(before, after) }

  prove every x in line.visible().left..line.visible().right {
    every y in line.visible().top..line.visible().bottom {
      every byte in 0..4 {
        line.site(before, x, y, byte).finished([run]).level
          == inked(before, target, run.ink, x, y, byte, plain.coverage(x, y, byte))
      }
    }
  } by {
    one_run_is_plain_at(target, cell, run, before, x, y, byte)
  }
}

pub proof fn no_runs_draw_nothing(line: RunLine, before: [u8], after: [u8]) {
  require line.runs.size == 0, line.turns(before, after)
  require same_outside(line.visible(), line.target.stride, before, after)

  claim after == before and end_of(line.runs) == 0

  there_is_one_picture_for_runs(line, before, after, before)
}

pub proof fn cutting_a_run_changes_nothing(
  line: RunLine,
  at: Int,
  head: Str,
  tail: Str,
  before: [u8],
  after: [u8],
) {
  require 0 <= at < line.runs.size, line.runs[at].text.bytes == head.bytes + tail.bytes

  (runs, run) = (line.runs, line.runs[at])
  (earlier, later) = (runs[..at], runs[at + 1..])
  parts = [Run { ..run, text: head }, Run { ..run, text: tail }]

  claim is_alike_with(line, earlier + parts + later, before, after)

  prove identical(runs, earlier + [run] + later)
  utf8_chars_join(head, tail)
  prove width_of(earlier + parts) == width_of(earlier + [run])
  prove every site: Site {
    identical(site.after(earlier + parts + later), site.after(runs))
  } by {
    parts_paint_alike(site, earlier, run, head, tail)
    the_rest_paints_alike(site, earlier + parts, earlier + [run], later)
  }

  words_join(run.font, utf8_chars(head), utf8_chars(tail))
  words_of_runs_join([parts[0]], [parts[1]])
  middles_end_alike(earlier, parts, [run], later)
  sites_decide(line, earlier + parts + later, before, after)
}

pub proof fn an_empty_run_changes_nothing(
  line: RunLine,
  at: Int,
  run: Run,
  before: [u8],
  after: [u8],
) {
  require 0 <= at <= line.runs.size, run.text.is_empty()
  require every other in line.runs { other.font.ruler.units == run.font.ruler.units }

  (earlier, later) = (line.runs[..at], line.runs[at..])

  claim is_alike_with(line, earlier + [run] + later, before, after)

  prove width_of(earlier + [run]) == width_of(earlier) and rounded(0, run.font.ruler.units) == 0
  prove every site: Site {
    identical(site.after(earlier + [run] + later), site.after(line.runs))
  } by {
    the_rest_paints_alike(site, earlier + [run], earlier, later)
  }

  middles_end_alike(earlier, [run], [], later)
  sites_decide(line, earlier + [run] + later, before, after)
}

pub proof fn tabs_and_breaks_are_spaces_for_runs(
  line: RunLine,
  runs: [Run],
  before: [u8],
  after: [u8],
) {
  require are_spaced(line.runs, runs)

  claim is_alike_with(line, runs, before, after)

  spaces_end_alike(line.runs, runs, runs.size)
  prove every site: Site { identical(site.after(runs), site.after(line.runs)) } by {
    spaces_paint_alike(site, line.runs, runs, runs.size)
  }

  sites_decide(line, runs, before, after)
}

// A line is some runs, the `last` of which ends in a word, and then runs that are only spaces. It's
// the width of the first lot that counts, as measure_runs gives it, or the whole line's if there
// are more than 4,096 spaces. Cutting a run changes nothing, so this covers any line that has a
// word.
pub proof fn words_decide_overflow_for_runs(line: RunLine, last: Int) {
  (runs, cell) = (line.runs, line.cell)

  require 0 <= last < runs.size
  require spaced(runs[last].font, runs[last].text).last() is some(code) and code != 0x20
  require are_only_spaces(runs[last + 1..])

  counted = if char_count(runs[last + 1..]) > 4096 { runs } else { runs[..last + 1] }

  claim line.overflows() == (cell.indent + end_of(counted) > 3 * cell.width)

  (font, codes) = (runs[last].font, utf8_chars(runs[last].text))
  prove codes.size > 0 and not is_space(font, codes[codes.size - 1])
  prove words_width_of(runs[..last + 1]) == width_of(runs[..last + 1])
  prove last_spaces_of(runs[..last + 1]) == 0
  only_spaces_are_no_words(runs[last + 1..])
  words_of_runs_join(runs[..last + 1], runs[last + 1..])
}

pub proof fn spaces_alone_have_no_width(line: RunLine) {
  require are_only_spaces(line.runs)

  width = if char_count(line.runs) > 4096 { end_of(line.runs) } else { 0 }

  claim line.overflows() == (line.cell.indent + width > 3 * line.cell.width)

  only_spaces_are_no_words(line.runs)
  words_of_runs_join([], line.runs)
}

// Moving a cell by a pixel moves its whole picture. Moving just its text leaves the fades behind.
pub proof fn three_stripes_are_one_pixel_for_runs(
  line: RunLine,
  cell: Cell,
  before: [u8],
  after: [u8],
  moved_before: [u8],
  moved_after: [u8],
  x: Int,
  y: Int,
) {
  moved = RunLine { ..line, cell }

  require cell == Cell { ..line.cell, left: cell.left, indent: cell.indent }
  require 3 * cell.left + cell.indent == 3 * line.cell.left + line.cell.indent + 3
  require cell.indent == line.cell.indent or not (may_fade(line, x) or may_fade(moved, x + 1))
  require line.turns(before, after), moved.turns(moved_before, moved_after)
  require line.visible().has(x, y), moved.visible().has(x + 1, y)
  require pixel_at(moved_before, moved.target, x + 1, y) == pixel_at(before, line.target, x, y)

  claim pixel_at(moved_after, moved.target, x + 1, y) == pixel_at(after, line.target, x, y)
}

// Away from the edges that it overflows, a line is just as it would be with no fade.
pub proof fn only_overflows_fade_for_runs(line: RunLine, before: [u8], x: Int, y: Int, byte: Int) {
  sharp = RunLine { ..line, cell: Cell { ..line.cell, fade: 0 } }

  require not may_fade(line, x)

  claim line.site(before, x, y, byte) == sharp.site(before, x, y, byte)
  claim line.site(before, x, y, byte).kept == 256
}

// The pixel is `distance` pixels from an edge that the line overflows. Every stretch is faded there
// by the same straight ramp, and none leaves any ink at the very edge.
pub proof fn every_overflow_fades_for_runs(
  line: RunLine,
  before: [u8],
  after: [u8],
  x: Int,
  y: Int,
  distance: Int,
) {
  cell = line.cell

  require (cell.indent < 0 and x == cell.left + distance)
    or (cell.indent + counted_end_of(line.runs) > 3 * cell.width
      and x == cell.left + cell.width - 1 - distance)
  require 0 <= distance < fade_width(cell)
  require line.turns(before, after), line.visible().has(x, y)

  claim every byte in 0..4 {
    line.site(before, x, y, byte).kept == 256 * distance / fade_width(cell)
  }

  claim distance > 0 or pixel_at(after, line.target, x, y) == pixel_at(before, line.target, x, y)

  prove every byte in 0..4 {
    if distance == 0 {
      level_at(after, line.target, x, y, byte) == level_at(before, line.target, x, y, byte)
    }
  } by {
    nothing_is_kept(line.site(before, x, y, byte), line.runs)
  }
}

// With gray smoothing, gray inks on a gray pixel leave it gray.
pub proof fn gray_has_no_fringes_for_runs(
  line: RunLine,
  before: [u8],
  after: [u8],
  x: Int,
  y: Int,
) {
  (was, now) = (pixel_at(before, line.target, x, y), pixel_at(after, line.target, x, y))

  require line.target.alpha is not :opaque or line.target.stripes is :unknown
  require line.turns(before, after), line.visible().has(x, y)
  require was.0 == was.1, was.1 == was.2, every run in line.runs { is_gray(run.ink.id.levels) }

  claim now.0 == now.1 and now.1 == now.2

  prove every byte in 1..3 {
    level_at(after, line.target, x, y, byte) == level_at(after, line.target, x, y, 0)
  } by {
    grays_paint_alike(line.site(before, x, y, 0), line.site(before, x, y, byte), line.runs)
  }
}

// So `line_is_too_long` is only reached if the runs have over 256 MB between them.
pub proof fn a_byte_has_one_advance_at_most(runs: [Run]) {
  claim width_of(runs) <= runs.sum(run => run.text.size) * (1 << 32)

  if runs.last() is some(last) {
    a_byte_has_one_advance_at_most(runs[..runs.size - 1])
    width_is_bounded(last.font, last.text)
  }
}
