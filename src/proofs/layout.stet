// Why drawing the spans that are in sight, a stretch at a time, draws the whole line.
part of layout

// Whether a span is the run at `at`, where it belongs, for at least `sight` stripes of the line.
spec fn is_span_of(span: Span, runs: [Run], at: Int, sight: Int) -> Bool {
  opaque

  if not 0 <= at < runs.size { return false }
  (run, size) = (runs[at], span.text.size)
  span.font == run.font
    and span.start == width_of(runs[..at])
    and run.text.is_boundary(size)
    and span.text.bytes == run.text.bytes[..size]
    and (size == run.text.size
      or rounded(span.start + run.font.width_of(span.text), run.font.ruler.units) >= sight)
}

// Whether a cursor is at the end of the run `at`, or in it and at least `sight` stripes along.
spec fn stops_at(end: Cursor, runs: [Run], at: Int, sight: Int) -> Bool {
  is_in_run(end, runs, at)
    and (end.at == runs[at].text.size or rounded(end.pen, runs[at].font.ruler.units) >= sight)
}

// Whether nothing that's `sight` stripes along the line or more can change the pixels that show.
spec fn is_far_enough(sight: Int, runs: [Run], cell: Cell, right: Int) -> Bool {
  (every run in runs {
    3 * (right - cell.left) - cell.indent - sight <= 3 * run.font.reach.left
  })
    and (sight > 3 * cell.width - cell.indent
      or right <= cell.left + cell.width - min(cell.fade, cell.width / 2))
}

// Whether a site is out of the reach of every character that's `sight` stripes along or more.
spec fn is_short_of(site: Site, runs: [Run], sight: Int) -> Bool {
  every run in runs { site.along - sight < 3 * run.font.reach.left }
}

spec fn is_one_stretch(runs: [Run], first: Int, next: Int) -> Bool {
  0 <= first < next <= runs.size and not runs[first].text.is_empty() and every at in first..next {
    runs[at].text.is_empty() or runs[at].ink.id == runs[first].ink.id
  }
}

// Whether the first `count` runs have been drawn, and the next of the first `shown`, if there is
// one, can't add to their last stretch.
spec fn is_drawn_to(line: RunLine, count: Int, shown: Int, before: [u8], after: [u8]) -> Bool {
  opaque

  0 <= count <= shown <= line.runs.size and every x in line.visible().left..line.visible().right {
    every y in line.visible().top..line.visible().bottom {
      every byte in 0..pixel_bytes { is_drawn_at(line, count, shown, before, after, x, y, byte) }
    }
  }
}

spec fn is_drawn_at(
  line: RunLine,
  count: Int,
  shown: Int,
  before: [u8],
  after: [u8],
  x: Int,
  y: Int,
  byte: Int,
) -> Bool {
  opaque

  if not 0 <= count <= shown <= line.runs.size { return false }
  (site, runs) = (line.site(before, x, y, byte), line.runs)
  paint = site.after(runs[..count])
  level_at(after, line.target, x, y, byte) == site.dried(paint).level
    and level_at(after, line.target, x, y, alpha_byte) == site.dried(paint).alpha
    and (count == shown
      or paint.ink is none
      or not (runs[count].text.is_empty() or paint.is_in(runs[count].ink)))
}

proof fn starts_runs(line: RunLine, shown: Int, pixels: [u8]) {
  require 0 <= shown <= line.runs.size

  claim is_drawn_to(line, 0, shown, pixels, pixels)
}

proof fn skips_empty_run(line: RunLine, at: Int, shown: Int, before: [u8], after: [u8]) {
  require 0 <= at < shown <= line.runs.size, line.runs[at].text.is_empty()
  require is_drawn_to(line, at, shown, before, after)

  claim is_drawn_to(line, at + 1, shown, before, after)

  prove every x in line.visible().left..line.visible().right {
    every y in line.visible().top..line.visible().bottom {
      every byte in 0..pixel_bytes { is_drawn_at(line, at + 1, shown, before, after, x, y, byte) }
    }
  } by {
    prove is_drawn_at(line, at, shown, before, after, x, y, byte)
  }
}

proof fn span_has_its_ink(site: Site, span: Span, runs: [Run], at: Int, sight: Int) {
  require 0 <= at < runs.size, is_span_of(span, runs, at, sight), is_short_of(site, runs, sight)

  (run, smoothing, size) = (runs[at], smoothing_of(site.target), span.text.size)

  claim ink_before(span, smoothing, size, site.along, site.row)
    == site.ink_of(run, width_of(runs[..at]))
  claim not run.text.is_empty() or site.ink_of(run, width_of(runs[..at])) == 0

  (x, y) = (site.along, site.row)
  a_span_has_its_letters(span, smoothing, 0, x, y)
  cuts_cleanly(run.font, smoothing, run.text, size, span.start, x, y)
  if size < run.text.size {
    rest = utf8_chars(run.text.bytes[size..])
    later_letters_fall_short(
      run.font,
      smoothing,
      rest,
      span.start + run.font.width_of(span.text),
      x,
      y,
    )
  }
}

proof fn stretch_adds_up(
  site: Site,
  spans: [Span],
  runs: [Run],
  first: Int,
  next: Int,
  sight: Int,
) {
  require is_one_stretch(runs, first, next), next <= spans.size, is_short_of(site, runs, sight)
  require every at, span in spans { is_span_of(span, runs, at, sight) }
  require not site.after(runs[..first]).is_in(runs[first].ink)
  decreases next

  (under, paint) = (site.finished(runs[..first]), site.after(runs[..next]))

  claim paint.level == under.level and paint.alpha == under.alpha
  claim paint.ink is some(ink) and identical(ink, runs[first].ink)
  claim paint.wet == ink_of(spans[first..next], smoothing_of(site.target), site.along, site.row)

  last = next - 1
  if last > first { stretch_adds_up(site, spans, runs, first, last, sight) }
  span_has_its_ink(site, spans[last], runs, last, sight)
}

// Whether a layout has all that it takes to draw a line.
spec fn is_laid_out(line: RunLine, spans: [Span], overflows: Bool, sight: Int) -> Bool {
  spans.size <= line.runs.size
    and is_far_enough(sight, line.runs, line.cell, line.visible().right)
    and (every at, span in spans { is_span_of(span, line.runs, at, sight) })
    and (overflows == line.overflows() or sight <= 3 * line.cell.width - line.cell.indent)
}

spec fn is_next_stretch(
  line: RunLine,
  spans: [Span],
  first: Int,
  next: Int,
  drawing: Drawing,
) -> Bool {
  runs = line.runs
  is_one_stretch(runs, first, next)
    and next <= spans.size <= runs.size
    and (next == spans.size
      or not (runs[next].text.is_empty() or runs[next].ink.id == runs[first].ink.id))
    and drawing.target == line.target
    and drawing.cell == line.cell
    and drawing.stretch.spans == spans[first..next]
    and identical(drawing.ink, runs[first].ink)
}

proof fn stretch_has_its_coverage(
  line: RunLine,
  drawing: Drawing,
  overflows: Bool,
  sight: Int,
  pixels: [u8],
  x: Int,
  y: Int,
  byte: Int,
) {
  require drawing.target == line.target,
    drawing.cell == line.cell,
    drawing.stretch.fit == Fit.of(overflows)
  require is_far_enough(sight, line.runs, line.cell, line.visible().right)
  require overflows == line.overflows() or sight <= 3 * line.cell.width - line.cell.indent
  require line.visible().has(x, y), 0 <= byte < pixel_bytes

  site = line.site(pixels, x, y, byte)
  wet = ink_of(drawing.stretch.spans, smoothing_of(line.target), site.along, site.row)

  claim is_short_of(site, line.runs, sight)
  claim drawing.coverage(x, y, byte) == faded(min(wet, 255), site.kept)
  claim line.target.alpha is :opaque
    or drawing.coverage(x, y, alpha_byte) == drawing.coverage(x, y, byte)

  prove kept_at(drawing.line().column, overflows, x) == site.kept
}

proof fn draws_next_stretch(
  line: RunLine,
  spans: [Span],
  overflows: Bool,
  sight: Int,
  first: Int,
  next: Int,
  drawing: Drawing,
  start: [u8],
  before: [u8],
  after: [u8],
) {
  require is_laid_out(line, spans, overflows, sight),
    is_next_stretch(line, spans, first, next, drawing)
  require drawing.stretch.fit == Fit.of(overflows)
  require is_drawn_to(line, first, spans.size, start, before), drawing.turns(before, after)

  claim is_drawn_to(line, next, spans.size, start, after)

  prove every x in line.visible().left..line.visible().right {
    every y in line.visible().top..line.visible().bottom {
      every byte in 0..pixel_bytes {
        is_drawn_at(line, next, spans.size, start, after, x, y, byte)
      }
    }
  } by {
    (site, target, ink) = (line.site(start, x, y, byte), line.target, drawing.ink)
    prove is_drawn_at(line, first, spans.size, start, before, x, y, byte)
    stretch_has_its_coverage(line, drawing, overflows, sight, start, x, y, byte)
    stretch_adds_up(site, spans, line.runs, first, next, sight)
    prove level_at(after, target, x, y, byte)
      == inked(before, target, ink, x, y, byte, drawing.coverage(x, y, byte))
    prove level_at(after, target, x, y, alpha_byte)
      == inked(before, target, ink, x, y, alpha_byte, drawing.coverage(x, y, alpha_byte))
    prove level_at(after, target, x, y, alpha_byte) == site.finished(line.runs[..next]).alpha
  }
}

// The runs from `count` to `end` start out of sight.
proof fn later_runs_fall_short(site: Site, runs: [Run], count: Int, end: Int, sight: Int) {
  require 0 <= count <= end <= runs.size, share_units(runs), is_short_of(site, runs, sight)
  require count == runs.size or end_of(runs[..count]) >= sight
  decreases end

  claim site.finished(runs[..end]).level == site.finished(runs[..count]).level

  if end > count {
    (last, run) = (end - 1, runs[end - 1])
    later_runs_fall_short(site, runs, count, last, sight)
    ends_are_in_order(runs, count, last)
    pen = width_of(runs[..last])
    later_letters_fall_short(
      run.font,
      smoothing_of(site.target),
      utf8_chars(run.text),
      pen,
      site.along,
      site.row,
    )
  }
}

proof fn ends_runs(line: RunLine, shown: Int, sight: Int, before: [u8], after: [u8]) {
  runs = line.runs

  require 0 <= shown <= runs.size, is_drawn_to(line, shown, shown, before, after)
  require share_units(runs), is_far_enough(sight, runs, line.cell, line.visible().right)
  require shown == runs.size or end_of(runs[..shown]) >= sight

  claim line.turns(before, after)

  prove every x in line.visible().left..line.visible().right {
    every y in line.visible().top..line.visible().bottom {
      every byte in 0..pixel_bytes {
        level_at(after, line.target, x, y, byte)
          == line.site(before, x, y, byte).finished(runs).level
      }
    }
  } by {
    later_runs_fall_short(line.site(before, x, y, byte), runs, shown, runs.size, sight)
  }
}
