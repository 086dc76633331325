// Draws a line of runs, by finding where each starts and then drawing one stretch after another.
import ./cell { Cell, extent }
import ./fade { right_fade }
import ./font { Span, line_is_too_long, skip }
import ./line { Scratch }
import ./pen { Pen }
import ./run { Run, share_units }
import ./stretch { Stretch }
import ./target { Length, Target, bounds, bytes_needed }

pub fn draw_runs(
  edit scratch: Scratch,
  edit pixels: [u8],
  target: Target,
  cell: Cell,
  runs: [Run],
) {
  proved require pixels.size >= bytes_needed(target), share_units(runs)

  claim never panics except [line_is_too_long]

  visible = extent(cell).intersection(bounds(target))
  if visible.is_empty() { return }

  Layout { spans, end } = lay_out(runs, sight_of(runs, cell, visible.right))
  overflows = end > 3 * cell.width - cell.indent
  var first: Size = 0
  while first < spans.size {
    decreases spans.size - first

    if runs[first].text.is_empty() {
      first += 1
      continue
    }

    next = stretch_end(runs[..spans.size], first)
    stretch = Stretch { spans: spans[first..next], overflows }
    scratch.draw(edit pixels, target, cell, stretch, runs[first].ink)
    first = next
  }
}

// Returns how many stripes of a line have to be read, to draw the pixels that are left of `right`.
fn sight_of(runs: [Run], cell: Cell, right: Length) -> Int {
  var reach = 0
  for run in runs { reach = min(reach, run.font.reach.left) }
  sight = 3 * (right - reach - cell.left) - cell.indent

  // It only matters whether the line overflows if its fade would show.
  if right_fade(cell).left < right { max(sight, 3 * cell.width - cell.indent + 1) } else { sight }
}

// There's a span for each of a line's first runs, and they end `end` stripes along it.
data Layout { spans: List<Span>, end: Int }

// Lays out the characters that are less than `sight` stripes along the line. The rest aren't read.
fn lay_out(runs: [Run], sight: Int) -> Layout {
  claim never panics except [line_is_too_long]
  claim result.spans.size <= runs.size

  var spans = List<Span>(), pen: Pen = 0, end = 0
  for at, run in runs {
    invariant spans.size == at

    if end >= sight { break }
    span = Span { font: run.font, text: run.text, start: pen }
    cursor = skip(span, span.beginning(), sight)
    spans.push(Span { ..span, text: run.text[..cursor.at] })
    (pen, end) = (cursor.pen, run.font.ruler.nearest_stripe(cursor.pen))
  }

  Layout { spans, end }
}

// Returns the first run after `first` that isn't empty and has another ink, or else the end.
fn stretch_end(runs: [Run], first: Size) -> Size {
  proved require first < runs.size

  claim first < result <= runs.size

  for at in first + 1..runs.size {
    if not runs[at].text.is_empty() and runs[at].ink.id != runs[first].ink.id { return at }
  }

  runs.size
}
