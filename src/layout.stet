// Draws a line of runs, by finding where each starts and then drawing one stretch after another.
part proofs/layout

import ./canvas { inked, level_at }
import ./cell { Cell, extent }
import ./fade { right_fade }
import ./font { Font }
import ./ideal { faded, ink_before, ink_of, kept_at }
import ./lanes { alpha_byte, pixel_bytes }
import ./line { Drawing, Memory }
import ./ideal_runs {
  RunLine, Site, a_span_has_its_letters, cuts_cleanly, later_letters_fall_short,
}
import ./overflow { Fit, room_in, runs_end_past }
import ./pen { rounded }
import ./run { Run, collide_with, end_of, ends_are_in_order, is_in_run, share_units, width_of }
import ./span { Cursor, Span, line_is_too_long, pen_at, skip, stripes_are_in_order }
import ./stretch { Stretch }
import ./target { Length, Target, bounds, bytes_needed, same_outside, smoothing_of }

// Whether a painter can tell each of the runs' fonts from those that it has met, and from each
// other.
pub spec fn knows(memory: Memory, runs: [Run]) -> Bool {
  every run in runs {
    memory.tells_apart(run.font) and not collide_with(runs, run.font)
  }
}

// Whether the runs' fonts are the only ones that another could newly be mistaken for.
pub spec fn adds_only(memory: Memory, earlier: Memory, runs: [Run]) -> Bool {
  every other: Font {
    if earlier.tells_apart(other) and not collide_with(runs, other) { memory.tells_apart(other) }
  }
}

pub fn draw_runs(edit memory: Memory, edit pixels: [u8], target: Target, cell: Cell, runs: [Run]) {
  spec line = RunLine { target, cell, runs }
  spec is_known = knows(old memory, runs)

  proved require pixels.size >= bytes_needed(target), share_units(runs)

  claim never panics except [line_is_too_long]
  claim same_outside(line.visible(), target.stride, old pixels, pixels)
  claim if is_known { line.turns(old pixels, pixels) }
  claim adds_only(memory, old memory, runs)
  claim every width in target.width..1 << 31 {
    if (old memory).is_bounded(width) { memory.is_bounded(width) }
  }

  visible = extent(cell).intersection(bounds(target))
  if visible.is_empty() { return }

  (sight, room) = (sight_of(runs, cell, visible.right), room_in(cell))
  Layout { spans, end } = lay_out(runs, sight)

  // The sight always goes past the room if the fade would show.
  may_fade = sight > room and not spans.is_empty()
  overflows = may_fade and runs_end_past(runs, spans.size - 1, end, room)
  prove spans.is_empty() or is_laid_out(line, spans, overflows, sight)
  prove every at, span in spans { span.font == runs[at].font }
  proof starts_runs(line, spans.size, pixels)
  var first: Size = 0
  while first < spans.size {
    decreases spans.size - first
    invariant first <= spans.size and adds_only(memory, old memory, runs)

    // The pixels have the runs before `first`, and no stretch is left half drawn.
    invariant if is_known { is_drawn_to(line, first, spans.size, old pixels, pixels) }

    if runs[first].text.is_empty() {
      proof if is_known { skips_empty_run(line, first, spans.size, old pixels, pixels) }
      first += 1
      continue
    }

    next = stretch_end(runs[..spans.size], first)
    (stretch, ink) =
      (Stretch { spans: spans[first..next], fit: Fit.of(overflows) }, runs[first].ink)
    prove every font: Font { collide_with(runs, font) or not stretch.collides_with(font) }
    prove if is_known { memory.knows(stretch) }
    spec (drawing, before) = (Drawing { target, cell, stretch, ink }, pixels)
    memory.draw(edit pixels, target, cell, stretch, ink)
    proof if is_known {
      draws_next_stretch(
        line,
        spans,
        overflows,
        sight,
        first,
        next,
        drawing,
        old pixels,
        before,
        pixels,
      )
    }

    first = next
  }

  proof if is_known { ends_runs(line, spans.size, sight, old pixels, pixels) }
}

// Returns how many stripes of a line have to be read, to draw the pixels that are left of `right`.
fn sight_of(runs: [Run], cell: Cell, right: Length) -> Int {
  claim is_far_enough(result, runs, cell, right)

  var reach = 0
  for run in runs { reach = min(reach, run.font.reach.left) }
  sight = 3 * (right - reach - cell.left) - cell.indent

  // It only matters whether the line overflows if its fade would show.
  if right_fade(cell).left < right { max(sight, room_in(cell) + 1) } else { sight }
}

// There's a span for each of a line's first runs, and `end` is where the last of them stops.
data Layout { spans: List<Span>, end: Cursor }

// Lays out the characters that are less than `sight` stripes along the line.
fn lay_out(runs: [Run], sight: Int) -> Layout {
  proved require share_units(runs)

  claim never panics except [line_is_too_long]
  claim result.spans.size <= runs.size
  claim every at, span in result.spans { is_span_of(span, runs, at, sight) }
  claim result.spans.size == runs.size or end_of(runs[..result.spans.size]) >= sight
  claim result.spans.is_empty() or stops_at(result.end, runs, result.spans.size - 1, sight)

  var spans = List<Span>(), end = Cursor { at: 0, pen: 0 }, stripe = 0
  for at, run in runs {
    invariant spans.size == at and stripe <= end_of(runs[..at])
    invariant stripe >= sight or (end.pen == width_of(runs[..at]) and stripe == end_of(runs[..at]))
    invariant at == 0 or stops_at(end, runs, at - 1, sight)

    if stripe >= sight { break }
    span = Span { font: run.font, text: run.text, start: end.pen }
    end = skip(span, span.beginning(), sight)
    spans.push(Span { ..span, text: run.text[..end.at] })
    prove is_span_of(spans[at], runs, at, sight)
    proof stripes_are_in_order(span, end.at)
    prove width_of(runs[..at + 1]) == pen_at(span, run.text.size)
    stripe = run.font.ruler.nearest_stripe(end.pen)
  }

  Layout { spans, end }
}

// Returns the first run after `first` that isn't empty and has another ink, or else the end.
fn stretch_end(runs: [Run], first: Size) -> Size {
  proved require first < runs.size

  claim first < result <= runs.size
  claim every at in first..result {
    runs[at].text.is_empty() or runs[at].ink.id == runs[first].ink.id
  }

  claim result == runs.size
    or not (runs[result].text.is_empty() or runs[result].ink.id == runs[first].ink.id)

  for at in first + 1..runs.size {
    if not runs[at].text.is_empty() and runs[at].ink.id != runs[first].ink.id { return at }
  }

  runs.size
}
