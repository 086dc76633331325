// Draws a line of runs, by finding where each starts and then drawing one stretch after another.
part proofs/layout

import ./canvas { inked, level_at }
import ./cell { Cell, extent }
import ./fade { right_fade }
import ./font { Font }
import ./ideal { faded, ink_before, ink_of, kept_at }
import ./lanes { alpha_byte, pixel_bytes }
import ./line { Drawing, Memory }
import ./ideal_runs {
  RunLine, Site, a_span_has_its_letters, cuts_cleanly, later_letters_fall_short,
}
import ./overflow { Tally, are_padding, counted_end_of, last_is_word, most_spaces, overflows_in }
import ./pen { Pen, rounded, rounds_in_order }
import ./run { Run, collide_with, end_of, ends_are_in_order, share_units, width_of }
import ./span { Span, line_is_too_long, pen_at, skip, stripes_are_in_order }
import ./stretch { Stretch }
import ./target { Length, Target, bounds, bytes_needed, same_outside, smoothing_of }
import ./words {
  are_spaces, have_no_words, last_spaces, last_spaces_of, words_end, words_end_inside, words_end_of,
  words_of_runs_join, words_width_of,
}

// Whether a painter can tell each of the runs' fonts from those that it has met, and from each
// other.
pub spec fn knows(memory: Memory, runs: [Run]) -> Bool {
  every run in runs {
    memory.tells_apart(run.font) and not collide_with(runs, run.font)
  }
}

// Whether the runs' fonts are the only ones that another could newly be mistaken for.
pub spec fn adds_only(memory: Memory, earlier: Memory, runs: [Run]) -> Bool {
  every other: Font {
    if earlier.tells_apart(other) and not collide_with(runs, other) { memory.tells_apart(other) }
  }
}

pub fn draw_runs(edit memory: Memory, edit pixels: [u8], target: Target, cell: Cell, runs: [Run]) {
  spec line = RunLine { target, cell, runs }
  spec is_known = knows(old memory, runs)

  proved require pixels.size >= bytes_needed(target), share_units(runs)

  claim never panics except [line_is_too_long]
  claim same_outside(line.visible(), target.stride, old pixels, pixels)
  claim if is_known { line.turns(old pixels, pixels) }
  claim adds_only(memory, old memory, runs)
  claim every width in target.width..1 << 31 {
    if (old memory).is_bounded(width) { memory.is_bounded(width) }
  }

  visible = extent(cell).intersection(bounds(target))
  if visible.is_empty() { return }

  sight = sight_of(runs, cell, visible.right)
  Layout { spans, overflows } = lay_out(runs, sight, 3 * cell.width - cell.indent)
  prove is_laid_out(line, spans, overflows, sight)
  prove every at, span in spans { span.font == runs[at].font }
  proof starts_runs(line, spans.size, pixels)
  var first: Size = 0
  while first < spans.size {
    decreases spans.size - first
    invariant first <= spans.size and adds_only(memory, old memory, runs)

    // The pixels have the runs before `first`, and no stretch is left half drawn.
    invariant if is_known { is_drawn_to(line, first, spans.size, old pixels, pixels) }

    if runs[first].text.is_empty() {
      proof if is_known { skips_empty_run(line, first, spans.size, old pixels, pixels) }
      first += 1
      continue
    }

    next = stretch_end(runs[..spans.size], first)
    (stretch, ink) = (Stretch { spans: spans[first..next], overflows }, runs[first].ink)
    prove every font: Font { collide_with(runs, font) or not stretch.collides_with(font) }
    prove if is_known { memory.knows(stretch) }
    spec (drawing, before) = (Drawing { target, cell, stretch, ink }, pixels)
    memory.draw(edit pixels, target, cell, stretch, ink)
    proof if is_known {
      draws_next_stretch(
        line,
        spans,
        overflows,
        sight,
        first,
        next,
        drawing,
        old pixels,
        before,
        pixels,
      )
    }

    first = next
  }

  proof if is_known { ends_runs(line, spans.size, sight, old pixels, pixels) }
}

// Returns how many stripes of a line have to be read, to draw the pixels that are left of `right`.
fn sight_of(runs: [Run], cell: Cell, right: Length) -> Int {
  claim is_far_enough(result, runs, cell, right)

  var reach = 0
  for run in runs { reach = min(reach, run.font.reach.left) }
  sight = 3 * (right - reach - cell.left) - cell.indent

  // It only matters whether the line overflows if its fade would show.
  if right_fade(cell).left < right { max(sight, 3 * cell.width - cell.indent + 1) } else { sight }
}

// There's a span for each of a line's first runs.
data Layout { spans: List<Span>, overflows: Bool }

// Lays out the characters that are less than `sight` stripes along the line. If that's more than
// `room`, it also finds whether the line overflows that, and only reads on to look for a word.
fn lay_out(runs: [Run], sight: Int, room: Int) -> Layout {
  proved require share_units(runs)

  claim never panics except [line_is_too_long]
  claim result.spans.size <= runs.size
  claim every at, span in result.spans { is_span_of(span, runs, at, sight) }
  claim result.spans.size == runs.size or end_of(runs[..result.spans.size]) >= sight
  claim sight <= room or result.overflows == (counted_end_of(runs) > room)

  // A line that ends in a word overflows by its whole width, so no gap in it has to be read.
  is_unpadded = last_is_word(runs)
  var spans = List<Span>(), pen: Pen = 0, end = 0, overflows = room < 0, spaces: Tally = 0
  for at, run in runs {
    invariant spans.size == at and end <= end_of(runs[..at])
    invariant end >= sight or (pen == width_of(runs[..at]) and end == end_of(runs[..at]))

    // It's only ever set rightly, and no word or space of the runs so far has been missed.
    invariant if overflows {
      counted_end_of(runs) > room
    } else {
      sight <= room
        or (counted_end_of(runs[..at]) <= room
          and if is_unpadded {
            end <= room
          } else {
            spaces == min(last_spaces_of(runs[..at]), most_spaces + 1)
          })
    }

    if end >= sight { break }
    span = Span { font: run.font, text: run.text, start: pen }
    cursor = skip(span, span.beginning(), sight)
    spans.push(Span { ..span, text: run.text[..cursor.at] })
    prove is_span_of(spans[at], runs, at, sight)
    proof stripes_are_in_order(span, cursor.at)
    prove width_of(runs[..at + 1]) == pen_at(span, run.text.size)
    proof adds_next_words(runs, at, span)
    proof later_words_count(runs, at + 1)
    (pen, end) = (cursor.pen, run.font.ruler.nearest_stripe(cursor.pen))
    if sight > room and not overflows {
      overflows = if is_unpadded {
        end > room
      } else {
        overflows_in(span, cursor, room, edit spaces)
      }
    }
  }

  proof later_words_count(runs, spans.size)
  if end >= sight > room and not overflows {
    overflows = not are_padding(runs[spans.size..], spaces)
  }

  Layout { spans, overflows }
}

// Returns the first run after `first` that isn't empty and has another ink, or else the end.
fn stretch_end(runs: [Run], first: Size) -> Size {
  proved require first < runs.size

  claim first < result <= runs.size
  claim every at in first..result {
    runs[at].text.is_empty() or runs[at].ink.id == runs[first].ink.id
  }

  claim result == runs.size
    or not (runs[result].text.is_empty() or runs[result].ink.id == runs[first].ink.id)

  for at in first + 1..runs.size {
    if not runs[at].text.is_empty() and runs[at].ink.id != runs[first].ink.id { return at }
  }

  runs.size
}
