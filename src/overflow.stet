// Whether a line overflows its cell on the right. The spaces after its last word are left out,
// unless there are too many.
part proofs/overflow

import ./cell { Cell }
import ./font { Font }
import ./pen { Pen, rounded, rounds_in_order }
import ./run { Run, end_of, is_in_run, share_units, width_of }
import ./span { Cursor, Span, line_is_too_long, skip, stripe_of }
import ./words {
  are_spaces, count_padding, ends_in_word, have_no_words, last_gap, last_spaces, last_spaces_of,
  words_end, words_end_of, words_join, words_of_runs_join, words_width, words_width_of,
}

// If a line ends in more spaces than these, none is left out. So no more than these have to be read
// to see whether a word follows them.
pub const most_spaces = 4096

// The stripe that decides whether a plain line overflows.
pub spec fn counted_end(span: Span) -> Int {
  if last_spaces(span.font, utf8_chars(span.text)) > most_spaces {
    stripe_of(span, span.text.size)
  } else {
    words_end(span)
  }
}

// The stripe that decides whether a line of runs does.
pub spec fn counted_end_of(runs: [Run]) -> Int {
  if last_spaces_of(runs) > most_spaces { end_of(runs) } else { words_end_of(runs) }
}

// A line of runs is walked in every frame, to place its runs, so it's decided then. A plain line
// starts out `deferred`, for speed. One that's in the cache isn't walked at all, and any other is
// decided from where the walk for its glyphs stopped, if its fade is in sight.
pub type Fit = fits | overflows | deferred

// Whether a line overflows its cell, however that's found out. `span` is all of a deferred one.
pub spec fn Fit.is_overflow(self, span: Span, cell: Cell) -> Bool {
  match self {
    :fits => false
    :overflows => true
    :deferred => cell.indent + counted_end(span) > 3 * cell.width
  }
}

pub inline fn Fit.of(overflows: Bool) -> Fit {
  if overflows { :overflows } else { :fits }
}

// Decides for a line that was deferred, and has been read as far as `from`.
pub inline fn Fit.decided(self, span: Span, from: Cursor, cell: Cell) -> Fit {
  proved require from.is_on(span)

  claim never panics except [line_is_too_long]
  claim result == Fit.of(@is_overflow(span, cell))

  if self is :deferred { Fit.of(ends_past(span, from, room_in(cell))) } else { self }
}

// How many stripes wide a line may be.
pub inline fn room_in(cell: Cell) -> Int { 3 * cell.width - cell.indent }

// Whether a plain line overflows a room of so many stripes. It has been read as far as `from`.
fn ends_past(span: Span, from: Cursor, room: Int) -> Bool {
  proved require from.is_on(span), room < Int.max_value()

  claim never panics except [line_is_too_long]
  claim result == (counted_end(span) > room)

  cut = Cut.new([], span.font, span.text, skip(span, from, room + 1), [])
  proof cut_decides_plain_line(cut, span, room)
  cut.overflows(room)
}

// The same for a line of runs, which has been read as far as `edge` in the run `at`. That has to be
// past the room, or else at the line's end.
pub fn runs_end_past(runs: [Run], at: Size, edge: Cursor, room: Int) -> Bool {
  proved require share_units(runs), at < runs.size, is_in_run(edge, runs, at)
  proved require rounded(edge.pen, runs[at].font.ruler.units) > room
    or (at == runs.size - 1 and edge.at == runs[at].text.size)

  claim never panics
  claim result == (counted_end_of(runs) > room)

  cut = Cut.new(runs[..at], runs[at].font, runs[at].text, edge, runs[at + 1..])
  proof cut_decides_runs(cut, runs, at, room)
  cut.overflows(room)
}

// A line that's cut at the `pen` where reading stopped, between the `head` and the `tail` of one
// text. A plain line has no runs before or after that.
data Cut { earlier: [Run], font: read Font, head: Str, pen: Pen, tail: Str, later: [Run] }

inline fn Cut.new(earlier: [Run], font: Font, text: Str, cursor: Cursor, later: [Run]) -> Cut {
  proved require text.is_boundary(cursor.at)

  Cut { earlier, font, head: text[..cursor.at], pen: cursor.pen, tail: text[cursor.at..], later }
}

// This decides for every line. It reads outward from the cut, as far as the nearest words.
fn Cut.overflows(self, room: Int) -> Bool {
  proved require @start() >= 0

  claim never panics
  claim result == @goes_past(room)

  if @font.ruler.nearest_stripe(@pen) <= room { return false }

  // This only saves reading the gaps on either side.
  if @hides_last_word() { return true }

  (end, spaces) = @spaces_before()
  @font.ruler.nearest_stripe(end) > room
    or spaces > most_spaces
    or not @hides_only_spaces(most_spaces - spaces)
}

// Whether the line's last character is after the cut, and isn't a space.
fn Cut.hides_last_word(self) -> Bool {
  claim never panics
  claim if result { not @is_blank_after() }

  for run in reverse @later {
    if not run.text.is_empty() { return ends_in_word(run.font, run.text) }
  }

  ends_in_word(@font, @tail)
}

// Returns where the spaces just before the cut start, and counts them until there are too many.
fn Cut.spaces_before(self) -> (Pen, Size) {
  proved require @start() >= 0

  claim never panics
  claim result.1 <= @count_before()
  claim result.1 > most_spaces or (result.0 == @words_end() and result.1 == @count_before())

  var gap = last_gap(@font, @head, @pen), spaces = gap.spaces
  for at, run in reverse @earlier {
    // What's left of the gap, if it goes on, is at the end of the runs that haven't been read.
    invariant if gap.follows_word {
      gap.start == @words_end() and spaces == @count_before()
    } else {
      gap.start == @start() + width_of(@earlier[..at])
        and @words_end() == @start() + words_width_of(@earlier[..at])
        and @count_before() == spaces + last_spaces_of(@earlier[..at])
    }

    if gap.follows_word or spaces > most_spaces { break }
    gap = last_gap(run.font, run.text, gap.start)
    spaces += gap.spaces
  }

  (gap.start, spaces)
}

// Whether all that's after the cut is spaces, and no more than `most` of them.
fn Cut.hides_only_spaces(self, most: Size) -> Bool {
  claim never panics
  claim result == (@is_blank_after() and @count_after() <= most)

  var spaces = count_padding(@font, @tail, most) else return false
  for at, run in @later {
    invariant have_no_words(@later[..at])
      and spaces == utf8_chars(@tail).size + last_spaces_of(@later[..at])
      and spaces <= most

    proof words_of_runs_join(@later[..at + 1], @later[at + 1..])
    more = count_padding(run.font, run.text, most - spaces) else return false
    spaces += more
  }

  true
}
