// Whether a line overflows its cell on the right. The spaces after its last word are left out,
// unless there are too many.
import ./font { Font }
import ./run { Run, end_of, width_of }
import ./span { Cursor, Span, line_is_too_long, skip, stripe_of, stripes_are_in_order }
import ./words {
  are_spaces, before_spaces, ends_in_word, has_word, have_no_words, last_spaces, last_spaces_of,
  words_around, words_end, words_end_inside, words_end_of, words_of_runs_join, words_width_of,
}

// If a line ends in more spaces than these, none is left out. So no more than these have to be read
// to see whether a word follows them.
pub const most_spaces = 4096

// A count that stops once there are too many.
pub type Tally = Int where 0 <= it <= most_spaces + 1

// The stripe that decides whether a plain line overflows.
pub spec fn counted_end(span: Span) -> Int {
  if last_spaces(span.font, utf8_chars(span.text)) > most_spaces {
    stripe_of(span, span.text.size)
  } else {
    words_end(span)
  }
}

// The stripe that decides whether a line of runs does.
pub spec fn counted_end_of(runs: [Run]) -> Int {
  if last_spaces_of(runs) > most_spaces { end_of(runs) } else { words_end_of(runs) }
}

// Whether a plain line overflows a room of so many stripes.
pub fn ends_past(span: Span, from: Cursor, room: Int) -> Bool {
  proved require from.is_on(span), room < Int.max_value()

  claim never panics except [line_is_too_long]
  claim result == (counted_end(span) > room)

  proof words_end_inside(span)
  (ruler, edge) = (span.font.ruler, skip(span, from, room + 1))
  var spaces: Tally = 0
  ruler.nearest_stripe(edge.pen) > room
    and (ruler.nearest_stripe(span.start) > room or overflows_in(span, edge, room, edit spaces))
}

// Whether a span goes past `room` with a word, or with too many spaces. `spaces` counts those at
// the end of the line so far, and is brought up to the span's end unless it overflows.
pub fn overflows_in(span: Span, edge: Cursor, room: Int, edit spaces: Tally) -> Bool {
  spec codes = utf8_chars(span.text)
  spec is_blank = are_spaces(span.font, codes)
  spec count = last_spaces(span.font, codes) + if is_blank { old spaces } else { 0 }

  require span.text.is_boundary(edge.at)
  proved require edge.is_on(span), edge.at == span.text.size or stripe_of(span, edge.at) > room

  claim never panics
  claim result
    == ((not is_blank and words_end(span) > room)
      or (count > most_spaces and stripe_of(span, span.text.size) > room))
  claim result or spaces == min(count, most_spaces + 1)

  proof words_around(span, edge.at)
  proof stripes_are_in_order(span, edge.at)

  // What's before the edge has been read already, but there may be any number of spaces after it.
  (ruler, (back, passed)) = (span.font.ruler, before_spaces(span, edge))
  if back.at > 0 {
    if ruler.nearest_stripe(back.pen) > room { return true }
    spaces = 0
  }

  spaces = min(spaces + passed, most_spaces + 1)
  ruler.nearest_stripe(edge.pen) > room
    and not is_padding(span.font, span.text[edge.at..], edit spaces)
}

// Whether a text is only spaces, and not too many with the `spaces` before it. If so, it adds them.
pub fn is_padding(font: Font, text: Str, edit spaces: Tally) -> Bool {
  spec count = old spaces + utf8_chars(text).size

  claim never panics
  claim result == (are_spaces(font, utf8_chars(text)) and count <= most_spaces)
  claim if result { spaces == count }

  // A text that's too long needn't be searched for a word. No character has over four bytes.
  proof utf8_chars_size(text)
  if text.size > 4 * most_spaces or ends_in_word(font, text) { return false }
  spaces = min(spaces + text.char_count(), most_spaces + 1)
  spaces <= most_spaces and not has_word(font, text)
}

// Whether some runs are only spaces, and not too many with the `earlier` ones before them.
pub fn are_padding(runs: [Run], earlier: Tally) -> Bool {
  proved require earlier <= most_spaces

  claim never panics
  claim result == (have_no_words(runs) and earlier + last_spaces_of(runs) <= most_spaces)

  var spaces: Tally = earlier
  for at, run in runs {
    invariant have_no_words(runs[..at])
      and spaces == earlier + last_spaces_of(runs[..at])
      and spaces <= most_spaces

    proof words_of_runs_join(runs[..at + 1], runs[at + 1..])
    if not is_padding(run.font, run.text, edit spaces) { return false }
  }

  true
}

// Whether a line has a last character, and that isn't a space.
pub fn last_is_word(runs: [Run]) -> Bool {
  claim never panics
  claim if result { counted_end_of(runs) == end_of(runs) }

  for at, run in reverse runs {
    invariant words_width_of(runs[..at]) == words_width_of(runs)
      and width_of(runs[..at]) == width_of(runs)

    if not run.text.is_empty() { return ends_in_word(run.font, run.text) }
  }

  false
}
