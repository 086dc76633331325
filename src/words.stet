// Finds whether a line overflows. The spaces after its last word are left out, unless there are too
// many. A word is any characters that aren't spaces.
part proofs/words

import ./charmap { space_code }
import ./font { Font }
import ./pen { rounded, rounds_in_order }
import ./span {
  Cursor, Span, glyph_at, line_is_too_long, moves_by_advance, pen_at, reads_one_char, skip,
  starts_char, stripe_of, stripes_are_in_order,
}

// If a line ends in more spaces than these, none is left out. So no more than these have to be read
// to see whether a word follows them.
pub const most_spaces = 4096

// A count that stops once there are too many.
pub type Tally = Int where 0 <= it <= most_spaces + 1

// A tab or a line break that stands for the space is one too. A character's glyph doesn't matter.
pub spec fn is_space(font: Font, code: Int) -> Bool {
  code == space_code or font.ids.stands_for_space(code)
}

pub spec fn are_spaces(font: Font, codes: [Int]) -> Bool {
  every code in codes { is_space(font, code) }
}

// The exact sum of some characters' advances, without those of the spaces at their end.
pub spec fn words_width(font: Font, codes: [Int]) -> Int {
  opaque

  claim 0 <= result <= font.advances(codes)
  claim result == 0 or not are_spaces(font, codes)

  last = codes.last() else return 0
  if is_space(font, last) {
    words_width(font, codes[..codes.size - 1])
  } else {
    font.advances(codes)
  }
}

// The stripe that's nearest to the end of a span's last word, or else to its start.
pub spec fn words_end(span: Span) -> Int {
  rounded(span.start + words_width(span.font, utf8_chars(span.text)), span.font.ruler.units)
}

pub spec fn last_spaces(font: Font, codes: [Int]) -> Int {
  opaque

  claim 0 <= result <= codes.size and (result == codes.size) == are_spaces(font, codes)

  last = codes.last() else return 0
  if is_space(font, last) { last_spaces(font, codes[..codes.size - 1]) + 1 } else { 0 }
}

// The stripe that decides whether a plain line overflows.
pub spec fn counted_end(span: Span) -> Int {
  if last_spaces(span.font, utf8_chars(span.text)) > most_spaces {
    stripe_of(span, span.text.size)
  } else {
    words_end(span)
  }
}

// Whether a plain line overflows a room of so many stripes.
pub fn ends_past(span: Span, from: Cursor, room: Int) -> Bool {
  proved require from.is_on(span), room < Int.max_value()

  claim never panics except [line_is_too_long]
  claim result == (counted_end(span) > room)

  proof words_end_inside(span)
  (ruler, edge) = (span.font.ruler, skip(span, from, room + 1))
  var spaces: Tally = 0
  ruler.nearest_stripe(edge.pen) > room
    and (ruler.nearest_stripe(span.start) > room or overflows_in(span, edge, room, edit spaces))
}

// Whether a span goes past `room` with a word, or with too many spaces. `spaces` counts those at
// the end of the line so far, and is brought up to the span's end unless it overflows.
pub fn overflows_in(span: Span, edge: Cursor, room: Int, edit spaces: Tally) -> Bool {
  spec codes = utf8_chars(span.text)
  spec is_blank = are_spaces(span.font, codes)
  spec count = last_spaces(span.font, codes) + if is_blank { old spaces } else { 0 }

  require span.text.is_boundary(edge.at)
  proved require edge.is_on(span), edge.at == span.text.size or stripe_of(span, edge.at) > room

  claim never panics
  claim result
    == ((not is_blank and words_end(span) > room)
      or (count > most_spaces and stripe_of(span, span.text.size) > room))
  claim result or spaces == min(count, most_spaces + 1)

  proof words_around(span, edge.at)
  proof stripes_are_in_order(span, edge.at)

  // What's before the edge has been read already, but there may be any number of spaces after it.
  (ruler, (back, passed)) = (span.font.ruler, before_spaces(span, edge))
  if back.at > 0 {
    if ruler.nearest_stripe(back.pen) > room { return true }
    spaces = 0
  }

  spaces = min(spaces + passed, most_spaces + 1)
  ruler.nearest_stripe(edge.pen) > room
    and not is_padding(span.font, span.text[edge.at..], edit spaces)
}

// Whether a text is only spaces, and not too many with the `spaces` before it. If so, it adds them.
pub fn is_padding(font: Font, text: Str, edit spaces: Tally) -> Bool {
  spec count = old spaces + utf8_chars(text).size

  claim never panics
  claim result == (are_spaces(font, utf8_chars(text)) and count <= most_spaces)
  claim if result { spaces == count }

  // A text that's too long needn't be searched for a word. No character has over four bytes.
  proof utf8_chars_size(text)
  if text.size > 4 * most_spaces or ends_in_word(font, text) { return false }
  spaces = min(spaces + text.char_count(), most_spaces + 1)
  spaces <= most_spaces and not has_word(font, text)
}

// A text is only read as far as its first word.
fn has_word(font: Font, text: Str) -> Bool {
  claim never panics
  claim result == not are_spaces(font, utf8_chars(text))

  // Padding is passed over many bytes at a time.
  var at = text.bytes.skip(0, " ")
  proof passes_padding(font, text, 0, at)
  while text.bytes.decode_char(at) is some((char, size)) {
    decreases text.size - at
    invariant are_spaces(font, utf8_chars(text.bytes[at..])) == are_spaces(font, utf8_chars(text))

    proof reads_one_char(text, at)
    if not font.ids.is_space(char) { return true }
    proof passes_padding(font, text, at + size, text.bytes.skip(at + size, " "))
    at = text.bytes.skip(at + size, " ")
  }

  false
}

pub fn ends_in_word(font: Font, text: Str) -> Bool {
  claim never panics
  claim result == (utf8_chars(text).last() is some(last) and not is_space(font, last))

  for at in reverse 0..text.size {
    invariant every inside in at..text.size { not starts_char(text, inside) }

    (char, _) = text.bytes.decode_char(at) else continue  // This byte is inside a character.
    proof adds_one_char(text, at)
    return not font.ids.is_space(char)
  }

  false
}

// Moves back over the spaces that are just before a cursor, and counts them.
fn before_spaces(span: Span, from: Cursor) -> (Cursor, Size) {
  spec codes = utf8_chars(span.text.bytes[..from.at])

  proved require from.is_on(span)

  claim never panics
  claim result.0.pen == span.start + words_width(span.font, codes)
  claim (result.0.at == 0) == are_spaces(span.font, codes)
  claim result.1 == last_spaces(span.font, codes)

  (font, text) = (span.font, span.text)
  var cursor = copy from, count: Size = 0
  for at in reverse 0..from.at {
    invariant at <= cursor.at and cursor.is_on(span)
    invariant every inside in at..cursor.at { not starts_char(text, inside) }
    invariant words_width(font, utf8_chars(text.bytes[..cursor.at])) == words_width(font, codes)
    invariant are_spaces(font, utf8_chars(text.bytes[..cursor.at])) == are_spaces(font, codes)
    invariant last_spaces(font, utf8_chars(text.bytes[..cursor.at])) + count
      == last_spaces(font, codes)

    (char, _) = text.bytes.decode_char(at) else continue
    proof adds_one_char(text, at)
    proof moves_by_advance(span, at)
    prove cursor.at == at + utf8_width(text[at])
    prove utf8_chars(text.bytes[..cursor.at]) == utf8_chars(text.bytes[..at]) + [Int(char)]
    proof words_join(font, utf8_chars(text.bytes[..at]), [Int(char)])
    if not font.ids.is_space(char) { break }
    pen = cursor.pen - font.striped.glyphs[glyph_at(font, text, at).0].advance
    (cursor, count) = (Cursor { at, pen }, count + 1)
  }

  (cursor, count)
}
