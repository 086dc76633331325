// Finds where a line's words end, since the spaces after them don't make it overflow. A word is any
// characters that aren't spaces.
part proofs/words

import ./charmap { space_code }
import ./font {
  Cursor, Font, Span, glyph_at, line_is_too_long, moves_by_advance, pen_at, reads_one_char, skip,
  starts_char, stripe_of, stripes_are_in_order,
}
import ./pen { rounded, rounds_in_order }

// A tab or a line break that stands for the space is one too. A character's glyph doesn't matter.
pub spec fn is_space(font: Font, code: Int) -> Bool {
  code == space_code or font.ids.stands_for_space(code)
}

pub spec fn are_spaces(font: Font, codes: [Int]) -> Bool {
  every code in codes { is_space(font, code) }
}

// The exact sum of some characters' advances, without those of the spaces at their end.
pub spec fn words_width(font: Font, codes: [Int]) -> Int {
  opaque

  claim 0 <= result <= font.advances(codes)
  claim result == 0 or not are_spaces(font, codes)

  last = codes.last() else return 0
  if is_space(font, last) {
    words_width(font, codes[..codes.size - 1])
  } else {
    font.advances(codes)
  }
}

// The stripe that's nearest to the end of a span's last word, or else to its start.
pub spec fn words_end(span: Span) -> Int {
  rounded(span.start + words_width(span.font, utf8_chars(span.text)), span.font.ruler.units)
}

// Whether a span ends more than `room` stripes along, without the spaces at its end.
pub fn words_end_past(span: Span, from: Cursor, room: Int) -> Bool {
  proved require from.is_on(span), room < Int.max_value()

  claim never panics except [line_is_too_long]
  claim result == (words_end(span) > room)

  proof words_end_inside(span)
  (ruler, edge) = (span.font.ruler, skip(span, from, room + 1))
  ruler.nearest_stripe(edge.pen) > room
    and (ruler.nearest_stripe(span.start) > room or has_word_past(span, edge, room))
}

// Whether any of a span's words ends more than `room` stripes along, as the cursor `edge` is.
pub fn has_word_past(span: Span, edge: Cursor, room: Int) -> Bool {
  require span.text.is_boundary(edge.at)
  proved require edge.is_on(span), stripe_of(span, edge.at) > room

  claim never panics
  claim result == (not are_spaces(span.font, utf8_chars(span.text)) and words_end(span) > room)

  proof words_around(span, edge.at)

  // What's before the edge has been read already, but there may be any number of spaces after it.
  back = before_spaces(span, edge)
  (back.at > 0 and span.font.ruler.nearest_stripe(back.pen) > room)
    or has_word(span.font, span.text[edge.at..])
}

// A text is only read as far as its first word, and not at all if it ends in one.
pub fn has_word(font: Font, text: Str) -> Bool {
  claim never panics
  claim result == not are_spaces(font, utf8_chars(text))

  if ends_in_word(font, text) { return true }

  // Padding is passed over many bytes at a time.
  var at = text.bytes.skip(0, " ")
  proof passes_padding(font, text, 0, at)
  while text.bytes.decode_char(at) is some((char, size)) {
    decreases text.size - at
    invariant are_spaces(font, utf8_chars(text.bytes[at..])) == are_spaces(font, utf8_chars(text))

    proof reads_one_char(text, at)
    if not font.ids.is_space(char) { return true }
    proof passes_padding(font, text, at + size, text.bytes.skip(at + size, " "))
    at = text.bytes.skip(at + size, " ")
  }

  false
}

pub fn ends_in_word(font: Font, text: Str) -> Bool {
  claim never panics
  claim result == (utf8_chars(text).last() is some(last) and not is_space(font, last))

  for at in reverse 0..text.size {
    invariant every inside in at..text.size { not starts_char(text, inside) }

    (char, _) = text.bytes.decode_char(at) else continue  // This byte is inside a character.
    proof adds_one_char(text, at)
    return not font.ids.is_space(char)
  }

  false
}

// Moves back over the spaces that are just before a cursor.
fn before_spaces(span: Span, from: Cursor) -> Cursor {
  proved require from.is_on(span)

  claim never panics
  claim result.pen == span.start + words_width(span.font, utf8_chars(span.text.bytes[..from.at]))
  claim (result.at == 0) == are_spaces(span.font, utf8_chars(span.text.bytes[..from.at]))

  (font, text) = (span.font, span.text)
  spec codes = utf8_chars(text.bytes[..from.at])
  var cursor = copy from
  for at in reverse 0..from.at {
    invariant at <= cursor.at and cursor.is_on(span)
    invariant every inside in at..cursor.at { not starts_char(text, inside) }
    invariant words_width(font, utf8_chars(text.bytes[..cursor.at])) == words_width(font, codes)
    invariant are_spaces(font, utf8_chars(text.bytes[..cursor.at])) == are_spaces(font, codes)

    (char, _) = text.bytes.decode_char(at) else continue
    proof adds_one_char(text, at)
    proof moves_by_advance(span, at)
    prove cursor.at == at + utf8_width(text[at])
    prove utf8_chars(text.bytes[..cursor.at]) == utf8_chars(text.bytes[..at]) + [Int(char)]
    proof words_join(font, utf8_chars(text.bytes[..at]), [Int(char)])
    if not font.ids.is_space(char) { break }
    pen = cursor.pen - font.striped.glyphs[glyph_at(font, text, at).0].advance
    cursor = Cursor { at, pen }
  }

  cursor
}
