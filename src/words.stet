// Finds where a line's words end, since the spaces after them don't make it overflow. A word is any
// characters that aren't spaces.
part proofs/words

import ./charmap { space_code }
import ./font {
  Cursor, Font, Span, glyph_at, line_is_too_long, moves_by_advance, pen_at, reads_one_char, skip,
  starts_char, stripe_of, stripes_are_in_order,
}
import ./pen { rounded, rounds_in_order }

// A tab or a line break that stands for the space is one too. A character's glyph doesn't matter.
pub spec fn is_space(font: Font, code: Int) -> Bool {
  code == space_code or font.ids.stands_for_space(code)
}

pub spec fn are_spaces(font: Font, codes: [Int]) -> Bool {
  every code in codes { is_space(font, code) }
}

// The exact sum of some characters' advances, without those of the spaces at their end.
pub spec fn words_width(font: Font, codes: [Int]) -> Int {
  opaque

  claim 0 <= result <= font.advances(codes)
  claim result == 0 or not are_spaces(font, codes)

  last = codes.last() else return 0
  if is_space(font, last) {
    words_width(font, codes[..codes.size - 1])
  } else {
    font.advances(codes)
  }
}

// The stripe that's nearest to the end of a span's last word, or else to its start.
pub spec fn words_end(span: Span) -> Int {
  rounded(span.start + words_width(span.font, utf8_chars(span.text)), span.font.ruler.units)
}

// Whether a span ends more than `room` stripes along, without the spaces at its end.
pub fn words_end_past(span: Span, from: Cursor, room: Int) -> Bool {
  proved require from.is_on(span), room < Int.max_value()

  claim never panics except [line_is_too_long]
  claim result == (words_end(span) > room)

  proof words_end_inside(span)
  (ruler, edge) = (span.font.ruler, skip(span, from, room + 1))
  ruler.nearest_stripe(edge.pen) > room
    and (ruler.nearest_stripe(span.start) > room or has_word_past(span, edge, room))
}

// Whether any of a span's words ends more than `room` stripes along, as the cursor `edge` is.
pub fn has_word_past(span: Span, edge: Cursor, room: Int) -> Bool {
  require span.text.is_boundary(edge.at)
  proved require edge.is_on(span), stripe_of(span, edge.at) > room

  claim never panics
  claim result == (not are_spaces(span.font, utf8_chars(span.text)) and words_end(span) > room)

  proof words_around(span, edge.at)

  // What's before the edge has been read already, but there may be any number of spaces after it.
  back = before_spaces(span, edge)
  (back.at > 0 and span.font.ruler.nearest_stripe(back.pen) > room)
    or has_word(span.font, span.text[edge.at..])
}

// A text is only read as far as its first word, and not at all if it ends in one.
pub fn has_word(font: Font, text: Str) -> Bool {
  claim never panics
  claim result == not are_spaces(font, utf8_chars(text))

  if ends_in_word(font, text) { return true }
  var at: Size = 0
  while at < text.size {
    decreases text.size - at
    invariant text.is_boundary(at)
    invariant are_spaces(font, utf8_chars(text.bytes[at..])) == are_spaces(font, utf8_chars(text))

    // Padding is passed over many bytes at a time.
    proof reads_one_char(text, at)
    if text[at] == ' ' {
      end = text.bytes.skip(at, " ")
      proof passes_padding(font, text, at, end)
      at = end
    } else {
      (char, size) = text.bytes.decode_char(at) else panic("a character starts here")
      if not font.ids.is_space(char) { return true }
      at += size
    }
  }

  false
}

pub fn ends_in_word(font: Font, text: Str) -> Bool {
  claim never panics
  claim result == (utf8_chars(text).last() is some(last) and not is_space(font, last))

  not text.is_empty() and not font.ids.is_space(char_before(text, text.size).0)
}

// Moves back over the spaces that are just before a cursor.
fn before_spaces(span: Span, from: Cursor) -> Cursor {
  proved require from.is_on(span)

  claim never panics
  claim result.pen == span.start + words_width(span.font, utf8_chars(span.text.bytes[..from.at]))
  claim (result.at == 0) == are_spaces(span.font, utf8_chars(span.text.bytes[..from.at]))

  (font, text) = (span.font, span.text)
  spec codes = utf8_chars(text.bytes[..from.at])
  var cursor = copy from
  while cursor.at > 0 {
    decreases cursor.at
    invariant cursor.is_on(span)
    invariant words_width(font, utf8_chars(text.bytes[..cursor.at])) == words_width(font, codes)
    invariant are_spaces(font, utf8_chars(text.bytes[..cursor.at])) == are_spaces(font, codes)

    (char, at) = char_before(text, cursor.at)
    proof moves_by_advance(span, at)
    if not font.ids.is_space(char) { break }
    cursor = Cursor {
      at,
      pen: cursor.pen - font.striped.glyphs[glyph_at(font, text, at).0].advance,
    }
  }

  cursor
}

// Returns the character that ends at byte `end`, and where it starts.
fn char_before(text: Str, end: Size) -> (Char, Size) {
  proved require end > 0, text.is_boundary(end)

  claim never panics
  claim starts_char(text, result.1) and result.1 + utf8_width(text[result.1]) == end
  claim utf8_chars(text.bytes[..end]) == utf8_chars(text.bytes[..result.1]) + [Int(result.0)]

  var at = end - 1
  while not text.is_boundary(at) {
    invariant 0 <= at < end and every inside in at + 1..end { not text.is_boundary(inside) }

    at -= 1
  }

  proof adds_one_char(text, at)
  (char, _) = text.bytes.decode_char(at) else panic("a character starts here")
  (char, at)
}
