// Tells a line's words from its spaces. A word is any characters that aren't spaces.
part proofs/words

import ./charmap { space_code }
import ./font { Font }
import ./pen { rounded, rounds_in_order }
import ./run { Run, width_of }
import ./span {
  Cursor, Span, glyph_at, moves_by_advance, pen_at, reads_one_char, starts_char, stripe_of,
}

// A tab or a line break that stands for the space is one too. A character's glyph doesn't matter.
pub spec fn is_space(font: Font, code: Int) -> Bool {
  code == space_code or font.ids.stands_for_space(code)
}

pub spec fn are_spaces(font: Font, codes: [Int]) -> Bool {
  every code in codes { is_space(font, code) }
}

// The exact sum of some characters' advances, without those of the spaces at their end.
pub spec fn words_width(font: Font, codes: [Int]) -> Int {
  opaque

  claim 0 <= result <= font.advances(codes)
  claim result == 0 or not are_spaces(font, codes)

  last = codes.last() else return 0
  if is_space(font, last) {
    words_width(font, codes[..codes.size - 1])
  } else {
    font.advances(codes)
  }
}

// The stripe that's nearest to the end of a span's last word, or else to its start.
pub spec fn words_end(span: Span) -> Int {
  rounded(span.start + words_width(span.font, utf8_chars(span.text)), span.font.ruler.units)
}

pub spec fn last_spaces(font: Font, codes: [Int]) -> Int {
  opaque

  claim 0 <= result <= codes.size and (result == codes.size) == are_spaces(font, codes)

  last = codes.last() else return 0
  if is_space(font, last) { last_spaces(font, codes[..codes.size - 1]) + 1 } else { 0 }
}

pub spec fn have_no_words(runs: [Run]) -> Bool {
  every run in runs { are_spaces(run.font, utf8_chars(run.text)) }
}

// The exact sum of the advances, without those of the spaces at the line's end.
pub spec fn words_width_of(runs: [Run]) -> Int {
  opaque

  claim 0 <= result <= width_of(runs)

  run = runs.last() else return 0
  (earlier, codes) = (runs[..runs.size - 1], utf8_chars(run.text))
  if are_spaces(run.font, codes) { return words_width_of(earlier) }
  width_of(earlier) + words_width(run.font, codes)
}

// The stripe that's nearest to that.
pub spec fn words_end_of(runs: [Run]) -> Int {
  if runs.size == 0 { 0 } else { rounded(words_width_of(runs), runs[0].font.ruler.units) }
}

// How many spaces the line ends in, whichever runs they're in.
pub spec fn last_spaces_of(runs: [Run]) -> Int {
  opaque

  claim result >= 0

  run = runs.last() else return 0
  (earlier, codes) = (runs[..runs.size - 1], utf8_chars(run.text))
  last_spaces(run.font, codes)
    + if are_spaces(run.font, codes) { last_spaces_of(earlier) } else { 0 }
}

// A text is only read as far as its first word.
pub fn has_word(font: Font, text: Str) -> Bool {
  claim never panics
  claim result == not are_spaces(font, utf8_chars(text))

  // Padding is passed over many bytes at a time.
  var at = text.bytes.skip(0, " ")
  proof passes_padding(font, text, 0, at)
  while text.bytes.decode_char(at) is some((char, size)) {
    decreases text.size - at
    invariant are_spaces(font, utf8_chars(text.bytes[at..])) == are_spaces(font, utf8_chars(text))

    proof reads_one_char(text, at)
    if not font.ids.is_space(char) { return true }
    proof passes_padding(font, text, at + size, text.bytes.skip(at + size, " "))
    at = text.bytes.skip(at + size, " ")
  }

  false
}

pub fn ends_in_word(font: Font, text: Str) -> Bool {
  claim never panics
  claim result == (utf8_chars(text).last() is some(last) and not is_space(font, last))

  for at in reverse 0..text.size {
    invariant every inside in at..text.size { not starts_char(text, inside) }

    (char, _) = text.bytes.decode_char(at) else continue  // This byte is inside a character.
    proof adds_one_char(text, at)
    return not font.ids.is_space(char)
  }

  false
}

// Moves back over the spaces that are just before a cursor, and counts them.
pub fn before_spaces(span: Span, from: Cursor) -> (Cursor, Size) {
  spec codes = utf8_chars(span.text.bytes[..from.at])

  proved require from.is_on(span)

  claim never panics
  claim result.0.pen == span.start + words_width(span.font, codes)
  claim (result.0.at == 0) == are_spaces(span.font, codes)
  claim result.1 == last_spaces(span.font, codes)

  (font, text) = (span.font, span.text)
  var cursor = copy from, count: Size = 0
  for at in reverse 0..from.at {
    invariant at <= cursor.at and cursor.is_on(span)
    invariant every inside in at..cursor.at { not starts_char(text, inside) }
    invariant words_width(font, utf8_chars(text.bytes[..cursor.at])) == words_width(font, codes)
    invariant are_spaces(font, utf8_chars(text.bytes[..cursor.at])) == are_spaces(font, codes)
    invariant last_spaces(font, utf8_chars(text.bytes[..cursor.at])) + count
      == last_spaces(font, codes)

    (char, _) = text.bytes.decode_char(at) else continue
    proof adds_one_char(text, at)
    proof moves_by_advance(span, at)
    prove cursor.at == at + utf8_width(text[at])
    prove utf8_chars(text.bytes[..cursor.at]) == utf8_chars(text.bytes[..at]) + [Int(char)]
    proof words_join(font, utf8_chars(text.bytes[..at]), [Int(char)])
    if not font.ids.is_space(char) { break }
    pen = cursor.pen - font.striped.glyphs[glyph_at(font, text, at).0].advance
    (cursor, count) = (Cursor { at, pen }, count + 1)
  }

  (cursor, count)
}
