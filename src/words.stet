// Tells a line's words from its spaces. A word is any characters that aren't spaces.
part proofs/words

import ./charmap { space_code }
import ./font { Font }
import ./pen { Pen, rounded }
import ./run { Run, width_of }
import ./span { Span, reads_one_char, starts_char }

// A tab or a line break that stands for the space is one too. A character's glyph doesn't matter.
pub spec fn is_space(font: Font, code: Int) -> Bool {
  code == space_code or font.ids.stands_for_space(code)
}

pub spec fn are_spaces(font: Font, codes: [Int]) -> Bool {
  every code in codes { is_space(font, code) }
}

// The exact sum of some characters' advances, without those of the spaces at their end.
pub spec fn words_width(font: Font, codes: [Int]) -> Int {
  opaque

  claim 0 <= result <= font.advances(codes)
  claim result == 0 or not are_spaces(font, codes)

  last = codes.last() else return 0
  if is_space(font, last) {
    words_width(font, codes[..codes.size - 1])
  } else {
    font.advances(codes)
  }
}

// The stripe that's nearest to the end of a span's last word, or else to its start.
pub spec fn words_end(span: Span) -> Int {
  rounded(span.start + words_width(span.font, utf8_chars(span.text)), span.font.ruler.units)
}

pub spec fn last_spaces(font: Font, codes: [Int]) -> Int {
  opaque

  claim 0 <= result <= codes.size and (result == codes.size) == are_spaces(font, codes)

  last = codes.last() else return 0
  if is_space(font, last) { last_spaces(font, codes[..codes.size - 1]) + 1 } else { 0 }
}

pub spec fn have_no_words(runs: [Run]) -> Bool {
  every run in runs { are_spaces(run.font, utf8_chars(run.text)) }
}

// The exact sum of the advances, without those of the spaces at the line's end.
pub spec fn words_width_of(runs: [Run]) -> Int {
  opaque

  claim 0 <= result <= width_of(runs)

  run = runs.last() else return 0
  (earlier, codes) = (runs[..runs.size - 1], utf8_chars(run.text))
  if are_spaces(run.font, codes) { return words_width_of(earlier) }
  width_of(earlier) + words_width(run.font, codes)
}

// The stripe that's nearest to that.
pub spec fn words_end_of(runs: [Run]) -> Int {
  if runs.size == 0 { 0 } else { rounded(words_width_of(runs), runs[0].font.ruler.units) }
}

// How many spaces the line ends in, whichever runs they're in.
pub spec fn last_spaces_of(runs: [Run]) -> Int {
  opaque

  claim result >= 0

  run = runs.last() else return 0
  (earlier, codes) = (runs[..runs.size - 1], utf8_chars(run.text))
  last_spaces(run.font, codes)
    + if are_spaces(run.font, codes) { last_spaces_of(earlier) } else { 0 }
}

// Returns how many spaces a text has, or none if it has a word or more than `most` of them.
pub fn count_padding(font: Font, text: Str, most: Size) -> Size? {
  spec codes = utf8_chars(text)

  claim never panics
  claim (result is not none) == (are_spaces(font, codes) and codes.size <= most)
  claim if result is some(spaces) { spaces == codes.size }

  // A text that's too long needn't be searched for a word. No character has over four bytes.
  proof utf8_chars_size(text)
  if text.size > 4 * most or ends_in_word(font, text) { return none }
  count = text.char_count()
  if count > most or has_word(font, text) { none } else { count }
}

// A text is only read as far as its first word.
fn has_word(font: Font, text: Str) -> Bool {
  claim never panics
  claim result == not are_spaces(font, utf8_chars(text))

  // Padding is passed over many bytes at a time.
  var at = text.bytes.skip(0, " ")
  proof passes_padding(font, text, 0, at)
  while text.bytes.decode_char(at) is some((char, size)) {
    decreases text.size - at
    invariant are_spaces(font, utf8_chars(text.bytes[at..])) == are_spaces(font, utf8_chars(text))

    proof reads_one_char(text, at)
    if not font.ids.is_space(char) { return true }
    proof passes_padding(font, text, at + size, text.bytes.skip(at + size, " "))
    at = text.bytes.skip(at + size, " ")
  }

  false
}

pub fn ends_in_word(font: Font, text: Str) -> Bool {
  claim never panics
  claim result == (utf8_chars(text).last() is some(last) and not is_space(font, last))

  for at in reverse 0..text.size {
    invariant every inside in at..text.size { not starts_char(text, inside) }

    (char, _) = text.bytes.decode_char(at) else continue  // This byte is inside a character.
    proof adds_one_char(text, at)
    return not font.ids.is_space(char)
  }

  false
}

// The spaces at a text's end, and the pen where they start. They follow a word unless they're all
// of the text.
pub data Gap { start: Pen, spaces: Size, follows_word: Bool }

// Moves back over those spaces, from the pen at the text's `end`.
pub fn last_gap(font: Font, text: Str, end: Pen) -> Gap {
  spec codes = utf8_chars(text)
  spec origin = end - font.advances(codes)

  proved require end >= font.width_of(text)

  claim never panics
  claim result.start == origin + words_width(font, codes)
  claim result.follows_word == not are_spaces(font, codes)
  claim result.spaces == last_spaces(font, codes) and result.spaces <= text.size

  var size = text.size, start = end, spaces: Size = 0
  for at in reverse 0..text.size {
    invariant at <= size and text.is_boundary(size) and spaces <= text.size - size
    invariant every inside in at..size { not starts_char(text, inside) }
    invariant start == origin + font.width_of(text.bytes[..size])
    invariant is_short_by_spaces(font, utf8_chars(text.bytes[..size]), codes, spaces)

    (char, _) = text.bytes.decode_char(at) else continue
    proof adds_one_char(text, at)
    prove size == at + utf8_width(text[at])
    prove utf8_chars(text.bytes[..size]) == utf8_chars(text.bytes[..at]) + [Int(char)]
    proof adds_one_code(font, utf8_chars(text.bytes[..at]), char)
    if not font.ids.is_space(char) { break }
    (size, spaces) = (at, spaces + 1)
    start -= font.striped.glyphs[font.id_of(char)].advance
  }

  Gap { start, spaces, follows_word: size > 0 }
}
