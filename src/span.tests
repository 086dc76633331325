import ../tests/fixtures { dot, font_with }
import ./pen { Advance }

const line_start = Cursor { at: 0, pen: 0 }

// Lists the stripes that the text's glyphs go on, if each moves the pen.
fn stripes_of(font: Font, text: Str) -> List<Int> {
  var stripes = List<Int>(), cursor = copy line_start
  while cursor.at < text.size {
    stripe = font.ruler.nearest_stripe(cursor.pen)
    stripes.push(stripe)
    cursor = skip(Span { font, text }, cursor, stripe + 1)
  }

  stripes
}

test "each glyph goes on the nearest stripe" {
  expect stripes_of(font_with([('i', 1100)]), "iiiiiii") == [0, 3, 7, 10, 13, 17, 20]
}

test "rounding doesn't add up along a long line" {
  font = font_with([('i', 1100)])
  text = "i".repeat(10_000)
  expect font.measure(text) == 33_000
  expect stripes_of(font, text).last() == 32_997
}

test "a span goes on from the exact pen where the one before it ended" {
  font = font_with([('i', 1100)])
  span = Span { font, text: "iiii", start: Span { font, text: "iii" }.end() }
  expect span.start == 3300 and span.end() == 7700
  expect skip(span, span.beginning(), 17) == Cursor { at: 2, pen: 5500 }
}

test "the part of a line that can't be seen isn't laid out" {
  var font = font_with([('i', 1000)])
  expect skip(Span { font, text: "i".repeat(1000) }, line_start, 7).at == 3
    and font.reach.left == -1

  // This glyph reaches back into sight from well beyond it.
  font.add('j', dot(-10), 1000)
  expect font.reach.left == -4
}

test "going back from the end stops where going forward does" (text: Text, limit: i8) {
  font = font_with([('a', 1100), (' ', 0)])
  end = skip(Span { font, text }, line_start, Int.max_value())
  expect rewind(Span { font, text }, end, limit) == skip(Span { font, text }, line_start, limit)
}

test "a character is found from its bytes, however many it has" (added: List<Char>, other: Char) {
  font = font_with(added.map(char => (char, Advance(1))))
  for char in added + [other] {
    expect glyph_at(font, "a{char}b", 1) == (font.id_of(char), 1 + char.utf8_size())
    expect font.has(char) == added.has(char)
  }
}
