import ./words { ends_past }

fn stem(left: Int = 0) -> Mask { Mask { coverage: [255], width: 1, height: 1, left, top: 1 } }

// An advance is in thousandths of a pixel, and a missing character's is 5 pixels.
fn font_with(advances: [(Char, Advance)]) -> Font {
  var font = Font.new(Scale { across: 3, down: 1, units: 1000 }, stem(), 5000)
  for (char, advance) in advances { font.add(char, stem(), advance) }
  font
}

const line_start = Cursor { at: 0, pen: 0 }

// Lists the stripes that the text's glyphs go on, if each moves the pen.
fn stripes_of(font: Font, text: Str) -> List<Int> {
  var stripes = List<Int>(), cursor = copy line_start
  while cursor.at < text.size {
    stripe = font.ruler.nearest_stripe(cursor.pen)
    stripes.push(stripe)
    cursor = skip(Span { font, text }, cursor, stripe + 1)
  }

  stripes
}

test "each glyph goes on the nearest stripe" {
  expect stripes_of(font_with([('i', 1100)]), "iiiiiii") == [0, 3, 7, 10, 13, 17, 20]
}

test "rounding doesn't add up along a long line" {
  font = font_with([('i', 1100)])
  text = "i".repeat(10_000)
  expect font.measure(text) == 33_000
  expect stripes_of(font, text).last() == 32_997
}

test "a span goes on from the exact pen where the one before it ended" {
  font = font_with([('i', 1100)])
  span = Span { font, text: "iiii", start: Span { font, text: "iii" }.end() }
  expect span.start == 3300 and span.end() == 7700
  expect skip(span, span.beginning(), 17) == Cursor { at: 2, pen: 5500 }
  expect ends_past(span, span.beginning(), 22) and not ends_past(span, span.beginning(), 23)
}

test "a character that wasn't added gets the missing glyph" {
  font = font_with([('é', 1000), ('Ā', 2000), ('😀', 3000)])
  expect font.measure("éĀ😀") == 18 and font.has('é') and font.has('Ā') and font.has('😀')
  expect font.measure("aÿЖ") == 45 and not font.has('a') and not font.has('Ж')
  expect font.measure("") == 0
}

test "adding a character again replaces its glyph" {
  font = font_with([('a', 1000), ('Ж', 1000), ('a', 2000), ('Ж', 4000)])
  expect font.measure("aЖ") == 18 and font.striped.glyphs.size == 3
}

test "a bad mask changes nothing" {
  var font = font_with([('a', 1000)])
  expect font.add(each('a', 'b'), Mask { ..stem(-50), width: 2 }, 9000) fails WrongMaskSize { .. }
  expect font == font_with([('a', 1000)])
}

test "a line overflows exactly when what counts is wider than its room" (text: Text, room: i8) {
  font = font_with([('a', 1100), (' ', each(0, 900))])
  var words = text.char_list()
  while words.last() is some(last) and Int(last) is 0x09..=0x0d | 0x20 | 0x85 | 0x2028 | 0x2029 {
    _ = words.pop()
  }

  is_all_counted = text.char_count() - words.size > 4096
  size = if is_all_counted { text.size } else { words.sum(char => char.utf8_size()) }
  expect ends_past(Span { font, text }, line_start, room) == (font.measure(text[..size]) > room)
}

test "a line of only spaces overflows once there are more than 4,096" {
  (font, text) = (font_with([(' ', 900)]), " ".repeat(4097))
  expect ends_past(Span { font, text }, line_start, 0)
  expect not ends_past(Span { font, text: text[1..] }, line_start, 0)
}

test "the part of a line that can't be seen isn't laid out" {
  var font = font_with([('i', 1000)])
  expect skip(Span { font, text: "i".repeat(1000) }, line_start, 7).at == 3
    and font.reach.left == -1

  // This glyph reaches back into sight from well beyond it.
  font.add('j', stem(-10), 1000)
  expect font.reach.left == -4
}

test "going back from the end stops where going forward does" (text: Text, limit: i8) {
  font = font_with([('a', 1100), (' ', 0)])
  end = skip(Span { font, text }, line_start, Int.max_value())
  expect rewind(Span { font, text }, end, limit) == skip(Span { font, text }, line_start, limit)
}

test "a character is found from its bytes, however many it has" (added: List<Char>, other: Char) {
  font = font_with(added.map(char => (char, Advance(1))))
  for char in added + [other] {
    expect glyph_at(font, "a{char}b", 1) == (font.id_of(char), 1 + char.utf8_size())
    expect font.has(char) == added.has(char)
  }
}

test "replacing glyphs again and again doesn't use up memory" {
  font = font_with(List.filled_by(300, turn => (['a', 'b'][turn % 2], Advance(1))))
  once = font_with([('a', 1), ('b', 1)])
  expect font.striped.pieces.size <= 2 * once.striped.pieces.size
  expect font.gray.pieces.size <= 2 * once.gray.pieces.size
}

test "the largest advances add up exactly, well past 48 bits" {
  most = (1 << 32) - 1
  (font, text) = (font_with([('a', most)]), "a".repeat(100_000))
  expect font.measure(text) == 300 * most
}

test "a font's digest changes with each thing that it's given, and with nothing else" {
  scale = Scale { across: 3, down: 1, units: 1000 }
  mask = Mask { coverage: [255, 9], width: 2, height: 1, left: 0, top: 1 }
  masks = [
    mask,
    Mask { ..mask, coverage: [255, 8] },
    Mask { ..mask, width: 1, height: 2 },
    Mask { ..mask, left: -1 },
    Mask { ..mask, top: 0 },
  ]

  var fonts = [
    Scale { ..scale, across: 4 },
    Scale { ..scale, down: 2 },
    Scale { ..scale, units: 999 },
  ].map(other => Font.new(other, mask, 7))
  fonts.push(Font.new(scale, mask, 7, :soft))
  for other in masks {
    for advance in [7, 8] {
      fonts.push(Font.new(scale, other, advance))
      for chars in ["\0", "a", "b", "ab"] {
        var font = Font.new(scale, mask, 7)
        for char in chars.chars { font.add(char, other, advance) }
        fonts.push(font)
      }
    }
  }

  for font in fonts {
    expect fonts.count(other => other.digest == font.digest) == 1
  }

  expect font_with([('a', 5)]).digest == font_with([('a', 5)]).digest
}
