fn stem(left: Int = 0) -> Mask { Mask { coverage: [255], width: 1, height: 1, left, top: 1 } }

// An advance is in thousandths of a pixel, and a missing character's is 5 pixels.
fn font_with(advances: [(Char, Advance)]) -> Font {
  var font = Font.new(Scale { across: 3, down: 1, units: 1000 }, stem(), 5000)
  for (char, advance) in advances { font.add(char, stem(), advance) }
  font
}

fn stripes_of(font: Font, text: Str, room: Int) -> List<Int> {
  var line: List<Placed> = [Placed { id: 0, stripe: 99 }]  // This is left from an earlier line.
  _ = lay_out(font, text, room, edit line)
  line.map(placed => placed.stripe)
}

test "each glyph goes on the nearest stripe" {
  expect stripes_of(font_with([('i', 1100)]), "iiiiiii", 99) == [0, 3, 7, 10, 13, 17, 20]
}

test "rounding doesn't add up along a long line" {
  font = font_with([('i', 1100)])
  text = "i".repeat(10_000)
  expect font.measure(text) == 33_000
  expect stripes_of(font, text, 33_000).last() == 32_997
}

test "a character that wasn't added gets the missing glyph" {
  font = font_with([('é', 1000), ('Ā', 2000), ('😀', 3000)])
  expect font.measure("éĀ😀") == 18 and font.has('é') and font.has('Ā') and font.has('😀')
  expect font.measure("aÿЖ") == 45 and not font.has('a') and not font.has('Ж')
  expect font.measure("") == 0
}

test "adding a character again replaces its glyph" {
  font = font_with([('a', 1000), ('Ж', 1000), ('a', 2000), ('Ж', 4000)])
  expect font.measure("aЖ") == 18 and font.entries.size == 3
}

test "a bad mask changes nothing" {
  var font = font_with([('a', 1000)])
  expect font.add(each('a', 'b'), Mask { ..stem(-50), width: 2 }, 9000) fails WrongMaskSize { .. }
  expect font == font_with([('a', 1000)])
}

test "a line overflows exactly when it measures more than its room" (text: Text, room: i8) {
  font = font_with([('a', 1100), (' ', 0)])
  var line = List<Placed>()
  expect lay_out(font, text, room, edit line) == (font.measure(text) > room)
}

test "the part of a line that can't be seen isn't laid out" {
  var font = font_with([('i', 1000)])
  text = "i".repeat(1000)
  expect stripes_of(font, text, 6) == [0, 3, 6, 9]

  // This glyph reaches back into the room from well beyond it.
  font.add('j', stem(-10), 1000)
  expect stripes_of(font, text, 6).last() == 18
}
