import ../tests/fixtures { dot, font_with }

test "a character that wasn't added gets the missing glyph" {
  font = font_with([('é', 1000), ('Ā', 2000), ('😀', 3000)])
  expect font.measure("éĀ😀") == 18 and font.has('é') and font.has('Ā') and font.has('😀')
  expect font.measure("aÿЖ") == 45 and not font.has('a') and not font.has('Ж')
  expect font.measure("") == 0
}

test "adding a character again replaces its glyph" {
  font = font_with([('a', 1000), ('Ж', 1000), ('a', 2000), ('Ж', 4000)])
  expect font.measure("aЖ") == 18 and font.striped.glyphs.size == 3
}

test "a bad mask changes nothing" {
  var font = font_with([('a', 1000)])
  expect font.add(each('a', 'b'), Mask { ..dot(-50), width: 2 }, 9000) fails WrongMaskSize { .. }
  expect font == font_with([('a', 1000)])
}

test "replacing glyphs again and again doesn't use up memory" {
  font = font_with(List.filled_by(300, turn => (['a', 'b'][turn % 2], Advance(1))))
  once = font_with([('a', 1), ('b', 1)])
  expect font.striped.pieces.size <= 2 * once.striped.pieces.size
  expect font.gray.pieces.size <= 2 * once.gray.pieces.size
}

test "the largest advances add up exactly, well past 48 bits" {
  most = (1 << 32) - 1
  (font, text) = (font_with([('a', most)]), "a".repeat(100_000))
  expect font.measure(text) == 300 * most
}

test "a font's digest changes with each thing that it's given, and with nothing else" {
  scale = Scale { across: 3, down: 1, units: 1000 }
  mask = Mask { coverage: [255, 9], width: 2, height: 1, left: 0, top: 1 }
  masks = [
    mask,
    Mask { ..mask, coverage: [255, 8] },
    Mask { ..mask, width: 1, height: 2 },
    Mask { ..mask, left: -1 },
    Mask { ..mask, top: 0 },
  ]

  var fonts = [
    Scale { ..scale, across: 4 },
    Scale { ..scale, down: 2 },
    Scale { ..scale, units: 999 },
  ].map(other => Font.new(other, mask, 7))
  fonts.push(Font.new(scale, mask, 7, :soft))
  for other in masks {
    for advance in [7, 8] {
      fonts.push(Font.new(scale, other, advance))
      for chars in ["\0", "a", "b", "ab"] {
        var font = Font.new(scale, mask, 7)
        for char in chars.chars { font.add(char, other, advance) }
        fonts.push(font)
      }
    }
  }

  for font in fonts {
    expect fonts.count(other => other.digest == font.digest) == 1
  }

  expect font_with([('a', 5)]).digest == font_with([('a', 5)]).digest
}
