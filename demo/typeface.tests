import sharptext { Alpha, Cell, Color, Ink, Painter, StripeOrder, Target }
import ../tests/model { Scene, Shape, model_draw }

test "the fonts have every printable ASCII character" {
  font = each(regular(), bold())
  for code in 32..127 { expect font.has(Char(u8(code))) }
  expect font.has('€') and font.has('λ') and font.has('Ж') and not font.has('中')
}

test "a long line is as wide as the font's own advances say" {
  // DejaVu Sans's i is 569/2048 of 11 pixels wide.
  expect regular().measure("i".repeat(2048)) == 3 * 11 * 569
}

fn shapes_of(masks: [u8]) -> (Scale, List<Shape>) {
  var file = cursor.new(masks), shapes = List<Shape>()
  scale = read_scale(edit file)
  while not file.is_at_end() {
    Baked { char, advance, mask } = read_glyph(edit file)
    Mask { coverage, width, height, left, top } = mask
    shapes.push(Shape { char, samples: coverage, width, height, left, top, advance })
  }

  (scale, shapes)
}

// A character that the typeface lacks would be baked as the box, so `has` alone isn't enough.
test "no character of the fonts' ranges is drawn as a box" {
  masks = each(regular_masks, bold_masks)
  (font, (_, shapes)) = (load(masks), shapes_of(masks))
  for code in 0..0x2100 {
    char = Char.of(u32(code)) else panic("it's a character")
    is_latin = code is 0x20..=0x7e | 0xa0..=0xff
    is_greek_or_cyrillic = code is 0x391..=0x3a1 | 0x3a3..=0x3ce | 0x400..=0x45f
    expect font.has(char) == (is_latin or is_greek_or_cyrillic or code is 0x200b..=0x2026 | 0x20ac)
  }

  expect shapes[1..].all(shape => shape.samples != shapes[0].samples)
}

test "only the spaces and the invisible characters are blank, and the invisible take no room" {
  (_, shapes) = shapes_of(each(regular_masks, bold_masks))
  for shape in shapes {
    is_invisible = shape.char is '\u{ad}' | '\u{200b}'..='\u{200f}'
    is_blank = shape.samples.all(sample => sample == 0)
    expect is_blank == (is_invisible or shape.char is ' ' | '\u{a0}')
    expect (shape.advance == 0) == is_invisible
  }
}

test "a real subject that overflows is drawn as the model does" {
  masks = each(regular_masks, bold_masks)
  (stripes, alpha, paper) = each(
    (StripeOrder.rgb, Alpha.opaque, u8(241)),
    (StripeOrder.unknown, Alpha.opaque, u8(255)),
    (StripeOrder.rgb, Alpha.premultiplied, u8(0)),
  )

  (scale, shapes) = shapes_of(masks)
  scene = Scene {
    scale,
    filter: :balanced,
    shapes,
    color: Color { red: 26, green: 86, blue: 196 },
    curve: :srgb,
    target: Target { width: 560, height: 16, stride: 2240, format: :bgra, stripes, alpha },
    pixels: List.filled(2240 * 16, paper),
    cell: Cell { left: 6, top: 0, width: 530, height: 16, baseline: 12, indent: 3 },
    text: "Fwd: Émile's jumpy Wombat, €1,148 - Щедрый жест, γρήγορα 中 ".repeat(2),
  }

  var pixels = copy scene.pixels, painter = Painter.new()
  painter.draw(edit pixels, scene.target, scene.cell, scene.text, load(masks), Ink.new(scene.color))
  expect pixels == model_draw(scene) and pixels != scene.pixels
}

fn preview(text: Str, font: Font) -> List<u8> {
  target = Target {
    width: 160,
    height: 16,
    stride: 640,
    format: :bgra,
    stripes: :rgb,
    alpha: :opaque,
  }

  cell = Cell { left: 0, top: 0, width: 160, height: 16, baseline: 12 }
  var pixels = List.filled(target.stride * target.height, u8(255)), painter = Painter.new()
  painter.draw(edit pixels, target, cell, text, font, Ink.new(Color { red: 0, green: 0, blue: 0 }))
  pixels
}

test "a preview's line breaks are drawn as spaces" {
  font = regular()
  expect preview("Hi Tara,\r\n\r\nThe figures", font) == preview("Hi Tara,    The figures", font)
  expect preview("Hi Tara,\r\n\r\nThe figures", font) != preview("Hi Tara, The figures", font)
}

test "quotes, dashes, ellipses and no-break spaces have their own widths" {
  (font, widths) = each((regular(), [10, 17, 17, 33, 10]), (bold(), [13, 22, 17, 33, 11]))
  expect ["’", "“", "–", "…", "\u{a0}"].map(text => font.measure(text)) == widths
  expect "It’s “due” – ещё… Ёї".chars.all(char => font.has(char))
}

test "a soft hyphen doesn't show" {
  font = each(regular(), bold())
  expect preview("in\u{ad}voice", font) == preview("invoice", font)
  expect font.measure("\u{ad}".repeat(10_000)) == 0
}
