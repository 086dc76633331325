// Plain lines, which have one font and one ink.
import sharptext { Cell, Color, Curve, Ink, Mask, Painter, Target }
import ./fixtures { black, drawn, font_a, narrow, pixel, screen, stem }

test "ink that only overhangs is cut off, and doesn't fade the line" {
  var font = font_a()
  font.add('f', Mask { ..stem, coverage: List.filled(30 * 8, u8(255)), width: 30 }, advance: 213)
  text = "l".repeat(11) + "f"
  pixels = drawn(text, font, narrow)
  expect font.measure(text) == 120 and pixel(pixels, 31) == [156, 73, 156, 255]
  expect pixel(pixels, 39) == [0, 0, 0, 255] and pixel(pixels, 40) == [255, 255, 255, 255]
}

// Returns what a premultiplied pixel becomes when a stem covers two thirds of it.
fn under_a_stem(paper: [u8; 4], ink: Ink) -> List<u8> {
  (target, cell) = (Target { ..screen, alpha: :premultiplied }, Cell { ..narrow, indent: 1 })
  var pixels = List.filled_by(target.stride * target.height, at => paper[at % 4])
  var painter = Painter.new()
  painter.draw(edit pixels, target, cell, "l", font_a(), ink)
  copy pixel(pixels, 1)
}

test "a premultiplied color that's over its alpha counts as full" {
  level = each(u8(200), u8(100))
  expect under_a_stem([level, level, level, 100], black) == [89, 89, 89, 203]
}

test "an ink's curve makes no difference on a clear pixel" {
  red = Ink.new(Color { red: 255, green: 0, blue: 0 }, each(Curve.srgb, Curve.gamma(1.6)))
  expect under_a_stem([0, 0, 0, 0], red) == [170, 0, 0, 170]
}
