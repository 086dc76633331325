const black = Color { red: 0, green: 0, blue: 0 }

// Every glyph is a solid bar, one pixel tall, whose width and advance are in stripes.
fn bars(width: Int, advance: Int) -> Font {
  bar = Mask { coverage: List.filled(width, u8(255)), width, height: 1, left: 0, top: 1 }
  Font.new(Scale { across: 3, down: 1, units: 3 }, bar, advance, :crisp)
}

fn one_row(width: Int) -> Target {
  Target { width, height: 1, stride: 4 * width, format: :rgba, stripes: :rgb, alpha: :opaque }
}

fn cell_at(left: Int, width: Int, indent: Int = 0) -> Cell {
  Cell { left, top: 0, width, height: 1, baseline: 1, indent }
}

// Draws in black with a gamma of 1, so that on white a level is 255 less its coverage.
fn drawn_row(target: Target, cell: Cell, text: Str, font: Font, paper: u8 = 255) -> List<[u8; 4]> {
  var pixels = List.filled(target.stride, paper), painter = Painter.new()
  painter.draw(edit pixels, target, cell, text, font, Ink.new(black, :gamma(1.0)))
  pixels.chunks(4).map(pixel => [pixel[0], pixel[1], pixel[2], pixel[3]])
}

test "a stem darkens the stripes that it stands on" {
  expect drawn_row(one_row(3), cell_at(0, 3, 3), "l", bars(3, 3))
    == [[255, 255, 170, 255], [85, 0, 85, 255], [170, 255, 255, 255]]
}

test "the stripe order and the byte order each swap red and blue" {
  (format, stripes, first) = each(
    (Format.rgba, StripeOrder.bgr, [u8(170), 255, 255, 255]),
    (Format.bgra, StripeOrder.rgb, [u8(170), 255, 255, 255]),
    (Format.bgra, StripeOrder.bgr, [u8(255), 255, 170, 255]),
  )

  expect drawn_row(Target { ..one_row(3), format, stripes }, cell_at(0, 3, 3), "l", bars(3, 3))[0]
    == first
}

test "a fringe stops at the edges of its column" {
  expect drawn_row(one_row(3), cell_at(1, 1), "l", bars(3, 3))
    == [[255, 255, 255, 255], [85, 0, 85, 255], [255, 255, 255, 255]]
}

test "an unknown stripe order gets gray, with no fringes" {
  expect drawn_row(Target { ..one_row(3), stripes: :unknown }, cell_at(0, 3, 4), "l", bars(3, 3))
    == [[255, 255, 255, 255], [85, 85, 85, 255], [170, 170, 170, 255]]
}

test "on a clear target, the coverage becomes the alpha" {
  (alpha, expected) = each(
    (Alpha.straight, [u8(0), 0, 0, 0, 255, 120, 0, 170, 255, 120, 0, 85]),
    (Alpha.premultiplied, [u8(0), 0, 0, 0, 170, 80, 0, 170, 85, 40, 0, 85]),
  )

  var pixels = [u8(0); 12], painter = Painter.new()
  orange = Ink.new(Color { red: 255, green: 120, blue: 0 })
  painter.draw(
    edit pixels,
    Target { ..one_row(3), alpha },
    cell_at(0, 3, 4),
    "l",
    bars(3, 3),
    orange,
  )
  expect pixels == expected
}

// Returns the green levels of a bar that's `width` stripes long, in a cell of 12 pixels.
fn faded_bar(width: Int, indent: Int, fade: Int, target_width: Int = 12) -> List<u8> {
  cell = Cell { ..cell_at(0, 12, indent), fade }
  drawn_row(one_row(target_width), cell, "l", bars(width, width)).map(pixel => pixel[1])
}

test "a line fades if it's one stripe too long, and not if it just fits" {
  expect faded_bar(36, 0, 4) == [0, 0, 0, 0, 0, 0, 0, 0, 0, 0, 0, 0]
  expect faded_bar(37, 0, 4) == [0, 0, 0, 0, 0, 0, 0, 0, 64, 127, 191, 255]
  expect faded_bar(37, 0, 0) == [0, 0, 0, 0, 0, 0, 0, 0, 0, 0, 0, 0]
}

test "a line that starts before its cell fades on the left" {
  expect faded_bar(37, -1, 4) == [255, 191, 127, 64, 0, 0, 0, 0, 0, 0, 0, 0]
  expect faded_bar(38, -1, 4) == [255, 191, 127, 64, 0, 0, 0, 0, 64, 127, 191, 255]
}

test "a fade takes at most half of its cell" {
  expect faded_bar(99, 0, 1000) == [0, 0, 0, 0, 0, 0, 43, 86, 127, 170, 213, 255]
}

test "a fade stays at its cell's edge when the target ends first" {
  expect faded_bar(99, 0, 4, target_width: 10) == faded_bar(99, 0, 4)[..10]
}

test "a glyph that's added or replaced shows at once, and not in an earlier copy of its font" {
  var font = bars(3, 3), painter = Painter.new()
  (first, ink) = (copy font, Ink.new(black, :gamma(1.0)))
  for level in [u8(90), 30, 90] {
    font.add('l', Mask { coverage: [level; 3], width: 3, height: 1, left: 0, top: 1 }, 3)
    var pixels = [u8(255); 8]
    painter.draw(edit pixels, one_row(2), cell_at(0, 1), "l", font, ink)
    expect pixels[1] == 255 - level
    painter.draw(edit pixels, one_row(2), cell_at(0, 1), "l", first, ink)
    expect pixels[1] == 0
  }
}

test "too few pixels are refused, and the last row needs no padding" {
  target = Target { ..one_row(2), height: 2, stride: 12 }
  var pixels = List.filled(20, u8(255)), painter = Painter.new()
  cell = cell_at(0, 2)
  expect painter.draw(
    edit pixels[..19],
    target,
    cell,
    "l",
    bars(3, 3),
    Ink.new(black),
  ) fails TooFewPixels { needed: 20, found: 19 }
  expect pixels.all(level => level == 255)
  expect painter.draw(edit pixels, target, cell, "l", bars(3, 3), Ink.new(black)) succeeds
}

test "cells at the ends of the ranges are drawn like any other" {
  most = (1 << 31) - 1
  left = each(-most - 1, 0, most)
  top = each(-most - 1, 0, most)
  indent = each(-most - 1, 0, most)
  cell = Cell { left, top, width: most, height: most, baseline: 1, indent }
  is_blank =
    drawn_row(one_row(3), cell, "ll", bars(3, (1 << 32) - 1)) == List.filled(3, [u8(255); 4])
  expect is_blank == (left != 0 or top != 0 or indent != 0)
}

test "a target with no rows or no columns needs no pixels" {
  target = each(Target { ..one_row(5), height: 0 }, Target { ..one_row(0), height: 5 })
  var pixels = List<u8>(), painter = Painter.new()
  expect painter.draw(edit pixels, target, cell_at(0, 5), "l", bars(3, 3), Ink.new(black)) succeeds
}

test "a failure says what was wrong" {
  expect WrongMaskSize { expected: 4, found: 3 }.text() == "the mask should have 4 bytes, but has 3"
  expect TooFewPixels { needed: 20, found: 19 }.text()
    == "the target needs 20 bytes of pixels, but has 19"
}
