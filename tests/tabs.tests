// Tabs and line breaks, in the font of README.md's example.
import ../sharptext { Alpha, Cell, Color, Font, Ink, Mask, Painter, Scale, StripeOrder, Target }

const eight = "\t\n\u{b}\u{c}\r\u{85}\u{2028}\u{2029}"

const block = Mask { coverage: List.filled(12 * 8, u8(255)), width: 12, height: 8, left: 3, top: 8 }
const stem = Mask { coverage: List.filled(3 * 8, u8(255)), width: 3, height: 8, left: 3, top: 8 }
const empty = Mask { coverage: [], width: 0, height: 0, left: 0, top: 0 }

const screen = Target {
  width: 80,
  height: 12,
  stride: 320,
  format: :rgba,
  stripes: :rgb,
  alpha: :opaque,
}

fn with_no_space() -> Font {
  var font = Font.new(Scale { across: 3, down: 1, units: 64 }, missing: block, advance: 384)
  font.add('l', stem, advance: 213)
  font
}

fn with_a_space() -> Font {
  var font = with_no_space()
  font.add(' ', empty, advance: 200)
  font
}

// Draws in black on fresh pixels, in a cell that's `width` pixels wide.
fn draw(
  edit painter: Painter,
  text: Str,
  font: Font,
  width: Int = 80,
  target: Target = screen,
) -> List<u8> {
  paper = if target.alpha is :opaque { u8(255) } else { u8(0) }
  var pixels = List.filled(target.stride * target.height, paper)
  cell = Cell { left: 0, top: 0, width, height: 12, baseline: 10 }
  painter.draw(edit pixels, target, cell, text, font, Ink.new(Color { red: 0, green: 0, blue: 0 }))
  pixels
}

fn drawn(text: Str, font: Font, width: Int = 80, target: Target = screen) -> List<u8> {
  var painter = Painter.new()
  draw(edit painter, text, font, width, target)
}

test "a tab is a space on striped, gray and transparent targets" {
  target = Target { ..screen, stripes: each(StripeOrder.all), alpha: each(Alpha.all) }
  font = with_a_space()
  expect font.measure("l\tl") == 29
  expect drawn("l\tl", font, target: target) == drawn("l l", font, target: target)
  expect drawn("l\tl", font, target: target) != drawn("ll", font, target: target)
}

test "each tab or line break is one space, and none of them counts as added" {
  font = with_a_space()
  expect font.measure("l\r\nl") == 39 and drawn("l\r\nl", font) == drawn("l  l", font)
  expect font.measure(eight) == 75 and drawn("l{eight}l", font) == drawn("l        l", font)
  for char in eight.chars { expect not font.has(char) }
  expect font.has(' ')
}

test "any other character that wasn't added still gets the missing glyph" {
  text =
    each("\0", "\u{8}", "\u{e}", "\u{1b}", "\u{84}", "\u{86}", "\u{a0}", "\u{2027}", "\u{202a}")
  font = with_a_space()
  expect font.measure(text) == 18 and drawn(text, font) == drawn("?", with_no_space())
}

test "a tab is the missing glyph until there's a space, and then follows that at once" {
  var font = with_no_space(), painter = Painter.new()
  expect font.measure("l\tl") == 38 and draw(edit painter, "l\tl", font) == drawn("l?l", font)
  for (advance, width) in [(200, 29), (320, 35)] {
    font.add(' ', empty, advance)
    expect font.measure("l\tl") == width and draw(edit painter, "l\tl", font) == drawn("l l", font)
  }
}

test "a tab that was added keeps its own glyph, whether it came before or after the space" {
  var font = each(with_a_space(), with_no_space())
  font.add('\t', stem, advance: 640)
  if not font.has(' ') { font.add(' ', empty, advance: 200) }

  // This font's "i" is just what the tab should be.
  var stems = with_no_space()
  stems.add('i', stem, advance: 640)

  expect font.measure("l\tl") == 50 and drawn("l\tl", font) == drawn("lil", stems)
  expect font.measure("l\nl") == 29 and drawn("l l", font) == drawn("l l", with_a_space())
  expect font.has('\t') and not font.has('\n')

  font.add(' ', empty, advance: 320)
  expect font.measure("l\tl") == 50 and drawn("l\tl", font) == drawn("lil", stems)
  expect font.measure("l\nl") == 35
}

test "a tab that was added just like the space doesn't follow it" {
  var font = with_a_space()
  font.add('\t', empty, advance: 200)
  font.add(' ', empty, advance: 320)
  expect font.has('\t') and font.measure("l\tl") == 29
}

test "a line break at the end is left out of overflow, as a space is" {
  font = with_a_space()
  whole = drawn("lll", font)
  expect font.measure("lll\n") == 39
  expect drawn("lll\n", font, width: 13) == whole
  expect drawn("lll\n", font, width: 12) == drawn("lll ", font, width: 12)
  expect drawn("lll\n", font, width: 12) == whole and drawn("lll", font, width: 12) == whole
}

test "a tab has the space's ink, if it has any" {
  var font = with_no_space()
  font.add(' ', stem, advance: 213)
  expect font.measure("l\tl") == 30 and drawn("l\tl", font) == drawn("lll", font)
}

test "a space that's refused leaves the tabs and line breaks as they were" {
  before = each(with_a_space(), with_no_space())
  var font = copy before
  expect font.add(' ', Mask { ..stem, width: 4 }, advance: 320) fails
  expect font.measure(eight) == before.measure(eight) and drawn(eight, font) == drawn(eight, before)
}
