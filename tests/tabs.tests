// Tabs and line breaks, which stand for the space unless they're added.
import sharptext { Alpha, Cell, Mask, Painter, StripeOrder, Target }
import ./fixtures { black, drawn, empty, font_a, fresh, screen, spaced_font, stem, wide }

const eight = "\t\n\u{b}\u{c}\r\u{85}\u{2028}\u{2029}"

test "a tab is a space on striped, gray and transparent targets" {
  target = Target { ..screen, stripes: each(StripeOrder.all), alpha: each(Alpha.all) }
  font = spaced_font(200)
  expect font.measure("l\tl") == 29
  expect drawn("l\tl", font, target: target) == drawn("l l", font, target: target)
  expect drawn("l\tl", font, target: target) != drawn("ll", font, target: target)
}

test "each tab or line break is one space, and none of them counts as added" {
  font = spaced_font(200)
  expect font.measure("l\r\nl") == 39 and drawn("l\r\nl", font) == drawn("l  l", font)
  expect font.measure(eight) == 75 and drawn("l{eight}l", font) == drawn("l        l", font)
  for char in eight.chars { expect not font.has(char) }
  expect font.has(' ')
}

test "any other character that wasn't added still gets the missing glyph" {
  text =
    each("\0", "\u{8}", "\u{e}", "\u{1b}", "\u{84}", "\u{86}", "\u{a0}", "\u{2027}", "\u{202a}")
  font = spaced_font(200)
  expect font.measure(text) == 18 and drawn(text, font) == drawn("?", font_a())
}

test "a tab is the missing glyph until there's a space, and then follows that at once" {
  var font = font_a(), painter = Painter.new(), pixels = fresh()
  painter.draw(edit pixels, screen, wide, "l\tl", font, black)
  expect font.measure("l\tl") == 38 and pixels == drawn("l?l", font)
  for (advance, width) in [(200, 29), (320, 35)] {
    font.add(' ', empty, advance)
    pixels = fresh()
    painter.draw(edit pixels, screen, wide, "l\tl", font, black)
    expect font.measure("l\tl") == width and pixels == drawn("l l", font)
  }
}

test "a tab that was added keeps its own glyph, whether it came before or after the space" {
  var font = each(spaced_font(200), font_a())
  font.add('\t', stem, advance: 640)
  if not font.has(' ') { font.add(' ', empty, advance: 200) }

  // This font's "i" is just what the tab should be.
  var stems = font_a()
  stems.add('i', stem, advance: 640)

  expect font.measure("l\tl") == 50 and drawn("l\tl", font) == drawn("lil", stems)
  expect font.measure("l\nl") == 29 and drawn("l l", font) == drawn("l l", spaced_font(200))
  expect font.has('\t') and not font.has('\n')

  font.add(' ', empty, advance: 320)
  expect font.measure("l\tl") == 50 and drawn("l\tl", font) == drawn("lil", stems)
  expect font.measure("l\nl") == 35
}

test "a tab that was added just like the space doesn't follow it" {
  var font = spaced_font(200)
  font.add('\t', empty, advance: 200)
  font.add(' ', empty, advance: 320)
  expect font.has('\t') and font.measure("l\tl") == 29
}

test "a line break at the end is left out of overflow, as a space is" {
  font = spaced_font(200)
  whole = drawn("lll", font)
  expect font.measure("lll\n") == 39
  expect drawn("lll\n", font, Cell { ..wide, width: 13 }) == whole
  expect drawn("lll\n", font, Cell { ..wide, width: 12 })
    == drawn("lll ", font, Cell { ..wide, width: 12 })
  expect drawn("lll\n", font, Cell { ..wide, width: 12 }) == whole
    and drawn("lll", font, Cell { ..wide, width: 12 }) == whole
}

test "a tab has the space's ink, if it has any" {
  var font = font_a()
  font.add(' ', stem, advance: 213)
  expect font.measure("l\tl") == 30 and drawn("l\tl", font) == drawn("lll", font)
}

test "a space that's refused leaves the tabs and line breaks as they were" {
  before = each(spaced_font(200), font_a())
  var font = copy before
  expect font.add(' ', Mask { ..stem, width: 4 }, advance: 320) fails
  expect font.measure(eight) == before.measure(eight) and drawn(eight, font) == drawn(eight, before)
}
