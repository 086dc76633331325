// The spaces at a line's end, in the font of README.md's example. Twelve l's just fill the cell.
import ../sharptext {
  Alpha, Cell, Color, Font, Ink, Mask, Measures, Painter, Run, Scale, StripeOrder, Target,
  measure_runs,
}

const block = Mask { coverage: List.filled(12 * 8, u8(255)), width: 12, height: 8, left: 3, top: 8 }
const stem = Mask { coverage: List.filled(3 * 8, u8(255)), width: 3, height: 8, left: 3, top: 8 }
const empty = Mask { coverage: [], width: 0, height: 0, left: 0, top: 0 }

const screen = Target {
  width: 80,
  height: 12,
  stride: 320,
  format: :rgba,
  stripes: :rgb,
  alpha: :opaque,
}

const column = Cell { left: 0, top: 0, width: 40, height: 12, baseline: 10 }
const twelve = "llllllllllll"
const solid: [u8; 3] = [156, 73, 156]
const faded: [u8; 3] = [222, 208, 222]

fn with_no_space() -> Font {
  var font = Font.new(Scale { across: 3, down: 1, units: 64 }, missing: block, advance: 384)
  font.add('l', stem, advance: 213)
  font
}

fn with_spaces() -> Font {
  var font = with_no_space()
  for char in [' ', '\u{a0}'] { font.add(char, empty, advance: 192) }
  font
}

fn inks() -> (Ink, Ink) {
  (Ink.new(Color { red: 0, green: 0, blue: 0 }), Ink.new(Color { red: 255, green: 0, blue: 0 }))
}

fn run(text: Str, font: Font, ink: Ink) -> Run { Run { text, font, ink } }

// An opaque target starts white, and any other clear.
fn fresh(target: Target = screen) -> List<u8> {
  List.filled(target.stride * target.height, if target.alpha is :opaque { u8(255) } else { u8(0) })
}

fn drawn_runs(runs: [Run], cell: Cell = column, target: Target = screen) -> List<u8> {
  var pixels = fresh(target), painter = Painter.new()
  painter.draw_runs(edit pixels, target, cell, runs)
  pixels
}

// Draws a plain black line, and checks that it's the same as a run.
fn drawn(text: Str, font: Font, cell: Cell = column, target: Target = screen) -> List<u8> {
  (black, _) = inks()
  var pixels = fresh(target), painter = Painter.new()
  painter.draw(edit pixels, target, cell, text, font, black)
  expect pixels == drawn_runs([run(text, font, black)], cell, target)
  pixels
}

// Returns the color of a pixel of row 5.
fn pixel(pixels: [u8], x: Int = 31) -> [u8] { pixels[5 * screen.stride + 4 * x..][..3] }

test "spaces at the end are measured, but don't fade a line that fits without them" {
  (font, (count, width)) = (with_spaces(), each((1, 129), (50, 570)))
  text = twelve + " ".repeat(count)
  expect font.measure(twelve) == 120 and font.measure(text) == width
  expect pixel(drawn(twelve, font)) == solid

  target = Target { ..screen, stripes: each(StripeOrder.all), alpha: each(Alpha.all) }
  expect drawn(text, font, column, target) == drawn(twelve, font, column, target)
}

test "words that overflow by a stripe fade, with a space after them or not" {
  (font, cell) = (with_spaces(), Cell { ..column, indent: 1 })
  pixels = drawn("{twelve} ", font, cell)
  expect pixels == drawn(twelve, font, cell) and pixel(pixels) == [239, 222, 208]
}

test "a no-break space counts, as do the spaces before and between words" {
  font = with_spaces()
  expect pixel(drawn(twelve + each("l ", " l", "\u{a0}", "\u{a0} "), font)) == faded
  expect pixel(drawn(" {twelve}", font)) == [208, 222, 239]
}

test "a negative indent still fades the left edge" {
  (font, cell) = (with_spaces(), Cell { ..column, indent: -10 })
  pixels = drawn("{twelve}l   ", font, cell)
  expect pixels == drawn("{twelve}l", font, cell)
  expect pixel(pixels, 1) == [251, 250, 251] and pixel(pixels) == solid
}

test "spaces at the end of the last run are measured, but don't fade the line" {
  (font, (black, red)) = (with_spaces(), inks())
  runs = [run("llllll", font, black), run("llllll   ", font, red)]
  expect measure_runs(runs) == Measures { width: 147, starts: [0, 60] }
  expect drawn_runs(runs) == drawn_runs([runs[0], run("llllll", font, red)])
  expect pixel(drawn_runs(runs)) == [255, 73, 156]
}

test "a space at the end of a run counts if a later run has a word" {
  (font, (black, red)) = (with_spaces(), inks())
  runs = [run("{twelve} ", font, black), run("l", font, red)]
  expect measure_runs(runs) == Measures { width: 139, starts: [0, 129] }
  expect pixel(drawn_runs(runs)) == faded
}

test "a line of spaces changes no pixel" {
  (font, text) = (with_spaces(), " ".repeat(50))
  expect font.measure(text) == 450 and drawn(text, font) == fresh()
}

test "a painter tells apart lines that only differ past the edge" {
  (font, (black, _)) = (with_spaces(), inks())
  var painter = Painter.new()
  for _ in 0..5 {
    for text in ["{twelve} ", "{twelve} l", "{twelve}\u{a0}", "{twelve}"] {
      var plain = fresh(), mixed = fresh()
      painter.draw(edit plain, screen, column, text, font, black)
      painter.draw_runs(edit mixed, screen, column, [run(text, font, black)])
      expect plain == drawn(text, font) and mixed == plain
    }
  }
}

test "a word is found after any number of spaces, even if the target ends inside the fade" {
  (count, alone) = each((1, solid), (50, solid), (4096, solid), (5000, faded))
  (font, gap) = (with_spaces(), " ".repeat(count))
  target = Target { ..screen, width: each(32, 80) }
  expect pixel(drawn("{twelve}{gap}", font, column, target)) == alone
  expect pixel(drawn("{twelve}{gap}l{each("", " ")}", font, column, target)) == faded
}

test "the spaces at a line's end may be in several runs, with empty ones among them" {
  (font, (black, red), gap) = (with_spaces(), inks(), " ".repeat(each(1, 50)))
  padding: List<Run> = [
    run(gap, font, red),
    run("", font, black),
    run(gap, font, black),
    run("", font, red),
  ]
  (words, more) = ([run("{twelve} ", font, black)], [run("l", font, red)])
  expect drawn_runs(words + padding) == drawn(twelve, font)
  expect pixel(drawn_runs(words + padding + more + padding[..each(0..=4)])) == faded
  expect drawn_runs([run("{twelve}l", font, black)] + padding) == drawn("{twelve}l", font)
}

test "a tab or a line break at the end only counts if its own run's font was given it" {
  (font, (black, _)) = (with_spaces(), inks())
  char = each('\t', '\n', '\u{b}', '\u{c}', '\r', '\u{85}', '\u{2028}', '\u{2029}')
  var given = with_spaces()
  given.add(char, empty, advance: 192)
  expect drawn("{twelve} {char} {char}", font) == drawn(twelve, font)
  expect pixel(drawn("{twelve} {char} ", given)) == faded
  expect pixel(drawn_runs([run(twelve, given, black), run("{char}", font, black)])) == solid
  expect pixel(drawn_runs([run(twelve, font, black), run("{char}", given, black)])) == faded
}

test "a space that has ink is left out too, and is still drawn as far as the edge" {
  (font, text) = (with_no_space(), "l".repeat(11) + each("  ", "\t\n"))
  expect drawn(text, font) == drawn("lllllllllll??", font, Cell { ..column, fade: 0 })
  expect drawn(text, font) != drawn("lllllllllll??", font)
}

test "a line of spaces overflows just when its indent is past the edge" {
  var font = with_no_space()
  font.add(' ', Mask { ..block, left: -30 }, advance: 192)
  for indent in [120, 121] {
    cell = Cell { ..column, indent }
    expect (drawn("  ", font, cell) == drawn("  ", font, Cell { ..cell, fade: 0 }))
      == (indent == 120)
  }
}

test "4,096 spaces are left out, but none of 4,097, however many bytes they have" {
  (font, space) = (with_spaces(), each(" ", "\n", "\u{85}", "\u{2028}"))
  expect pixel(drawn(twelve + space.repeat(4096), font)) == solid
  expect pixel(drawn(twelve + space.repeat(4097), font)) == faded
  expect font.measure(twelve + space.repeat(4097)) == 36_993
}

test "CR LF counts as two toward the limit" {
  (font, text) = (with_spaces(), twelve + "\r\n".repeat(2048))
  expect pixel(drawn(text, font)) == solid and pixel(drawn("{text} ", font)) == faded
}

test "the limit is on the spaces of all the runs together" {
  (font, (black, red)) = (with_spaces(), inks())
  (count, expected) = each((4096, solid), (4097, faded))
  (words, tabs) = (twelve + " ".repeat(96), "\t".repeat(count - 96))
  expect pixel(drawn_runs([run(words, font, black), run("", font, red), run(tabs, font, red)]))
    == expected

  spaces = List.filled_by(2 * count, at => run(if at % 2 == 0 { " " } else { "" }, font, black))
  expect pixel(drawn_runs([run(twelve, font, black)] + spaces)) == expected
}

test "a line with too many spaces doesn't fade if its whole width fits" {
  var font = with_no_space()
  font.add(' ', empty, advance: 0)
  text = twelve + " ".repeat(4097)
  expect font.measure(text) == 120 and pixel(drawn(text, font)) == solid
}
