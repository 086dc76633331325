// Lines that are made of runs. Font A is the one in README.md's example.
import ../sharptext {
  Alpha, Cell, Color, Font, Ink, Mask, Measures, MixedUnits, Painter, Run, Scale, StripeOrder,
  Target, TooFewPixels, measure_runs,
}

const block = Mask { coverage: List.filled(12 * 8, u8(255)), width: 12, height: 8, left: 3, top: 8 }
const stem = Mask { coverage: List.filled(3 * 8, u8(255)), width: 3, height: 8, left: 3, top: 8 }
const empty = Mask { coverage: [], width: 0, height: 0, left: 0, top: 0 }

const screen = Target {
  width: 80,
  height: 12,
  stride: 320,
  format: :rgba,
  stripes: :rgb,
  alpha: :opaque,
}

const column = Cell { left: 0, top: 0, width: 80, height: 12, baseline: 10 }

fn font_a(units: Int = 64) -> Font {
  var font = Font.new(Scale { across: 3, down: 1, units }, missing: block, advance: 384)
  font.add('l', stem, advance: 213)
  font
}

fn font_b() -> Font {
  slab = Mask { coverage: List.filled(12 * 20, u8(255)), width: 12, height: 20, left: 6, top: 20 }
  var font = Font.new(Scale { across: 6, down: 2, units: 64 }, block, 256, :soft)
  font.add('l', slab, advance: 224)
  font.add(' ', empty, advance: 200)
  font
}

fn inks() -> (Ink, Ink, Ink) {
  (
    Ink.new(Color { red: 0, green: 0, blue: 0 }),
    Ink.new(Color { red: 255, green: 0, blue: 0 }),
    Ink.new(Color { red: 0, green: 0, blue: 255 }),
  )
}

fn run(text: Str, font: Font, ink: Ink) -> Run { Run { text, font, ink } }

// It has a faint "o" that doesn't move the pen.
fn with_an_o(take font: Font) -> Font {
  font.add('o', Mask { ..block, coverage: List.filled(12 * 8, u8(100)) }, advance: 0)
  font
}

// An opaque target starts white, and any other clear.
fn fresh(target: Target = screen) -> List<u8> {
  List.filled(target.stride * target.height, if target.alpha is :opaque { u8(255) } else { u8(0) })
}

fn drawn(runs: [Run], cell: Cell = column, target: Target = screen) -> List<u8> {
  var pixels = fresh(target), painter = Painter.new()
  painter.draw_runs(edit pixels, target, cell, runs)
  pixels
}

fn drawn_plain(line: Run, cell: Cell = column, target: Target = screen) -> List<u8> {
  var pixels = fresh(target), painter = Painter.new()
  painter.draw(edit pixels, target, cell, line.text, line.font, line.ink)
  pixels
}

// Returns a pixel of row 5.
fn pixel(pixels: [u8], x: Int) -> List<u8> { copy pixels[5 * screen.stride + 4 * x..][..4] }

test "rounding doesn't add up from run to run" {
  (a, (black, _, _)) = (font_a(), inks())
  measures = measure_runs(List.filled(100, run("l", a, black)))
  expect measures.width == 998 and measures.starts[99] == 988
}

test "each run starts on the stripe that's nearest to all the advances before it" {
  (a, b, (black, red, _)) = (font_a(), font_b(), inks())
  expect measure_runs([run("l", a, black), run("l", b, red), run("l", a, black), run("l", b, red)])
    == Measures { width: 41, starts: [0, 10, 20, 30] }

  // The second of these is halfway between two stripes.
  expect measure_runs([run("l", b, black), run("l", b, red)])
    == Measures { width: 21, starts: [0, 11] }
}

test "a tab is its own font's space, or else its missing glyph" {
  (a, b, (black, _, _)) = (font_a(), font_b(), inks())
  expect measure_runs([run("l\t", a, black), run("\tl", b, black)])
    == Measures { width: 48, starts: [0, 28] }
}

test "a line of no runs measures 0, and an empty run starts where the next one does" {
  (a, (black, _, _)) = (font_a(), inks())
  expect measure_runs([]) == Measures { width: 0, starts: [] }
  expect measure_runs([
    run("l", a, black),
    run("", a, black),
    run("l", a, black),
    run("", a, black),
  ]) == Measures { width: 20, starts: [0, 10, 10, 20] }
}

test "fonts with different units aren't measured, even if a run is empty" {
  (a, odd, (black, _, _)) = (font_a(), font_a(2048), inks())
  expect measure_runs([run("l", a, black), run("", odd, black)]) fails MixedUnits {
    expected: 64,
    found: 2048,
  }

  expect measure_runs([run("", odd, black), run("l", a, black)]) fails MixedUnits {
    expected: 2048,
    found: 64,
  }

  expect MixedUnits { expected: 64, found: 2048 }.text()
    == "a line's fonts must have the same units to a pixel, but these have 64 and 2048"
}

test "a hundred runs of one letter are the plain line, on striped, gray and transparent targets" {
  (a, (black, _, _)) = (font_a(), inks())
  target = Target {
    ..screen,
    width: 340,
    stride: 1360,
    stripes: each(StripeOrder.all),
    alpha: each(Alpha.all),
  }

  cell = Cell { ..column, width: 340 }
  pixels = drawn(List.filled(100, run("l", a, black)), cell, target)
  expect pixels == drawn_plain(run("l".repeat(100), a, black), cell, target)
    and pixels != fresh(target)
}

test "runs in different inks are plain lines at their starts" {
  (a, b, (black, red, _)) = (font_a(), font_b(), inks())
  runs = [run("l", a, black), run("l", b, red), run("l", a, black), run("l", b, red)]
  var pixels = fresh(), painter = Painter.new()
  for at, indent in [0, 10, 20, 30] {
    painter.draw(edit pixels, screen, Cell { ..column, indent }, "l", runs[at].font, runs[at].ink)
  }

  expect drawn(runs) == pixels
}

test "coverage adds up across runs that have the same color and curve" {
  (a, (black, red, _), (other_black, _, _)) = (with_an_o(font_a()), inks(), inks())
  other = with_an_o(Font.new(Scale { across: 3, down: 1, units: 64 }, stem, advance: 1))
  strong = Ink.new(Color { red: 0, green: 0, blue: 0 }, :gamma(1.6))
  o = run("o", a, black)
  expect pixel(drawn([o]), 2) == [205, 205, 205, 255]
  expect pixel(drawn([o, o]), 2) == [128, 128, 128, 255]
  expect pixel(drawn([o, run("o", other, other_black)]), 2) == [128, 128, 128, 255]
  expect pixel(drawn([o, run("", a, red), o]), 2) == [128, 128, 128, 255]
  expect pixel(drawn([o, run("o", a, strong)]), 2) == [150, 150, 150, 255]
}

test "stretches are blended in order, each over those before it" {
  (a, (black, red, blue)) = (with_an_o(font_a()), inks())
  (in_black, in_red, in_blue) = (run("o", a, black), run("o", a, red), run("o", a, blue))
  expect pixel(drawn([in_red, in_blue]), 2) == [205, 164, 226, 255]
  expect pixel(drawn([in_blue, in_red]), 2) == [226, 164, 205, 255]
  expect pixel(drawn([in_black, in_red, in_black]), 2) == [181, 131, 131, 255]
  expect pixel(drawn([in_red, in_blue], target: Target { ..screen, alpha: :straight }), 2)
    == [166, 0, 206, 161]
}

test "a run that has no ink still ends a stretch, unless it's empty" {
  (a, (black, red, _)) = (with_an_o(font_a()), inks())
  var blank = font_a()
  blank.add(' ', empty, advance: 0)
  o = run("o", a, black)
  expect pixel(drawn([o, run(" ", blank, red), o]), 2) == [164, 164, 164, 255]
}

test "a run that would fit alone fades if the whole line overflows" {
  (a, (black, red, _)) = (font_a(), inks())
  (cell, twelve) = (Cell { ..column, width: 40 }, run("llllllllllll", a, black))
  (fitting, too_long) = ([twelve, run("", a, red)], [twelve, run("l", a, red)])
  expect measure_runs(fitting).width == 120 and measure_runs(too_long).width == 130
  expect pixel(drawn(fitting, cell), 31) == [156, 73, 156, 255]
  expect pixel(drawn(too_long, cell), 31) == [222, 208, 222, 255]
  expect drawn(too_long, cell) == drawn_plain(run("l".repeat(13), a, black), cell)

  // It's the same if the target ends inside the fade, well before the red run.
  narrow = Target { ..screen, width: 32 }
  expect pixel(drawn(too_long, cell, narrow), 31) == [222, 208, 222, 255]
}

test "every run fades on the left if the line starts before its cell" {
  (a, (black, red, _), cell) = (font_a(), inks(), Cell { ..column, indent: -10 })
  pixels = drawn([run("l", a, red), run("ll", a, black)], cell)
  expect pixels == drawn_plain(run("lll", a, black), cell)
    and pixels != drawn_plain(run("ll", a, black))
}

test "a glyph reaches back into sight from a run that's well past the edge" {
  (a, (black, red, _), cell) = (font_a(), inks(), Cell { ..column, fade: 0 })
  var far = font_a()
  far.add('j', Mask { ..stem, left: 3 - 9984 }, advance: 0)

  // A thousand l's are 9,984 stripes wide.
  pixels = drawn([run("l".repeat(1000), a, black), run("j", far, red)], cell)
  expect pixel(pixels, 1)[0] > 200 and pixel(drawn([run("l", a, black)], cell), 1)[0] == 156
}

test "fonts with different units aren't drawn, even if a run is empty or out of sight" {
  (a, odd, (black, _, _)) = (font_a(), font_a(2048), inks())
  (text, odd_text) = each(("l", ""), ("l".repeat(1000), "l"))
  cell = Cell { ..column, top: each(0, 100) }
  var pixels = fresh(), painter = Painter.new()
  runs = [run(text, a, black), run(odd_text, odd, black)]
  expect painter.draw_runs(edit pixels, screen, cell, runs) fails MixedUnits {
    expected: 64,
    found: 2048,
  }

  expect pixels == fresh()
}

test "a line of no runs draws nothing, and too few pixels are refused first" {
  (a, odd, (black, _, _)) = (font_a(), font_a(2048), inks())
  expect drawn([]) == fresh() and drawn([run("", a, black)]) == fresh()

  var pixels = fresh(), painter = Painter.new()
  runs = [run("l", a, black), run("l", odd, black)]
  expect painter.draw_runs(
    edit pixels[..3839],
    screen,
    column,
    runs[..each(0..=2)],
  ) fails TooFewPixels { needed: 3840, found: 3839 }
  expect pixels == fresh()
}

test "a painter never shows an earlier line that has the same letters" {
  var a = font_a(), painter = Painter.new()
  (black, red, _) = inks()
  for (advance, width) in [(213, 80), (213, 9), (224, 80), (224, 9)] {
    if advance != 213 and width == 80 { a.add('l', stem, advance) }
    cell = Cell { ..column, width }
    lines = [
      [run("ll", a, black), run("l", a, red)],
      [run("l", a, black), run("ll", a, red)],
      [run("ll", a, red), run("l", a, black)],
    ]

    for _ in 0..5 {
      for runs in lines {
        var pixels = fresh()
        painter.draw_runs(edit pixels, screen, cell, runs)
        expect pixels == drawn(runs, cell)
      }

      for text in ["lll", "ll"] {
        var pixels = fresh()
        painter.draw(edit pixels, screen, cell, text, a, black)
        expect pixels == drawn_plain(run(text, a, black), cell)
      }
    }
  }
}

test "cells at the ends of the ranges are drawn as for a plain line" {
  (a, (black, _, _), most) = (font_a(), inks(), (1 << 31) - 1)
  (left, indent) = (each(-most - 1, 0, most), each(-most - 1, 0, most))
  cell = Cell { ..column, left, width: most, indent, fade: each(0, most) }
  expect drawn([run("l", a, black), run("ll", a, black)], cell)
    == drawn_plain(run("lll", a, black), cell)
}
