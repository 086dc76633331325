// Lines that are made of runs.
import sharptext {
  Alpha, Cell, Color, Font, Ink, Mask, Measures, MixedUnits, Painter, Scale, StripeOrder, Target,
  TooFewPixels, measure_runs,
}
import ./fixtures {
  black, block, drawn, drawn_runs, font_a, font_b, fresh, narrow, pixel, red, run, screen,
  spaced_font, stem, twelve, wide,
}

// It has a faint "o" that doesn't move the pen.
fn with_an_o(take font: Font) -> Font {
  font.add('o', Mask { ..block, coverage: List.filled(12 * 8, u8(100)) }, advance: 0)
  font
}

test "rounding doesn't add up from run to run" {
  a = font_a()
  measures = measure_runs(List.filled(100, run("l", a, black)))
  expect measures.width == 998 and measures.starts[99] == 988
}

test "each run starts on the stripe that's nearest to all the advances before it" {
  (a, b) = (font_a(), font_b())
  expect measure_runs([run("l", a, black), run("l", b, red), run("l", a, black), run("l", b, red)])
    == Measures { width: 41, starts: [0, 10, 20, 30] }

  // The second of these is halfway between two stripes.
  expect measure_runs([run("l", b, black), run("l", b, red)])
    == Measures { width: 21, starts: [0, 11] }
}

test "a tab is its own font's space, or else its missing glyph" {
  (a, b) = (font_a(), font_b())
  expect measure_runs([run("l\t", a, black), run("\tl", b, black)])
    == Measures { width: 48, starts: [0, 28] }
}

test "a line of no runs measures 0, and an empty run starts where the next one does" {
  a = font_a()
  expect measure_runs([]) == Measures { width: 0, starts: [] }
  expect measure_runs([
    run("l", a, black),
    run("", a, black),
    run("l", a, black),
    run("", a, black),
  ]) == Measures { width: 20, starts: [0, 10, 10, 20] }
}

test "fonts with different units aren't measured, even if a run is empty" {
  (a, odd) = (font_a(), font_a(2048))
  expect measure_runs([run("l", a, black), run("", odd, black)]) fails MixedUnits {
    expected: 64,
    found: 2048,
  }

  expect measure_runs([run("", odd, black), run("l", a, black)]) fails MixedUnits {
    expected: 2048,
    found: 64,
  }

  expect MixedUnits { expected: 64, found: 2048 }.text()
    == "a line's fonts must have the same units to a pixel, but these have 64 and 2048"
}

test "a hundred runs of one letter are the plain line, on striped, gray and transparent targets" {
  a = font_a()
  target = Target {
    ..screen,
    width: 340,
    stride: 1360,
    stripes: each(StripeOrder.all),
    alpha: each(Alpha.all),
  }

  cell = Cell { ..wide, width: 340 }
  pixels = drawn_runs(List.filled(100, run("l", a, black)), cell, target)
  expect pixels == drawn("l".repeat(100), a, cell, target) and pixels != fresh(target)
}

test "runs in different inks are plain lines at their starts" {
  (a, b) = (font_a(), font_b())
  runs = [run("l", a, black), run("l", b, red), run("l", a, black), run("l", b, red)]
  var pixels = fresh(), painter = Painter.new()
  for at, indent in [0, 10, 20, 30] {
    painter.draw(edit pixels, screen, Cell { ..wide, indent }, "l", runs[at].font, runs[at].ink)
  }

  expect drawn_runs(runs) == pixels
}

test "coverage adds up across runs that have the same color and curve" {
  (a, other_black) = (with_an_o(font_a()), Ink.new(Color { red: 0, green: 0, blue: 0 }))
  other = with_an_o(Font.new(Scale { across: 3, down: 1, units: 64 }, stem, advance: 1))
  strong = Ink.new(Color { red: 0, green: 0, blue: 0 }, :gamma(1.6))
  o = run("o", a, black)
  expect pixel(drawn_runs([o]), 2) == [205, 205, 205, 255]
  expect pixel(drawn_runs([o, o]), 2) == [128, 128, 128, 255]
  expect pixel(drawn_runs([o, run("o", other, other_black)]), 2) == [128, 128, 128, 255]
  expect pixel(drawn_runs([o, run("", a, red), o]), 2) == [128, 128, 128, 255]
  expect pixel(drawn_runs([o, run("o", a, strong)]), 2) == [150, 150, 150, 255]
}

test "stretches are blended in order, each over those before it" {
  (a, blue) = (with_an_o(font_a()), Ink.new(Color { red: 0, green: 0, blue: 255 }))
  (in_black, in_red, in_blue) = (run("o", a, black), run("o", a, red), run("o", a, blue))
  expect pixel(drawn_runs([in_red, in_blue]), 2) == [205, 164, 226, 255]
  expect pixel(drawn_runs([in_blue, in_red]), 2) == [226, 164, 205, 255]
  expect pixel(drawn_runs([in_black, in_red, in_black]), 2) == [181, 131, 131, 255]
  expect pixel(drawn_runs([in_red, in_blue], target: Target { ..screen, alpha: :straight }), 2)
    == [166, 0, 206, 161]
}

test "a run that has no ink still ends a stretch, unless it's empty" {
  a = with_an_o(font_a())
  blank = spaced_font(advance: 0)
  o = run("o", a, black)
  expect pixel(drawn_runs([o, run(" ", blank, red), o]), 2) == [164, 164, 164, 255]
}

test "a run that would fit alone fades if the whole line overflows" {
  a = font_a()
  first = run(twelve, a, black)
  (fitting, too_long) = ([first, run("", a, red)], [first, run("l", a, red)])
  expect measure_runs(fitting).width == 120 and measure_runs(too_long).width == 130
  expect pixel(drawn_runs(fitting, narrow), 31) == [156, 73, 156, 255]
  expect pixel(drawn_runs(too_long, narrow), 31) == [222, 208, 222, 255]
  expect drawn_runs(too_long, narrow) == drawn("l".repeat(13), a, narrow)

  // It's the same if the target ends inside the fade, well before the red run.
  short = Target { ..screen, width: 32 }
  expect pixel(drawn_runs(too_long, narrow, short), 31) == [222, 208, 222, 255]
}

test "every run fades on the left if the line starts before its cell" {
  (a, cell) = (font_a(), Cell { ..wide, indent: -10 })
  pixels = drawn_runs([run("l", a, red), run("ll", a, black)], cell)
  expect pixels == drawn("lll", a, cell) and pixels != drawn("ll", a)
}

test "runs fade at both edges at once" {
  (stripes, left, right) = each(
    (StripeOrder.rgb, [u8(209), 186, 209, 255], [u8(255), 208, 222, 255]),
    (StripeOrder.unknown, [u8(180), 180, 180, 255], [u8(255), 203, 203, 255]),
  )

  font = spaced_font()
  runs = [run("llllllllll", font, black), run("llllllllll   ", font, red)]
  pixels = drawn_runs(runs, Cell { ..narrow, indent: -30 }, Target { ..screen, stripes })
  expect pixel(pixels, 11) == left and pixel(pixels, 31) == right
}

test "a glyph reaches back into sight from a run that's well past the edge" {
  (a, cell) = (font_a(), Cell { ..wide, fade: 0 })
  var far = font_a()
  far.add('j', Mask { ..stem, left: 3 - 9984 }, advance: 0)

  // A thousand l's are 9,984 stripes wide.
  pixels = drawn_runs([run("l".repeat(1000), a, black), run("j", far, red)], cell)
  expect pixel(pixels, 1)[0] > 200 and pixel(drawn_runs([run("l", a, black)], cell), 1)[0] == 156
}

test "fonts with different units aren't drawn, even if a run is empty or out of sight" {
  (a, odd) = (font_a(), font_a(2048))
  (text, odd_text) = each(("l", ""), ("l".repeat(1000), "l"))
  cell = Cell { ..wide, top: each(0, 100) }
  var pixels = fresh(), painter = Painter.new()
  runs = [run(text, a, black), run(odd_text, odd, black)]
  expect painter.draw_runs(edit pixels, screen, cell, runs) fails MixedUnits {
    expected: 64,
    found: 2048,
  }

  expect pixels == fresh()
}

test "the error has the first run's units, and the first that differ from those" {
  fonts = [64, 64, 2048, 1000].map(units => font_a(units))
  runs = List.filled_by(fonts.size, at => run("l", fonts[at], black))
  var pixels = fresh(), painter = Painter.new()
  expect measure_runs(runs) fails MixedUnits { expected: 64, found: 2048 }
  expect painter.draw_runs(edit pixels, screen, narrow, runs) fails MixedUnits {
    expected: 64,
    found: 2048,
  }

  expect pixels == fresh()
}

test "a line of no runs draws nothing, and too few pixels are refused first" {
  (a, odd) = (font_a(), font_a(2048))
  expect drawn_runs([]) == fresh() and drawn_runs([run("", a, black)]) == fresh()

  var pixels = fresh(), painter = Painter.new()
  runs = [run("l", a, black), run("l", odd, black)]
  expect painter.draw_runs(
    edit pixels[..3839],
    screen,
    wide,
    runs[..each(0..=2)],
  ) fails TooFewPixels { needed: 3840, found: 3839 }
  expect pixels == fresh()
}

test "a painter never shows an earlier line that has the same letters" {
  var a = font_a(), painter = Painter.new()
  for (advance, width) in [(213, 80), (213, 9), (224, 80), (224, 9)] {
    if advance != 213 and width == 80 { a.add('l', stem, advance) }
    cell = Cell { ..wide, width }
    lines = [
      [run("ll", a, black), run("l", a, red)],
      [run("l", a, black), run("ll", a, red)],
      [run("ll", a, red), run("l", a, black)],
    ]

    for _ in 0..5 {
      for runs in lines {
        var pixels = fresh()
        painter.draw_runs(edit pixels, screen, cell, runs)
        expect pixels == drawn_runs(runs, cell)
      }

      for text in ["lll", "ll"] {
        var pixels = fresh()
        painter.draw(edit pixels, screen, cell, text, a, black)
        expect pixels == drawn(text, a, cell)
      }
    }
  }
}

test "cells at the ends of the ranges are drawn as for a plain line" {
  (a, most) = (font_a(), (1 << 31) - 1)
  (left, indent) = (each(-most - 1, 0, most), each(-most - 1, 0, most))
  cell = Cell { ..wide, left, width: most, indent, fade: each(0, most) }
  expect drawn_runs([run("l", a, black), run("ll", a, black)], cell) == drawn("lll", a, cell)
}
