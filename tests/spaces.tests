// The spaces at a line's end.
import sharptext {
  Alpha, Cell, Font, Mask, Measures, Painter, Run, StripeOrder, Target, measure_runs,
}
import ./fixtures {
  black, block, drawn, drawn_runs, empty, font_a, fresh, narrow, pixel, red, run, screen,
  spaced_font, twelve,
}

// Returns a pixel of the tenth "l", which is under the narrow cell's fade if there is one.
fn tenth_l(pixels: [u8]) -> [u8] { pixel(pixels, 31) }

const solid: [u8; 4] = [156, 73, 156, 255]
const faded: [u8; 4] = [222, 208, 222, 255]

fn with_no_break_space() -> Font {
  var font = spaced_font()
  font.add('\u{a0}', empty, advance: 192)
  font
}

// Draws a plain line, and checks that it's the same as a run.
fn drawn_both_ways(
  text: Str,
  font: Font,
  cell: Cell = narrow,
  target: Target = screen,
) -> List<u8> {
  pixels = drawn(text, font, cell, target)
  expect pixels == drawn_runs([run(text, font, black)], cell, target)
  pixels
}

test "spaces at the end are measured, but don't fade a line that fits without them" {
  (font, (count, width)) = (spaced_font(), each((1, 129), (50, 570)))
  text = twelve + " ".repeat(count)
  expect font.measure(twelve) == 120 and font.measure(text) == width
  expect tenth_l(drawn_both_ways(twelve, font)) == solid

  target = Target { ..screen, stripes: each(StripeOrder.all), alpha: each(Alpha.all) }
  expect drawn_both_ways(text, font, narrow, target)
    == drawn_both_ways(twelve, font, narrow, target)
}

test "words that overflow by a stripe fade, with a space after them or not" {
  (font, cell) = (spaced_font(), Cell { ..narrow, indent: 1 })
  pixels = drawn_both_ways("{twelve} ", font, cell)
  expect pixels == drawn_both_ways(twelve, font, cell) and tenth_l(pixels) == [239, 222, 208, 255]
}

test "a no-break space counts, as do the spaces before and between words" {
  font = with_no_break_space()
  expect tenth_l(drawn_both_ways(twelve + each("l ", " l", "\u{a0}", "\u{a0} "), font)) == faded
  expect tenth_l(drawn_both_ways(" {twelve}", font)) == [208, 222, 239, 255]
}

test "a negative indent still fades the left edge" {
  (font, cell) = (spaced_font(), Cell { ..narrow, indent: -10 })
  pixels = drawn_both_ways("{twelve}l   ", font, cell)
  expect pixels == drawn_both_ways("{twelve}l", font, cell)
  expect pixel(pixels, 1) == [251, 250, 251, 255] and tenth_l(pixels) == solid
}

test "spaces at the end of the last run are measured, but don't fade the line" {
  font = spaced_font()
  runs = [run("llllll", font, black), run("llllll   ", font, red)]
  expect measure_runs(runs) == Measures { width: 147, starts: [0, 60] }
  expect drawn_runs(runs, narrow) == drawn_runs([runs[0], run("llllll", font, red)], narrow)
  expect tenth_l(drawn_runs(runs, narrow)) == [255, 73, 156, 255]
}

test "a space at the end of a run counts if a later run has a word" {
  font = spaced_font()
  runs = [run("{twelve} ", font, black), run("l", font, red)]
  expect measure_runs(runs) == Measures { width: 139, starts: [0, 129] }
  expect tenth_l(drawn_runs(runs, narrow)) == faded
}

test "a line of spaces changes no pixel" {
  (font, text) = (spaced_font(), " ".repeat(50))
  expect font.measure(text) == 450 and drawn_both_ways(text, font) == fresh()
}

test "a painter tells apart lines that only differ past the edge" {
  font = with_no_break_space()
  var painter = Painter.new()
  for _ in 0..5 {
    for text in ["{twelve} ", "{twelve} l", "{twelve}\u{a0}", "{twelve}"] {
      var plain = fresh(), as_run = fresh()
      painter.draw(edit plain, screen, narrow, text, font, black)
      painter.draw_runs(edit as_run, screen, narrow, [run(text, font, black)])
      expect plain == drawn_both_ways(text, font) and as_run == plain
    }
  }
}

test "a word is found after any number of spaces, even if the target ends inside the fade" {
  (count, alone) = each((1, solid), (50, solid), (4096, solid), (5000, faded))
  (font, gap) = (spaced_font(), " ".repeat(count))
  target = Target { ..screen, width: each(32, 80) }
  expect tenth_l(drawn_both_ways("{twelve}{gap}", font, narrow, target)) == alone
  expect tenth_l(drawn_both_ways("{twelve}{gap}l{each("", " ")}", font, narrow, target)) == faded
}

test "the spaces at a line's end may be in several runs, with empty ones among them" {
  (font, gap) = (spaced_font(), " ".repeat(each(1, 50)))
  padding: List<Run> = [
    run(gap, font, red),
    run("", font, black),
    run(gap, font, black),
    run("", font, red),
  ]
  (words, more) = ([run("{twelve} ", font, black)], [run("l", font, red)])
  expect drawn_runs(words + padding, narrow) == drawn_both_ways(twelve, font)
  expect tenth_l(drawn_runs(words + padding + more + padding[..each(0..=4)], narrow)) == faded
  expect drawn_runs([run("{twelve}l", font, black)] + padding, narrow)
    == drawn_both_ways("{twelve}l", font)
}

test "a tab or a line break at the end only counts if its own run's font was given it" {
  font = spaced_font()
  char = each('\t', '\n', '\u{b}', '\u{c}', '\r', '\u{85}', '\u{2028}', '\u{2029}')
  var given = spaced_font()
  given.add(char, empty, advance: 192)
  expect drawn_both_ways("{twelve} {char} {char}", font) == drawn_both_ways(twelve, font)
  expect tenth_l(drawn_both_ways("{twelve} {char} ", given)) == faded
  expect tenth_l(drawn_runs([run(twelve, given, black), run("{char}", font, black)], narrow))
    == solid
  expect tenth_l(drawn_runs([run(twelve, font, black), run("{char}", given, black)], narrow))
    == faded
}

test "a space that has ink is left out too, and is still drawn as far as the edge" {
  (font, text) = (font_a(), "l".repeat(11) + each("  ", "\t\n"))
  expect drawn_both_ways(text, font)
    == drawn_both_ways("lllllllllll??", font, Cell { ..narrow, fade: 0 })
  expect drawn_both_ways(text, font) != drawn_both_ways("lllllllllll??", font)
}

test "a line of spaces overflows just when its indent is past the edge" {
  var font = font_a()
  font.add(' ', Mask { ..block, left: -30 }, advance: 192)
  for indent in [120, 121] {
    cell = Cell { ..narrow, indent }
    unfaded = drawn_both_ways("  ", font, Cell { ..cell, fade: 0 })
    expect (drawn_both_ways("  ", font, cell) == unfaded) == (indent == 120)
  }
}

test "4,096 spaces are left out, but none of 4,097, however many bytes they have" {
  (font, space) = (spaced_font(), each(" ", "\n", "\u{85}", "\u{2028}"))
  expect tenth_l(drawn_both_ways(twelve + space.repeat(4096), font)) == solid
  expect tenth_l(drawn_both_ways(twelve + space.repeat(4097), font)) == faded
  expect font.measure(twelve + space.repeat(4097)) == 36_993
}

test "CR LF counts as two toward the limit" {
  (font, text) = (spaced_font(), twelve + "\r\n".repeat(2048))
  expect tenth_l(drawn_both_ways(text, font)) == solid
    and tenth_l(drawn_both_ways("{text} ", font)) == faded
}

test "the limit is on the spaces of all the runs together" {
  font = spaced_font()
  (count, expected) = each((4096, solid), (4097, faded))
  (words, tabs) = (twelve + " ".repeat(96), "\t".repeat(count - 96))
  runs = [run(words, font, black), run("", font, red), run(tabs, font, red)]
  expect tenth_l(drawn_runs(runs, narrow)) == expected

  spaces = List.filled_by(2 * count, at => run(if at % 2 == 0 { " " } else { "" }, font, black))
  expect tenth_l(drawn_runs([run(twelve, font, black)] + spaces, narrow)) == expected
}

test "a line with too many spaces doesn't fade if its whole width fits" {
  font = spaced_font(advance: 0)
  text = twelve + " ".repeat(4097)
  expect font.measure(text) == 120 and tenth_l(drawn_both_ways(text, font)) == solid
}

test "spaces count toward the limit on both sides of the edge" {
  (count, expected) = each((4096, [u8(73), 156, 213, 255]), (4097, [u8(186), 209, 234, 255]))
  (font, first, rest) = (spaced_font(), "lllllllll ", " ".repeat(count - 2))
  pixels = drawn_both_ways("{first} {rest}", font)
  runs = [run(first, font, black), run(" ", font, red), run(rest, font, black)]
  expect pixel(pixels, 28) == expected and drawn_runs(runs, narrow) == pixels
}

test "spaces before the last word don't count toward the limit" {
  (count, expected) = each((4096, solid), (4097, faded))
  (tight, font) = (spaced_font(advance: 0), spaced_font())
  (first, second) = ("llllll" + " ".repeat(5000), "llllll" + " ".repeat(count))
  runs = [run(first, tight, black), run(second, font, black)]
  expect tenth_l(drawn_runs(runs, narrow)) == expected
}

test "a painter tells a plain line from the same words before a run of spaces" {
  var painter = Painter.new()
  font = spaced_font()
  for _ in 0..3 {
    for (count, expected) in [(4096, solid), (4097, faded)] {
      var padded = fresh(), plain = fresh()
      gap = " ".repeat(count)
      runs = [run(twelve, font, black), run(gap, font, red)]
      painter.draw_runs(edit padded, screen, narrow, runs)
      painter.draw(edit plain, screen, narrow, twelve, font, black)
      expect tenth_l(padded) == expected and tenth_l(plain) == solid
    }
  }
}
