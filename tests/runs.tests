// Lines that are made of runs. Font A is the one in README.md's example.
import ../sharptext { Color, Font, Ink, Mask, Measures, MixedUnits, Run, Scale, measure_runs }

const block = Mask { coverage: List.filled(12 * 8, u8(255)), width: 12, height: 8, left: 3, top: 8 }
const stem = Mask { coverage: List.filled(3 * 8, u8(255)), width: 3, height: 8, left: 3, top: 8 }
const empty = Mask { coverage: [], width: 0, height: 0, left: 0, top: 0 }

fn font_a(units: Int = 64) -> Font {
  var font = Font.new(Scale { across: 3, down: 1, units }, missing: block, advance: 384)
  font.add('l', stem, advance: 213)
  font
}

fn font_b() -> Font {
  slab = Mask { coverage: List.filled(12 * 20, u8(255)), width: 12, height: 20, left: 6, top: 20 }
  var font = Font.new(Scale { across: 6, down: 2, units: 64 }, block, 256, :soft)
  font.add('l', slab, advance: 224)
  font.add(' ', empty, advance: 200)
  font
}

fn inks() -> (Ink, Ink, Ink) {
  (
    Ink.new(Color { red: 0, green: 0, blue: 0 }),
    Ink.new(Color { red: 255, green: 0, blue: 0 }),
    Ink.new(Color { red: 0, green: 0, blue: 255 }),
  )
}

fn run(text: Str, font: Font, ink: Ink) -> Run { Run { text, font, ink } }

test "rounding doesn't add up from run to run" {
  (a, (black, _, _)) = (font_a(), inks())
  measures = measure_runs(List.filled(100, run("l", a, black)))
  expect measures.width == 998 and measures.starts[99] == 988
}

test "each run starts on the stripe that's nearest to all the advances before it" {
  (a, b, (black, red, _)) = (font_a(), font_b(), inks())
  expect measure_runs([run("l", a, black), run("l", b, red), run("l", a, black), run("l", b, red)])
    == Measures { width: 41, starts: [0, 10, 20, 30] }

  // The second of these is halfway between two stripes.
  expect measure_runs([run("l", b, black), run("l", b, red)])
    == Measures { width: 21, starts: [0, 11] }
}

test "a tab is its own font's space, or else its missing glyph" {
  (a, b, (black, _, _)) = (font_a(), font_b(), inks())
  expect measure_runs([run("l\t", a, black), run("\tl", b, black)])
    == Measures { width: 48, starts: [0, 28] }
}

test "a line of no runs measures 0, and an empty run starts where the next one does" {
  (a, (black, _, _)) = (font_a(), inks())
  expect measure_runs([]) == Measures { width: 0, starts: [] }
  expect measure_runs([
    run("l", a, black),
    run("", a, black),
    run("l", a, black),
    run("", a, black),
  ]) == Measures { width: 20, starts: [0, 10, 10, 20] }
}

test "fonts with different units aren't measured, even if a run is empty" {
  (a, odd, (black, _, _)) = (font_a(), font_a(2048), inks())
  expect measure_runs([run("l", a, black), run("", odd, black)]) fails MixedUnits {
    expected: 64,
    found: 2048,
  }

  expect measure_runs([run("", odd, black), run("l", a, black)]) fails MixedUnits {
    expected: 2048,
    found: 64,
  }

  expect MixedUnits { expected: 64, found: 2048 }.text()
    == "a line's fonts must have the same units to a pixel, but these have 64 and 2048"
}
