// Runs the package on inputs that are far larger than an inbox's. timing.stet has the timings.
import sharptext { Cell, Font, Target, measure_runs }
import ../tests/fixtures {
  black, drawn, drawn_runs, empty, font_a, narrow, red, run, screen, slabs, spaced_font, twelve,
  wide,
}

const most = (1 << 16) - 1

fn main() {
  check("the widest mask", widest_mask())
  check("the tallest mask", tallest_mask())
  check("the most oversized mask", most_oversized_mask())
  check("a subject of ten million letters", long_subject())
  check("ten million tabs and line breaks", long_preview())
  check("a glyph that fills an 8K screen", full_screen())
  check("a million runs", many_runs())
  check("a line that's padded by ten million spaces, tabs or line breaks", long_padding())
  check("a line that's padded by a million runs", many_runs_of_padding())
}

fn check(name: Str, is_right: Bool) {
  if not is_right { panic("didn't draw {name}") }
  Console.print("drew {name}")
}

// Draws black on white over a whole target, and returns each pixel's green.
fn greens(width: Int, height: Int, text: Str, font: Font, indent: Int = 0) -> List<u8> {
  target = Target { ..screen, width, height, stride: 4 * width, stripes: :unknown }
  pixels = drawn(text, font, Cell { left: 0, top: 0, width, height, baseline: 0, indent }, target)
  List.filled_by(width * height, at => pixels[4 * at + 1])
}

fn widest_mask() -> Bool {
  greens(most + 1, 1, "a", slabs(most, 8, 1, 1)) == List.filled(most, u8(0)) + [255]
}

fn tallest_mask() -> Bool {
  greens(1, most + 1, "a", slabs(3, most, 3, 1)) == List.filled(most, u8(0)) + [255]
}

fn most_oversized_mask() -> Bool {
  greens(2, 1, "a", slabs(most, 16, most, 16)) == [0, 255]
    and greens(1, 2, "a", slabs(16, most, 16, most)) == [0, 255]
}

// Each letter is 3.3 stripes wide, and the line should end where pixel 50 starts. So the last two
// go 7 and 3 stripes before that, which covers 2.3 stripes of pixel 48 and 0.3 of pixel 50.
fn long_subject() -> Bool {
  font = slabs(11, 1, 10, 1)
  text = "a".repeat(10_000_000)
  start = greens(100, 1, text, font)
  end = greens(100, 1, text, font, indent: 3 * (50 - 11_000_000))
  start[0] == 0 and start[99] == 255 and end[48..52] == [132, 0, 243, 255]
}

// Each is a blank pixel, so the letter after them should be on pixel 50.
fn long_preview() -> Bool {
  var font = slabs(3, 1, 3, 1)
  font.add(' ', empty, 3)
  text = "\t\n\u{b}\u{c}\r\u{85}\u{2028}\u{2029}".repeat(1_250_000) + "a"
  font.measure(text) == 30_000_003
    and greens(100, 1, text, font, indent: 3 * (50 - 10_000_000))
      == List.filled_by(100, x => if x == 50 { u8(0) } else { u8(255) })
}

fn full_screen() -> Bool {
  greens(7680, 4320, "a".repeat(8), slabs(960, 4320, 1, 1)).all(green => green == 0)
}

// Only the line's end is in sight. The inks of the runs before that take turns, or are all the
// same.
fn many_runs() -> Bool {
  (font, inks, text) = (font_a(), [black, red], "l".repeat(1_000_000))
  cell = Cell { ..wide, indent: 200 - font.measure(text) }
  expected = drawn(text, font, cell)
  for turns in [0, text.size - 100] {
    runs =
      List.filled_by(text.size, at => run("l", font, inks[if at < turns { at % 2 } else { 0 }]))
    if drawn_runs(runs, cell) != expected { return false }
    if measure_runs(runs).width != font.measure(text) { return false }
  }

  expected.has(73)
}

fn long_padding() -> Bool {
  font = spaced_font()
  (whole, faded) = (drawn(twelve, font, narrow), drawn("{twelve} l", font, narrow))
  gaps = [" ".repeat(10_000_000), " \t\r\n\u{2028}".repeat(2_000_000)]
  whole != faded and gaps.all(gap => {
    runs = [run(twelve, font, black), run(gap, font, black), run("l ", font, black)]
    drawn(twelve + gap, font, narrow) == faded
      and drawn_runs(runs[..2], narrow) == faded
      and drawn("{twelve}{gap}l ", font, narrow) == faded
      and drawn_runs(runs, narrow) == faded
  })
}

fn many_runs_of_padding() -> Bool {
  font = spaced_font()
  runs = [run(twelve, font, black)]
    + List.filled_by(1_000_000, at => run(if at < 500_000 { " " } else { "" }, font, black))
  (whole, faded) = (drawn(twelve, font, narrow), drawn("{twelve} l", font, narrow))
  drawn_runs(runs, narrow) == faded
    and drawn_runs(runs + [run("l ", font, black)], narrow) == faded
    and drawn_runs(runs[..1 + 4096] + runs[1 + 500_000..], narrow) == whole
}
