// Runs the package on inputs that are far larger than an inbox's.
import sharptext { Cell, Color, Font, Ink, Mask, Painter, Scale, Target }

const most = (1 << 16) - 1

fn main() {
  check("the widest mask", widest_mask())
  check("the tallest mask", tallest_mask())
  check("the most oversized mask", most_oversized_mask())
  check("a subject of ten million letters", long_subject())
  check("the start of that subject as fast as a short one's", stops_at_the_edge())
  check("ten million tabs and line breaks", long_preview())
  check("a glyph that fills an 8K screen", full_screen())
}

fn check(name: Str, is_right: Bool) {
  if not is_right { panic("didn't draw {name}") }
  Console.print("drew {name}")
}

// Every glyph is a solid rectangle that hangs from the baseline, and advances by its width.
fn slabs(width: Int, height: Int, across: Int, down: Int) -> Font {
  coverage = List.filled(width * height, u8(255))
  Font.new(
    Scale { across, down, units: across },
    Mask { coverage, width, height, left: 0, top: 0 },
    width,
  )
}

// Draws black on white over a whole target, and returns each pixel's green.
fn greens(width: Int, height: Int, text: Str, font: Font, indent: Int = 0) -> List<u8> {
  target = Target {
    width,
    height,
    stride: 4 * width,
    format: :rgba,
    stripes: :unknown,
    alpha: :opaque,
  }

  cell = Cell { left: 0, top: 0, width, height, baseline: 0, indent }
  var pixels = List.filled(4 * width * height, u8(255)), painter = Painter.new()
  painter.draw(edit pixels, target, cell, text, font, Ink.new(Color { red: 0, green: 0, blue: 0 }))
  List.filled_by(width * height, at => pixels[4 * at + 1])
}

fn widest_mask() -> Bool {
  greens(most + 1, 1, "a", slabs(most, 8, 1, 1)) == List.filled(most, u8(0)) + [255]
}

fn tallest_mask() -> Bool {
  greens(1, most + 1, "a", slabs(3, most, 3, 1)) == List.filled(most, u8(0)) + [255]
}

fn most_oversized_mask() -> Bool {
  greens(2, 1, "a", slabs(most, 16, most, 16)) == [0, 255]
    and greens(1, 2, "a", slabs(16, most, 16, most)) == [0, 255]
}

// Each letter is 3.3 stripes wide, and the line should end where pixel 50 starts. So the last two
// go 7 and 3 stripes before that, which covers 2.3 stripes of pixel 48 and 0.3 of pixel 50.
fn long_subject() -> Bool {
  font = slabs(11, 1, 10, 1)
  text = "a".repeat(10_000_000)
  start = greens(100, 1, text, font)
  end = greens(100, 1, text, font, indent: 3 * (50 - 11_000_000))
  start[0] == 0 and start[99] == 255 and end[48..52] == [132, 0, 243, 255]
}

// Each is a blank pixel, so the letter after them should be on pixel 50.
fn long_preview() -> Bool {
  var font = slabs(3, 1, 3, 1)
  font.add(' ', Mask { coverage: [], width: 0, height: 0, left: 0, top: 0 }, 3)
  text = "\t\n\u{b}\u{c}\r\u{85}\u{2028}\u{2029}".repeat(1_250_000) + "a"
  font.measure(text) == 30_000_003
    and greens(100, 1, text, font, indent: 3 * (50 - 10_000_000))
      == List.filled_by(100, x => if x == 50 { u8(0) } else { u8(255) })
}

// Reading the whole subject would take about a thousand times as long.
fn stops_at_the_edge() -> Bool {
  best_time("a".repeat(10_000_000)) < (best_time("a".repeat(5000)) + 1us) * 20
}

// The best of many tries is steady, even on a busy machine.
fn best_time(text: Str) -> Duration {
  target = Target {
    width: 600,
    height: 1,
    stride: 2400,
    format: :rgba,
    stripes: :rgb,
    alpha: :opaque,
  }

  cell = Cell { left: 0, top: 0, width: 600, height: 1, baseline: 0 }
  (font, ink) = (slabs(11, 1, 10, 1), Ink.new(Color { red: 0, green: 0, blue: 0 }))
  var pixels = List.filled(target.stride, u8(255)), painter = Painter.new(), best = 1h
  for _ in 0..100 {
    start = Clock.monotonic()
    painter.draw(edit pixels, target, cell, text, font, ink)
    best = min(best, Clock.monotonic() - start)
  }

  best
}

fn full_screen() -> Bool {
  greens(7680, 4320, "a".repeat(8), slabs(960, 4320, 1, 1)).all(green => green == 0)
}
