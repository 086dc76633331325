// Runs the package on inputs that are far larger than an inbox's.
import sharptext { Cell, Color, Font, Ink, Mask, Painter, Run, Scale, Target, measure_runs }

const most = (1 << 16) - 1

fn main() {
  check("the widest mask", widest_mask())
  check("the tallest mask", tallest_mask())
  check("the most oversized mask", most_oversized_mask())
  check("a subject of ten million letters", long_subject())
  check("the start of that subject as fast as a short one's", stops_at_the_edge())
  check("ten million tabs and line breaks", long_preview())
  check("a glyph that fills an 8K screen", full_screen())
  check("a run of ten million letters as fast as a hundred", long_run())
  check("a million runs", many_runs())
  check("a line that's padded by ten million spaces, tabs or line breaks", long_padding())
  check("a line that's padded by a million runs", many_runs_of_padding())
  check("words that overflow as fast with those spaces as without", padding_is_seldom_read())
  check("runs in a huge font as fast as in a small one", runs_borrow_their_fonts())
}

fn check(name: Str, is_right: Bool) {
  if not is_right { panic("didn't draw {name}") }
  Console.print("drew {name}")
}

// Every glyph is a solid rectangle that hangs from the baseline, and advances by its width.
fn slabs(width: Int, height: Int, across: Int, down: Int) -> Font {
  coverage = List.filled(width * height, u8(255))
  Font.new(
    Scale { across, down, units: across },
    Mask { coverage, width, height, left: 0, top: 0 },
    width,
  )
}

// Draws black on white over a whole target, and returns each pixel's green.
fn greens(width: Int, height: Int, text: Str, font: Font, indent: Int = 0) -> List<u8> {
  target = Target {
    width,
    height,
    stride: 4 * width,
    format: :rgba,
    stripes: :unknown,
    alpha: :opaque,
  }

  cell = Cell { left: 0, top: 0, width, height, baseline: 0, indent }
  var pixels = List.filled(4 * width * height, u8(255)), painter = Painter.new()
  painter.draw(edit pixels, target, cell, text, font, Ink.new(Color { red: 0, green: 0, blue: 0 }))
  List.filled_by(width * height, at => pixels[4 * at + 1])
}

fn widest_mask() -> Bool {
  greens(most + 1, 1, "a", slabs(most, 8, 1, 1)) == List.filled(most, u8(0)) + [255]
}

fn tallest_mask() -> Bool {
  greens(1, most + 1, "a", slabs(3, most, 3, 1)) == List.filled(most, u8(0)) + [255]
}

fn most_oversized_mask() -> Bool {
  greens(2, 1, "a", slabs(most, 16, most, 16)) == [0, 255]
    and greens(1, 2, "a", slabs(16, most, 16, most)) == [0, 255]
}

// Each letter is 3.3 stripes wide, and the line should end where pixel 50 starts. So the last two
// go 7 and 3 stripes before that, which covers 2.3 stripes of pixel 48 and 0.3 of pixel 50.
fn long_subject() -> Bool {
  font = slabs(11, 1, 10, 1)
  text = "a".repeat(10_000_000)
  start = greens(100, 1, text, font)
  end = greens(100, 1, text, font, indent: 3 * (50 - 11_000_000))
  start[0] == 0 and start[99] == 255 and end[48..52] == [132, 0, 243, 255]
}

// Each is a blank pixel, so the letter after them should be on pixel 50.
fn long_preview() -> Bool {
  var font = slabs(3, 1, 3, 1)
  font.add(' ', Mask { coverage: [], width: 0, height: 0, left: 0, top: 0 }, 3)
  text = "\t\n\u{b}\u{c}\r\u{85}\u{2028}\u{2029}".repeat(1_250_000) + "a"
  font.measure(text) == 30_000_003
    and greens(100, 1, text, font, indent: 3 * (50 - 10_000_000))
      == List.filled_by(100, x => if x == 50 { u8(0) } else { u8(255) })
}

// Reading the whole subject would take about a thousand times as long.
fn stops_at_the_edge() -> Bool {
  best_time("a".repeat(10_000_000)) < (best_time("a".repeat(5000)) + 1us) * 20
}

// The best of many tries is steady, even on a busy machine.
fn best_time(text: Str) -> Duration {
  target = Target {
    width: 600,
    height: 1,
    stride: 2400,
    format: :rgba,
    stripes: :rgb,
    alpha: :opaque,
  }

  cell = Cell { left: 0, top: 0, width: 600, height: 1, baseline: 0 }
  (font, ink) = (slabs(11, 1, 10, 1), Ink.new(Color { red: 0, green: 0, blue: 0 }))
  var pixels = List.filled(target.stride, u8(255)), painter = Painter.new(), best = 1h
  for _ in 0..100 {
    start = Clock.monotonic()
    painter.draw(edit pixels, target, cell, text, font, ink)
    best = min(best, Clock.monotonic() - start)
  }

  best
}

fn full_screen() -> Bool {
  greens(7680, 4320, "a".repeat(8), slabs(960, 4320, 1, 1)).all(green => green == 0)
}

const row = Target {
  width: 80,
  height: 12,
  stride: 320,
  format: :rgba,
  stripes: :rgb,
  alpha: :opaque,
}

const row_cell = Cell { left: 0, top: 0, width: 80, height: 12, baseline: 10 }
const black = Color { red: 0, green: 0, blue: 0 }
const red = Color { red: 255, green: 0, blue: 0 }

// The picture of a black "l" and then some red text, and the best times to make its runs and draw
// them, with a new line each time and with the same one.
data Trial { pixels: List<u8>, first: Duration, again: Duration }

fn trial(font: Font, text: Str, second_font: Font) -> Trial {
  (first_ink, second_ink) = (Ink.new(black), Ink.new(red))
  var pixels = List.filled(row.stride * row.height, u8(255))
  var painter = Painter.new()
  var best = [1h, 1h]
  for turn in 0..200 {
    pixels.fill(255)
    start = Clock.monotonic()
    runs = [
      Run { text: "l", font, ink: first_ink },
      Run { text, font: second_font, ink: second_ink },
    ]
    painter.draw_runs(edit pixels, row, Cell { ..row_cell, indent: 99 - turn / 2 }, runs)
    best[turn % 2] = min(best[turn % 2], Clock.monotonic() - start)
  }

  Trial { pixels, first: best[0], again: best[1] }
}

fn Trial.is_like(self, other: Trial) -> Bool {
  @pixels == other.pixels and @first < (other.first + 1us) * 5 and @again < (other.again + 1us) * 5
}

fn font_a() -> Font {
  stem = Mask { coverage: List.filled(3 * 8, u8(255)), width: 3, height: 8, left: 3, top: 8 }
  Font.new(Scale { across: 3, down: 1, units: 64 }, stem, 213)
}

fn font_b() -> Font {
  slab = Mask { coverage: List.filled(12 * 20, u8(255)), width: 12, height: 20, left: 6, top: 20 }
  Font.new(Scale { across: 6, down: 2, units: 64 }, slab, 224, :soft)
}

fn long_run() -> Bool {
  (a, b) = (font_a(), font_b())
  trial(a, "l".repeat(10_000_000), b).is_like(trial(a, "l".repeat(100), b))
}

// Copying this font's 50,000 glyphs would take about a thousand times as long.
fn runs_borrow_their_fonts() -> Bool {
  var huge = font_a()
  box = Mask { coverage: List.filled(24 * 8, u8(255)), width: 24, height: 8, left: 3, top: 8 }
  for code in 0x100..0x100 + 50_000 {
    huge.add(Char.of(u32(code)) else panic("it's a character"), box, 640)
  }

  trial(huge, "ll", huge).is_like(trial(font_a(), "ll", font_a()))
}

// Only the line's end is in sight. The inks of the runs before that take turns, or are all the
// same.
fn many_runs() -> Bool {
  (font, inks) = (font_a(), [Ink.new(black), Ink.new(red)])
  text = "l".repeat(1_000_000)
  cell = Cell { ..row_cell, indent: 200 - font.measure(text) }
  var expected = List.filled(row.stride * row.height, u8(255)), painter = Painter.new()
  painter.draw(edit expected, row, cell, text, font, inks[0])
  for mixed in [0, text.size - 100] {
    runs = List.filled_by(text.size, at => Run {
      text: "l",
      font,
      ink: inks[if at < mixed { at % 2 } else { 0 }],
    })

    var pixels = List.filled(expected.size, u8(255))
    painter.draw_runs(edit pixels, row, cell, runs)
    if pixels != expected or measure_runs(runs).width != font.measure(text) { return false }
  }

  expected.has(73)
}

// Draws a black line in a cell that twelve l's just fill, and returns its picture and its best
// time. One text is drawn as a plain line, and any more as runs.
fn padded(texts: [Str], tries: Int = 1) -> (List<u8>, Duration) {
  var font = font_a(), painter = Painter.new(), best = 1h
  font.add(' ', Mask { coverage: [], width: 0, height: 0, left: 0, top: 0 }, 192)
  (ink, cell) = (Ink.new(black), Cell { ..row_cell, width: 40 })
  runs = List.filled_by(texts.size, at => Run { text: texts[at], font, ink })
  var pixels = List.filled(row.stride * row.height, u8(255))
  for _ in 0..tries {
    pixels.fill(255)
    start = Clock.monotonic()
    if texts is [text] {
      painter.draw(edit pixels, row, cell, text, font, ink)
    } else {
      painter.draw_runs(edit pixels, row, cell, runs)
    }

    best = min(best, Clock.monotonic() - start)
  }

  (pixels, best)
}

const twelve = "llllllllllll"

fn long_padding() -> Bool {
  (whole, faded) = (padded([twelve]).0, padded(["{twelve} l"]).0)
  gaps = [" ".repeat(10_000_000), " \t\r\n\u{2028}".repeat(2_000_000)]
  whole != faded and gaps.all(gap => {
    padded([twelve + gap]).0 == faded
      and padded([twelve, gap[..]]).0 == faded
      and padded(["{twelve}{gap}l "]).0 == faded
      and padded([twelve, gap[..], "l "]).0 == faded
  })
}

fn many_runs_of_padding() -> Bool {
  var texts: List<Str> = [twelve]
  for at in 0..1_000_000 {
    texts.push(if at < 500_000 { " " } else { "" })
  }

  faded = padded(["{twelve} l"]).0
  padded(texts).0 == faded
    and padded(texts + ["l "]).0 == faded
    and padded(texts[..1 + 4096] + texts[1 + 500_000..]).0 == padded([twelve]).0
}

// Neither a line that ends in a word, nor one with a word at or just past the edge, is read on.
// Reading the spaces would take a hundred times as long. No line here is short enough to be kept.
fn padding_is_seldom_read() -> Bool {
  (long, short) = (" ".repeat(10_000_000), " ".repeat(5000))
  [(twelve, "l"), ("{twelve}l"[..], ""), ("{twelve}     l"[..], "")].all(((head, tail)) => {
    is_as_fast(["{head}{long}{tail}"], ["{head}{short}{tail}"])
      and is_as_fast([head, long[..], tail], [head, short[..], tail])
  })
}

fn is_as_fast(texts: [Str], others: [Str]) -> Bool {
  ((pixels, time), (expected, usual)) = (padded(texts, 100), padded(others, 100))
  pixels == expected and time < (usual + 1us) * 10
}
