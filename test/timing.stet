// Checks that drawing doesn't read or copy what it needn't. Each check times a line against another
// that has the same picture and should take as long, so none depends on the machine's speed.
import sharptext { Cell, Font, Mask, Painter, Run, Target }
import ../demo/typeface
import ../tests/fixtures {
  black, font_a, font_b, fresh, narrow, red, run, screen, slabs, spaced_font, twelve, wide,
}

fn main() {
  check_long_subject()
  check_long_run()
  check_huge_font()

  font = typeface.regular()
  check_long_padding(font)
  check_huge_padding()
  check_unread_padding(font)
}

// The last picture of several tries, and their best time, which is steady even on a busy machine.
data Trial { pixels: List<u8>, time: Duration }

// All the tries share a painter. To time lines that it hasn't kept, move them by the try's number.
fn best_of<E>(tries: Int, target: Target, draw: fn(edit Painter, edit [u8], Int) fails E) -> Trial
    fails E {
  var pixels = fresh(target), painter = Painter.new(), time = 1h
  for number in 0..tries {
    pixels.fill(255)
    start = Clock.monotonic()
    draw(edit painter, edit pixels, number)
    time = min(time, Clock.monotonic() - start)
  }

  Trial { pixels, time }
}

fn compare(what: Str, trial: Trial, usual: Trial, factor: Int, slack: Duration = 1us) {
  if trial.pixels == usual.pixels and trial.time < (usual.time + slack) * factor { return }
  Log.line("{what} took {trial.time}, against {usual.time}")
  if trial.pixels != usual.pixels { panic("the pictures differ") }
  panic("that's too slow")
}

// Reading the whole subject would take about a thousand times as long.
fn check_long_subject() {
  (long, short) = (time_subject("a".repeat(10_000_000)), time_subject("a".repeat(5000)))
  compare("a subject of ten million letters", long, short, factor: 20)
}

fn time_subject(text: Str) -> Trial {
  target = Target { ..screen, width: 600, height: 1, stride: 2400 }
  cell = Cell { left: 0, top: 0, width: 600, height: 1, baseline: 0 }
  font = slabs(11, 1, 10, 1)
  best_of(100, target, (edit painter, edit pixels, _) => {
    painter.draw(edit pixels, target, cell, text, font, black)
  })
}

fn check_long_run() {
  for is_new in [true, false] {
    long = time_two_runs(font_a(), "l".repeat(10_000_000), font_b(), is_new)
    short = time_two_runs(font_a(), "l".repeat(100), font_b(), is_new)
    compare("a run of ten million letters", long, short, factor: 5)
  }
}

// A run borrows its font. Copying this one's glyphs would take about a thousand times as long.
fn check_huge_font() {
  var font = font_a()
  box = Mask { coverage: List.filled(24 * 8, u8(255)), width: 24, height: 8, left: 3, top: 8 }
  for code in 0x100..0x100 + 50_000 {
    font.add(Char.of(u32(code)) else panic("it's a character"), box, 640)
  }

  for is_new in [true, false] {
    huge = time_two_runs(font, "ll", font, is_new)
    small = time_two_runs(font_a(), "ll", font_a(), is_new)
    compare("runs in a font of 50,000 glyphs", huge, small, factor: 5)
  }
}

// Times a black "l" and then some red text, including the making of their runs.
fn time_two_runs(font: Font, text: Str, second_font: Font, is_new: Bool) -> Trial {
  best_of(100, screen, (edit painter, edit pixels, number) => {
    cell = Cell { ..wide, indent: if is_new { 99 - number } else { 0 } }
    runs = [run("l", font, black), run(text, second_font, red)]
    painter.draw_runs(edit pixels, screen, cell, runs)
  })
}

const name = "Ada Okafor"

const fillers: List<Text> = [
  " ",
  "\t",
  "\n",
  "\u{b}\u{c}",
  "\r\n",
  "\u{85}",
  "\u{2028}\u{2029}",
  " \n",
]

// Past 4,096 characters, padding takes no more time. That's so whatever it's made of, however it's
// cut into runs, and even if there's a word after it.
fn check_long_padding(font: Font) {
  for filler in fillers {
    for count in [4097, 16_000, 65_000, 1_000_000] {
      (long, short) = (padding(filler, count), padding(filler, 4096))
      for tail in ["", "x", "x ", "x{short}"[..]] {
        compare_lists(name + long + tail, name + short + tail, font)
      }
    }
  }
}

// Both of these are over the limit, and the longer isn't counted or searched to find that out.
fn check_huge_padding() {
  (long, short) = (" ".repeat(10_000_000), " ".repeat(5000))
  for (head, tail) in [(twelve, "l"), ("{twelve}l"[..], ""), ("{twelve}     l"[..], "")] {
    (huge, usual) = (time_line(["{head}{long}{tail}"]), time_line(["{head}{short}{tail}"]))
    compare("ten million spaces", huge, usual, factor: 10)

    (huge_run, usual_run) = (time_line([head, long[..], tail]), time_line([head, short[..], tail]))
    compare("a run of ten million spaces", huge_run, usual_run, factor: 10)
  }
}

// Padding that's under the limit isn't read either, if the words before it overflow or the line
// ends in a word.
fn check_unread_padding(font: Font) {
  (gap, letters) = (padding("\u{2028}", 4000), padding("x", 12_000))
  for (head, tail) in [(name.repeat(5), ""), (name.repeat(2) + " ".repeat(30), "x")] {
    compare_lists(head + gap + tail, head + letters + tail, font)
  }

  // This word crosses the edge, so nothing but padding is hidden.
  word = "{twelve}l"
  (padded, usual) = (time_line([word + gap]), time_line([word + letters]))
  compare("padding after a word at the edge", padded, usual, factor: 10)
}

fn compare_lists(line: Str, other: Str, font: Font) {
  for count in [1, 2, 20] {
    (trial, usual) = (time_list(in_runs(line, count), font), time_list(in_runs(other, count), font))
    what = "{line.size} bytes that start {line.first_bytes(20)}, in {count} runs,"
    compare(what, trial, usual, factor: 3, slack: 10us)
  }
}

fn padding(filler: Str, count: Int) -> Text { filler.repeat(count.ceil_div(filler.char_count())) }

// The first of several runs is the name, and the others share what's left.
fn in_runs(line: Str, count: Int) -> List<Str> {
  var texts = List<Str>(), rest = line
  for at in 0..count - 1 {
    head = rest.first_bytes(if at == 0 { name.size } else { rest.size / (count - at) })
    texts.push(head)
    rest = rest[head.size..]
  }

  texts + [rest]
}

fn time_line(texts: [Str]) -> Trial {
  font = spaced_font()
  runs = List.filled_by(texts.size, at => run(texts[at], font, black))
  best_of(100, screen, (edit painter, edit pixels, _) => {
    draw_line(edit painter, edit pixels, screen, narrow, runs)
  })
}

// Times twelve new lines that all have the same texts.
fn time_list(texts: [Str], font: Font) -> Trial {
  target = Target { ..screen, width: 1920, height: 64, stride: 4 * 1920 }
  runs = List.filled_by(texts.size, at => run(texts[at], font, black))
  best_of(20, target, (edit painter, edit pixels, number) => {
    for at in 0..12 {
      (left, top) = (at % 3 * 640 + number, at / 3 * 16)
      cell = Cell { left, top, width: 200, height: 16, baseline: 12 }
      draw_line(edit painter, edit pixels, target, cell, runs)
    }
  })
}

// One run is drawn as a plain line.
fn draw_line(edit painter: Painter, edit pixels: [u8], target: Target, cell: Cell, runs: [Run]) {
  if runs is [only] {
    painter.draw(edit pixels, target, cell, only.text, only.font, only.ink)
  } else {
    painter.draw_runs(edit pixels, target, cell, runs)
  }
}
