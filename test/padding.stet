// Times padded lines against others that should take as long.
import sharptext { Cell, Color, Font, Ink, Painter, Run, Target }
import ../demo/typeface

const screen = Target {
  width: 1920,
  height: 64,
  stride: 4 * 1920,
  format: :rgba,
  stripes: :rgb,
  alpha: :opaque,
}

const name = "Ada Okafor"

const fillers: List<Text> = [
  " ",
  "\t",
  "\n",
  "\u{b}\u{c}",
  "\r\n",
  "\u{85}",
  "\u{2028}\u{2029}",
  " \n",
]

fn main() {
  font = typeface.regular()
  check_long_padding(font)
  check_unread_padding(font)
}

// Past 4,096 characters, padding takes no more time. That's so whatever it's made of, however it's
// cut into runs, and even if there's a word after it.
fn check_long_padding(font: Font) {
  for filler in fillers {
    for count in [4097, 16_000, 65_000, 1_000_000] {
      (long, short) = (padding(filler, count), padding(filler, 4096))
      for tail in ["", "x", "x ", "x{short}"[..]] {
        check_as_fast(name + long + tail, name + short + tail, font)
      }
    }
  }
}

// Less padding isn't read either, if the words before it overflow or the line ends in a word.
fn check_unread_padding(font: Font) {
  (gap, letters) = (padding("\u{2028}", 4000), padding("x", 12_000))
  for (head, tail) in [(name.repeat(5), ""), (name.repeat(2) + " ".repeat(30), "x")] {
    check_as_fast(head + gap + tail, head + letters + tail, font)
  }
}

fn check_as_fast(line: Str, other: Str, font: Font) {
  for count in [1, 2, 20] {
    (taken, usual) = (time(in_runs(line, count), font), time(in_runs(other, count), font))
    if taken > (usual + 10us) * 3 {
      Log.line("{line.size} bytes that start {line.first_bytes(20)}, in {count} runs")
      Log.line("took {taken}, against {usual}")
      panic("padding stalls the list")
    }
  }
}

fn padding(filler: Str, count: Int) -> Text { filler.repeat(count.ceil_div(filler.char_count())) }

// The first of several runs is the name, and the others share what's left.
fn in_runs(line: Str, count: Int) -> List<Str> {
  var texts = List<Str>(), rest = line
  for at in 0..count - 1 {
    head = rest.first_bytes(if at == 0 { name.size } else { rest.size / (count - at) })
    texts.push(head)
    rest = rest[head.size..]
  }

  texts + [rest]
}

// Returns the time for twelve new lines. One text is drawn as a plain line, and any more as runs.
// The best of several tries is steady, even on a busy machine.
fn time(texts: [Str], font: Font) -> Duration {
  ink = Ink.new(Color { red: 0, green: 0, blue: 0 })
  runs = List.filled_by(texts.size, at => Run { text: texts[at], font, ink })
  var pixels = List.filled(screen.stride * screen.height, u8(255)), best = 1h
  for _ in 0..20 {
    var painter = Painter.new()
    pixels.fill(255)
    start = Clock.monotonic()
    for at in 0..12 {
      cell = Cell { left: at % 3 * 640, top: at / 3 * 16, width: 200, height: 16, baseline: 12 }
      if texts is [text] {
        painter.draw(edit pixels, screen, cell, text, font, ink)
      } else {
        painter.draw_runs(edit pixels, screen, cell, runs)
      }
    }

    best = min(best, Clock.monotonic() - start)
  }

  best
}
