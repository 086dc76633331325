// Times what a list seldom asks for: text over pictures, large and tiny text, and many inks. The
// times go to the log, and a checksum of each picture to standard output.
import random
import sharptext { Alpha, Cell, Color, Font, Ink, Mask, Painter, Scale, Target }
import ../demo/typeface
import ./mail { crowded_mail }

const width = 1024
const height = 128
const line = Cell { left: 3, top: 0, width: 1000, height, baseline: 100 }

type Paper = plain | gradient | noise

fn main() {
  font = typeface.regular()
  text = crowded_mail(5).map(message => message.subject).join(" ")
  inks = List.filled_by(100, n => Ink.new(Color { red: u8(n), green: u8(2 * n), blue: 90 }))
  for paper in Paper.all {
    for alpha in Alpha.all {
      time("a line on {paper}, {alpha}", paper, alpha, line, text, font, inks[..1])
    }
  }

  time("a line in 100 inks", :plain, :opaque, line, text, font, inks)
  time("a line in 100 inks on noise", :noise, :opaque, line, text, font, inks)
  time("no text", :plain, :opaque, line, "", font, inks[..1])
  time("one letter", :plain, :opaque, line, "a", font, inks[..1])
  time("a narrow cell", :plain, :opaque, Cell { ..line, width: 5 }, text, font, inks[..1])
  time("a line's end", :plain, :opaque, Cell { ..line, indent: -20_000 }, text, font, inks[..1])
  time("missing letters", :plain, :opaque, line, "中文😀".repeat(60), font, inks[..1])
  for size in [4, 20, 90] {
    time("{size}-pixel letters", :plain, :opaque, line, text, blots(size), inks[..1])
  }

  start = Clock.monotonic()
  var painter = Painter.new(), pixels = List.filled(4 * 16 * 16, u8(255))
  target = Target {
    width: 16,
    height: 16,
    stride: 64,
    format: :rgba,
    stripes: :rgb,
    alpha: :opaque,
  }

  ink = Ink.new(Color { red: 10, green: 20, blue: 30 })
  painter.draw(edit pixels, target, Cell { ..line, baseline: 12 }, "a", blots(8), ink)
  Log.line("one letter, with its font, ink and painter: {(Clock.monotonic() - start).micros()} us")
  Console.print("{checksum(pixels)}")
}

fn time(name: Str, paper: Paper, alpha: Alpha, cell: Cell, text: Str, font: Font, inks: [Ink]) {
  target = Target { width, height, stride: 4 * width + 64, format: :rgba, stripes: :rgb, alpha }
  blank = pixels_of(paper, target)
  var pixels = copy blank, painter = Painter.new(), total = 0
  rounds = 2000
  for round in 0..rounds {
    pixels.copy_from(blank)

    // No two lines are alike, so none has been kept.
    unique = Cell {
      ..cell,
      fade: cell.fade + round % 16,
      indent: cell.indent + round / 16 % 9,
      left: round / 144,
    }

    start = Clock.monotonic()
    painter.draw(edit pixels, target, unique, text, font, inks[round % inks.size])
    total += (Clock.monotonic() - start).micros()
  }

  Log.line("{name}: {1000 * total / rounds} ns")
  Console.print("{checksum(pixels)}")
}

fn pixels_of(paper: Paper, target: Target) -> List<u8> {
  var rng = random.new(3)
  List.filled_by(target.stride * height, at => match paper {
    :plain => u8(200)
    :gradient => u8(at % target.stride / 20)
    :noise => u8(rng.below(256))
  })
}

// Every letter is the same blot, which is `size` pixels tall and half as wide.
fn blots(size: Int) -> Font {
  across = 3 * size / 2
  coverage = List.filled_by(across * size, at => u8(at * 37 % 256))
  mask = Mask { coverage, width: across, height: size, left: 0, top: size - size / 5 }
  Font.new(Scale { across: 3, down: 1, units: 3 }, mask, across + 2)
}

fn checksum(pixels: [u8]) -> u64 {
  var sum: u64 = 0
  for byte in pixels { sum = sum *% 31 +% u64(byte) }
  sum
}
