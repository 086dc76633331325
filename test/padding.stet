// Times screens of padded lines against those whose lines end in 4,096 spaces.
import sharptext { Cell, Color, Font, Ink, Painter, Run, Target }
import ../demo/typeface

const screen = Target {
  width: 1920,
  height: 1080,
  stride: 4 * 1920,
  format: :rgba,
  stripes: :rgb,
  alpha: :opaque,
}

const name = "Ada Okafor"

fn main() {
  font = typeface.regular()
  (long, short) = ("\n".repeat(1_000_000), "\n".repeat(4096))
  check("a million line breaks", time([name + long], font), time([name + short], font))
  check("a run of as many", time([name, long[..]], font), time([name, short[..]], font))
}

fn check(padding: Str, taken: Duration, usual: Duration) {
  Console.print("{padding}: {taken}, against {usual}")
  if taken > usual * 4 { panic("the list is stalled by {padding}") }
}

// Returns the time for 204 new lines. One text is drawn as a plain line, and any more as runs. The
// best of several tries is steady, even on a busy machine.
fn time(texts: [Str], font: Font) -> Duration {
  ink = Ink.new(Color { red: 0, green: 0, blue: 0 })
  runs = List.filled_by(texts.size, at => Run { text: texts[at], font, ink })
  var pixels = List.filled(screen.stride * screen.height, u8(255)), best = List.filled(204, 1h)
  for _ in 0..5 {
    var painter = Painter.new()
    pixels.fill(255)
    for at in 0..best.size {
      cell = Cell { left: at % 3 * 640, top: at / 3 * 16, width: 200, height: 16, baseline: 12 }
      start = Clock.monotonic()
      if texts is [text] {
        painter.draw(edit pixels, screen, cell, text, font, ink)
      } else {
        painter.draw_runs(edit pixels, screen, cell, runs)
      }

      best[at] = min(best[at], Clock.monotonic() - start)
    }
  }

  best.sum(taken => taken.micros()) * 1us
}
