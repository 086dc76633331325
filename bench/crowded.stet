// Scrolls through 20,000 different messages for 3,000 whole repaints of a 1920x1080 screen. The
// times go to the log, and a checksum of the pictures to standard output. If it's given a number,
// it draws each subject as that many runs.
import sharptext { Alpha, Cell, Color, Font, Ink, Painter, Run, StripeOrder, Target }
import ../demo/inbox { Message, fill, paper, row_height }
import ../demo/typeface
import ./mail { crowded_mail }

const width = 1920
const height = 1080
const message_count = 20_000
const frames = 3000

table Screen  | stripes: StripeOrder | alpha: Alpha {
  striped     | :rgb                 | :opaque
  unknown     | :unknown             | :opaque
  transparent | :rgb                 | :premultiplied
}

const turns: [Screen; 6] = [:striped, :striped, :unknown, :striped, :striped, :transparent]

// The last ink is for the selected row.
const colors: [u32; 8] = [
  0x000000, 0x202124, 0x50545c, 0x1a56c4, 0xb3261e, 0x146c2e, 0x7b3fa0, 0xffffff,
]

data Style { regular: Font, bold: Font, inks: List<Ink> }

fn main() {
  run_count = Env.args().first().map(arg => arg.to_int() else panic("give a number of runs"))
  messages = crowded_mail(message_count)
  start = Clock.monotonic()
  style = Style { regular: typeface.regular(), bold: typeface.bold(), inks: colors.map(ink_of) }
  Log.line("preparing two fonts and eight inks: {(Clock.monotonic() - start).micros()} us")

  var pixels = List.filled(4 * width * height, u8(0)), painter = Painter.new()
  var times = List.filled(Screen.all.size, List<Int>()), checksum: u64 = 0
  for frame in 0..frames {
    screen = turns[frame % turns.size]
    (stripes, alpha) = (screen.stripes, screen.alpha)
    target = Target { width, height, stride: 4 * width, format: :bgra, stripes, alpha }
    scroll = frame * (message_count * row_height - height) / frames

    before = Clock.monotonic()
    paint(edit painter, edit pixels, target, messages, style, scroll, run_count)
    times[Int(screen)].push((Clock.monotonic() - before).micros())
    if frame % 97 == 0 { checksum = hash(checksum, pixels) }
  }

  for screen in Screen.all {
    sorted = times[Int(screen)].sorted()
    Log.line("{screen}: {sorted[sorted.size / 2]} us a frame")
  }

  Log.line("all {frames} frames: {times.sum(some_times => some_times.sum()) / 1000} ms")
  Console.print("{checksum}")
}

fn ink_of(color: u32) -> Ink {
  [_, red, green, blue] = color.be_bytes()
  Ink.new(Color { red, green, blue })
}

fn paint(
  edit painter: Painter,
  edit pixels: [u8],
  target: Target,
  messages: [Message],
  style: Style,
  scroll: Size,
  run_count: Int?,
) {
  selected = scroll / row_height + 20
  for row in scroll / row_height..(scroll + height).ceil_div(row_height) {
    top = row * row_height - scroll
    edit band = pixels[max(top, 0) * target.stride..min(top + row_height, height) * target.stride]
    fill(edit band, paper(row, selected, target))

    message = messages[row]
    font = if message.is_unread { style.bold } else { style.regular }
    inks = if row == selected { [7, 7, 7] } else { [3 + row % 4, Int(not message.is_unread), 2] }
    sender = Cell { left: 8, top, width: 150, height: row_height, baseline: 12, indent: 3 }
    subject = Cell { ..sender, left: 166, width: 1690 }
    indent = 3 * 47 - style.regular.measure(message.date)
    date = Cell { ..sender, left: 1864, width: 48, indent }
    painter.draw(edit pixels, target, sender, message.sender, font, style.inks[inks[0]])
    if run_count is some(count) {
      first = Run { text: message.subject, font, ink: style.inks[inks[1]] }
      painter.draw_runs(edit pixels, target, subject, cut_up(first, count, style))
    } else {
      painter.draw(edit pixels, target, subject, message.subject, font, style.inks[inks[1]])
    }

    painter.draw(edit pixels, target, date, message.date, style.regular, style.inks[inks[2]])
  }
}

// Every cut is in sight, and changes the ink, so that each run is a stretch.
fn cut_up(whole: Run, count: Int, style: Style) -> List<Run> {
  var runs = List<Run>(), run = copy whole
  for at in 1..count {
    head = run.text.first_bytes(min(whole.text.size, 220) / count)
    runs.push(Run { ..run, text: head })
    font = if at % 2 == 0 { style.bold } else { style.regular }
    run = Run { text: run.text[head.size..], font, ink: style.inks[2 + at % 5] }
  }

  runs.push(run)
  runs
}

fn hash(seed: u64, pixels: [u8]) -> u64 {
  var sum = seed
  for at in 0..pixels.size / 8 { sum = sum.rotate_left(7) +% pixels.load_le64(8 * at) }
  sum
}
