// Times the repainting of a full screen of mail as it scrolls, background and all.
import sharptext { Alpha, StripeOrder, Target }
import ../demo/inbox { Inbox, sample_mail }

const frames = 600

fn main() {
  // Most of these subjects are wider than the screen.
  messages = sample_mail(2000, 40)
  start = Clock.monotonic()
  var list = Inbox.new(messages)
  Console.print("preparing the mail, fonts and inks: {(Clock.monotonic() - start).micros()} us")

  for (width, height) in [(1366, 768), (1920, 1080)] {
    for (stripes, alpha) in [
      (StripeOrder.rgb, Alpha.opaque),
      (StripeOrder.unknown, Alpha.opaque),
      (StripeOrder.rgb, Alpha.premultiplied),
    ] {
      target = Target { width, height, stride: 4 * width, format: :bgra, stripes, alpha }
      Console.print("{width}x{height}, {stripes.name}, {alpha.name}: {scroll(edit list, target)}")
    }
  }
}

fn scroll(edit list: Inbox, target: Target) -> Text {
  var pixels = List.filled(target.stride * target.height, u8(0)), times = List<Int>()
  for frame in 0..frames {
    start = Clock.monotonic()
    list.paint(edit pixels, target, scroll: 7 * frame, selected: 100)
    times.push((Clock.monotonic() - start).micros())
  }

  times.sort()
  "{times[frames / 2]} us a frame, and {times[frames * 99 / 100]} us at the 99th percentile"
}
