// A list of made-up mail, in three columns.
import random
import sharptext { Cell, Color, Curve, Font, Ink, Painter, Target }
import ./typeface

pub const row_height = 16
const baseline = 12
const gap = 8
const sender_width = 96
const subject_left = sender_width + 2 * gap
const date_width = 44

pub data Message { sender: Text, subject: Text, date: Text, is_unread: Bool }

const senders: List<Text> = [
  "Ada Okafor",
  "Billing",
  "Zoë Villanueva-Whitfield",
  "Jørgen Lillehill",
  "Mei Lin",
  "René Müller",
  "Millbrook Public Library",
  "Iñigo Ruiz",
  "jill@example.org",
  "Priya Raman",
]

const openings: List<Text> = [
  "Lunch on Friday?",
  "Re: quarterly figures (final, final)",
  "Your invoice for €1,148.50",
  "Fwd: illustrations for the little field guide",
  "Minutes",
  "Will it fit in the van?",
]

const sentences: List<Text> = [
  "I will fill in the missing details as soon as the mill calls back.",
  "The quick brown fox jumps over the lazy dog.",
  "Thanks!",
  "See pages 11-17, especially the table of willow varieties.",
]

// Each subject goes on for up to `most_sentences`, as a preview of the message would.
pub fn sample_mail(count: Size, most_sentences: Size) -> List<Message> {
  var rng = random.new(7)
  List.filled_by(count, row => {
    var subject = copy openings[rng.below(openings.size)]
    for at in 0..rng.below(most_sentences + 1) {
      subject.add("{if at == 0 { " -" } else { "" }} {sentences[rng.below(sentences.size)]}")
    }

    sender = senders[rng.below(senders.size)]
    Message { sender, subject, date: "Jan {31 - row % 31}", is_unread: rng.below(4) == 0 }
  })
}

// Fonts and inks take a while to prepare, so they're kept from frame to frame.
pub type Inbox {
  messages: List<Message>,
  painter: Painter,
  regular: Font,
  bold: Font,
  black: Ink,
  gray: Ink,
  white: Ink,
}

pub fn Inbox.new(take messages: List<Message>) -> Inbox {
  // Thin, dark letters look pale at a screen's true gamma of about 2.2.
  curve = Curve.gamma(1.6)
  Inbox {
    messages,
    painter: Painter.new(),
    regular: typeface.regular(),
    bold: typeface.bold(),
    black: Ink.new(Color { red: 0, green: 0, blue: 0 }, curve),
    gray: Ink.new(Color { red: 80, green: 84, blue: 92 }, curve),
    white: Ink.new(Color { red: 255, green: 255, blue: 255 }, curve),
  }
}

// Repaints a whole BGRA target, with the list scrolled down by `scroll` pixels.
pub fn Inbox.paint(edit self, edit pixels: [u8], target: Target, scroll: Size, selected: Int) {
  for y in 0..target.height {
    color = paper((y + scroll) / row_height, selected, target)
    fill(edit pixels[y * target.stride..][..4 * target.width], color)
  }

  // The subjects get the room that's left. Once there's none, the dates hang off the target.
  subject_width = max(target.width - subject_left - date_width - 2 * gap, 0)
  date_left = subject_left + subject_width + gap

  last = min((scroll + target.height).ceil_div(row_height), @messages.size)
  for row in scroll / row_height..last {
    message = @messages[row]
    font = if message.is_unread { @bold } else { @regular }
    ink = if row == selected { @white } else { @black }
    date_ink = if row == selected { @white } else { @gray }

    top = row * row_height - scroll
    sender = Cell { left: gap, top, width: sender_width, height: row_height, baseline, indent: 3 }
    subject = Cell { ..sender, left: subject_left, width: subject_width }

    // The date is aligned on the right, with a pixel to spare for its fringe.
    indent = 3 * (date_width - 1) - @regular.measure(message.date)
    date = Cell { ..sender, left: date_left, width: date_width, indent }

    @painter.draw(edit pixels, target, sender, message.sender, font, ink)
    @painter.draw(edit pixels, target, subject, message.subject, font, ink)
    @painter.draw(edit pixels, target, date, message.date, @regular, date_ink)
  }
}

// On a transparent target, only the selected row has a background.
pub fn paper(row: Int, selected: Int, target: Target) -> u32 {
  if row == selected { return 0xff1d_4fa8 }
  if target.alpha is not :opaque { return 0 }
  if row % 2 == 0 { 0xffff_ffff } else { 0xfff1_f3f6 }
}

pub simd fn fill(edit row: [u8], pixel: u32) {
  for x in 0..row.size / 4 { row.store_le32(4 * x, pixel) }
}
