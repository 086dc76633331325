// A list of made-up mail, in three columns.
import random
import sharptext { Cell, Color, Font, Ink, Painter, Run, Target }
import ./typeface

pub const row_height = 16
const baseline = 12
const gap = 8
const sender_width = 96
const subject_left = sender_width + 2 * gap
const date_width = 44
const most_bytes = 1000

pub data Message { sender: Text, subject: Text, preview: Text = "", date: Text, is_unread: Bool }

const senders: List<Text> = [
  "Ada Okafor",
  "Billing",
  "Zoë Villanueva-Whitfield",
  "Jørgen Lillehill",
  "Mei Lin",
  "René Müller",
  "Millbrook Public Library",
  "Iñigo Ruiz",
  "jill@example.org",
  "Priya Raman",
]

const openings: List<Text> = [
  "Lunch on Friday?",
  "Re: quarterly figures (final, final)",
  "Your invoice for €1,148.50",
  "Fwd: illustrations for the little field guide",
  "Minutes",
  "Will it fit in the van?",
]

const sentences: List<Text> = [
  "I will fill in the missing details as soon as the mill calls back.",
  "The quick brown fox jumps over the lazy dog.",
  "Thanks!",
  "See pages 11-17, especially the table of willow varieties.",
]

// Each message's preview has up to `most_sentences`.
pub fn sample_mail(count: Size, most_sentences: Size) -> List<Message> {
  var rng = random.new(7)
  List.filled_by(count, row => {
    subject = openings[rng.below(openings.size)]
    var preview = ""
    for at in 0..rng.below(most_sentences + 1) {
      preview.add("{if at == 0 { " -" } else { "" }} {sentences[rng.below(sentences.size)]}")
    }

    sender = senders[rng.below(senders.size)]
    Message { sender, subject, preview, date: "Jan {31 - row % 31}", is_unread: rng.below(4) == 0 }
  })
}

// The inks of a subject, of what's less important, and of a search match.
data Inks { strong: Ink, faint: Ink, found: Ink }

fn Inks.new(strong: u32, faint: u32, found: u32) -> Inks {
  Inks { strong: ink_of(strong), faint: ink_of(faint), found: ink_of(found) }
}

fn ink_of(color: u32) -> Ink {
  [_, red, green, blue] = color.be_bytes()

  // Thin, dark letters look pale at a screen's true gamma of about 2.2.
  Ink.new(Color { red, green, blue }, :gamma(1.6))
}

// Fonts and inks take a while to prepare, so they're kept from frame to frame.
pub type Inbox {
  messages: List<Message>,
  query: Text,
  painter: Painter,
  regular: Font,
  bold: Font,
  inks: Inks,
  selected_inks: Inks,
}

pub fn Inbox.new(take messages: List<Message>, query: Str = "the") -> Inbox {
  for edit message in messages {
    message.sender = cleaned(message.sender)
    message.subject = cleaned(message.subject)
    message.preview = cleaned(message.preview)

    // The date is aligned on the right by its width, which would count any spaces at its ends.
    message.date = cleaned(message.date).trim()
  }

  Inbox {
    messages,
    query,
    painter: Painter.new(),
    regular: typeface.regular(),
    bold: typeface.bold(),
    inks: Inks.new(strong: 0x000000, faint: 0x50545c, found: 0xc5221f),
    selected_inks: Inks.new(strong: 0xffffff, faint: 0xffffff, found: 0xffe14d),
  }
}

// Drops a stranger's invisible characters, makes each gap one space, and only then cuts the text.
// So no gap can push a word out of sight, or past the cut.
fn cleaned(text: Str) -> Text {
  var kept = ""
  for char in text.chars {
    if kept.size >= most_bytes { break }
    match char {
      '\u{ad}' | '\u{200b}'..='\u{200f}' => {}
      ' ' | '\u{a0}' | '\t'..='\r' | '\u{85}' | '\u{2028}' | '\u{2029}' => {
        if not kept.ends_with(" ") { kept.push(' ') }
      }

      else => kept.push_char(char)
    }
  }

  kept.first_bytes(most_bytes)
}

// Repaints a whole BGRA target, with the list scrolled down by `scroll` pixels.
pub fn Inbox.paint(edit self, edit pixels: [u8], target: Target, scroll: Size, selected: Int) {
  for y in 0..target.height {
    color = paper((y + scroll) / row_height, selected, target)
    fill(edit pixels[y * target.stride..][..4 * target.width], color)
  }

  // The subjects get the room that's left. Once there's none, the dates hang off the target.
  subject_width = max(target.width - subject_left - date_width - 2 * gap, 0)
  date_left = subject_left + subject_width + gap

  last = min((scroll + target.height).ceil_div(row_height), @messages.size)
  for row in scroll / row_height..last {
    message = @messages[row]
    font = if message.is_unread { @bold } else { @regular }
    inks = if row == selected { @selected_inks } else { @inks }
    runs = picked_out(
      [
        Run { text: message.subject, font, ink: inks.strong },
        Run { text: message.preview, font: @regular, ink: inks.faint },
      ],
      @query,
      inks.found,
    )

    top = row * row_height - scroll
    sender = Cell { left: gap, top, width: sender_width, height: row_height, baseline, indent: 3 }
    subject = Cell { ..sender, left: subject_left, width: subject_width }

    // The date is aligned on the right, with a pixel to spare for its fringe.
    indent = 3 * (date_width - 1) - @regular.measure(message.date)
    date = Cell { ..sender, left: date_left, width: date_width, indent }

    @painter.draw(edit pixels, target, sender, message.sender, font, inks.strong)
    @painter.draw_runs(edit pixels, target, subject, runs)
    @painter.draw(edit pixels, target, date, message.date, @regular, inks.faint)
  }
}

// Gives another ink to the first word of a line that's `query`.
fn picked_out(line: [Run], query: Str, ink: Ink) -> List<Run> {
  for at, run in line {
    start = find_word(run.text, query) else continue
    end = start + query.size
    parts = [
      Run { ..run, text: run.text[..start] },
      Run { ..run, text: run.text[start..end], ink },
      Run { ..run, text: run.text[end..] },
    ]

    return line[..at] + parts + line[at + 1..]
  }

  copy line
}

fn find_word(text: Str, query: Str) -> Size? {
  var start: Size = 0
  for word in text.split(' ') {
    if word == query { return start }
    start += word.size + 1
  }

  none
}

// On a transparent target, only the selected row has a background.
pub fn paper(row: Int, selected: Int, target: Target) -> u32 {
  if row == selected { return 0xff1d_4fa8 }
  if target.alpha is not :opaque { return 0 }
  if row % 2 == 0 { 0xffff_ffff } else { 0xfff1_f3f6 }
}

pub simd fn fill(edit row: [u8], pixel: u32) {
  for x in 0..row.size / 4 { row.store_le32(4 * x, pixel) }
}
