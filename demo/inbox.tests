const window = Target {
  width: 320,
  height: 40,
  stride: 1280,
  format: :bgra,
  stripes: :rgb,
  alpha: :opaque,
}

fn frame(scroll: Size, target: Target = window) -> List<u8> {
  var list = Inbox.new(sample_mail(8, 3))
  var pixels = List.filled(target.stride * target.height, u8(0))
  list.paint(edit pixels, target, scroll, selected: 1)
  pixels
}

test "scrolling moves the picture, even when it cuts through a row's letters" {
  scroll = each(1, 7, 16, 25)
  moved = scroll * window.stride
  expect frame(scroll)[..window.height * window.stride - moved] == frame(0)[moved..]
}

test "the gap after the subjects is bare paper" {
  first_row = frame(0)[..row_height * window.stride]
  gap_left = window.width - 2 * gap - date_width
  expect first_row.chunks(window.stride).any(row => row[..4 * gap_left].any(level => level < 128))
  expect first_row.chunks(window.stride)
    .all(row => row[4 * gap_left..][..4 * gap].all(level => level == 255))
}

test "a window with no room for subjects is still drawn" {
  expect frame(0, Target { ..window, width: 171, height: row_height, stride: 684 })
    .any(level => level < 128)
}

test "a window of any size shows the same senders, and no other column runs into them" (
  width: u8,
  height: u8,
  scroll: u8,
) {
  set_time_limit(120s)
  target = Target { ..window, width, height, stride: 4 * Int(width) }
  (narrow, wide) = (frame(scroll, target), frame(scroll, Target { ..window, height }))
  shown = 4 * min(target.width, sender_width + 2 * gap)
  for y in 0..target.height {
    expect narrow[y * target.stride..][..shown] == wide[y * window.stride..][..shown]
  }
}

test "only the first whole word that matches is picked out" {
  (font, inks) = (typeface.regular(), Inks.new(0, 1, 2))
  line = [
    Run { text: "Other é", font, ink: inks.strong },
    Run { text: " - the fox, the dog", font, ink: inks.faint },
  ]

  expect picked_out(line, "the", inks.found).map(run => run.text)
    == ["Other é", " - ", "the", " fox, the dog"]
  expect picked_out(line, "é", inks.found).map(run => run.text)
    == ["Other ", "é", "", " - the fox, the dog"]
  expect picked_out(line, "cat", inks.found).size == 2
}

test "a row has its subject in bold, and then its preview in regular gray with the match in red" {
  message = Message {
    sender: "",
    subject: "Hi",
    preview: " - see the van",
    date: "",
    is_unread: true,
  }

  var list = Inbox.new([message]), painter = Painter.new()
  target = Target { ..window, height: row_height }
  var pixels = List.filled(target.stride * row_height, u8(255))
  var expected = copy pixels
  list.paint(edit pixels, target, scroll: 0, selected: -1)

  (bold, regular, gray) = (typeface.bold(), typeface.regular(), ink_of(0x50545c))
  (black, red) = (ink_of(0), ink_of(0xc5221f))
  cell = Cell { left: subject_left, top: 0, width: 148, height: row_height, baseline, indent: 3 }
  painter.draw_runs(edit expected, target, cell, [
    Run { text: "Hi", font: bold, ink: black },
    Run { text: " - see ", font: regular, ink: gray },
    Run { text: "the", font: regular, ink: red },
    Run { text: " van", font: regular, ink: gray },
  ])

  expect pixels == expected
}

const blank = Message { sender: "", subject: "", date: "", is_unread: false }

fn drawn(message: Message) -> List<u8> {
  target = Target { ..window, width: 560, height: row_height, stride: 4 * 560 }
  var list = Inbox.new([message]), pixels = List.filled(target.stride * row_height, u8(0))
  list.paint(edit pixels, target, scroll: 0, selected: -1)
  pixels
}

test "no gap can hide a subject's end" {
  gap_text = each(" ".repeat(120), " ".repeat(2000), "\u{a0}\u{200c}".repeat(120))
  pixels = drawn(Message { ..blank, subject: "Invoice.pdf{gap_text}.exe" })
  expect pixels == drawn(Message { ..blank, subject: "Invoice.pdf .exe" })
  expect pixels != drawn(Message { ..blank, subject: "Invoice.pdf" })
}

test "an invisible character doesn't fade a sender that fits" {
  expect drawn(Message { ..blank, sender: "jill@example.org \u{200e}" })
    == drawn(Message { ..blank, sender: "jill@example.org" })
}

test "a word is picked out after a line break or a tab" {
  expect drawn(Message { ..blank, preview: " - see{each("\r\n", "\t")}the van" })
    == drawn(Message { ..blank, preview: " - see the van" })
}

// A repaint can only read what the list has kept.
test "a list keeps at most 1,000 bytes of a preview, and only whole characters" {
  list = Inbox.new([Message { ..blank, preview: "a" + "ё".repeat(each(600, 500_000)) + "b" }])
  expect list.messages[0].preview == "a" + "ё".repeat(499)
}

const invisibles = "\u{ad}\u{200b}\u{200c}\u{200d}\u{200e}\u{200f}"
const blanks = " \u{a0}\t\n\u{b}\u{c}\r\u{85}\u{2028}\u{2029}"

// These have every length in UTF-8, and include the neighbors of those above.
const others = "aё€😀\u{8}\u{e}\u{1f}\u{84}\u{86}¡¬®\u{200a}\u{2010}\u{2027}\u{202a}\u{3000}"

// It's often about as long as the limit, or far longer.
fn any_text(edit rng: random.Rng) -> Text {
  chars = (invisibles + blanks + others).char_list()
  var text = "x".repeat([0, 0, 990][rng.below(3)])
  for _ in 0..rng.below(20) {
    text.add("{chars[rng.below(chars.size)]}".repeat([1, 1, 1, 1, 2, 3, 600][rng.below(7)]))
  }

  text
}

// Does each step to the whole text.
fn model_cleaned(take text: Text) -> Text {
  for char in invisibles.chars { text = text.replace("{char}", "") }
  for char in blanks.chars { text = text.replace("{char}", " ") }
  while text.contains("  ") { text = text.replace("  ", " ") }
  text.first_bytes(1000)
}

test "a list keeps every text of every message as the model cleans it" (seed: u64) {
  set_time_limit(120s)
  var rng = random.new(seed)
  mail = List.filled_by(8, _ => Message {
    sender: any_text(edit rng),
    subject: any_text(edit rng),
    preview: any_text(edit rng),
    date: any_text(edit rng),
    is_unread: rng.below(2) == 0,
  })

  expect Inbox.new(mail).messages == mail.map(message => Message {
    sender: model_cleaned(message.sender),
    subject: model_cleaned(message.subject),
    preview: model_cleaned(message.preview),
    date: model_cleaned(message.date).trim_prefix(" ").trim_suffix(" "),
    is_unread: message.is_unread,
  })
}

test "a date is drawn the same, whatever padding is around it" {
  long = " ".repeat(13)
  (before, after) = (each("", long[..]), each("", " ", "   ", long[..], "\r\n", "\u{a0}\u{200e}"))
  pixels = drawn(Message { ..blank, date: "{before}Jan 31{after}" })
  expect pixels == drawn(Message { ..blank, date: "Jan 31" }) and pixels.any(level => level < 128)
}
