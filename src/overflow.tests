import ../tests/fixtures { black, empty, font_with, run, slabs }

const line_start = Cursor { at: 0, pen: 0 }

test "a word is found past the edge, however far beyond that the cursor is" (
  picks: List<u8>,
  indent: u8,
) {
  // Each character is a stripe wide. Of the tabs and line breaks, only U+2029 has been added.
  var font = slabs(1, 1, 3, 1)
  for char in [' ', '\u{2029}'] { font.add(char, empty, 1) }

  (start, chars) = (Int(indent), "  \t\u{85}\u{2028}aé\u{2029}".char_list())
  var text = "", end = start
  for at, pick in picks.first_items(12) {
    text.push_char(chars[pick % 8])
    if pick % 8 >= 5 { end = start + at + 1 }
  }

  span = Span { font, text, start }
  for edge in start..=start + text.char_count() {
    for room in start - 1..edge {
      expect ends_past(span, skip(span, span.beginning(), edge), room) == (end > room)
    }
  }
}

test "a line overflows exactly when what counts is wider than its room" (text: Text, room: i8) {
  font = font_with([('a', 1100), (' ', each(0, 900))])
  var words = text.char_list()
  while words.last() is some(last) and Int(last) is 0x09..=0x0d | 0x20 | 0x85 | 0x2028 | 0x2029 {
    _ = words.pop()
  }

  is_all_counted = text.char_count() - words.size > 4096
  size = if is_all_counted { text.size } else { words.sum(char => char.utf8_size()) }
  expect ends_past(Span { font, text }, line_start, room) == (font.measure(text[..size]) > room)
}

test "a line of only spaces overflows once there are more than 4,096" {
  (font, text) = (font_with([(' ', 900)]), " ".repeat(4097))
  expect ends_past(Span { font, text }, line_start, 0)
  expect not ends_past(Span { font, text: text[1..] }, line_start, 0)
}

test "a span's start counts toward its overflow" {
  font = font_with([('i', 1100)])
  span = Span { font, text: "iiii", start: 3300 }
  expect ends_past(span, span.beginning(), 22) and not ends_past(span, span.beginning(), 23)
}

test "runs overflow as the plain line does, wherever past the edge their reading stopped" (
  picks: [u8; 4],
) {
  (font, choices) = (font_with([('a', 1100), (' ', 900)]), ["", " ", "\t ", "a", "a ", " a"])
  runs = picks.map(pick => run(choices[pick % 6], font, black))
  text = runs.map(part => part.text).join("")
  var pen = 0
  for at, part in runs {
    for size in 0..=part.text.size {
      edge = Cursor { at: size, pen: Span { font, text: part.text[..size], start: pen }.end() }
      for room in -1..font.ruler.nearest_stripe(edge.pen) {
        expect runs_end_past(runs, at, edge, room)
          == ends_past(Span { font, text }, line_start, room)
      }
    }

    pen = Span { font, text: part.text, start: pen }.end()
  }
}
