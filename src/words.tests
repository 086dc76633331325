import ./font { Scale }
import ./mask { Mask }

// Each character is a stripe wide. Of the tabs and line breaks, only U+2029 has been added.
fn narrow_font(has_a_space: Bool = true) -> Font {
  empty = Mask { coverage: [], width: 0, height: 0, left: 0, top: 0 }
  var font = Font.new(Scale { across: 3, down: 1, units: 3 }, empty, 1)
  if has_a_space { font.add(' ', empty, 1) }
  font.add('\u{2029}', empty, 1)
  font
}

const spaces = " \t\n\u{b}\u{c}\r\u{85}\u{2028}"

test "a space, or a tab or a line break that wasn't added, is no word" {
  font = narrow_font(has_a_space: each(true, false))
  expect not has_word(font, each("", " ", spaces, "{spaces}  {spaces}"))
}

test "any other character is a word, even if it's blank or its last byte is a line break's" {
  font = narrow_font(has_a_space: each(true, false))
  word = each("a", "\0", "\u{a0}", "\u{2003}", "\u{2029}", "\u{3000}", "Å", "è", "😅")
  expect has_word(font, "{spaces}{word}{spaces}") and ends_in_word(font, "{spaces}{word}")
  expect not ends_in_word(font, "{word}{spaces}")
}
