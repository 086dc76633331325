test "the fonts have every printable ASCII character" {
  font = each(regular(), bold())
  for code in 32..127 { expect font.has(Char(u8(code))) }
  expect font.has('€') and font.has('λ') and font.has('Ж') and not font.has('中')
}

test "a long line is as wide as the font's own advances say" {
  // DejaVu Sans's i is 569/2048 of 11 pixels wide.
  expect regular().measure("i".repeat(2048)) == 3 * 11 * 569
}
