fn one_row(row: [Int], left: Int) -> Stripes {
  Stripes { rows: [copy row], width: row.size, left, top: -1, solid: 255 }
}

test "a stem one pixel wide is filtered into fringes" {
  picture = striped_picture(one_row([255, 255, 255], 0), :crisp)
  expect picture.left == -2 and picture.coverage == [0, 85, 170, 255, 170, 85, 0]
}

test "a stem one pixel wide, in gray at each offset" {
  (offset, expected) = each((0, [u8(255), 0]), (1, [u8(170), 85]), (2, [u8(85), 170]))
  picture = gray_picture(one_row([255, 255, 255], 0), offset)
  expect picture.left == 0 and picture.coverage == expected
}

test "a glyph's extent holds it at every offset" (row: List<u8>, left: i8, offset: Offset) {
  stripes = one_row(row.map(ink => Int(ink)), left)
  (area, picture) = (extent(stripes), striped_picture(stripes, :soft))
  expect 3 * area.left <= picture.left + offset <= 3 * area.right - picture.width
}
