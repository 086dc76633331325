test "a picture's pieces go across each band in turn, a column at a time" {
  var sheet = Sheet.new(:gray)
  picture = Picture {
    left: 0,
    top: -1,
    width: 9,
    height: 2,
    coverage: List.filled_by(18, at => u8(at + 1)),
  }

  sheet.put(0, [picture, picture, picture], 0)
  expect sheet.grids == [Grid { left: 0, top: -1, across: 2, down: 2 }]
    and sheet.glyphs[0].count == 4
  expect sheet.pieces.chunks(3 * 32).map(piece => copy piece[..8]) == [
    [0, 0, 0, 1, 0, 0, 0, 2],
    [0, 0, 0, 9, 0, 0, 0, 0],
    [10, 0, 0, 0, 11, 0, 0, 0],
    [18, 0, 0, 0, 0, 0, 0, 0],
  ]
}

test "a glyph isn't small if it has many pieces, or is far from its pen" {
  (left, top, height) = each((0, -24, 32), (-73, 0, 1), (57, 0, 1), (0, -25, 1), (0, 8, 1))
  picture = Picture { left, top, width: 9, height, coverage: List.filled(9 * height, u8(1)) }
  var sheet = Sheet.new(:gray)
  sheet.put(0, [picture, picture, picture], 0)
  expect sheet.glyphs[0].count == not_small
}
