fn one_row(row: [Int], left: Int) -> Stripes {
  Stripes { rows: [copy row], width: row.size, left, top: -1, solid: 255 }
}

// Lists the stripes of a one-row image that have ink, by their distance from the pen's pixel.
fn inked_stripes(image: Image) -> List<(Int, u8)> {
  var inked = List<(Int, u8)>()
  for at, coverage in image.blocks.flat_map(block => copy block[..]) {
    if at % 4 < 3 and coverage > 0 { inked.push((3 * (image.left + at / 4) + at % 4, coverage)) }
  }

  inked
}

test "a stem one pixel wide, at each offset" {
  [first, second, third] = prepare(one_row([255, 255, 255], 0), :crisp).images
  expect first.left == -1 and second.left == -1 and third.left == 0
  expect first.blocks[0][..12] == [0, 0, 85, 0, 170, 255, 170, 255, 85, 0, 0, 0]
  expect second.blocks[0][..12] == [0, 0, 0, 0, 85, 170, 255, 170, 170, 85, 0, 85]
  expect third.blocks[0][..12] == [0, 85, 170, 85, 255, 170, 85, 170, 0, 0, 0, 0]
}

test "each offset is the first, moved by whole stripes" (row: List<u8>, left: i8, filter: Filter) {
  images = prepare(one_row(row.map(ink => Int(ink)), left), filter).images
  for offset, moved in images {
    expect inked_stripes(moved) == inked_stripes(images[0]).map(((at, ink)) => (at + offset, ink))
  }
}

test "a wide glyph's blocks go down each strip in turn" {
  rows = [List.filled(36, 51), List.filled(36, 102)]
  wide = prepare(Stripes { rows, width: 36, left: 0, top: -2, solid: 255 }, :soft).images[0]
  expect wide.strips == 2 and wide.blocks.map(block => block[9]) == [51, 102, 51, 102]
}
