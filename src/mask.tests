fn row_mask(coverage: [u8], left: Bearing) -> Mask {
  Mask { coverage, width: coverage.size, height: 1, left, top: 1 }
}

test "at three samples to a pixel, each sample is a stripe" {
  expect to_stripes(row_mask([10, 255, 0, 7], -1), 3, 1)
    == Stripes { rows: [[30, 765, 0, 21]], width: 4, left: -1, top: -1, solid: 765 }
}

test "a sample that straddles two stripes is split by area" {
  expect to_stripes(row_mask([0, 100, 0, 0], 0), 4, 1).rows == [[100, 200, 0]]
  expect to_stripes(row_mask([100], -2), 4, 1)
    == Stripes { rows: [[200, 100]], width: 2, left: -2, top: -1, solid: 1020 }
}

test "rows are cut at the baseline, wherever the mask starts" {
  stripes = to_stripes(Mask { coverage: [1, 2, 4, 8], width: 1, height: 4, left: 0, top: 3 }, 3, 2)
  expect stripes.top == -2 and stripes.rows == [[3], [18], [24]]
}

test "a mask with no samples has no stripes" {
  mask = Mask { coverage: [], width: 0, height: 9, left: 1, top: 5 }
  expect to_stripes(mask, 4, 4).rows.is_empty()
}

test "a mask of the wrong size is refused" {
  mask = Mask { coverage: [1, 2, 3], width: 2, height: 2, left: 0, top: 0 }
  expect to_stripes(mask, 3, 1) fails WrongMaskSize { expected: 4, found: 3 }
}

test "no ink is added or lost" (rows: List<[u8; 5]>, left: i8, top: i8, across: u8, down: u8) {
  coverage = rows.flat_map(row => copy row[..])
  mask = Mask { coverage, width: 5, height: rows.size, left, top }
  stripes = to_stripes(mask, Int(across) + 1, Int(down) + 1)
  expect stripes.rows.sum(row => row.sum()) == 3 * coverage.sum(sample => Int(sample))
  expect stripes.rows.all(row => row.all(ink => 0 <= ink <= stripes.solid))
}
