fn spread(filter: Filter, stripes: [Int], solid: Int) -> List<u8> {
  padded = [0, 0, 0, 0][..] + stripes + [0, 0, 0, 0][..]
  List.filled_by(stripes.size + 4, at => {
    ink = [padded[at], padded[at + 1], padded[at + 2], padded[at + 3], padded[at + 4]]
    filtered(filter, ink, solid)
  })
}

test "one solid stripe is spread by the filter's weights" {
  expect spread(:crisp, [1], 1) == [0, 85, 85, 85, 0]
  expect spread(:balanced, [1], 1) == [9, 77, 85, 77, 9]
  expect spread(:soft, [1], 1) == [28, 57, 85, 57, 28]
}

test "the inside of a wide stem stays solid" {
  expect spread(each(Filter.all), [7, 7, 7, 7, 7], 7)[4] == 255
}

test "each color gets a third of the ink, to within rounding" (filter: Filter, stripes: [u8; 8]) {
  coverage = spread(filter, stripes.map(ink => Int(ink)), 255)
  for color in 0..3 {
    var total = 0
    for at in color..12 by 3 { total += coverage[at] }

    // Each of the color's four stripes is rounded by at most a half.
    expect (3 * total - stripes.sum(ink => Int(ink))).abs() <= 3 * 2
  }
}
