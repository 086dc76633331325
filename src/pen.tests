fn expect_divides(units: UnitsPerPixel, pen: Pen) {
  expect Ruler.new(units).nearest_stripe(pen) == (6 * pen + units) / (2 * units)
}

test "a ruler gives what dividing does, on both sides of each change of stripe" (
  units: UnitsPerPixel,
  pen: Pen,
) {
  halfway = pen - (6 * pen + units) % (2 * units) / 6
  for near in max(halfway - 2, 0)..=min(halfway + 2, last_pen) { expect_divides(units, near) }
}

test "a ruler is exact at the ends of its ranges" {
  for bits in 1..=32 {
    for units in [(1 << bits) - 1, 1 << (bits - 1), (1 << (bits - 1)) + 1] {
      for pen in [0, units / 6, units / 2, last_pen - 1, last_pen] { expect_divides(units, pen) }
    }
  }
}
