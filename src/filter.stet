// The filters that spread a stripe's ink over its neighbors. Unfiltered, a stem that's one stripe
// wide would be drawn in a single color.

// The weights of a stripe itself, of each neighbor, and of each stripe beyond those. A wider filter
// is blurrier, but shows less color on a screen whose brightness curve isn't the expected one.
pub table Filter | center: Int | near: Int | far: Int {
  crisp          | 1           | 1         | 0
  balanced       | 10          | 9         | 1
  soft           | 3           | 2         | 1
}

// A stripe's own color gets the center weight, and each other color a near and a far one. They're
// equal, so ink adds up to gray wherever it lies.
claim every filter: Filter {
  filter.center == filter.near + filter.far and filter.center > 0
}

// How many stripes a fringe can extend past the ink.
pub const reach = 2

// The ink on five stripes in a row.
pub type Neighborhood = [Int; 5]

// The weighted sum of the ink on five stripes in a row. The weights add up to 3 * filter.center.
pub spec fn weigh(
  filter: Filter,
  far_left: Int,
  left: Int,
  middle: Int,
  right: Int,
  far_right: Int,
) -> Int {
  filter.far * far_left
    + filter.near * left
    + filter.center * middle
    + filter.near * right
    + filter.far * far_right
}

// The nearest number of 255ths.
pub spec fn share(ink: Int, solid: Int) -> Int {
  opaque

  claim if solid > 0 and ink >= 0 { 2 * (result * solid - 255 * ink).abs() <= solid }
  claim ink != 0 or result == 0

  if solid > 0 { (510 * ink + solid) / (2 * solid) } else { 0 }
}

// Returns the coverage of the middle stripe, where `solid` is the ink on a fully covered one.
pub fn filtered(filter: Filter, ink: Neighborhood, solid: Int) -> u8 {
  proved require 0 < solid < 1 << 40, every amount in ink { 0 <= amount <= solid }

  claim never panics
  claim result
    == share(weigh(filter, ink[0], ink[1], ink[2], ink[3], ink[4]), 3 * filter.center * solid)

  // An area of even ink keeps its shade, so blank stays blank and solid stays solid.
  claim if every amount in ink { amount == ink[2] } { result == to_coverage(ink[2], solid) }

  weighted =
    filter.center * ink[2] + filter.near * (ink[1] + ink[3]) + filter.far * (ink[0] + ink[4])
  to_coverage(weighted, 3 * filter.center * solid)
}

// Returns the nearest number of 255ths.
pub fn to_coverage(ink: Int, solid: Int) -> u8 {
  require 0 < solid < 1 << 48, 0 <= ink <= solid

  claim never panics
  claim 2 * (result * solid - 255 * ink).abs() <= solid and result == share(ink, solid)

  u8((510 * ink + solid) / (2 * solid))
}
