// Oversized glyph masks, and how one is shrunk to a screen's stripes.

// How many of a mask's samples span one pixel.
pub type Oversize = Int where 1 <= it < 1 << 16

// A mask's width or height, and a distance from its origin, in samples.
pub type Extent = Int where 0 <= it < 1 << 16
pub type Bearing = Int where -(1 << 16) < it < 1 << 16

// A glyph as a rasterizer draws it, several times larger than it will be shown. `coverage` has a
// byte for each sample, in rows from the top, and 255 is solid ink. The top left corner is `left`
// samples to the right of the pen and `top` samples above the baseline.
pub data Mask { coverage: [u8], width: Extent, height: Extent, left: Bearing, top: Bearing }

// The coverage doesn't have width * height bytes.
pub data WrongMaskSize { expected: Int, found: Int }

WrongMaskSize is Shown {
  fn text(self) -> Text { "the mask should have {@expected} bytes, but has {@found}" }
}

// The ink on each stripe of a glyph, where `solid` is a fully covered one. Nothing has been rounded
// yet. Each row starts `left` stripes to the right of the pen, and the first is `top` rows below
// the baseline.
pub data Stripes { rows: List<List<Int>>, width: Int, left: Int, top: Int, solid: Int }

pub spec fn Stripes.is_valid(self) -> Bool {
  @width >= 0 and every row in @rows { row.size == @width }
}

// The ink that's `x` stripes right of the pen and `y` rows below the baseline.
pub spec fn Stripes.ink(self, x: Int, y: Int) -> Int {
  (column, row) = (x - @left, y - @top)
  if 0 <= row < @rows.size and 0 <= column < @rows[row].size { @rows[row][column] } else { 0 }
}

// Gives each stripe the ink that lies on it. A sample that straddles two stripes is split between
// them by area.
pub fn to_stripes(mask: Mask, across: Oversize, down: Oversize) -> Stripes fails WrongMaskSize {
  claim fails == (mask.coverage.size != mask.width * mask.height)
  claim if succeeds { result.is_valid() }

  expected = mask.width * mask.height
  if mask.coverage.size != expected { fail WrongMaskSize { expected, found: mask.coverage.size } }
  solid = 255 * across * down
  if expected == 0 {
    return Stripes { rows: [], width: 0, left: 0, top: 0, solid }
  }

  // Horizontal distances are in thirds of a sample, so a stripe is `across` wide.
  left = (3 * mask.left).floor_div(across)
  width = (3 * (mask.left + mask.width)).ceil_div(across) - left
  top = (-mask.top).floor_div(down)
  height = (mask.height - mask.top).ceil_div(down) - top

  var rows = List.filled(height, List.filled(width, 0))
  for y in 0..mask.height {
    edit row = rows[(y - mask.top).floor_div(down) - top]
    var stripe = 0, room = (left + 1) * across - 3 * mask.left
    for sample in mask.coverage[y * mask.width..(y + 1) * mask.width] {
      for _ in 0..3 {
        if room == 0 { (stripe, room) = (stripe + 1, across) }
        row[stripe] += sample
        room -= 1
      }
    }
  }

  Stripes { rows, width, left, top, solid }
}
