// Oversized glyph masks, and how one is shrunk to a screen's stripes.
part proofs/mask

// How many of a mask's samples span one pixel.
pub type Oversize = Int where 1 <= it < 1 << 16

// A mask's width or height, and a distance from its origin, in samples.
pub type Extent = Int where 0 <= it < 1 << 16
pub type Bearing = Int where -(1 << 16) < it < 1 << 16

// A glyph as a rasterizer draws it, several times larger than it will be shown. `coverage` has a
// byte for each sample, in rows from the top, and 255 is solid ink. The top left corner is `left`
// samples to the right of the pen and `top` samples above the baseline.
pub data Mask { coverage: [u8], width: Extent, height: Extent, left: Bearing, top: Bearing }

// The coverage doesn't have width * height bytes.
pub data WrongMaskSize { expected: Int, found: Int }

WrongMaskSize is Shown {
  fn text(self) -> Text { "the mask should have {@expected} bytes, but has {@found}" }
}

// The ink on each stripe of a glyph, where `solid` is a fully covered one. Nothing has been rounded
// yet. Each row starts `left` stripes to the right of the pen, and the first is `top` rows below
// the baseline.
pub data Stripes {
  rows: List<List<Int>>,
  width: Distance,
  left: Distance,
  top: Bearing,
  solid: Solid,
}

type Distance = Int where -(1 << 18) < it < 1 << 18
type Solid = Int where 0 < it < 1 << 40

pub spec fn Stripes.is_valid(self) -> Bool {
  @width >= 0 and @rows.size <= 1 << 16 and every row in @rows {
    row.size == @width and every ink in row { 0 <= ink <= @solid }
  }
}

// The ink that's `x` stripes right of the pen and `y` rows below the baseline.
pub spec fn Stripes.ink(self, x: Int, y: Int) -> Int {
  (column, row) = (x - @left, y - @top)
  if 0 <= row < @rows.size and 0 <= column < @rows[row].size { @rows[row][column] } else { 0 }
}

// The ink of a mask's rows from `top` to `bottom`, and from `left` to `right` thirds of a sample.
pub spec fn Mask.ink(self, left: Int, right: Int, top: Int, bottom: Int) -> Int {
  decreases bottom - top

  if bottom <= top { return 0 }
  row = @row(bottom - 1)
  @ink(left, right, top, bottom - 1) + ink_before(row, right) - ink_before(row, left)
}

spec fn Mask.row(self, y: Int) -> [u8] {
  opaque

  if 0 <= y < @height and (y + 1) * @width <= @coverage.size {
    @coverage[y * @width..(y + 1) * @width]
  } else {
    []
  }
}

// Each sample counts once for each of its thirds.
spec fn ink_before(row: [u8], thirds: Int) -> Int {
  if thirds <= 0 {
    0
  } else {
    ink_before(row, thirds - 1) + (row.get((thirds - 1) / 3) else 0)
  }
}

// The ink on the stripe that's `x` right of the pen, in the row of pixels `y` below the baseline.
pub spec fn Mask.ink_on(self, across: Oversize, down: Oversize, x: Int, y: Int) -> Int {
  opaque

  (left, top) = (x * across - 3 * @left, y * down + @top)
  @ink(left, left + across, top, top + down)
}

// Gives each stripe the ink that lies on it. A sample that straddles two stripes is split between
// them by area.
pub fn to_stripes(mask: Mask, across: Oversize, down: Oversize) -> Stripes fails WrongMaskSize {
  claim never panics
  claim fails == (mask.coverage.size != mask.width * mask.height)
  claim if succeeds { result.is_valid() and result.solid == 255 * across * down }
  claim if succeeds {
    every x: Int {
      every y: Int { result.ink(x, y) == mask.ink_on(across, down, x, y) }
    }
  }

  expected = mask.width * mask.height
  if mask.coverage.size != expected { fail WrongMaskSize { expected, found: mask.coverage.size } }
  solid = 255 * across * down
  proof stripes_are_bounded(mask, across, down)
  if expected == 0 {
    return Stripes { rows: [], width: 0, left: 0, top: 0, solid }
  }

  // Horizontal distances are in thirds of a sample, so a stripe is `across` wide.
  left = (3 * mask.left).floor_div(across)
  width = (3 * (mask.left + mask.width)).ceil_div(across) - left
  top = (-mask.top).floor_div(down)
  height = (mask.height - mask.top).ceil_div(down) - top

  var rows = List.filled(height, List.filled(width, 0))
  for y in 0..height {
    invariant every at, row in rows {
      row.size == width and every x, ink in row {
        ink == if at < y { mask.ink_on(across, down, left + x, top + at) } else { 0 }
      }
    }

    shrink_rows(edit rows[y], mask, across, down, left, top + y)
  }

  stripes = Stripes { rows, width, left, top, solid }
  prove every x: Int {
    every y: Int { stripes.ink(x, y) == mask.ink_on(across, down, x, y) }
  } by {
    prove x >= left or (x + 1) * across <= left * across
    prove y >= top or (y + 1) * down <= top * down
    prove y < top + height or y * down >= (top + height) * down
  }

  stripes
}

// Adds up the rows of samples in the row of pixels `y`. The first stripe is `left` from the pen.
fn shrink_rows(
  edit stripes: [Int],
  mask: Mask,
  across: Oversize,
  down: Oversize,
  left: Distance,
  y: Distance,
) {
  spec start = left * across - 3 * mask.left

  proved require mask.coverage.size == mask.width * mask.height, every ink in stripes { ink == 0 }
  proved require -across < start <= 0,
    start + stripes.size * across >= 3 * mask.width,
    stripes.size < 1 << 18

  claim never panics
  claim every x, ink in stripes { ink == mask.ink_on(across, down, left + x, y) }

  first = y * down + mask.top
  (from, to) = (max(first, 0), min(first + down, mask.height))
  for row in from..to {
    invariant every x, ink in stripes {
      ink == mask.ink(edge(start, across, x), edge(start, across, x + 1), from, row)
        and 0 <= ink <= (row - from) << 24
    }

    add_samples(
      edit stripes,
      mask.coverage[row * mask.width..(row + 1) * mask.width],
      across,
      left * across - 3 * mask.left,
    )
  }

  prove every x, ink in stripes { ink == mask.ink_on(across, down, left + x, y) } by {
    other_rows_are_blank(
      mask,
      edge(start, across, x),
      edge(start, across, x + 1),
      first,
      first + down,
    )
  }
}

// The first stripe starts `start` thirds of a sample along the row.
inline fn add_samples(edit stripes: [Int], samples: [u8], across: Oversize, start: Int) {
  proved require -across < start <= 0, start + stripes.size * across >= 3 * samples.size
  proved require max(stripes.size, samples.size) < 1 << 18,
    every ink in stripes { 0 <= ink < 1 << 48 }

  claim never panics
  claim every x, ink in stripes {
    added = ink - (old stripes)[x]
    added
        == ink_before(samples, edge(start, across, x + 1))
          - ink_before(samples, edge(start, across, x))
      and 0 <= added < 1 << 24
  }

  var third: Size = 0, end = start
  for x in 0..stripes.size {
    invariant end == edge(start, across, x) and third == end.clamp(0, 3 * samples.size)

    spec from = third
    proof ink_grows(samples, min(third, end), max(third, end))
    end += across
    var ink = 0
    while third < min(end, 3 * samples.size) {
      invariant from <= third <= min(end, 3 * samples.size) and 0 <= ink <= 255 * (third - from)
      invariant ink == ink_before(samples, third) - ink_before(samples, from)

      ink += samples[Int(u32(third) / 3)]
      third += 1
    }

    stripes[x] += ink
  }
}
