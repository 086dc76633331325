// Blends a band into paper of one color, a tile at a time, by looking its coverage up in a ramp.
import masks
import ./area { Area }
import ./glyph { band_rows }
import ./lanes { alpha_byte, block_bytes, block_pixels, load, pixel_bytes }
import ./ramp { Levels, Ramp }
import ./target { Length, Target, smoothing_of }

// A block's pixels, or else one byte for each pixel of a tile, a column at a time.
type Vector = [u8; block_bytes]

// Which coverage each of a pixel's bytes is looked up by, and how many vectors a tile has.
table Wiring       | vectors: Int {
  stripes          | 3
  reversed_stripes | 3
  gray             | 1
  gray_and_alpha   | 1
}

// Blends and blanks a band's tiles for as long as the pixels under them are `paper`, and returns
// how many pixels that is. The columns start at the area's left edge, and at row `top`.
pub simd fn blend_on_paper(
  edit pixels: [u8],
  target: Target,
  area: Area,
  edit columns: [u8],
  top: Int,
  paper: u32,
  ramp: Ramp,
) -> Int {
  start = area.top * target.stride + area.left * pixel_bytes
  edit rest = pixels[start..]
  run = Run {
    first: area.top - top,
    last: area.bottom - 1 - top,
    stride: target.stride,
    width: area.right - area.left,
    paper,
  }

  if target.alpha is not :opaque {
    blend_run(edit rest, edit columns, run, ramp, :gray_and_alpha)
  } else if smoothing_of(target) is :gray {
    blend_run(edit rest, edit columns, run, ramp, :gray)
  } else if (target.stripes is :rgb) == (target.format is :rgba) {
    blend_run(edit rest, edit columns, run, ramp, :stripes)
  } else {
    blend_run(edit rest, edit columns, run, ramp, :reversed_stripes)
  }
}

// Only the band's rows from `first` to `last` are shown.
data Run { first: Row, last: Row, stride: Length, width: Length, paper: u32 }

type Row = Int where 0 <= it < band_rows

// Returns where a row's pixels start. One that isn't shown stands on the nearest that is.
inline fn Run.start(self, row: Row) -> Int { (max(min(row, @last), @first) - @first) * @stride }

inline fn blend_run(
  edit pixels: [u8],
  edit columns: [u8],
  run: Run,
  ramp: Ramp,
  wiring: Wiring,
) -> Int {
  whole = min(run.width / block_pixels, 64)

  // Many tiles above and below the small letters are blank, and a branch can't predict which.
  var inked: u64 = 0
  for tile in reverse 0..whole {
    inked = (inked <<% 1) | u64(has_ink(load_tile(columns, tile, wiring)))
  }

  // Nearly every band shows all of its rows, so that case has its own copy.
  rest = if run.first == 0 and run.last == band_rows - 1 {
    blend_inked(
      edit pixels,
      edit columns,
      Run { ..run, first: 0, last: band_rows - 1 },
      ramp,
      wiring,
      inked,
    )
  } else {
    blend_inked(edit pixels, edit columns, run, ramp, wiring, inked)
  }

  if rest != 0 { return masks.first_set_bit(rest) * block_pixels }
  width = run.width - whole * block_pixels
  if 0 < width < block_pixels
      and blend_tile(edit pixels, edit columns, run, ramp, wiring, whole, width) {
    return run.width
  }

  whole * block_pixels
}

// Blends the tiles that have a bit in `inked`, and returns the bits of those that it didn't get to.
inline fn blend_inked(
  edit pixels: [u8],
  edit columns: [u8],
  run: Run,
  ramp: Ramp,
  wiring: Wiring,
  inked: u64,
) -> u64 {
  var rest = inked
  while rest != 0 {
    tile = masks.first_set_bit(rest)
    if not blend_tile(edit pixels, edit columns, run, ramp, wiring, tile, block_pixels) { break }
    rest = masks.clear_first_set_bit(rest)
  }

  rest
}

// A gray tile is only one vector, which is repeated.
inline fn load_tile(columns: [u8], tile: Length, wiring: Wiring) -> [Vector; 3] {
  size = wiring.vectors * block_bytes
  bytes = columns[tile * size..tile * size + size]
  [
    load_vector(bytes, 0),
    load_vector(bytes, block_bytes % size),
    load_vector(bytes, 2 * block_bytes % size),
  ]
}

inline fn has_ink(tile: [Vector; 3]) -> Bool {
  masks.bitmask_x64(k => (tile[0][k] | tile[1][k] | tile[2][k]) != 0) != 0
}

// Blends a tile's first `width` pixels, or returns false and changes nothing.
inline fn blend_tile(
  edit pixels: [u8],
  edit columns: [u8],
  run: Run,
  ramp: Ramp,
  wiring: Wiring,
  tile: Length,
  width: Length,
) -> Bool {
  at = tile * block_bytes
  if run.start(band_rows - 1) + at + block_bytes > pixels.size { return false }
  var other = [u32(0); block_pixels]
  for row in 0..band_rows {
    under = load(pixels[run.start(row) + at..run.start(row) + at + block_bytes], 0)
    for k in 0..block_pixels { other[k] |= under[k] ^ run.paper }
  }

  if u32(masks.bitmask_x16(k => other[k] != 0)) & ((u32(1) << width) - 1) != 0 { return false }

  [first, second, third] = load_tile(columns, tile, wiring)
  for vector in 0..wiring.vectors {
    for k in 0..block_bytes {
      columns[(tile * wiring.vectors + vector) * block_bytes + k] = 0
    }
  }

  var levels = [[u8(run.paper >> 24); block_bytes]; pixel_bytes]
  for byte in 0..3 {
    coverage = if wiring.vectors == 3 {
      every_third(first, second, third, stripe_of(wiring, byte))
    } else {
      first
    }

    levels[byte] = look_up(ramp[byte], coverage)
  }

  if wiring is :gray_and_alpha { levels[alpha_byte] = look_up(ramp[alpha_byte], first) }

  blocks = to_blocks(levels, wiring)
  for row in 0..band_rows {
    if run.first <= row <= run.last {
      edit block = pixels[run.start(row) + at..run.start(row) + at + block_bytes]
      var merged = copy blocks[row]
      if width < block_pixels {
        (under, size) = (load_vector(block, 0), u8(width * pixel_bytes))
        for k in 0..block_bytes {
          merged[k] = if u8(k) < size { merged[k] } else { under[k] }
        }
      }

      for k in 0..block_bytes { block[k] = merged[k] }
    }
  }

  true
}

inline fn stripe_of(wiring: Wiring, byte: Int) -> Int {
  if wiring is :reversed_stripes { 2 - byte } else { byte }
}

// Picks one stripe of each pixel out of a tile's 48 columns. Since 3 doesn't divide 16, each can
// stay in its own lane, so they're out of order until `to_blocks`.
inline fn every_third(first: Vector, second: Vector, third: Vector, stripe: Int) -> Vector {
  var picked = [u8(0); block_bytes]
  for k in 0..block_bytes {
    picked[k] = if k / band_rows % 3 == stripe { first[k] } else { second[k] }
  }

  for k in 0..block_bytes {
    picked[k] = if (32 + k / band_rows) % 3 == stripe { third[k] } else { picked[k] }
  }

  picked
}

// Returns where a pixel's column is among the levels for one of its bytes.
inline fn column_of(wiring: Wiring, byte: Int, x: Int) -> Int {
  if wiring is :gray | :gray_and_alpha or byte == alpha_byte { return band_rows * x }
  band_rows * ((3 * x + stripe_of(wiring, byte)) % block_pixels)
}

inline fn look_up(levels: Levels, coverage: Vector) -> Vector {
  // A half fits in two vectors, so with AVX-512 each is one shuffle.
  var low = [u8(0); block_bytes], high = [u8(0); block_bytes]
  for k in 0..block_bytes { low[k] = levels[0][Int(coverage[k] & 127)] }
  for k in 0..block_bytes { high[k] = levels[1][Int(coverage[k] & 127)] }
  for k in 0..block_bytes {
    low[k] = if coverage[k] >= 128 { high[k] } else { low[k] }
  }

  low
}

// Turns a tile's levels for each byte of a pixel into its pixels for each row.
inline fn to_blocks(levels: [Vector; pixel_bytes], wiring: Wiring) -> [Vector; band_rows] {
  var blocks = [[u8(0); block_bytes]; band_rows]
  for half in 0..2 {
    low = pair_up(levels, wiring, 0, 2 * half)
    high = pair_up(levels, wiring, 2, 2 * half)
    blocks[2 * half] = zip_pairs(low, high, 0)
    blocks[2 * half + 1] = zip_pairs(low, high, 8)
  }

  blocks
}

// Pairs `byte` with the next one. Each 16 bytes hold four pixels of `row`, and those below them.
inline fn pair_up(levels: [Vector; pixel_bytes], wiring: Wiring, byte: Int, row: Int) -> Vector {
  var pairs = [u8(0); block_bytes]
  for k in 0..block_bytes {
    at = column_of(wiring, byte + k % 2, k / 16 * 4 + k % 8 / 2) + row + k % 16 / 8
    pairs[k] = if k % 2 == 0 { levels[byte][at] } else { levels[byte + 1][at] }
  }

  pairs
}

// Joins the four pairs that are `from` bytes into each 16 of `low` with those of `high`.
inline fn zip_pairs(low: Vector, high: Vector, from: Int) -> Vector {
  var block = [u8(0); block_bytes]
  for k in 0..block_bytes {
    at = k / 16 * 16 + from + k % 16 / 4 * 2 + k % 2
    block[k] = if k % 4 < 2 { low[at] } else { high[at] }
  }

  block
}

inline fn load_vector(bytes: [u8], at: Size) -> Vector {
  var vector = [u8(0); block_bytes]
  for k in 0..block_bytes { vector[k] = bytes[at + k] }
  vector
}
