// Blends tiles into paper of one color, by looking their coverage up in a ramp.
import masks
import ./area { Area }
import ./glyph { band_rows }
import ./lanes { Vector, alpha_byte, block_bytes, block_pixels, load, load_vector, pixel_bytes }
import ./ramp { Levels, Ramp }
import ./target { Length, Target, is_in, run_is_in, same_outside, smoothing_of }
import ./tiles { Tiles, View, are_whole }

// How many vectors ahead tiles are fetched. The next line's usually follow this one's.
const prefetch_distance = 48

// How many vectors a tile has, and which of them each of a pixel's color bytes is looked up by.
table Wiring       | vectors: Int | first: Int | second: Int | third: Int {
  stripes          | 3            | 0          | 1           | 2
  reversed_stripes | 3            | 2          | 1           | 0
  gray             | 1            | 0          | 0           | 0
  gray_and_alpha   | 1            | 0          | 0           | 0
}

// Blends tiles for as long as the pixels under them are `paper`, and returns how many vectors those
// have.
pub simd fn blend_on_paper(
  edit pixels: [u8],
  target: Target,
  view: View,
  tiles: Tiles,
  paper: u32,
  ramp: Ramp,
) -> Size {
  proved require view.right <= target.width

  claim same_outside(view.shown(), target.stride, old pixels, pixels)

  claim result <= tiles.spots.size and are_whole(smoothing_of(target), result)

  if target.alpha is not :opaque {
    blend_run(edit pixels, target, view, tiles, paper, ramp, :gray_and_alpha)
  } else if smoothing_of(target) is :gray {
    blend_run(edit pixels, target, view, tiles, paper, ramp, :gray)
  } else if (target.stripes is :rgb) == (target.format is :rgba) {
    blend_run(edit pixels, target, view, tiles, paper, ramp, :stripes)
  } else {
    blend_run(edit pixels, target, view, tiles, paper, ramp, :reversed_stripes)
  }
}

inline fn blend_run(
  edit pixels: [u8],
  target: Target,
  view: View,
  tiles: Tiles,
  paper: u32,
  ramp: Ramp,
  wiring: Wiring,
) -> Size {
  proved require view.right <= target.width

  claim same_outside(view.shown(), target.stride, old pixels, pixels)

  claim result <= tiles.spots.size and (wiring.vectors == 1 or result % 3 == 0)

  var at: Size = 0
  while at + wiring.vectors <= tiles.vectors.size {
    invariant same_outside(view.shown(), target.stride, old pixels, pixels)

    for k in 0..wiring.vectors { tiles.vectors.prefetch(at + prefetch_distance + k) }
    rows = to_rows([
      look_up(ramp[0], tiles.vectors[at + wiring.first]),
      look_up(ramp[1], tiles.vectors[at + wiring.second]),
      look_up(ramp[2], tiles.vectors[at + wiring.third]),
      if wiring is :gray_and_alpha {
        look_up(ramp[alpha_byte], tiles.vectors[at])
      } else {
        [u8(paper >> 24); block_bytes]
      },
    ])

    // Nearly every tile is shown whole, so that case has its own copy.
    (x, y) = view.corner(tiles.spots[at])
    start = y * target.stride + x * pixel_bytes
    prove every row in max(view.top - y, 0)..view.bottom - y {
      every byte in start + row * target.stride + 4 * (view.left - x)
          ..start + row * target.stride + 4 * (view.right - x) {
        is_in(view.shown(), target.stride, byte)
      }
    } by {
      run_is_in(view.shown(), target.stride, y + row, view.left, view.right)
    }

    is_done = if view.left <= x <= view.right - block_pixels
        and view.top <= y <= view.bottom - band_rows {
      put_tile(
        edit pixels,
        start,
        target.stride,
        Area { left: 0, top: 0, right: block_pixels, bottom: band_rows },
        paper,
        rows,
      )
    } else {
      shown = Area {
        left: max(view.left - x, 0),
        top: view.top - y,
        right: min(view.right - x, block_pixels),
        bottom: view.bottom - y,
      }

      put_tile(edit pixels, start, target.stride, shown, paper, rows)
    }

    if not is_done { break }
    at += wiring.vectors
  }

  at
}

// Writes the part of a tile that's `shown`, if it's all `paper`. The tile's corner is at `start`.
inline fn put_tile(
  edit pixels: [u8],
  start: Int,
  stride: Length,
  shown: Area,
  paper: u32,
  rows: [Vector; band_rows],
) -> Bool {
  claim every at in 0..pixels.size {
    pixels[at] == (old pixels)[at] or any row in max(shown.top, 0)..min(shown.bottom, band_rows) {
      4 * shown.left <= at - start - row * stride < 4 * shown.right
    }
  }

  if start + (min(shown.bottom, band_rows) - 1) * stride + block_bytes > pixels.size {
    return false
  }

  var others = [u32(0); block_pixels]
  for row in 0..band_rows {
    if shown.top <= row < shown.bottom {
      under = load(pixels[start + row * stride..start + row * stride + block_bytes], 0)
      for k in 0..block_pixels { others[k] |= under[k] ^ paper }
    }
  }

  if u32(masks.bitmask_x16(k => others[k] != 0))
        & ((u32(1) << shown.right) - (u32(1) << shown.left))
      != 0 {
    return false
  }

  (from, to) = (u8(shown.left * pixel_bytes), u8(shown.right * pixel_bytes))
  for row in 0..band_rows {
    if shown.top <= row < shown.bottom {
      edit block = pixels[start + row * stride..start + row * stride + block_bytes]
      var merged = load_vector(block, 0)
      for k in 0..block_bytes {
        merged[k] = if from <= u8(k) < to { rows[row][k] } else { merged[k] }
      }

      for k in 0..block_bytes { block[k] = merged[k] }
    }
  }

  true
}

inline fn look_up(levels: Levels, coverage: Vector) -> Vector {
  // A half fits in two vectors, so with AVX-512 each is one shuffle.
  var low = [u8(0); block_bytes], high = [u8(0); block_bytes]
  for k in 0..block_bytes { low[k] = levels[0][Int(coverage[k] & 127)] }
  for k in 0..block_bytes { high[k] = levels[1][Int(coverage[k] & 127)] }
  for k in 0..block_bytes {
    low[k] = if coverage[k] >= 128 { high[k] } else { low[k] }
  }

  low
}

// Turns a tile's levels for each byte of a pixel into its pixels for each row.
inline fn to_rows(levels: [Vector; pixel_bytes]) -> [Vector; band_rows] {
  var rows = [[u8(0); block_bytes]; band_rows]
  for half in 0..2 {
    (low, high) = (zip(levels[0], levels[1], 1, half), zip(levels[2], levels[3], 1, half))
    rows[2 * half] = zip(low, high, 2, 0)
    rows[2 * half + 1] = zip(low, high, 2, 1)
  }

  rows
}

// Takes `size` bytes from each vector in turn, from one half of every 16.
inline fn zip(first: Vector, second: Vector, size: Int, half: Int) -> Vector {
  var zipped = [u8(0); block_bytes]
  for k in 0..block_bytes {
    at = k / 16 * 16 + 8 * half + k % 16 / (2 * size) * size + k % size
    zipped[k] = if k / size % 2 == 0 { first[at] } else { second[at] }
  }

  zipped
}
