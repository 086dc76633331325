// Blends tiles into paper of one color, by looking their coverage up in a ramp.
part proofs/paper

import masks
import ./blend { blended_byte }
import ./canvas {
  Canvas, has_room, inked, level_at, paints_next_tile, paints_tile, rows_are_apart, stripe_for,
}
import ./ink { Ink }
import ./patch { Tile }
import ./area { Area }
import ./glyph { band_rows }
import ./coverage { Position }
import ./lanes {
  Vector, alpha_byte, block_bytes, block_pixels, byte_in, load, load_vector, pixel_bytes,
}
import ./ramp { Levels, Ramp, is_ramp_of, level_for }
import ./target { Length, Target, is_in, run_is_in, same_outside, smoothing_of }
import ./tiles { Spot, Tiles, View, are_whole }

// How many vectors ahead tiles are fetched. The next line's usually follow this one's.
const prefetch_distance = 48

// How many vectors a tile has, and which of them each of a pixel's color bytes is looked up by.
table Wiring       | vectors: Int | first: Int | second: Int | third: Int {
  stripes          | 3            | 0          | 1           | 2
  reversed_stripes | 3            | 2          | 1           | 0
  gray             | 1            | 0          | 0           | 0
  gray_and_alpha   | 1            | 0          | 0           | 0
}

inline fn wiring_of(target: Target) -> Wiring {
  if target.alpha is not :opaque { return :gray_and_alpha }
  if smoothing_of(target) is :gray { return :gray }
  if (target.stripes is :rgb) == (target.format is :rgba) { :stripes } else { :reversed_stripes }
}

// Blends tiles for as long as the pixels under them are `paper`, and returns how many vectors those
// have.
pub simd fn blend_on_paper(
  edit pixels: [u8],
  target: Target,
  view: View,
  tiles: Tiles,
  paper: u32,
  ramp: Ramp,
  ink: ProofOnly<Ink>,
) -> Size {
  proved require has_room(target, view, pixels.size), is_ramp_of(ramp, ink, paper, target)

  claim never panics
  claim same_outside(view.shown(), target.stride, old pixels, pixels)
  claim result <= tiles.spots.size and are_whole(smoothing_of(target), result)
  claim Canvas { target, view, ink }.paints_between(tiles, 0, result, old pixels, pixels)

  // Each wiring gets its own copy.
  match wiring_of(target) {
    :stripes => blend_run(edit pixels, target, view, tiles, paper, ramp, :stripes, ink)
    :reversed_stripes =>
      blend_run(edit pixels, target, view, tiles, paper, ramp, :reversed_stripes, ink)
    :gray => blend_run(edit pixels, target, view, tiles, paper, ramp, :gray, ink)
    :gray_and_alpha =>
      blend_run(edit pixels, target, view, tiles, paper, ramp, :gray_and_alpha, ink)
  }
}

inline fn blend_run(
  edit pixels: [u8],
  target: Target,
  view: View,
  tiles: Tiles,
  paper: u32,
  ramp: Ramp,
  wiring: Wiring,
  ink: ProofOnly<Ink>,
) -> Size {
  spec canvas = Canvas { target, view, ink }

  proved require has_room(target, view, pixels.size), is_ramp_of(ramp, ink, paper, target)
  proved require wiring == wiring_of(target)

  claim never panics
  claim same_outside(view.shown(), target.stride, old pixels, pixels)
  claim result <= tiles.spots.size and are_whole(smoothing_of(target), result)
  claim canvas.paints_between(tiles, 0, result, old pixels, pixels)

  var at: Size = 0
  while at + wiring.vectors <= tiles.vectors.size {
    for k in 0..wiring.vectors { tiles.vectors.prefetch(at + prefetch_distance + k) }
    levels = [
      look_up(ramp[0], tiles.vectors[at + wiring.first]),
      look_up(ramp[1], tiles.vectors[at + wiring.second]),
      look_up(ramp[2], tiles.vectors[at + wiring.third]),
      if wiring is :gray_and_alpha {
        look_up(ramp[alpha_byte], tiles.vectors[at])
      } else {
        [u8(paper >> 24); block_bytes]
      },
    ]

    rows = to_rows(levels)
    spec (tile, before) = (tiles.at(smoothing_of(target), at), pixels)
    prove every x in 0..block_pixels {
      every row in 0..band_rows {
        every byte in 0..pixel_bytes {
          byte_from(rows, x, row, byte)
            == blended_byte(ink, target, paper, byte, tile.level(x, stripe_for(target, byte), row))
        }
      }
    } by {
      prove byte_from(rows, x, row, byte) == levels[byte][x / 4 * 16 + row * 4 + x % 4]
    }

    if not put_on_paper(edit pixels, target, view, tiles.spots[at], paper, rows) { break }
    proof paints_on_paper(canvas, tile, paper, rows, before, pixels)
    proof paints_next_tile(canvas, tiles, at, old pixels, before, pixels)
    at += wiring.vectors
  }

  at
}

// Writes the part of a tile that's shown, if it's all `paper`.
inline fn put_on_paper(
  edit pixels: [u8],
  target: Target,
  view: View,
  spot: Spot,
  paper: u32,
  rows: [Vector; band_rows],
) -> Bool {
  proved require has_room(target, view, pixels.size)

  claim never panics
  claim same_outside(view.shown(), target.stride, old pixels, pixels)
  claim if result {
    replaces(
      target,
      view,
      view.corner(spot).0,
      view.corner(spot).1,
      paper,
      rows,
      old pixels,
      pixels,
    )
  } else {
    pixels == old pixels
  }

  (x, y) = view.corner(spot)
  if not (x < view.right and view.top - band_rows < y < view.bottom) { return true }
  start = y * target.stride + x * pixel_bytes
  prove every row in max(view.top - y, 0)..view.bottom - y {
    every byte in start + row * target.stride + 4 * (view.left - x)
        ..start + row * target.stride + 4 * (view.right - x) {
      is_in(view.shown(), target.stride, byte)
    }
  }

  // Nearly every tile is shown whole, so that case has its own copy.
  is_done = if view.left <= x <= view.right - block_pixels
      and view.top <= y <= view.bottom - band_rows {
    put_tile(edit pixels, start, target.stride, whole_tile, paper, rows)
  } else {
    put_tile(edit pixels, start, target.stride, shown_part(view, x, y), paper, rows)
  }

  proof if is_done {
    put_tile_replaces(target, view, x, y, paper, rows, old pixels, pixels)
  }

  is_done
}

const whole_tile = Area { left: 0, top: 0, right: block_pixels, bottom: band_rows }

// Returns what's shown of the tile whose corner is at `x` and `y`, counted from there.
inline fn shown_part(view: View, x: Position, y: Position) -> Area {
  whole_tile.intersection(Area {
    left: view.left - x,
    top: view.top - y,
    right: view.right - x,
    bottom: view.bottom - y,
  })
}

// The tile's corner is at `start`.
inline fn put_tile(
  edit pixels: [u8],
  start: Int,
  stride: Length,
  shown: Area,
  paper: u32,
  rows: [Vector; band_rows],
) -> Bool {
  proved require shown.is_within(whole_tile), not shown.is_empty(), start + shown.top * stride >= 0
  proved require (shown.right - shown.left) * pixel_bytes <= stride, start <= pixels.size

  claim never panics
  claim if result {
    was_paper(old pixels, start, stride, shown, paper)
      and has_rows(old pixels, pixels, start, stride, shown, rows)
  } else {
    pixels == old pixels
  }

  if start + (shown.bottom - 1) * stride + block_bytes > pixels.size { return false }
  if not is_paper(pixels, start, stride, shown, paper) { return false }

  (from, to) = (u8(shown.left * pixel_bytes), u8(shown.right * pixel_bytes))
  for row in 0..band_rows {
    invariant has_rows(
      old pixels,
      pixels,
      start,
      stride,
      Area { ..shown, bottom: min(shown.bottom, row) },
      rows,
    )

    if shown.top <= row < shown.bottom {
      merge(
        edit pixels[start + row * stride..start + row * stride + block_bytes],
        rows[row],
        from,
        to,
      )
    }
  }

  true
}

inline fn is_paper(pixels: [u8], start: Int, stride: Length, shown: Area, paper: u32) -> Bool {
  proved require shown.is_within(whole_tile), not shown.is_empty(), start + shown.top * stride >= 0
  proved require start + (shown.bottom - 1) * stride + block_bytes <= pixels.size

  claim if result { was_paper(pixels, start, stride, shown, paper) }

  var others = [u32(0); block_pixels]
  for row in 0..band_rows {
    invariant every x in 0..block_pixels {
      every done in shown.top..min(row, shown.bottom) {
        others[x] != 0 or has_pixel(pixels, start + offset_of(done, stride), x, paper)
      }
    }

    if shown.top <= row < shown.bottom {
      under = load(pixels[start + row * stride..start + row * stride + block_bytes], 0)
      prove every x in 0..block_pixels {
        has_pixel(pixels, start + offset_of(row, stride), x, under[x])
      }

      for k in 0..block_pixels { others[k] |= under[k] ^ paper }
    }
  }

  are_clear(masks.bitmask_x16(k => others[k] != 0), shown.left, shown.right)
}

inline fn are_clear(bits: u16, from: Int, to: Int) -> Bool {
  proved require 0 <= from <= to <= 16

  claim every k in 0..16 {
    if result and from <= k < to { (bits >> k) & 1 == 0 }
  }

  u32(bits) & ((u32(1) << to) - (u32(1) << from)) == 0
}

inline fn merge(edit block: [u8], vector: Vector, from: u8, to: u8) {
  proved require block.size == block_bytes

  claim every k in 0..block_bytes {
    block[k] == if from <= k < to { vector[k] } else { (old block)[k] }
  }

  var merged = load_vector(block, 0)
  for k in 0..block_bytes {
    merged[k] = if from <= u8(k) < to { vector[k] } else { merged[k] }
  }

  for k in 0..block_bytes { block[k] = merged[k] }
}

inline fn look_up(levels: Levels, coverage: Vector) -> Vector {
  claim every k in 0..block_bytes { result[k] == level_for(levels, coverage[k]) }

  // A half fits in two vectors, so with AVX-512 each is one shuffle.
  var low = [u8(0); block_bytes], high = [u8(0); block_bytes]
  for k in 0..block_bytes { low[k] = levels[0][Int(coverage[k] & 127)] }
  for k in 0..block_bytes { high[k] = levels[1][Int(coverage[k] & 127)] }
  for k in 0..block_bytes {
    low[k] = if coverage[k] >= 128 { high[k] } else { low[k] }
  }

  low
}

// Turns a tile's levels for each byte of a pixel into its pixels for each row.
inline fn to_rows(levels: [Vector; pixel_bytes]) -> [Vector; band_rows] {
  claim every row in 0..band_rows {
    every k in 0..block_bytes {
      result[row][k] == levels[k % 4][k / 16 * 16 + row * 4 + k / 4 % 4]
    }
  }

  var rows = [[u8(0); block_bytes]; band_rows]
  for half in 0..2 {
    (low, high) = (zip(levels[0], levels[1], 1, half), zip(levels[2], levels[3], 1, half))
    rows[2 * half] = zip(low, high, 2, 0)
    rows[2 * half + 1] = zip(low, high, 2, 1)
  }

  rows
}

// Takes `size` bytes from each vector in turn, from one half of every 16.
inline fn zip(first: Vector, second: Vector, size: Int, half: Int) -> Vector {
  var zipped = [u8(0); block_bytes]
  for k in 0..block_bytes {
    at = k / 16 * 16 + 8 * half + k % 16 / (2 * size) * size + k % size
    zipped[k] = if k / size % 2 == 0 { first[at] } else { second[at] }
  }

  zipped
}
