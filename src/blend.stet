// Blends coverage into any pixels, a block at a time.
part proofs/blend

import cpu/simd
import ./lanes {
  Lanes, Vector, alpha_byte, bits_in_all, bits_in_any, block_bytes, block_pixels, bytes_of, load,
  pixel_bytes, put_bytes, store, are_at, are_bytes, byte_in,
}
import ./ink { Ink }
import ./mix_tables { Mixer, suits }
import ./pixel { blended, channel_of, over, times }
import ./ramp { Ramp, is_ramp_of, is_ramp_up_to }
import ./target { Alpha, Byte, Target, color_bytes, run_is_in, same_outside, smoothing_of }
import ./tiles { Tiles, View, are_whole, byte_of }
import ./canvas {
  Canvas, has_room, inked, level_at, paints_next_tile, paints_tile, rows_are_apart, stripe_for,
}
import ./patch { Tile }
import ./glyph { band_rows }

pub simd fn blend_tiles(edit pixels: [u8], target: Target, view: View, tiles: Tiles, mixer: Mixer) {
  spec canvas = Canvas { target, view, ink: mixer.ink }

  proved require has_room(target, view, pixels.size), suits(mixer.table, mixer.ink)
  proved require are_whole(smoothing_of(target), tiles.spots.size)

  claim never panics
  claim same_outside(view.shown(), target.stride, old pixels, pixels)
  claim canvas.paints_between(tiles, 0, tiles.spots.size, old pixels, pixels)

  simd.enable_gathers()
  var at: Size = 0
  while at < tiles.spots.size {
    invariant at <= tiles.spots.size and are_whole(smoothing_of(target), at)

    spec before = pixels
    blend_tile(edit pixels, target, view, tiles, at, mixer)
    proof paints_next_tile(canvas, tiles, at, old pixels, before, pixels)
    at += smoothing_of(target).pixel_columns
  }
}

inline fn blend_tile(
  edit pixels: [u8],
  target: Target,
  view: View,
  tiles: Tiles,
  at: Size,
  mixer: Mixer,
) {
  spec canvas = Canvas { target, view, ink: mixer.ink }
  spec tile = tiles.at(smoothing_of(target), at)

  proved require has_room(target, view, pixels.size), suits(mixer.table, mixer.ink)
  proved require at + smoothing_of(target).columns(1) <= tiles.spots.size

  claim never panics
  claim same_outside(view.shown(), target.stride, old pixels, pixels)
  claim canvas.paints([tile], old pixels, pixels)

  area = view.area(tiles.spots[at])
  if area.is_empty() { return }

  (left, top) = view.corner(tiles.spots[at])
  colors = to_colors(tiles, at, target)
  for y in area.top..area.bottom {
    invariant canvas.paints_rows(tile, y, old pixels, pixels)

    spec before = pixels
    start = y * target.stride
    edit block = pixels[start + area.left * pixel_bytes..start + area.right * pixel_bytes]
    blend_row(edit block, area.left - left, colors, y - top, mixer, target, proof_only(tile))
    proof paints_next_row(canvas, tile, y, old pixels, before, pixels)
  }

  proof paints_tile(canvas, tile, area.bottom, old pixels, pixels)
}

// The block lacks the first `hidden` pixels of its row of the tile.
inline fn blend_row(
  edit block: [u8],
  hidden: Size,
  colors: [Lanes; 3],
  row: Byte,
  mixer: Mixer,
  target: Target,
  tile: ProofOnly<Tile>,
) {
  proved require suits(mixer.table, mixer.ink), are_colors_of(colors, tile, target)
  proved require block.size % pixel_bytes == 0, hidden * pixel_bytes + block.size <= block_bytes

  claim never panics
  claim is_row_blended(old block, block, hidden, tile, row, mixer.ink, target)

  covered = [bytes_of(colors[0], row), bytes_of(colors[1], row), bytes_of(colors[2], row)]
  prove every k in 0..block_pixels {
    every byte in 0..pixel_bytes {
      tile.level(k, stripe_for(target, byte), row)
        == covered[if byte == alpha_byte { 1 } else { channel_of(target, byte) }][k]
    }
  }

  if is_blank(covered) { return }

  under = load_some(block, hidden * pixel_bytes)
  lanes = over_any(under, covered, mixer, target)
  store_some(edit block, hidden * pixel_bytes, lanes)
  prove every at in 0..block.size {
    (k, byte) = (hidden + at / pixel_bytes, at % pixel_bytes)
    block[at] == byte_in(lanes[k], byte)
      and (old block)[at] == byte_in(under[k], byte)
      and (old block)[at - byte + alpha_byte] == byte_in(under[k], alpha_byte)
  }
}

// Works out what a paper becomes at every coverage.
pub simd fn fill_ramp(edit ramp: Ramp, ink: Ink, paper: u32, target: Target) {
  claim never panics
  claim is_ramp_of(ramp, ink, paper, target)

  simd.enable_gathers()
  for block in 0..256 / block_pixels {
    invariant every byte in 0..pixel_bytes {
      is_ramp_up_to(ramp[byte], ink, paper, target, byte, block * block_pixels)
    }

    start = block * block_pixels
    var coverage = [u32(0); block_pixels]
    for k in 0..block_pixels { coverage[k] = u32(start + k) }
    lanes = over_any([paper; block_pixels], [coverage; 3], Mixer { ink, table: [] }, target)
    for byte in 0..pixel_bytes {
      invariant every each in 0..pixel_bytes {
        is_ramp_up_to(
          ramp[each],
          ink,
          paper,
          target,
          each,
          if each < byte { start + block_pixels } else { start },
        )
      }

      levels = bytes_of(lanes, byte)
      edit half = ramp[byte][start / 128]
      for k in 0..block_pixels { half[start % 128 + k] = u8(levels[k]) }
    }
  }
}

// Returns a tile's columns for red, green and blue.
inline fn to_colors(tiles: Tiles, at: Size, target: Target) -> [Lanes; 3] {
  proved require at + smoothing_of(target).columns(1) <= tiles.spots.size

  claim are_colors_of(result, tiles.at(smoothing_of(target), at), target)

  count = smoothing_of(target).pixel_columns
  (red, blue) = if target.stripes is :bgr { (count - 1, 0) } else { (0, count - 1) }
  vectors = tiles.vectors[at..]
  [to_columns(vectors[red]), to_columns(vectors[count / 2]), to_columns(vectors[blue])]
}

// Returns a lane for each of a tile's columns, whose bytes are its rows.
inline fn to_columns(vector: Vector) -> Lanes {
  claim every x in 0..block_pixels {
    every row in 0..band_rows {
      byte_in(result[x], row) == vector[x / 4 * 16 + row * 4 + x % 4]
    }
  }

  var bytes = [u8(0); block_bytes]
  for k in 0..block_bytes { bytes[k] = vector[byte_of(k / 4, k % 4)] }
  load(bytes, 0)
}

inline fn is_blank(covered: [Lanes; 3]) -> Bool {
  claim if result {
    every k in 0..block_pixels {
      covered[0][k] == 0 and covered[1][k] == 0 and covered[2][k] == 0
    }
  }

  var bits: u32 = 0
  for k in 0..block_pixels { bits |= covered[0][k] | covered[1][k] | covered[2][k] }
  bits == 0
}

// What one of a pixel's bytes becomes.
pub spec fn blended_byte(ink: Ink, target: Target, pixel: u32, byte: Int, coverage: Int) -> Int {
  blended(ink, target, byte, byte_in(pixel, byte), byte_in(pixel, alpha_byte), coverage)
}

// The coverage is for red, green and blue, which are the same if the target is transparent.
inline fn over_any(under: Lanes, covered: [Lanes; 3], mixer: Mixer, target: Target) -> Lanes {
  proved require suits(mixer.table, mixer.ink), every lanes in covered { are_bytes(lanes) }
  proved require target.alpha is :opaque or (covered[1] == covered[0] and covered[2] == covered[0])

  claim never panics

  // No pixel depends on its neighbors, though they choose which way it's blended.
  claim every k in 0..block_pixels {
    every byte in 0..pixel_bytes {
      coverage = covered[if byte == alpha_byte { 1 } else { channel_of(target, byte) }][k]
      byte_in(result[k], byte) == blended_byte(mixer.ink, target, under[k], byte, coverage)
    }
  }

  // Most of a transparent target is wholly solid or wholly clear, and needs no division.
  if target.alpha is :opaque or bits_in_all(under) >> 24 == 255 {
    return over_opaque(under, covered, mixer, target)
  }

  gray = covered[0]
  var lanes = if bits_in_any(under) >> 24 == 0 {
    over_clear(gray, mixer, target)
  } else {
    over_translucent(under, gray, mixer, target)
  }

  for k in 0..block_pixels {
    lanes[k] = if gray[k] == 0 { under[k] } else { lanes[k] }
  }

  lanes
}

inline fn over_opaque(under: Lanes, covered: [Lanes; 3], mixer: Mixer, target: Target) -> Lanes {
  claim if suits(mixer.table, mixer.ink) and every lanes in covered { are_bytes(lanes) } {
    every k in 0..block_pixels {
      byte_in(result[k], alpha_byte) == byte_in(under[k], alpha_byte) and every byte in 0..3 {
        channel = channel_of(target, byte)
        byte_in(result[k], byte)
          == mixer.ink.mix(channel, byte_in(under[k], byte), covered[channel][k])
      }
    }
  }

  colors = color_bytes(target.format)
  to_pixels(
    [
      mixer.mix(0, bytes_of(under, colors[0]), covered[0]),
      mixer.mix(1, bytes_of(under, colors[1]), covered[1]),
      mixer.mix(2, bytes_of(under, colors[2]), covered[2]),
    ],
    bytes_of(under, alpha_byte),
    target,
  )
}

inline fn over_clear(gray: Lanes, mixer: Mixer, target: Target) -> Lanes {
  proved require are_bytes(gray)

  claim every k in 0..block_pixels {
    byte_in(result[k], alpha_byte) == gray[k] and every byte in 0..3 {
      level = Int(mixer.ink.id.levels[channel_of(target, byte)])
      byte_in(result[k], byte)
        == if target.alpha is :premultiplied { times(level, gray[k]) } else { level }
    }
  }

  [red, green, blue] = mixer.ink.id.levels
  var levels = [[u32(red); block_pixels], [u32(green); block_pixels], [u32(blue); block_pixels]]
  if target.alpha is :premultiplied {
    levels = [scaled(levels[0], gray), scaled(levels[1], gray), scaled(levels[2], gray)]
  }

  to_pixels(levels, gray, target)
}

// The ink adds to a pixel's alpha, and has a say in its color in proportion to its share of that
// alpha. So a clear pixel takes the ink's own color, and a solid one is blended as if opaque.
inline fn over_translucent(under: Lanes, gray: Lanes, mixer: Mixer, target: Target) -> Lanes {
  proved require suits(mixer.table, mixer.ink), are_bytes(gray), target.alpha is not :opaque

  claim every k in 0..block_pixels {
    every byte in 0..pixel_bytes {
      gray[k] == 0
        or byte_in(result[k], byte) == blended_byte(mixer.ink, target, under[k], byte, gray[k])
    }
  }

  before = bytes_of(under, alpha_byte)
  var uncovered = [u32(0); block_pixels]
  for k in 0..block_pixels { uncovered[k] = 255 - gray[k] }
  var after = scaled(uncovered, before)
  for k in 0..block_pixels { after[k] += gray[k] }
  share = unscaled(gray, after)

  colors = color_bytes(target.format)
  var levels = [bytes_of(under, colors[0]), bytes_of(under, colors[1]), bytes_of(under, colors[2])]
  if target.alpha is :premultiplied {
    levels = [unscaled(levels[0], before), unscaled(levels[1], before), unscaled(levels[2], before)]
  }

  levels = [
    mixer.mix(0, levels[0], share),
    mixer.mix(1, levels[1], share),
    mixer.mix(2, levels[2], share),
  ]
  if target.alpha is :premultiplied {
    levels = [scaled(levels[0], after), scaled(levels[1], after), scaled(levels[2], after)]
  }

  to_pixels(levels, after, target)
}

// The levels are red, green and blue.
inline fn to_pixels(levels: [Lanes; 3], alphas: Lanes, target: Target) -> Lanes {
  claim if are_bytes(alphas)
      and are_bytes(levels[0])
      and are_bytes(levels[1])
      and are_bytes(levels[2]) {
    every k in 0..block_pixels {
      every byte in 0..pixel_bytes {
        byte_in(result[k], byte)
          == if byte == alpha_byte { alphas[k] } else { levels[channel_of(target, byte)][k] }
      }
    }
  }

  colors = color_bytes(target.format)
  var pixels = [u32(0); block_pixels]
  put_bytes(edit pixels, alpha_byte, alphas)
  for channel in 0..3 { put_bytes(edit pixels, colors[channel], levels[channel]) }
  pixels
}

// Multiplies each level by an alpha, where 255 stands for 1, and rounds to the nearest.
inline fn scaled(levels: Lanes, alphas: Lanes) -> Lanes {
  proved require are_bytes(levels), are_bytes(alphas)

  claim every k in 0..block_pixels { result[k] == times(levels[k], alphas[k]) }

  var lanes = [u32(0); block_pixels]
  for k in 0..block_pixels { lanes[k] = in_255ths(levels[k] * alphas[k]) }
  lanes
}

inline fn in_255ths(product: u32) -> u32 {
  proved require product <= 255 * 255

  claim result == (2 * product + 255) / 510

  (product + 128 + (product + 128) / 256) / 256
}

// Divides each level by an alpha, and rounds to the nearest. A premultiplied level shouldn't be
// over its alpha, but the pixels are the caller's, so one that is counts as full. 0 over 0 is 0.
inline fn unscaled(levels: Lanes, alphas: Lanes) -> Lanes {
  proved require are_bytes(levels), are_bytes(alphas)

  claim every k in 0..block_pixels { result[k] == over(levels[k], alphas[k]) }

  var lanes = [u32(0); block_pixels]
  for k in 0..block_pixels { lanes[k] = quotient(levels[k], alphas[k]) }
  lanes
}

inline fn quotient(level: u32, alpha: u32) -> u32 {
  proved require level <= 255, alpha <= 255

  claim result == over(level, alpha)

  divided(255 * level + alpha / 2, max(alpha, 1))
}

// Only floats have a vector division. The half keeps a quotient so far from any whole number that
// rounding can't take it past one.
inline fn divided(number: u32, divisor: u32) -> u32 {
  proved require number < 1 << 16, 1 <= divisor <= 255

  claim result == min(number / divisor, 255)

  rough = (F32(i32(number)) + 0.5) / F32(i32(divisor))
  spec whole = i32(number / divisor)

  // The exact quotient is at least 1/510 from a whole number.
  prove whole > 255 or F32(whole) + 0.001 < rough < F32(whole) + 0.999
  level = rough.to_int_clamped(0, 255)
  prove F32(level) <= rough and (level == 255 or rough < F32(level) + 1.0001)
  u32(level)
}

// A block at either end of a row goes through a copy, since the rest of it isn't ours to touch. Its
// first `hidden` bytes come before `bytes`.
inline fn load_some(bytes: [u8], hidden: Size) -> Lanes {
  proved require hidden + bytes.size <= block_bytes

  claim are_at(result, bytes, -hidden)

  if bytes.size == block_bytes { return load(bytes, 0) }
  var padded = [u8(0); block_bytes]
  padded[hidden..hidden + bytes.size].copy_from(bytes)
  load(padded, 0)
}

inline fn store_some(edit bytes: [u8], hidden: Size, lanes: Lanes) {
  proved require hidden + bytes.size <= block_bytes

  claim are_at(lanes, bytes, -hidden)

  if bytes.size == block_bytes { return store(edit bytes, 0, lanes) }
  var padded = [u8(0); block_bytes]
  store(edit padded, 0, lanes)
  bytes.copy_from(padded[hidden..hidden + bytes.size])
}
