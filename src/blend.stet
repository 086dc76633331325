// Blends coverage into any pixels, a block at a time.
import cpu/simd
import ./lanes {
  Lanes, Vector, alpha_byte, bits_in_all, bits_in_any, block_bytes, block_pixels, bytes_of, load,
  pixel_bytes, put_bytes, store,
}
import ./mixes { Mixer }
import ./ramp { Ramp }
import ./target { Alpha, Byte, Target, color_bytes, run_is_in, same_outside, smoothing_of }
import ./tiles { Tiles, View, byte_of }

pub simd fn blend_tiles(edit pixels: [u8], target: Target, view: View, tiles: Tiles, mixer: Mixer) {
  proved require view.right <= target.width

  claim same_outside(view.shown(), target.stride, old pixels, pixels)

  simd.enable_gathers()
  count = smoothing_of(target).pixel_columns
  (red, blue) = if target.stripes is :bgr { (count - 1, 0) } else { (0, count - 1) }
  for at in 0..tiles.spots.size by count {
    invariant same_outside(view.shown(), target.stride, old pixels, pixels)

    area = view.area(tiles.spots[at])
    (left, top) = view.corner(tiles.spots[at])
    hidden = (area.left - left) * pixel_bytes
    vectors = tiles.vectors[at..]
    tile = [to_columns(vectors[red]), to_columns(vectors[count / 2]), to_columns(vectors[blue])]
    for y in area.top..area.bottom {
      invariant same_outside(view.shown(), target.stride, old pixels, pixels)

      row: Byte = y - top
      covered = [bytes_of(tile[0], row), bytes_of(tile[1], row), bytes_of(tile[2], row)]
      if is_blank(covered) { continue }

      proof run_is_in(view.shown(), target.stride, y, area.left, area.right)
      start = y * target.stride
      edit block = pixels[start + area.left * pixel_bytes..start + area.right * pixel_bytes]
      store_some(edit block, hidden, over_any(load_some(block, hidden), covered, mixer, target))
    }
  }
}

// Works out what a paper becomes at every coverage.
pub simd fn fill_ramp(edit ramp: Ramp, mixer: Mixer, paper: u32, target: Target) {
  simd.enable_gathers()
  for start in 0..256 by block_pixels {
    var coverage = [u32(0); block_pixels]
    for k in 0..block_pixels { coverage[k] = u32(start + k) }
    blended = over_any([paper; block_pixels], [coverage; 3], mixer, target)
    for byte in 0..pixel_bytes {
      levels = bytes_of(blended, byte)
      for k in 0..block_pixels { ramp[byte][start / 128][start % 128 + k] = u8(levels[k]) }
    }
  }
}

// Returns a lane for each of a tile's columns, whose bytes are its rows.
inline fn to_columns(vector: Vector) -> Lanes {
  var bytes = [u8(0); block_bytes]
  for k in 0..block_bytes { bytes[k] = vector[byte_of(k / 4, k % 4)] }
  load(bytes, 0)
}

inline fn is_blank(covered: [Lanes; 3]) -> Bool {
  var bits: u32 = 0
  for k in 0..block_pixels { bits |= covered[0][k] | covered[1][k] | covered[2][k] }
  bits == 0
}

inline fn over_any(under: Lanes, covered: [Lanes; 3], mixer: Mixer, target: Target) -> Lanes {
  colors = color_bytes(target.format)

  // Most of a transparent target is wholly solid or wholly clear, and needs no division.
  if target.alpha is :opaque or bits_in_all(under) >> 24 == 255 {
    return over_opaque(under, covered, mixer, colors)
  }

  gray = covered[0]
  var lanes = if bits_in_any(under) >> 24 == 0 {
    over_clear(gray, mixer, colors, target.alpha)
  } else {
    over_translucent(under, gray, mixer, colors, target.alpha)
  }

  for k in 0..block_pixels {
    lanes[k] = if gray[k] == 0 { under[k] } else { lanes[k] }
  }

  lanes
}

inline fn over_opaque(under: Lanes, covered: [Lanes; 3], mixer: Mixer, colors: [Byte; 3]) -> Lanes {
  var blended = [u32(0); block_pixels]
  put_bytes(edit blended, alpha_byte, bytes_of(under, alpha_byte))
  for channel in 0..3 {
    levels = mixer.mix(channel, bytes_of(under, colors[channel]), covered[channel])
    put_bytes(edit blended, colors[channel], levels)
  }

  blended
}

inline fn over_clear(gray: Lanes, mixer: Mixer, colors: [Byte; 3], alpha: Alpha) -> Lanes {
  var blended = [u32(0); block_pixels]
  put_bytes(edit blended, alpha_byte, gray)
  for channel in 0..3 {
    var levels = [u32(mixer.ink.id.levels[channel]); block_pixels]
    if alpha is :premultiplied { levels = scaled(levels, gray) }
    put_bytes(edit blended, colors[channel], levels)
  }

  blended
}

// The ink adds to a pixel's alpha, and has a say in its color in proportion to its share of that
// alpha. So a clear pixel takes the ink's own color, and a solid one is blended as if opaque.
inline fn over_translucent(
  under: Lanes,
  gray: Lanes,
  mixer: Mixer,
  colors: [Byte; 3],
  alpha: Alpha,
) -> Lanes {
  before = bytes_of(under, alpha_byte)
  var uncovered = [u32(0); block_pixels]
  for k in 0..block_pixels { uncovered[k] = 255 - gray[k] }
  var after = scaled(uncovered, before)
  for k in 0..block_pixels { after[k] += gray[k] }
  share = unscaled(gray, after)

  var blended = [u32(0); block_pixels]
  put_bytes(edit blended, alpha_byte, after)
  for channel in 0..3 {
    var levels = bytes_of(under, colors[channel])
    if alpha is :premultiplied { levels = unscaled(levels, before) }
    levels = mixer.mix(channel, levels, share)
    if alpha is :premultiplied { levels = scaled(levels, after) }
    put_bytes(edit blended, colors[channel], levels)
  }

  blended
}

// Multiplies each level by an alpha, where 255 stands for 1, and rounds to the nearest.
inline fn scaled(levels: Lanes, alphas: Lanes) -> Lanes {
  var lanes = [u32(0); block_pixels]
  for k in 0..block_pixels {
    product = levels[k] * alphas[k] + 128
    lanes[k] = (product + (product >> 8)) >> 8
  }

  lanes
}

// Divides each level by an alpha, and rounds to the nearest. Only floats have a vector division,
// and it's exact for numbers this small. A premultiplied level shouldn't be over its alpha, but the
// pixels are the caller's, so one that is counts as full. 0 over 0 is 0.
inline fn unscaled(levels: Lanes, alphas: Lanes) -> Lanes {
  var lanes = [u32(0); block_pixels]
  for k in 0..block_pixels {
    quotient = F32(i32(255 * levels[k] + (alphas[k] >> 1))) / F32(i32(alphas[k]))
    lanes[k] = u32(quotient.to_int_clamped(0, 255))
  }

  lanes
}

// A block at either end of a row goes through a copy, since the rest of it isn't ours to touch. Its
// first `hidden` bytes come before `bytes`.
inline fn load_some(bytes: [u8], hidden: Size) -> Lanes {
  if bytes.size == block_bytes { return load(bytes, 0) }
  var padded = [u8(0); block_bytes]
  padded[hidden..hidden + bytes.size].copy_from(bytes)
  load(padded, 0)
}

inline fn store_some(edit bytes: [u8], hidden: Size, lanes: Lanes) {
  if bytes.size == block_bytes { return store(edit bytes, 0, lanes) }
  var padded = [u8(0); block_bytes]
  store(edit padded, 0, lanes)
  bytes.copy_from(padded[hidden..hidden + bytes.size])
}
