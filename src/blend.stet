// Blends a row of coverage into a row of pixels, a block at a time.
import cpu/simd
import ./glyph { block_bytes, block_pixels, pixel_bytes }
import ./ink { Ink, table_size }
import ./target { Alpha, Byte, Target, color_bytes, coverage_bytes }

const alpha_byte = 3

// One number for each pixel of a block.
type Lanes = [u32; block_pixels]

pub fn blend_row(edit pixels: [u8], coverage: [u8], ink: Ink, target: Target) {
  require pixels.size == coverage.size

  whole = pixels.size / block_bytes * block_bytes
  blend_blocks(edit pixels[..whole], coverage[..whole], ink.mixes, target)

  // The last few pixels are blended in a copy, since what follows them isn't ours to touch.
  rest = pixels.size - whole
  if rest == 0 { return }
  var last_pixels = [u8(0); block_bytes], last_coverage = [u8(0); block_bytes]
  last_pixels[..rest].copy_from(pixels[whole..])
  last_coverage[..rest].copy_from(coverage[whole..])
  blend_blocks(edit last_pixels, last_coverage, ink.mixes, target)
  pixels[whole..].copy_from(last_pixels[..rest])
}

simd fn blend_blocks(edit pixels: [u8], coverage: [u8], mixes: [u32], target: Target) {
  require pixels.size == coverage.size, mixes.size == table_size

  simd.enable_gathers()
  colors = color_bytes(target.format)
  covers = coverage_bytes(target)
  var at: Size = 0
  while at + block_bytes <= pixels.size {
    pixels.prefetch(at + target.stride)  // The target's next row is there, past this slice.
    covered = load(coverage, at)
    if bits_in_any(covered) != 0 {
      under = load(pixels, at)

      // Most of a transparent target is wholly solid or wholly clear, and needs no division.
      if target.alpha is :opaque or bits_in_all(under) >> 24 == 255 {
        store(edit pixels, at, over_opaque(under, covered, mixes, colors, covers))
      } else {
        gray = bytes_of(covered, covers[0])
        var blended = if bits_in_any(under) >> 24 == 0 {
          over_clear(gray, mixes, colors, target.alpha)
        } else {
          over_translucent(under, gray, mixes, colors, target.alpha)
        }

        for k in 0..block_pixels {
          blended[k] = if gray[k] == 0 { under[k] } else { blended[k] }
        }

        store(edit pixels, at, blended)
      }
    }

    at += block_bytes
  }
}

inline fn over_opaque(
  under: Lanes,
  covered: Lanes,
  mixes: [u32],
  colors: [Byte; 3],
  covers: [Byte; 3],
) -> Lanes {
  var blended = [u32(0); block_pixels]
  put_bytes(edit blended, alpha_byte, bytes_of(under, alpha_byte))
  for channel in 0..3 {
    levels =
      mixed(mixes, channel, bytes_of(under, colors[channel]), bytes_of(covered, covers[channel]))
    put_bytes(edit blended, colors[channel], levels)
  }

  blended
}

inline fn over_clear(gray: Lanes, mixes: [u32], colors: [Byte; 3], alpha: Alpha) -> Lanes {
  ink_color = [mixes[255]; block_pixels]  // That's the entry for black that's fully covered.
  var blended = [u32(0); block_pixels]
  put_bytes(edit blended, alpha_byte, gray)
  for channel in 0..3 {
    var levels = bytes_of(ink_color, channel)
    if alpha is :premultiplied { levels = scaled(levels, gray) }
    put_bytes(edit blended, colors[channel], levels)
  }

  blended
}

// The ink adds to a pixel's alpha, and has a say in its color in proportion to its share of that
// alpha. So a clear pixel takes the ink's own color, and a solid one is blended as if opaque.
inline fn over_translucent(
  under: Lanes,
  gray: Lanes,
  mixes: [u32],
  colors: [Byte; 3],
  alpha: Alpha,
) -> Lanes {
  before = bytes_of(under, alpha_byte)
  var uncovered = [u32(0); block_pixels]
  for k in 0..block_pixels { uncovered[k] = 255 - gray[k] }
  var after = scaled(uncovered, before)
  for k in 0..block_pixels { after[k] += gray[k] }
  share = unscaled(gray, after)

  var blended = [u32(0); block_pixels]
  put_bytes(edit blended, alpha_byte, after)
  for channel in 0..3 {
    var levels = bytes_of(under, colors[channel])
    if alpha is :premultiplied { levels = unscaled(levels, before) }
    levels = mixed(mixes, channel, levels, share)
    if alpha is :premultiplied { levels = scaled(levels, after) }
    put_bytes(edit blended, colors[channel], levels)
  }

  for k in 0..block_pixels {
    blended[k] = if gray[k] == 0 { under[k] } else { blended[k] }
  }

  blended
}

// Looks up what each level of one channel becomes under that much ink.
inline fn mixed(mixes: [u32], channel: Byte, levels: Lanes, coverage: Lanes) -> Lanes {
  // The lookup has a loop to itself, and a mask that changes nothing, or it isn't one gather.
  var lanes = [u32(0); block_pixels]
  for k in 0..block_pixels { lanes[k] = (levels[k] <<% 8) | coverage[k] }
  for k in 0..block_pixels { lanes[k] = mixes[Int(lanes[k] & 0xffff)] }
  bytes_of(lanes, channel)
}

// Multiplies each level by an alpha, where 255 stands for 1, and rounds to the nearest.
inline fn scaled(levels: Lanes, alphas: Lanes) -> Lanes {
  var lanes = [u32(0); block_pixels]
  for k in 0..block_pixels {
    product = levels[k] * alphas[k] + 128
    lanes[k] = (product + (product >> 8)) >> 8
  }

  lanes
}

// Divides each level by an alpha, and rounds to the nearest. Only floats have a vector division,
// and it's exact for numbers this small. A premultiplied level shouldn't be over its alpha, but the
// pixels are the caller's, so one that is counts as full. 0 over 0 is 0.
inline fn unscaled(levels: Lanes, alphas: Lanes) -> Lanes {
  var lanes = [u32(0); block_pixels]
  for k in 0..block_pixels {
    quotient = F32(i32(255 * levels[k] + (alphas[k] >> 1))) / F32(i32(alphas[k]))
    lanes[k] = u32(quotient.to_int_clamped(0, 255))
  }

  lanes
}

inline fn bytes_of(lanes: Lanes, byte: Byte) -> Lanes {
  var bytes = [u32(0); block_pixels]
  for k in 0..block_pixels { bytes[k] = (lanes[k] >> (8 * byte)) & 0xff }
  bytes
}

// That byte of each lane has to be 0 beforehand.
inline fn put_bytes(edit lanes: Lanes, byte: Byte, bytes: Lanes) {
  for k in 0..block_pixels { lanes[k] |= bytes[k] <<% (8 * byte) }
}

inline fn bits_in_any(lanes: Lanes) -> u32 {
  var bits: u32 = 0
  for k in 0..block_pixels { bits |= lanes[k] }
  bits
}

inline fn bits_in_all(lanes: Lanes) -> u32 {
  var bits: u32 = 0xffff_ffff
  for k in 0..block_pixels { bits &= lanes[k] }
  bits
}

inline fn load(bytes: [u8], at: Size) -> Lanes {
  var lanes = [u32(0); block_pixels]
  for k in 0..block_pixels { lanes[k] = bytes.load_le32(at + pixel_bytes * k) }
  lanes
}

inline fn store(edit bytes: [u8], at: Size, lanes: Lanes) {
  for k in 0..block_pixels { bytes.store_le32(at + pixel_bytes * k, lanes[k]) }
}
