// Blends a row of coverage into a row of pixels.
import cpu/simd
import ./glyph { block_bytes, block_pixels, pixel_bytes }
import ./ink { Ink, mix, table_size }
import ./target { Byte, Target, color_bytes, coverage_bytes }

pub fn blend_row(edit pixels: [u8], coverage: [u8], ink: Ink, target: Target) {
  require pixels.size == coverage.size

  colors = color_bytes(target.format)
  covers = coverage_bytes(target)
  if target.alpha is not :opaque {
    for at in 0..pixels.size by pixel_bytes {
      edit pixel = pixels[at..at + pixel_bytes]
      blend_transparent(
        edit pixel,
        coverage[at + covers[0]],
        ink,
        colors,
        target.alpha is :premultiplied,
      )
    }

    return
  }

  whole = pixels.size / block_bytes * block_bytes
  blend_blocks(edit pixels[..whole], coverage[..whole], ink.mixes, colors, covers)
  for at in whole..pixels.size by pixel_bytes {
    for channel in 0..3 {
      edit level = pixels[at + colors[channel]]
      level = mix(ink, channel, level, coverage[at + covers[channel]])
    }
  }
}

const alpha_byte = 3

// The ink adds to the pixel's alpha, and has a say in its color in proportion to its share of that
// alpha. So a clear pixel takes the ink's own color, and a solid one is blended as if opaque.
inline fn blend_transparent(
  edit pixel: [u8],
  coverage: u8,
  ink: Ink,
  colors: [Byte; 3],
  is_premultiplied: Bool,
) {
  if coverage == 0 { return }

  before = pixel[alpha_byte]
  after = coverage + scaled(255 - coverage, before)
  share = unscaled(coverage, after)
  for channel in 0..3 {
    edit level = pixel[colors[channel]]
    level = if is_premultiplied {
      scaled(mix(ink, channel, unscaled(level, before), share), after)
    } else {
      mix(ink, channel, level, share)
    }
  }

  pixel[alpha_byte] = after
}

// Multiplies a level by an alpha, where 255 stands for 1.
inline fn scaled(level: u8, alpha: u8) -> u8 {
  claim result <= level and result <= alpha

  u8((u32(level) * alpha + 127) / 255)
}

// Divides a level by an alpha. A premultiplied level shouldn't be over its alpha, but the pixels
// are the caller's, so one that is counts as full.
inline fn unscaled(level: u8, alpha: u8) -> u8 {
  if level >= alpha { 255 } else { u8((255 * u32(level) + alpha / 2) / alpha) }
}

// Does what `mix` does for a block of pixels at a time, and leaves their fourth bytes alone.
simd fn blend_blocks(
  edit pixels: [u8],
  coverage: [u8],
  mixes: [u32],
  colors: [Byte; 3],
  covers: [Byte; 3],
) {
  require pixels.size == coverage.size, mixes.size == table_size

  simd.enable_gathers()
  var at: Size = 0
  while at + block_bytes <= pixels.size {
    covered = load(coverage, at)
    var any_ink: u32 = 0
    for k in 0..block_pixels { any_ink |= covered[k] }

    if any_ink != 0 {
      under = load(pixels, at)
      red = mix_lanes(mixes, 0, under, colors[0], covered, covers[0])
      green = mix_lanes(mixes, 1, under, colors[1], covered, covers[1])
      blue = mix_lanes(mixes, 2, under, colors[2], covered, covers[2])
      for k in 0..block_pixels {
        pixels.store_le32(
          at + pixel_bytes * k,
          (under[k] & 0xff00_0000) | red[k] | green[k] | blue[k],
        )
      }
    }

    at += block_bytes
  }
}

type Lanes = [u32; block_pixels]

inline fn load(bytes: [u8], at: Size) -> Lanes {
  var lanes = [u32(0); block_pixels]
  for k in 0..block_pixels { lanes[k] = bytes.load_le32(at + pixel_bytes * k) }
  lanes
}

// Returns one channel of each blended pixel, in that channel's byte.
inline fn mix_lanes(
  mixes: [u32],
  channel: Byte,
  under: Lanes,
  color: Byte,
  covered: Lanes,
  cover: Byte,
) -> Lanes {
  // The lookup has a loop to itself, or it isn't compiled to a gather.
  var lanes = [u32(0); block_pixels]
  for k in 0..block_pixels {
    lanes[k] = (byte_of(under[k], color) << 8) | byte_of(covered[k], cover)
  }

  for k in 0..block_pixels { lanes[k] = mixes[Int(lanes[k] & 0xffff)] }
  for k in 0..block_pixels { lanes[k] = byte_of(lanes[k], channel) <<% (8 * color) }
  lanes
}

inline fn byte_of(lane: u32, byte: Byte) -> u32 { (lane >> (8 * byte)) & 0xff }
