// Blends a row of coverage into a row of pixels.
import cpu/simd
import ./glyph { block_bytes, block_pixels, pixel_bytes }
import ./ink { Ink, mix, table_size }
import ./target { Byte, Target, color_bytes, coverage_bytes }

pub fn blend_row(edit pixels: [u8], coverage: [u8], ink: Ink, target: Target) {
  require pixels.size == coverage.size

  colors = color_bytes(target.format)
  covers = coverage_bytes(target)
  whole = pixels.size / block_bytes * block_bytes
  blend_blocks(edit pixels[..whole], coverage[..whole], ink.mixes, colors, covers)
  for at in whole..pixels.size by pixel_bytes {
    for channel in 0..3 {
      edit level = pixels[at + colors[channel]]
      level = mix(ink, channel, level, coverage[at + covers[channel]])
    }
  }
}

// Does what `mix` does for a block of pixels at a time, and leaves their fourth bytes alone.
simd fn blend_blocks(
  edit pixels: [u8],
  coverage: [u8],
  mixes: [u32],
  colors: [Byte; 3],
  covers: [Byte; 3],
) {
  require pixels.size == coverage.size, mixes.size == table_size

  simd.enable_gathers()
  var at: Size = 0
  while at + block_bytes <= pixels.size {
    covered = load(coverage, at)
    var any_ink: u32 = 0
    for k in 0..block_pixels { any_ink |= covered[k] }

    if any_ink != 0 {
      under = load(pixels, at)
      red = mix_lanes(mixes, 0, under, colors[0], covered, covers[0])
      green = mix_lanes(mixes, 1, under, colors[1], covered, covers[1])
      blue = mix_lanes(mixes, 2, under, colors[2], covered, covers[2])
      for k in 0..block_pixels {
        pixels.store_le32(
          at + pixel_bytes * k,
          (under[k] & 0xff00_0000) | red[k] | green[k] | blue[k],
        )
      }
    }

    at += block_bytes
  }
}

type Lanes = [u32; block_pixels]

inline fn load(bytes: [u8], at: Size) -> Lanes {
  var lanes = [u32(0); block_pixels]
  for k in 0..block_pixels { lanes[k] = bytes.load_le32(at + pixel_bytes * k) }
  lanes
}

// Returns one channel of each blended pixel, in that channel's byte.
inline fn mix_lanes(
  mixes: [u32],
  channel: Byte,
  under: Lanes,
  color: Byte,
  covered: Lanes,
  cover: Byte,
) -> Lanes {
  // The lookup has a loop to itself, or it isn't compiled to a gather.
  var lanes = [u32(0); block_pixels]
  for k in 0..block_pixels {
    lanes[k] = (byte_of(under[k], color) << 8) | byte_of(covered[k], cover)
  }

  for k in 0..block_pixels { lanes[k] = mixes[Int(lanes[k] & 0xffff)] }
  for k in 0..block_pixels { lanes[k] = byte_of(lanes[k], channel) <<% (8 * color) }
  lanes
}

inline fn byte_of(lane: u32, byte: Byte) -> u32 { (lane >> (8 * byte)) & 0xff }
