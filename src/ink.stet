// Brightness tables. A pixel's bytes aren't proportional to the light that it gives, and a filtered
// fringe only adds up to gray if light is what's mixed.
import masks
import ./lanes { Lanes, block_pixels }

pub data Color { red: u8, green: u8, blue: u8 }

// A gamma of 1 mixes the bytes themselves. The range leaves room above any screen's.
pub type Gamma = F64 where 1.0 <= it <= 4.0

// How a screen turns a byte into light.
pub type Curve = srgb | gamma(Gamma)

// Red, green or blue.
pub type Channel = Int where 0 <= it < 3

// A rough light is 255 times a light, as an F32. Its high bits pick a bucket, which is less than
// half as wide as any level.
const bucket_bits = 15

// A rough mix is less than this far from the exact one, in units of its last bit.
const rough_error = 8

// A bucket's entry, plus the light's low bits, has the level above this many bits. Those below say
// how far the light is past the nearest boundary between levels.
const distance_bits = 18

// All that an ink is made from. No two curves have the same number.
pub data InkId { levels: [u8; 3], curve: u64 }

// A color to draw text in, with its brightness tables.
pub type Ink {
  internal id: InkId,

  // Item 2 * n is the light of level n, and the items between are where rounding changes level.
  lights: List<F64>,
  rough_lights: List<F32>,

  // The way back from rough lights to levels, starting at the one whose bits are `darkest`.
  buckets: List<u32>,
  darkest: u32,
} where lights.size == 511 and rough_lights.size == 256 and 0 < buckets.size < 1 << 16

pub fn Ink.new(color: Color, curve: Curve = :srgb) -> Ink {
  lights = List.filled_by(511, half_levels => light(curve, F64(half_levels) / 510.0))
  boundaries = List.filled_by(255, level => Int(rough(lights[2 * level + 1]).bits()))
  darkest = ((boundaries[0] >> bucket_bits) - 1) << bucket_bits
  Ink {
    id: InkId {
      levels: [color.red, color.green, color.blue],
      curve: if curve is :gamma(gamma) { gamma.bits() } else { 0 },
    },
    rough_lights: List.filled_by(256, level => F32(lights[2 * level])),
    lights,
    buckets: buckets_from(darkest, boundaries),
    darkest: u32(darkest),
  }
}

// The value and the light both run from 0 to 1.
fn light(curve: Curve, value: F64) -> F64 {
  match curve {
    :srgb => if value <= 0.04045 { value / 12.92 } else { ((value + 0.055) / 1.055).pow(2.4) }
    :gamma(gamma) => value.pow(gamma)
  }
}

fn rough(exact: F64) -> F32 { F32(255.0 * exact) }

// Boundary n is between level n and the next.
fn buckets_from(darkest: Int, boundaries: [Int]) -> List<u32> {
  width = 1 << bucket_bits
  var buckets = List.filled((Int(rough(1.0).bits()) - darkest) / width + 2, u32(0)), nearest = 0
  for at in 0..buckets.size {
    start = darkest + at * width
    while nearest < 254 and 2 * start + width > boundaries[nearest] + boundaries[nearest + 1] {
      nearest += 1
    }

    // A boundary that's further away than this is simply far.
    distance = (start - boundaries[nearest]).clamp(-2 * width, 2 * width)
    buckets[at] = u32(((nearest + 1) << distance_bits) + distance)
  }

  buckets
}

// Returns what each level of one channel becomes under that much ink.
pub inline fn mixed(ink: Ink, channel: Channel, under: Lanes, coverage: Lanes) -> Lanes {
  over = ink.rough_lights[Int(ink.id.levels[channel])]
  last = u32(ink.buckets.size - 1)

  // Each lookup has a loop to itself, and a limit that changes nothing, or it isn't one gather.
  var lights = [F32(0); block_pixels], bits = [u32(0); block_pixels], lanes = [u32(0); block_pixels]
  for k in 0..block_pixels { lights[k] = ink.rough_lights[Int(under[k] & 0xff)] }
  for k in 0..block_pixels {
    share = F32(i32(coverage[k] & 0xff))
    bits[k] = max((lights[k] * (255.0 - share) + over * share).bits(), ink.darkest) - ink.darkest
  }

  for k in 0..block_pixels {
    lanes[k] = ink.buckets[Int(min(bits[k] >> bucket_bits, last))]
  }

  for k in 0..block_pixels { lanes[k] += bits[k] % (1 << bucket_bits) }

  // About one mix in 10,000 is too near a boundary to tell which side it's on.
  doubtful =
    masks.bitmask_x16(k => (lanes[k] + rough_error) % (1 << distance_bits) < 2 * rough_error)
  for k in 0..block_pixels { lanes[k] >>= distance_bits }
  if doubtful == 0 { lanes } else { corrected(ink, channel, under, coverage, lanes, doubtful) }
}

fn corrected(
  ink: Ink,
  channel: Channel,
  under: Lanes,
  coverage: Lanes,
  take levels: Lanes,
  doubtful: u16,
) -> Lanes {
  for k in 0..block_pixels {
    if (doubtful >> k) & 1 == 1 {
      levels[k] = exact_mix(ink, channel, u8(under[k]), u8(coverage[k]))
    }
  }

  levels
}

fn exact_mix(ink: Ink, channel: Channel, under: u8, coverage: u8) -> u8 {
  (over, share) = (ink.id.levels[channel], F64(coverage) / 255.0)
  total = (1.0 - share) * ink.lights[2 * Int(under)] + share * ink.lights[2 * Int(over)]

  // Coverage only ever moves the level toward the ink's, so it's found by walking there.
  var level = Int(under)
  while level < over and total > ink.lights[2 * level + 1] { level += 1 }
  while level > over and total < ink.lights[2 * level - 1] { level -= 1 }
  u8(level)
}
