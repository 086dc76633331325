// Brightness tables. A pixel's bytes aren't proportional to the light that it gives, and a filtered
// fringe only adds up to gray if light is what's mixed.
import masks
import ./lanes { Lanes, are_bytes, block_pixels }

pub data Color { red: u8, green: u8, blue: u8 }

// A gamma of 1 mixes the bytes themselves. The range leaves room above any screen's.
pub type Gamma = F64 where 1.0 <= it <= 4.0

// How a screen turns a byte into light.
pub type Curve = srgb | gamma(Gamma)

// Red, green or blue.
pub type Channel = Int where 0 <= it < 3

// A rough light is 255 times a light, as an F32. Its high bits pick a bucket, which is less than
// half as wide as any level.
const bucket_bits = 15

// A rough mix is less than this far from the exact one, in units of its last bit.
const rough_error = 8

// A bucket's entry, plus the light's low bits, has the level above this many bits. Those below say
// how far the light is past the nearest boundary between levels.
const distance_bits = 18

type Bucket = u32 where it <= (255 << distance_bits) + (2 << bucket_bits)

// All that an ink is made from. A curve's number is its gamma's bits, or 0 for sRGB.
pub data InkId { levels: [u8; 3], curve: u64 }

// A color to draw text in, with its brightness tables.
pub type Ink { internal readonly id: InkId, tables: Tables }
  claim identical(@tables, tables_of(@id.curve))

// Whatever was worked out for an ink is right for any other that has its id.
pub proof fn id_is_enough(ink: Ink, other: Ink) {
  require ink.id == other.id

  claim identical(ink, other)
}

data Tables {
  // Item 2 * n is the light of level n, and the items between are where rounding changes level.
  lights: List<F64>,
  rough_lights: List<F32>,

  // The way back from rough lights to levels, starting at the one whose bits are `darkest`.
  buckets: List<Bucket>,
  darkest: u32,
} where lights.size == 511 and rough_lights.size == 256 and 0 < buckets.size < 1 << 16

pub fn Ink.new(color: Color, curve: Curve = :srgb) -> Ink {
  claim result.id.levels == [color.red, color.green, color.blue]
  claim never panics
  claim terminates

  number = if curve is :gamma(gamma) { gamma.bits() } else { 0 }
  Ink {
    id: InkId { levels: [color.red, color.green, color.blue], curve: number },
    tables: tables_of(number),
  }
}

fn tables_of(curve: u64) -> Tables {
  claim never panics
  claim terminates

  lights = List.filled_by(511, half_levels => light(curve, F64(half_levels) / 510.0))
  boundaries = List.filled_by(255, level => rough(lights[2 * level + 1]).bits())

  // The limits change nothing for any Curve, but a proof can't follow `pow`.
  darkest = ((boundaries[0] >> bucket_bits).clamp(1, brightest >> bucket_bits) - 1) << bucket_bits
  Tables {
    rough_lights: List.filled_by(256, level => F32(lights[2 * level])),
    lights,
    buckets: buckets_from(darkest, boundaries),
    darkest,
  }
}

// The value and the light both run from 0 to 1.
fn light(curve: u64, value: F64) -> F64 {
  if curve != 0 { return value.pow(F64.from_bits(curve)) }
  if value <= 0.04045 { value / 12.92 } else { ((value + 0.055) / 1.055).pow(2.4) }
}

fn rough(exact: F64) -> F32 { F32(255.0 * exact) }

const brightest: u32 = rough(1.0).bits()

// Boundary n is between level n and the next.
fn buckets_from(darkest: u32, boundaries: [u32]) -> List<Bucket> {
  require darkest <= brightest, boundaries.size == 255

  claim 0 < result.size < 1 << 16

  width = 1 << bucket_bits
  var buckets = List<Bucket>.filled(Int(brightest - darkest) / width + 2, 0), nearest = 0
  for at in 0..buckets.size {
    start = darkest + at * width
    while nearest < 254 and 2 * start + width > Int(boundaries[nearest]) + boundaries[nearest + 1] {
      nearest += 1
    }

    // A boundary that's further away than this is simply far.
    distance = (start - boundaries[nearest]).clamp(-2 * width, 2 * width)
    buckets[at] = u32(((nearest + 1) << distance_bits) + distance)
  }

  buckets
}

// What a level of one channel becomes under that much ink.
internal spec fn Ink.mix(self, channel: Int, under: Int, coverage: Int) -> Int {
  opaque

  claim 0 <= result <= 255
  claim if 0 <= channel < 3 and 0 <= under <= 255 {
    (coverage != 0 or result == under) and (coverage != 255 or result == @id.levels[channel])
  }

  if not (0 <= channel < 3 and 0 <= under <= 255 and 0 <= coverage <= 255) { return 0 }
  over = @id.levels[channel]
  if coverage == 0 { return under }
  if coverage == 255 { return over }
  bits =
    @tables.rough_mix(@tables.rough_lights[under], @tables.rough_lights[Int(over)], u32(coverage))
  entry = @tables.entry(bits) + bits % (1 << bucket_bits)
  if is_doubtful(u32(entry)) {
    @tables.exact_mix(u8(under), over, u8(coverage))
  } else {
    entry >> distance_bits
  }
}

// Returns what each level of one channel becomes under that much ink.
pub inline fn mix_lanes(ink: Ink, channel: Channel, under: Lanes, coverage: Lanes) -> Lanes {
  // No lane depends on another.
  claim if are_bytes(under) and are_bytes(coverage) {
    every k in 0..block_pixels { result[k] == ink.mix(channel, under[k], coverage[k]) }
  }

  (tables, level) = (ink.tables, ink.id.levels[channel])
  over = tables.rough_lights[Int(level)]

  // Each lookup has a loop to itself, and a limit that changes nothing, or it isn't one gather.
  var lights = [F32(0); block_pixels], bits = [u32(0); block_pixels], lanes = [u32(0); block_pixels]
  for k in 0..block_pixels { lights[k] = tables.rough_lights[Int(under[k] & 0xff)] }
  for k in 0..block_pixels { bits[k] = tables.rough_mix(lights[k], over, coverage[k]) }
  for k in 0..block_pixels { lanes[k] = tables.entry(bits[k]) }
  for k in 0..block_pixels { lanes[k] += bits[k] % (1 << bucket_bits) }

  // About one mix in 10,000 is too near a boundary to tell which side it's on.
  doubtful = masks.bitmask_x16(k => is_doubtful(lanes[k]))
  for k in 0..block_pixels { lanes[k] >>= distance_bits }
  if doubtful != 0 {
    lanes = tables.corrected(under, level, coverage, lanes, doubtful)
  }

  // The tables give these too, but a proof can't follow their floats. Blank rows are skipped, and
  // clear pixels just take the ink's color, so the picture depends on their being exact.
  for k in 0..block_pixels {
    lanes[k] = if coverage[k] == 0 { under[k] } else { lanes[k] }
  }

  for k in 0..block_pixels {
    lanes[k] = if coverage[k] == 255 { u32(level) } else { lanes[k] }
  }

  lanes
}

// Returns the bits of a mix of two rough lights, counted from the darkest's.
inline fn Tables.rough_mix(self, under: F32, over: F32, coverage: u32) -> u32 {
  share = F32(i32(coverage & 0xff))
  max((under * (255.0 - share) + over * share).bits(), @darkest) - @darkest
}

inline fn Tables.entry(self, bits: u32) -> Bucket {
  @buckets[Int(min(bits >> bucket_bits, u32(@buckets.size - 1)))]
}

inline fn is_doubtful(entry: u32) -> Bool {
  (entry +% rough_error) % (1 << distance_bits) < 2 * rough_error
}

fn Tables.corrected(
  self,
  under: Lanes,
  over: u8,
  coverage: Lanes,
  take levels: Lanes,
  doubtful: u16,
) -> Lanes {
  claim every k in 0..block_pixels {
    result[k]
      == if (doubtful >> k) & 1 == 1 {
        u32(@exact_mix(u8.wrap(under[k]), over, u8.wrap(coverage[k])))
      } else {
        (old levels)[k]
      }
  }

  for k in 0..block_pixels {
    if (doubtful >> k) & 1 == 1 {
      levels[k] = @exact_mix(u8.wrap(under[k]), over, u8.wrap(coverage[k]))
    }
  }

  levels
}

fn Tables.exact_mix(self, under: u8, over: u8, coverage: u8) -> u8 {
  claim never panics
  claim terminates

  share = F64(coverage) / 255.0
  total = (1.0 - share) * @lights[2 * Int(under)] + share * @lights[2 * Int(over)]

  // Coverage only ever moves the level toward the ink's, so it's found by walking there.
  var level = Int(under)
  while level < over and total > @lights[2 * level + 1] { level += 1 }
  while level > over and total < @lights[2 * level - 1] { level -= 1 }
  u8(level)
}
