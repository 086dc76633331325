// Brightness tables. A pixel's bytes aren't proportional to the light that it gives, and a filtered
// fringe only adds up to gray if light is what's mixed.

pub data Color { red: u8, green: u8, blue: u8 }

// A gamma of 1 mixes the bytes themselves. The range leaves room above any screen's.
pub type Gamma = F64 where 1.0 <= it <= 4.0

// How a screen turns a byte into light.
pub type Curve = srgb | gamma(Gamma)

pub const table_size = 256 * 256

// A color to draw text in, with its brightness table. That takes 256 KB, so make each ink once.
pub type Ink {
  // Entry 256 * under + coverage is what a level becomes when that much of it is covered. Its
  // bytes, from the lowest, are the answers for red, green and blue.
  internal mixes: List<u32>,
  internal rgb: u32,
  internal curve_id: u64,  // No two curves have the same one.
} where mixes.size == table_size

pub fn Ink.new(color: Color, curve: Curve = :srgb) -> Ink {
  // Item 2 * n is the light of level n, and the items between are where rounding changes level.
  lights = List.filled_by(511, half_levels => light(curve, F64(half_levels) / 510.0))

  var mixes = List.filled(table_size, u32(0))
  for channel, over in [color.red, color.green, color.blue] {
    for under in 0..256 {
      // More coverage only ever moves the level toward the ink's, so it's found by walking there.
      var level = under
      for coverage in 0..256 {
        share = F64(coverage) / 255.0
        mixed = (1.0 - share) * lights[2 * under] + share * lights[2 * Int(over)]
        while level < over and mixed > lights[2 * level + 1] { level += 1 }
        while level > over and mixed < lights[2 * level - 1] { level -= 1 }
        mixes[256 * under + coverage] |= u32(level) << (8 * channel)
      }
    }
  }

  rgb = u32(color.red) | (u32(color.green) << 8) | (u32(color.blue) << 16)
  Ink { mixes, rgb, curve_id: if curve is :gamma(gamma) { gamma.bits() } else { 0 } }
}

// The value and the light both run from 0 to 1.
fn light(curve: Curve, value: F64) -> F64 {
  match curve {
    :srgb => if value <= 0.04045 { value / 12.92 } else { ((value + 0.055) / 1.055).pow(2.4) }
    :gamma(gamma) => value.pow(gamma)
  }
}
