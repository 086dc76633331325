import ../tests/model { model_mix }

// Returns what the level `under` becomes, where channel 0 is red, 1 is green and 2 is blue.
fn mix(ink: Ink, channel: Int, under: u8, coverage: u8) -> u8 {
  u8(mix_lanes(ink, channel, [u32(under); block_pixels], [u32(coverage); block_pixels])[0])
}

// Returns that for every coverage.
fn mixes(ink: Ink, channel: Int, under: Int) -> List<u32> {
  var levels = List<u32>(), coverage = [u32(0); block_pixels]
  for start in 0..256 by block_pixels {
    for k in 0..block_pixels { coverage[k] = u32(start + k) }
    levels.extend(mix_lanes(ink, channel, [u32(under); block_pixels], coverage))
  }

  levels
}

// This is how the package first made its tables.
fn model_mixes(lights: [F64], under: Int, over: Int) -> List<u32> {
  var levels = List<u32>(), level = under
  for coverage in 0..256 {
    share = F64(coverage) / 255.0
    total = (1.0 - share) * lights[2 * under] + share * lights[2 * over]
    while level < over and total > lights[2 * level + 1] { level += 1 }
    while level > over and total < lights[2 * level - 1] { level -= 1 }
    levels.push(u32(level))
  }

  levels
}

test "half-covered white gives half the light" {
  black = Color { red: 0, green: 0, blue: 0 }
  expect mix(Ink.new(black), 0, 255, 128) == 187
  expect mix(Ink.new(black, :gamma(2.0)), 0, 255, 128) == 180
  expect mix(Ink.new(black, :gamma(1.0)), 0, 255, 128) == 127
}

test "every entry of a table is the level nearest to the mixed light" {
  curve = each(Curve.srgb, Curve.gamma(1.0), Curve.gamma(1.8), Curve.gamma(4.0))
  ink = Ink.new(Color { red: 0, green: 90, blue: 255 }, curve)
  for channel, over in [0, 90, 255] {
    for under in 0..256 {
      for coverage, level in mixes(ink, channel, under) {
        expect level == model_mix(curve, under, over, coverage)
      }
    }
  }
}

test "no coverage leaves a level alone, and full coverage gives the ink" (
  color: Color,
  curve: Curve,
) {
  ink = Ink.new(color, curve)
  for channel, over in [color.red, color.green, color.blue] {
    for under in 0..256 {
      expect mix(ink, channel, u8(under), 0) == under and mix(ink, channel, u8(under), 255) == over
    }
  }
}

test "rough lights give exactly the model's levels" (over: u8, step: u16, is_srgb: Bool) {
  set_time_limit(120s)
  curve: Curve = if is_srgb { :srgb } else { :gamma(1.0 + 3.0 * F64(step) / 65535.0) }
  ink = Ink.new(Color { red: 0, green: over, blue: 0 }, curve)
  for under in 0..256 {
    expect mixes(ink, 1, under) == model_mixes(ink.tables.lights, under, over)
  }
}
