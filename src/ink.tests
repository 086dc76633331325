import ../tests/model { plain_mix }

// Returns what the level `under` becomes, where channel 0 is red, 1 is green and 2 is blue.
fn mix(ink: Ink, channel: Int, under: u8, coverage: u8) -> u8 {
  u8.wrap(ink.mixes[256 * Int(under) + coverage] >> (8 * channel))
}

test "half-covered white gives half the light" {
  black = Color { red: 0, green: 0, blue: 0 }
  expect mix(Ink.new(black), 0, 255, 128) == 187
  expect mix(Ink.new(black, :gamma(2.0)), 0, 255, 128) == 180
  expect mix(Ink.new(black, :gamma(1.0)), 0, 255, 128) == 127
}

test "every entry of a table is the level nearest to the mixed light" {
  curve = each(Curve.srgb, Curve.gamma(1.0), Curve.gamma(1.8), Curve.gamma(4.0))
  ink = Ink.new(Color { red: 0, green: 90, blue: 255 }, curve)
  for channel, over in [0, 90, 255] {
    for under in 0..256 {
      for coverage in 0..256 {
        expect mix(ink, channel, u8(under), u8(coverage)) == plain_mix(curve, under, over, coverage)
      }
    }
  }
}

test "no coverage leaves a level alone, and full coverage gives the ink" (
  color: Color,
  curve: Curve,
) {
  ink = Ink.new(color, curve)
  for channel, over in [color.red, color.green, color.blue] {
    for under in 0..256 {
      expect mix(ink, channel, u8(under), 0) == under and mix(ink, channel, u8(under), 255) == over
    }
  }
}
