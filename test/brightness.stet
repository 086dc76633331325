// Draws every level of ink over every level of paper at every coverage, and checks that each byte
// is the nearest to the mixed light. A proof can't follow the tables' floats.
import sharptext { Cell, Color, Curve, Font, Ink, Mask, Painter, Scale, Target }

const levels = 256

fn main() {
  for curve in [Curve.srgb, :gamma(1.0), :gamma(1.6), :gamma(2.2), :gamma(4.0)] {
    for over in 0..levels { check(curve, [u8(over), u8(255 - over), u8(over ^ 128)]) }
    Console.print("checked every mix for {curve}")
  }
}

fn check(curve: Curve, ink: [u8; 3]) {
  pixels = chart(Ink.new(Color { red: ink[0], green: ink[1], blue: ink[2] }, curve))
  lights = List.filled_by(levels, level => to_light(curve, F64(level) / 255.0))
  for under in 0..levels {
    for coverage in 0..levels {
      for channel, over in ink {
        light = (lights[under] * F64(255 - coverage) + lights[Int(over)] * F64(coverage)) / 255.0
        drawn = pixels[4 * (under * levels + coverage) + channel]
        if F64(drawn) != (255.0 * to_value(curve, light)).round() {
          Log.line("with {curve}, {coverage}/255 of {over} over {under} gave {drawn}")
          panic("that isn't the nearest level")
        }
      }
    }
  }
}

// A pixel's row is the level of its paper, and its column is its coverage.
fn chart(ink: Ink) -> List<u8> {
  (width, height) = (levels, levels)
  coverage = List.filled_by(width * height, at => u8(at % width))
  mask = Mask { coverage, width, height, left: 0, top: 0 }
  font = Font.new(Scale { across: 1, down: 1, units: 1 }, mask, width)
  target = Target {
    width,
    height,
    stride: 4 * width,
    format: :rgba,
    stripes: :unknown,
    alpha: :opaque,
  }

  cell = Cell { left: 0, top: 0, width, height, baseline: 0 }
  var pixels = List.filled_by(target.stride * height, at => u8(at / target.stride))
  var painter = Painter.new()
  painter.draw(edit pixels, target, cell, "a", font, ink)
  pixels
}

fn to_light(curve: Curve, value: F64) -> F64 {
  if curve is :gamma(gamma) { return value.pow(gamma) }
  if value <= 0.04045 { value / 12.92 } else { ((value + 0.055) / 1.055).pow(2.4) }
}

fn to_value(curve: Curve, light: F64) -> F64 {
  if curve is :gamma(gamma) { return light.pow(1.0 / gamma) }
  if light <= 0.0031308 { light * 12.92 } else { 1.055 * light.pow(1.0 / 2.4) - 0.055 }
}
