// A slow, plain version of the package, which calls none of its code.
import ./ink { Curve }

fn to_light(curve: Curve, level: Int) -> F64 {
  value = F64(level) / 255.0
  if curve is :gamma(gamma) { return value.pow(gamma) }
  if value <= 0.04045 { value / 12.92 } else { ((value + 0.055) / 1.055).pow(2.4) }
}

fn to_level(curve: Curve, light: F64) -> Int {
  value = match curve {
    :gamma(gamma) => light.pow(1.0 / gamma)
    :srgb => if light <= 0.0031308 { light * 12.92 } else { 1.055 * light.pow(1.0 / 2.4) - 0.055 }
  }

  (255.0 * value).round().to_int() else panic("a level is a number")
}

pub fn plain_mix(curve: Curve, under: Int, over: Int, coverage: Int) -> Int {
  total = to_light(curve, under) * F64(255 - coverage) + to_light(curve, over) * F64(coverage)
  to_level(curve, total / 255.0)
}
