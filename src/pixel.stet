// What a pixel should become under some ink, one byte at a time. Only claims use this.
import ./ink { Ink }
import ./lanes { alpha_byte }
import ./target { Target }

// What one byte of a pixel becomes, if it was `level` and the pixel's fourth byte was `alpha`.
pub spec fn blended(
  ink: Ink,
  target: Target,
  byte: Int,
  level: Int,
  alpha: Int,
  coverage: Int,
) -> Int {
  opaque

  claim coverage != 0 or result == level

  if coverage == 0 { return level }
  channel = channel_of(target, byte)
  if target.alpha is :opaque or alpha == 255 {
    return if byte == alpha_byte { level } else { ink.mix(channel, level, coverage) }
  }

  after = coverage + times(255 - coverage, alpha)
  if byte == alpha_byte { return after }
  if target.alpha is :straight { return ink.mix(channel, level, over(coverage, after)) }
  times(ink.mix(channel, over(level, alpha), over(coverage, after)), after)
}

// Whether a color byte is red (0), green (1) or blue (2).
pub spec fn channel_of(target: Target, byte: Int) -> Int {
  if target.format is :rgba { byte } else { 2 - byte }
}

// A level multiplied by an alpha, where 255 stands for 1, to the nearest.
pub spec fn times(level: Int, alpha: Int) -> Int {
  opaque

  claim if 0 <= level <= 255 and 0 <= alpha <= 255 { 0 <= result <= min(level, alpha) }
  claim if level >= 0 and alpha == 255 { result == level }

  (2 * level * alpha + 255) / 510
}

// A level divided by an alpha, to the nearest, as far as full.
pub spec fn over(level: Int, alpha: Int) -> Int {
  opaque

  claim 0 <= result <= 255
  claim if 0 <= level <= 255 and alpha == 255 { result == level }
  claim if level == alpha and level > 0 { result == 255 }

  if level <= 0 { return 0 }
  if level >= alpha { 255 } else { (510 * level + alpha) / (2 * alpha) }
}
