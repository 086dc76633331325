part of pen

// The reciprocal is too large by so little that the product never reaches the next quotient.
proof fn reciprocal_divides(ticks: Int, units: Int, reciprocal: Int, power: Int) {
  require 0 <= ticks < 1 << 63, 0 <= reciprocal * units - (1 << 63) * power < units <= power

  claim ticks * reciprocal / (1 << 64) / power == ticks / (2 * units)

  quotient = ticks / (2 * units)
  excess = reciprocal * units - (1 << 63) * power
  prove 0 <= ticks * excess < (1 << 63) * power
  prove units * ((1 << 64) * power * quotient) <= units * (ticks * reciprocal)
  prove units * (ticks * reciprocal) < units * ((1 << 64) * power * (quotient + 1))
}

pub proof fn rounds_in_order(pen: Int, later: Int, units: UnitsPerPixel) {
  require pen <= later

  claim rounded(pen, units) <= rounded(later, units)
}

// Counting ticks from some stripe rounds just as counting them from the line's start does.
pub proof fn ticks_round_alike(pen: Int, units: UnitsPerPixel, stripe: Int, ticks: Int) {
  require ticks >= 0, ticks == ticks_per_unit * pen + units - 2 * units * stripe

  claim stripe + ticks / (2 * units) == rounded(pen, units)
}
