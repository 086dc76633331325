// A pen moves along a line by exact advances, and is only rounded to place each glyph.

part proofs/pen

// How far a glyph moves the pen, in its font's own units.
pub type Advance = Int where 0 <= it < 1 << 32
pub type UnitsPerPixel = Int where 1 <= it < 1 << 32

// The sum of the advances so far.
pub type Pen = Int where 0 <= it <= last_pen
pub const last_pen = (Int.max_value() - (1 << 32)) / 6

// Which of a pixel's three stripes the pen is on.
pub type Offset = Int where 0 <= it < 3

// Both a unit and half a stripe are a whole number of ticks.
pub const ticks_per_unit = 6

type Shift = Int where 0 <= it <= 32

// Turns a font's units into stripes. It divides by 2 * units as a compiler does by a constant, with
// a multiplication and a shift, which is exact for any Int (Granlund and Montgomery, 1994).
pub type Ruler { pub readonly units: UnitsPerPixel, reciprocal: u64, shift: Shift }
  claim 0 <= i128(@reciprocal) * @units - (i128(1) << (63 + @shift)) < @units <= 1 << @shift

pub fn Ruler.new(units: UnitsPerPixel) -> Ruler {
  claim result.units == units

  shift = u64(units - 1).bit_width()
  Ruler { units, reciprocal: u64(((i128(1) << (63 + shift)) + units - 1) / units), shift }
}

pub inline fn Ruler.nearest_stripe(self, pen: Pen) -> Int {
  claim result == rounded(pen, @units) and is_nearest(result, pen, @units)

  Int(@stripe_at(u64(ticks_per_unit * pen + @units)))
}

// Returns how many ticks a pen is past the first point that rounds to `stripe`.
pub inline fn Ruler.ticks_past(self, pen: Pen, stripe: Int) -> u64 {
  proved require 0 <= rounded(pen, @units) - stripe < 1 << 16

  u64(ticks_per_unit * pen + @units - 2 * @units * stripe)
}

pub inline fn Ruler.stripe_at(self, ticks: u64) -> u64 {
  claim if ticks < 1 << 63 { result == ticks / (2 * @units) }

  proof if ticks < 1 << 63 { reciprocal_divides(ticks, @units, @reciprocal, 1 << @shift) }
  ticks.mul_high(@reciprocal) >> @shift
}

// The stripe that's nearest to a pen. One that's halfway between two goes to the right.
pub spec fn rounded(pen: Int, units: UnitsPerPixel) -> Int {
  opaque

  claim is_nearest(result, pen, units) and not is_nearest(result + 1, pen, units)

  (6 * pen + units).floor_div(2 * units)
}

// Whether a stripe is within half a stripe of a pen that has moved by `pen` units.
pub spec fn is_nearest(stripe: Int, pen: Int, units: Int) -> Bool {
  2 * (stripe * units - 3 * pen).abs() <= units
}

// Returns the pixel that a stripe is in, and which of its stripes that is.
pub inline fn split(stripe: Int) -> (Int, Offset) {
  // They add up to exactly the stripe, even left of the target. So three stripes further on, a
  // glyph has the same image, one pixel over.
  claim 3 * result.0 + result.1 == stripe

  (stripe.floor_div(3), stripe.floor_mod(3))
}
