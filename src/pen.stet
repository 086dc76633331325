// A pen that moves along a line exactly, and knows its nearest stripe without dividing.

// How far a glyph moves the pen, in its font's own units.
pub type Advance = Int where 0 <= it < 1 << 32
pub type UnitsPerPixel = Int where 1 <= it < 1 << 32

// Which of a pixel's three stripes the pen is on.
pub type Offset = Int where 0 <= it < 3

// A part of a stripe. A whole one is as many of these as a pixel is units.
pub type Fraction = Int where 0 <= it < 1 << 32

// An advance, as whole stripes and what's left over.
pub type WholeStripes = Int where 0 <= it < 3 << 32
pub data Step { stripes: WholeStripes, fraction: Fraction }

pub fn Step.new(advance: Advance, units: UnitsPerPixel) -> Step {
  Step { stripes: 3 * advance / units, fraction: 3 * advance % units }
}

// The fraction is counted from half a stripe before `stripe`, which makes that the nearest one.
pub data Pen { stripe: Int, fraction: Fraction }

pub fn Pen.new(stripe: Int, units: UnitsPerPixel) -> Pen { Pen { stripe, fraction: units / 2 } }

pub inline fn Pen.after(self, step: Step, units: UnitsPerPixel) -> Pen {
  sum = @fraction + step.fraction

  // A branch here would be mispredicted, so this is -1 unless the fractions make a whole stripe.
  short = (sum - units) >> 63
  Pen { stripe: @stripe + (step.stripes + 1 + short), fraction: sum - units + (units & short) }
}

// Returns the pixel that a stripe is in, and which of its stripes that is.
pub inline fn split(stripe: Int) -> (Int, Offset) {
  // They add up to exactly the stripe, even left of the target. So three stripes further on, a
  // glyph has the same image, one pixel over.
  tested claim 3 * result.0 + result.1 == stripe

  (stripe.floor_div(3), stripe.floor_mod(3))
}
