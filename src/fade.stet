// Fades a line toward each edge of its cell that it overflows.
import ./cell { Cell }
import ./coverage { Coverage }
import ./glyph { pixel_bytes }
import ./target { Length }

// How much of a pixel's coverage is kept, in 256ths. Its three stripes are faded alike, so that
// fading adds no color.
const full = 256
pub type Strength = u16 where it <= full

// Fades the coverage of a line that overflows the right edge, the left or both. `strengths` is
// scratch space.
pub fn fade(
  edit coverage: Coverage,
  cell: Cell,
  overflows_right: Bool,
  edit strengths: List<Strength>,
) {
  length = fade_length(cell)
  if cell.indent < 0 {
    fade_span(edit coverage, cell.left, cell.left, length, edit strengths)
  }

  if overflows_right {
    right = cell.left + cell.width
    fade_span(edit coverage, right - length, right - 1, length, edit strengths)
  }
}

// A narrow cell keeps half of its width readable, and its two fades never overlap.
fn fade_length(cell: Cell) -> Length {
  claim 2 * result <= cell.width and (result == cell.fade or result == cell.width / 2)

  min(cell.fade, cell.width / 2)
}

// Returns the strength of the pixel that's `distance` pixels from the one at the edge.
fn strength(distance: Length, length: Length) -> Strength {
  require distance < length

  claim result < full and (distance > 0 or result == 0)

  // It's a straight ramp, to within one step.
  claim (result * length - full * distance).abs() < length

  u16(full * distance / length)
}

// A fade never gets stronger toward its edge.
pub proof fn fades_steadily(nearer: Length, farther: Length, length: Length) {
  require nearer <= farther < length

  claim strength(nearer, length) <= strength(farther, length)
}

// Fades the `length` pixels from `start`, toward the one at `edge`.
simd fn fade_span(
  edit coverage: Coverage,
  start: Int,
  edge: Int,
  length: Length,
  edit strengths: List<Strength>,
) {
  area = coverage.area
  left = max(start, area.left)
  right = min(start + length, area.right)
  if right <= left { return }

  // There's a strength for each byte, so that a row is one plain vector loop.
  strengths.clear()
  for x in left..right {
    strengths.grow_by(pixel_bytes, strength((x - edge).abs(), length))
  }

  for y in area.top..area.bottom {
    edit bytes = coverage.row(y)[(left - area.left) * pixel_bytes..][..strengths.size]
    for at in 0..bytes.size {
      bytes[at] = u8((u16(bytes[at]) * strengths[at] + full / 2) / full)
    }
  }
}
