// Fades a line toward each edge of its cell that it overflows.
import ./cell { Cell }
import ./coverage { Coverage, Window, window_bands }
import ./glyph { Smoothing, band_rows }
import ./target { Length }

// How much of a pixel's coverage is kept, in 256ths. Its three stripes are faded alike, so that
// fading adds no color.
const full = 256
type Strength = u16 where it <= full

// The `length` pixels from `left` fade toward the one at `edge`.
pub data Fade { left: Int, edge: Int, length: Length }

pub fn left_fade(cell: Cell) -> Fade {
  Fade { left: cell.left, edge: cell.left, length: fade_length(cell) }
}

pub fn right_fade(cell: Cell) -> Fade {
  (right, length) = (cell.left + cell.width, fade_length(cell))
  Fade { left: right - length, edge: right - 1, length }
}

pub fn Fade.touches(self, window: Window) -> Bool {
  max(@left, window.left) < min(@left + @length, window.right)
}

// A narrow cell keeps half of its width readable, and its two fades never overlap.
fn fade_length(cell: Cell) -> Length {
  claim 2 * result <= cell.width and (result == cell.fade or result == cell.width / 2)

  min(cell.fade, cell.width / 2)
}

// Returns the strength of the pixel that's `distance` pixels from the one at the edge.
fn strength(distance: Length, length: Length) -> Strength {
  require distance < length

  claim result < full and (distance > 0 or result == 0)

  // It's a straight ramp, to within one step.
  claim (result * length - full * distance).abs() < length

  u16(full * distance / length)
}

// A fade never gets stronger toward its edge.
pub proof fn fades_steadily(nearer: Length, farther: Length, length: Length) {
  require nearer <= farther < length

  claim strength(nearer, length) <= strength(farther, length)
}

// The strengths for the pixels from `left` to `right`, each of which has `pixel_bytes` in a band.
data Span { fade: Fade, left: Int, right: Int, pixel_bytes: Int }

// Every line of a column fades alike, so the last strengths are kept. There's one for each byte,
// which makes a band one plain vector loop.
pub type Fader { span: Span? = none, strengths: List<Strength> = [] }

pub fn Fader.new() -> Fader { Fader {} }

// Fades the part of a line that's in a window.
pub simd fn Fader.apply(
  edit self,
  fade: Fade,
  edit coverage: Coverage,
  window: Window,
  smoothing: Smoothing,
) {
  require fade.touches(window)

  left = max(fade.left, window.left)
  right = min(fade.left + fade.length, window.right)
  pixel_bytes = smoothing.pixel_columns * band_rows
  span = Span { fade, left, right, pixel_bytes }
  if @span != span {
    @span = span
    @strengths.clear()
    for x in left..right {
      @strengths.grow_by(pixel_bytes, strength((x - fade.edge).abs(), fade.length))
    }
  }

  strengths = @strengths[..]
  for band in 0..window_bands {
    if not coverage.has_ink(band) { continue }
    edit bytes = coverage.band(band)[(left - window.left) * pixel_bytes..][..strengths.size]
    for at in 0..bytes.size {
      bytes[at] = u8((u16(bytes[at]) * strengths[at] + full / 2) / full)
    }
  }
}
