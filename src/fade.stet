// Fades a line toward each edge of its cell that it overflows.
import ./cell { Cell }
import ./coverage {
  Coverage, Position, Window, has_band, window_bands, window_columns, window_rows,
}
import ./glyph { Smoothing, band_rows }
import ./ideal { faded, kept_at }
import ./target { Length }

// How much of a pixel's coverage is kept, in 256ths. Its three stripes are faded alike, so that
// fading adds no color.
const full = 256
type Strength = u16 where it <= full

// The `length` pixels from `left` fade toward the one at `edge`.
pub data Fade { left: Position, edge: Position, length: Length }
  where edge == left or edge == left + length - 1

spec fn Fade.strength_at(self, x: Int) -> Int {
  opaque

  claim @left <= x < @left + @length or result == full

  if @left <= x < @left + @length { full * (x - @edge).abs() / @length } else { full }
}

fn left_fade(cell: Cell) -> Fade {
  Fade { left: cell.left, edge: cell.left, length: fade_length(cell) }
}

pub fn right_fade(cell: Cell) -> Fade {
  (right, length) = (cell.left + cell.width, fade_length(cell))
  Fade { left: right - length, edge: right - 1, length }
}

pub fn Fade.touches(self, window: Window) -> Bool {
  max(@left, window.left) < min(@left + @length, window.right)
}

// A narrow cell keeps half of its width readable, and its two fades never overlap.
fn fade_length(cell: Cell) -> Length {
  claim 2 * result <= cell.width and (result == cell.fade or result == cell.width / 2)

  min(cell.fade, cell.width / 2)
}

// Returns the strength of the pixel that's `distance` pixels from the one at the edge.
fn strength(distance: Length, length: Length) -> Strength {
  require distance < length

  claim result < full and (distance > 0 or result == 0)

  // It's a straight ramp, to within one step.
  claim (result * length - full * distance).abs() < length

  u16(full * distance / length)
}

// A fade never gets stronger toward its edge.
pub proof fn fades_steadily(nearer: Length, farther: Length, length: Length) {
  require nearer <= farther < length

  claim strength(nearer, length) <= strength(farther, length)
}

// The part of a fade from the pixel `left` to `right`.
data Section { fade: Fade, left: Int, right: Int, smoothing: Smoothing }

spec fn Section.has(self, strengths: [Strength], right: Int) -> Bool {
  strengths.size == @smoothing.columns(right - @left) * band_rows and every at, kept in strengths {
    kept == @fade.strength_at(@left + @smoothing.pixel_of(at / band_rows))
  }
}

// Every line of a column fades alike, so the last strengths are kept. There's one for each byte,
// which makes a band one plain vector loop.
pub type Fader { section: Section? = none, strengths: List<Strength> = [] }
  // They're never stale, and are at most one window's worth.
  claim if @section is some(section) { section.has(@strengths, section.right) }
  claim @strengths.size <= window_columns * band_rows

pub fn Fader.new() -> Fader { Fader {} }

// Fades the part of a line that's in a window. `overflows` says whether it does so on the right.
pub fn Fader.fade_edges(
  edit self,
  edit coverage: Coverage,
  window: Window,
  smoothing: Smoothing,
  cell: Cell,
  overflows: Bool,
) {
  proved require window.fits(smoothing)

  claim never panics
  claim if (old coverage).is_noted(smoothing) {
    coverage.is_noted(smoothing) and every column in 0..window.columns(smoothing) {
      every row in 0..window_rows {
        kept = kept_at(cell, overflows, window.left + smoothing.pixel_of(column))
        coverage.level(column, row) == faded((old coverage).level(column, row), kept)
      }
    }
  }

  (on_left, on_right) = (left_fade(cell), right_fade(cell))
  prove every x in window.left..window.right {
    (left, right) = (
      if cell.indent < 0 { on_left.strength_at(x) } else { full },
      if overflows { on_right.strength_at(x) } else { full },
    )
    if x < on_right.left {
      kept_at(cell, overflows, x) == left and right == full
    } else {
      kept_at(cell, overflows, x) == right and left == full
    }
  }

  if cell.indent < 0 and on_left.touches(window) {
    @apply(on_left, edit coverage, window, smoothing)
  }

  if overflows and on_right.touches(window) { @apply(on_right, edit coverage, window, smoothing) }
}

simd fn Fader.apply(
  edit self,
  fade: Fade,
  edit coverage: Coverage,
  window: Window,
  smoothing: Smoothing,
) {
  require fade.touches(window)
  proved require window.fits(smoothing)

  claim never panics
  claim if (old coverage).is_noted(smoothing) {
    coverage.is_noted(smoothing) and every column in 0..window.columns(smoothing) {
      every row in 0..window_rows {
        kept = fade.strength_at(window.left + smoothing.pixel_of(column))
        coverage.level(column, row) == faded((old coverage).level(column, row), kept)
      }
    }
  }

  left = max(fade.left, window.left)
  right = min(fade.left + fade.length, window.right)
  pixel_bytes = smoothing.pixel_columns * band_rows
  section = Section { fade, left, right, smoothing }
  if @section != section {
    @section = section
    @strengths.clear()
    for x in left..right {
      @strengths.grow_by(pixel_bytes, strength((x - fade.edge).abs(), fade.length))
    }
  }

  weaken(edit coverage, (left - window.left) * smoothing.pixel_columns, @strengths)
}

// Applies the strengths to each band that has ink, starting at the column `first`.
inline fn weaken(edit coverage: Coverage, first: Size, strengths: [Strength]) {
  claim is_weakened(old coverage, coverage, first, strengths, window_bands)

  for band in 0..window_bands {
    invariant is_weakened(old coverage, coverage, first, strengths, band)

    if not coverage.has_ink(band) { continue }
    edit bytes = coverage.band(band)[first * band_rows..][..strengths.size]
    spec before = bytes
    for at in 0..bytes.size {
      invariant every k in 0..bytes.size {
        bytes[k] == if k < at { faded(before[k], strengths[k]) } else { before[k] }
      }

      bytes[at] = u8((u16(bytes[at]) * strengths[at] + full / 2) / full)
    }
  }
}

spec fn is_weakened(
  before: Coverage,
  after: Coverage,
  first: Int,
  strengths: [Strength],
  bands: Int,
) -> Bool {
  after.width == before.width
    and after.bands == before.bands
    and every column in 0..window_columns {
      every row in 0..window_rows {
        (at, band) = ((column - first) * band_rows + row % band_rows, row / band_rows)
        was = before.level(column, row)
        is_done = band < bands and has_band(before.bands, band) and 0 <= at < strengths.size
        after.level(column, row) == if is_done { faded(was, strengths[at]) } else { was }
      }
    }
}
