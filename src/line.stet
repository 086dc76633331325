// Draws a line, one window at a time.
import ./area { Area }
import ./blend { blend_tiles }
import ./cell { Cell, extent }
import ./coverage { Coverage, Window, first_to_reach, home_band, window_bands, window_width }
import ./fade { Fader, left_fade, right_fade }
import ./font { Cursor, Font, ends_past, rewind, skip }
import ./glyph { band_rows }
import ./ink { Ink }
import ./lanes { block_pixels, pixel_bytes }
import ./paper { blend_on_paper }
import ./ramp { Ramps }
import ./target { Target, bounds, smoothing_of }

pub type Scratch { coverage: Coverage, ramps: Ramps, fader: Fader }

pub fn Scratch.new() -> Scratch {
  Scratch { coverage: Coverage.new(), ramps: Ramps.new(), fader: Fader.new() }
}

pub fn Scratch.draw(
  edit self,
  edit pixels: [u8],
  target: Target,
  cell: Cell,
  text: Str,
  font: Font,
  ink: Ink,
) {
  baseline = cell.top + cell.baseline
  reached = Area {
    ..extent(cell),
    top: baseline + font.reach.top,
    bottom: baseline + font.reach.bottom,
  }

  visible = extent(cell).intersection(bounds(target)).intersection(reached)
  if visible.is_empty() or text.is_empty() { return }

  @ramps.start_line()
  smoothing = smoothing_of(target)
  origin = 3 * cell.left + cell.indent
  start = skip(font, text, Cursor { at: 0, pen: 0 }, first_to_reach(font, origin, visible.left))

  // This is only worked out if the fade on the right is in sight.
  var overflows: Bool? = none

  first_band = (visible.top - baseline).floor_div(band_rows)
  var top = first_band - (first_band - home_band).floor_mod(window_bands)
  while baseline + top * band_rows < visible.bottom {
    var cursor = copy start, left = visible.left
    while cursor.at < text.size {
      right = min(left + window_width(smoothing), visible.right)
      window = Window { left, right, top, origin }
      cursor = @coverage.gather(font, smoothing, text, cursor, window)

      if cell.indent < 0 and left_fade(cell).touches(window) {
        @fader.apply(left_fade(cell), edit @coverage, window, smoothing)
      }

      if right_fade(cell).touches(window) {
        if overflows is none {
          overflows = ends_past(font, text, cursor, 3 * cell.width - cell.indent)
        }

        if overflows == true {
          @fader.apply(right_fade(cell), edit @coverage, window, smoothing)
        }
      }

      area = Area { ..visible, left, right }
      @blend_window(edit pixels, target, area, baseline + top * band_rows, ink)
      if right == visible.right { break }
      (cursor, left) = (rewind(font, text, cursor, first_to_reach(font, origin, right)), right)
    }

    top += window_bands
  }
}

// Blends the part of a window that's in `area`, and leaves all of its coverage blank. The window
// starts at the area's left edge, and at row `top`.
fn Scratch.blend_window(
  edit self,
  edit pixels: [u8],
  target: Target,
  area: Area,
  top: Int,
  ink: Ink,
) {
  pixel_columns = smoothing_of(target).pixel_columns
  right = min(area.left + @coverage.width, area.right)
  for band in 0..window_bands {
    if not @coverage.has_ink(band) { continue }
    y = top + band * band_rows
    shown = Area {
      left: area.left,
      top: max(y, area.top),
      right,
      bottom: min(y + band_rows, area.bottom),
    }

    (from, to) = (if shown.is_empty() { 0 } else { right - area.left }, @coverage.width)
    edit columns = @coverage.band(band)
    if not shown.is_empty() {
      blend_band(edit pixels, target, shown, edit columns, y, ink, edit @ramps)
    }

    if from < to {
      columns[from * pixel_columns * band_rows..to * pixel_columns * band_rows].fill(0)
    }
  }
}

// Blends a band's columns into `area`, and blanks them. They start at its left edge, and at row
// `top`.
fn blend_band(
  edit pixels: [u8],
  target: Target,
  area: Area,
  edit columns: [u8],
  top: Int,
  ink: Ink,
  edit ramps: Ramps,
) {
  column_bytes = smoothing_of(target).pixel_columns * band_rows
  var rest = copy area, stretch = block_pixels
  while rest.left < rest.right {
    edit coverage = columns[(rest.left - area.left) * column_bytes..]
    if likely_paper(pixels, target, rest) is some(paper)
        and ramps.find(ink, paper, target) is some(at) {
      done = blend_on_paper(edit pixels, target, rest, edit coverage, top, paper, ramps.items[at])
      if done > 0 {
        (rest.left, stretch) = (rest.left + done, block_pixels)
        continue
      }
    }

    // The longer that the paper hasn't been plain, the less often it's tried.
    width = min(stretch, rest.right - rest.left)
    blend_tiles(
      edit pixels,
      target,
      Area { ..rest, right: rest.left + width },
      coverage,
      top,
      ink.mixes,
    )
    coverage[..width * column_bytes].fill(0)
    (rest.left, stretch) = (rest.left + width, 2 * stretch)
  }
}

// Returns the color of an area's first tile, if two opposite corners agree on it.
fn likely_paper(pixels: [u8], target: Target, area: Area) -> u32? {
  right = min(area.left + block_pixels, area.right)
  first = pixels.load_le32(area.top * target.stride + area.left * pixel_bytes)
  last = pixels.load_le32((area.bottom - 1) * target.stride + (right - 1) * pixel_bytes)
  if first == last { first } else { none }
}
