// Draws a line, one window at a time.
import ./area { Area }
import ./blend { blend_window }
import ./cell { Cell, extent }
import ./coverage { Coverage, Window, first_to_reach, home_band, window_bands, window_columns }
import ./fade { Strength, left_fade, right_fade }
import ./font { Cursor, Font, ends_past, skip }
import ./glyph { band_rows }
import ./ink { Ink }
import ./pen { Pen }
import ./target { Target, bounds, smoothing_of }

pub type Scratch { coverage: Coverage, strengths: List<Strength> = [] }

pub fn Scratch.new() -> Scratch { Scratch { coverage: Coverage.new() } }

pub fn Scratch.draw(
  edit self,
  edit pixels: [u8],
  target: Target,
  cell: Cell,
  text: Str,
  font: Font,
  ink: Ink,
) {
  baseline = cell.top + cell.baseline
  reached = Area {
    ..extent(cell),
    top: baseline + font.reach.top,
    bottom: baseline + font.reach.bottom,
  }

  visible = extent(cell).intersection(bounds(target)).intersection(reached)
  if visible.is_empty() or text.is_empty() { return }

  smoothing = smoothing_of(target)
  sheet = if smoothing is :gray { font.gray } else { font.striped }
  origin = Cursor { at: 0, pen: Pen.new(3 * cell.left + cell.indent, font.scale.units) }
  start = skip(font, text, origin, first_to_reach(font, visible.left))

  // This is only worked out if the fade on the right is in sight.
  var overflows: Bool? = none

  first_band = (visible.top - baseline).floor_div(band_rows)
  var top = first_band - (first_band - home_band).floor_mod(window_bands)
  while baseline + top * band_rows < visible.bottom {
    var cursor = copy start, left = visible.left
    while left < visible.right and cursor.at < text.size {
      right = min(left + window_columns / smoothing.pixel_columns, visible.right)
      window = Window { left, right, top }
      cursor = @coverage.gather(font, sheet, text, cursor, window)

      if cell.indent < 0 and left_fade(cell).touches(window) {
        left_fade(cell).apply(edit @coverage, window, smoothing, edit @strengths)
      }

      if right_fade(cell).touches(window) {
        if overflows is none {
          overflows = ends_past(font, text, cursor, 3 * extent(cell).right)
        }

        if overflows == true {
          right_fade(cell).apply(edit @coverage, window, smoothing, edit @strengths)
        }
      }

      area = Area { ..visible, left, right }
      blend_window(edit pixels, target, area, edit @coverage, baseline + top * band_rows, ink)
      left = right
    }

    top += window_bands
  }
}
