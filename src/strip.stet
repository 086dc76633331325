// Works out the tiles of a strip of a line, one window at a time.
import ./cell { Cell }
import ./coverage { Coverage, Position, Window, first_to_reach, window_width }
import ./fade { Fader, right_fade }
import ./font { Cursor, Font, ends_past, rewind, skip }
import ./glyph { Smoothing }
import ./target { Length }
import ./tiles { Shelf }

// A row of windows, across the target's pixels from `left` to `right`. It starts `top` bands below
// the baseline. A line of small text has only one.
pub data Strip { left: Length, right: Length, top: Position, smoothing: Smoothing }
  where left <= right

pub type Tiler { coverage: Coverage, fader: Fader }

pub fn Tiler.new() -> Tiler { Tiler { coverage: Coverage.new(), fader: Fader.new() } }

// Anything that this reads of the cell has to be in the cache's key.
pub fn Tiler.add_tiles(
  edit self,
  edit shelf: Shelf,
  strip: Strip,
  cell: Cell,
  text: Str,
  font: Font,
) {
  (smoothing, origin) = (strip.smoothing, 3 * cell.left + cell.indent)
  var cursor = skip(font, text, Cursor { at: 0, pen: 0 }, first_to_reach(font, origin, strip.left))
  var left = strip.left

  // This is only worked out if the fade on the right is in sight.
  var overflows: Bool? = none

  while cursor.at < text.size {
    invariant cursor.is_on(font, text)

    right = min(left + window_width(smoothing), strip.right)
    window = Window { left, right, top: strip.top, origin }
    cursor = @coverage.gather(font, smoothing, text, cursor, window)
    if overflows is none and right_fade(cell).touches(window) {
      overflows = ends_past(font, text, cursor, 3 * cell.width - cell.indent)
    }

    @fader.fade_edges(edit @coverage, window, smoothing, cell, overflows == true)
    shelf.take_window(edit @coverage, window, strip.left, smoothing)
    if right == strip.right { break }
    (cursor, left) = (rewind(font, text, cursor, first_to_reach(font, origin, right)), right)
  }
}
