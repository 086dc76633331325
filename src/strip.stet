// Works out the tiles of a strip of a line, one window at a time.
part proofs/strip

import ./cell { Cell }
import ./ideal { Line, faded, kept_at }
import ./overflow { Fit }
import ./patch { Patch, Tile, blanks_need_no_tiles, tiles_join }
import ./lanes { block_pixels }
import ./coverage {
  Coverage, Position, Window, earlier_spans_fall_short, first_to_reach, window_rows, window_width,
}
import ./fade { Fader, right_fade }
import ./glyph { Smoothing, band_rows }
import ./span { line_is_too_long, rewind, skip }
import ./stretch { Stretch }
import ./target { Coordinate, Length }
import ./tiles { Shelf, is_finished, listing_grows, most_vectors }

// A row of windows, across the target's pixels from `left` to `right`. It starts `top` bands below
// the baseline. A line of small text has only one.
pub data Strip { left: Length, right: Length, top: Coordinate, smoothing: Smoothing }
  where left <= right

pub spec fn Strip.patch(self, cell: Cell, stretch: Stretch) -> Patch {
  Patch { line: Line.of(stretch, @smoothing, cell), left: @left, right: @right, top: @top }
}

pub type Tiler { coverage: Coverage, fader: Fader }
  // Nothing is left over from one line to the next.
  claim @coverage.is_blank()

pub fn Tiler.new() -> Tiler { Tiler { coverage: Coverage.new(), fader: Fader.new() } }

// Anything that this reads of the cell has to be in the cache's key.
pub fn Tiler.add_tiles(edit self, edit shelf: Shelf, strip: Strip, cell: Cell, stretch: Stretch) {
  spec patch = strip.patch(cell, stretch)

  claim never panics except [line_is_too_long]
  claim shelf.follows(old shelf, strip.smoothing)
  claim shelf.end - old shelf.end <= most_vectors(strip.right - strip.left)
  claim patch.is_made_of(shelf.listed(strip.smoothing, old shelf.end, shelf.end))

  (spans, smoothing, origin) = (stretch.spans, strip.smoothing, 3 * cell.left + cell.indent)
  var first: Size = 0, cursor = spans[0].beginning(), left = strip.left, fit = stretch.fit
  loop {
    decreases (spans.size - first, strip.right - left)
    invariant shelf.end - old shelf.end <= most_vectors(left - strip.left)
    invariant Window { left, right: left, top: strip.top, origin }.starts_at(spans, first, cursor)
    invariant fit == stretch.fit or fit == Fit.of(patch.line.overflows())

    // All the ink that's left of this window is on the shelf, and none is left in the window.
    invariant @coverage.is_blank()
      and patch.has_tiles(
        shelf.listed(smoothing, old shelf.end, shelf.end),
        patch.spots(strip.left, left),
      )

    span = spans[first]
    cursor = skip(span, cursor, first_to_reach(span.font, origin, left))
    if cursor.at == span.text.size {
      if first == spans.size - 1 { break }
      (first, cursor) = (first + 1, spans[first + 1].beginning())
      continue
    }

    right = min(left + window_width(smoothing), strip.right)
    window = Window { left, right, top: strip.top, origin }
    cursor = @coverage.gather(spans, smoothing, first, cursor, window)
    if right_fade(cell).touches(window) { fit = fit.decided(span, cursor, cell) }
    overflows = fit is :overflows

    spec (unfaded, before) = (@coverage, shelf)
    @fader.fade_edges(edit @coverage, window, smoothing, cell, overflows)
    proof window_is_finished(strip, cell, stretch, window, overflows, unfaded, @coverage)
    shelf.take_window(edit @coverage, window, strip.left, smoothing, proof_only(patch))
    proof adds_next_window(patch, window, smoothing, old shelf, before, shelf)
    if right == strip.right { return }
    (cursor, left) = (rewind(span, cursor, first_to_reach(span.font, origin, right)), right)
  }

  proof rest_is_blank(
    patch,
    Window { left, right: left, top: strip.top, origin },
    shelf.listed(smoothing, old shelf.end, shelf.end),
  )
}
