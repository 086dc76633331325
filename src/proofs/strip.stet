// Why a strip's windows add up to its part of the line.
part of strip

proof fn window_is_finished(
  strip: Strip,
  cell: Cell,
  stretch: Stretch,
  window: Window,
  overflows: Bool,
  unfaded: Coverage,
  coverage: Coverage,
) {
  (patch, smoothing) = (strip.patch(cell, stretch), strip.smoothing)

  require window.fits(smoothing),
    window.top == strip.top,
    window.origin == 3 * cell.left + cell.indent
  require strip.left <= window.left,
    window.right <= strip.right,
    (window.left - strip.left) % block_pixels == 0
  require window.right == strip.right or (window.right - strip.left) % block_pixels == 0
  require overflows == patch.line.overflows() or not right_fade(cell).touches(window)
  require unfaded.shows(stretch.spans, smoothing, window), coverage.is_noted(smoothing)
  require every column in 0..window.columns(smoothing) {
    every row in 0..window_rows {
      kept = kept_at(cell, overflows, window.left + smoothing.pixel_of(column))
      coverage.level(column, row) == faded(unfaded.level(column, row), kept)
    }
  }

  claim is_finished(coverage, window, smoothing, patch)

  prove every x in window.left..window.right {
    every stripe in 0..3 {
      every row in 0..window_rows {
        patch.coverage(x, stripe, row)
          == coverage.level(smoothing.column_of(x - window.left, stripe), row)
      }
    }
  } by {
    prove kept_at(cell, overflows, x) == kept_at(patch.line.column, patch.line.overflows(), x)
    prove smoothing.pixel_of(smoothing.column_of(x - window.left, stripe)) == x - window.left
  }
}

proof fn adds_next_window(
  patch: Patch,
  window: Window,
  smoothing: Smoothing,
  start: Shelf,
  before: Shelf,
  after: Shelf,
) {
  (done, added) = (
    before.listed(smoothing, start.end, before.end),
    after.listed(smoothing, before.end, after.end),
  )
  (done_spots, added_spots) =
    (patch.spots(patch.left, window.left), patch.spots(window.left, window.right))

  require patch.left <= window.left <= window.right, (window.left - patch.left) % block_pixels == 0
  require before.follows(start, smoothing), after.follows(before, smoothing)
  require patch.has_tiles(done, done_spots), patch.has_tiles(added, added_spots)

  claim after.follows(start, smoothing)
  claim patch.has_tiles(
    after.listed(smoothing, start.end, after.end),
    patch.spots(patch.left, window.right),
  )

  tiles_join(patch, done, done_spots, added, added_spots, patch.spots(patch.left, window.right))
}

// If no character reaches a window, there's no need for it or any more.
proof fn rest_is_blank(patch: Patch, window: Window, tiles: [Tile]) {
  (line, left) = (patch.line, window.left)
  (spans, column) = (line.stretch.spans, line.column)
  (done, all) = (patch.spots(patch.left, left), patch.spots(patch.left, patch.right))

  require patch.left <= left <= patch.right, window.origin == 3 * column.left + column.indent
  require window.is_past(spans, spans.size), patch.has_tiles(tiles, done)

  claim patch.is_made_of(tiles)

  prove every x in left..patch.right {
    every stripe in 0..3 {
      every row in 0..window_rows { patch.coverage(x, stripe, row) == 0 }
    }
  } by {
    along = line.along(x, stripe)
    earlier_spans_fall_short(window, spans, line.smoothing, along, patch.top * band_rows + row)
  }

  blanks_need_no_tiles(patch, tiles, done, all)
}
