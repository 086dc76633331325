// Why blending each strip's tiles draws the line.
part of line

proof fn paints_part(
  canvas: Canvas,
  tiles: Tiles,
  part: Tiles,
  from: Int,
  size: Int,
  start: [u8],
  before: [u8],
  after: [u8],
) {
  smoothing = smoothing_of(canvas.target)

  require 0 <= from,
    0 <= size <= part.spots.size <= tiles.spots.size - from,
    are_whole(smoothing, from)
  require part.vectors == tiles.vectors[from..from + part.spots.size],
    part.spots == tiles.spots[from..from + part.spots.size]
  require canvas.paints_between(tiles, 0, from, start, before),
    canvas.paints_between(part, 0, size, before, after)

  claim canvas.paints_between(tiles, 0, from + size, start, after)

  listed_alike(part.vectors, part.spots, 0, tiles.vectors, tiles.spots, from, size, smoothing)
  paints_further(canvas, tiles, from, from + size, start, before, after)
}

proof fn coverage_is_one_tiles(patch: Patch, tiles: [Tile], x: Int, stripe: Int, row: Int) {
  require are_apart(tiles), every tile in tiles { patch.has_tile(tile) }
  require 0 <= x < patch.right - patch.left, 0 <= stripe < 3

  (across, band) = (x / block_pixels, row.floor_div(band_rows))

  claim coverage_in(tiles, x, stripe, row)
    == if has_spot(tiles, across, band) { patch.coverage(patch.left + x, stripe, row) } else { 0 }

  if tiles.last() is some(last) {
    earlier = tiles[..tiles.size - 1]
    coverage_is_one_tiles(patch, earlier, x, stripe, row)
    is_last = last.across == across and last.band == band
    prove last.level(x - last.across * block_pixels, stripe, row - last.band * band_rows)
      == if is_last { patch.coverage(patch.left + x, stripe, row) } else { 0 }
  }
}

proof fn draws_next_strip(
  drawing: Drawing,
  view: View,
  top: Int,
  tiles: [Tile],
  start: [u8],
  before: [u8],
  after: [u8],
) {
  canvas = Canvas { target: drawing.target, view, ink: drawing.ink }
  patch = Patch { line: drawing.line(), left: canvas.edge(), right: view.right, top }

  require view.shown() == drawing.visible(), view.first_row == drawing.baseline() + top * band_rows
  require patch.is_made_of(tiles), not are_apart(tiles) or canvas.paints(tiles, before, after)
  require drawing.is_done_above(view.first_row, start, before)

  claim drawing.is_done_above(view.first_row + window_rows, start, after)

  prove canvas.paints(tiles, before, after)
  prove every x in view.left..view.right {
    every y in view.top..view.bottom {
      every byte in 0..pixel_bytes {
        canvas.coverage(tiles, x, y, byte)
          == if 0 <= y - view.first_row < window_rows { drawing.coverage(x, y, byte) } else { 0 }
      }
    }
  } by {
    (along, row) = (x - patch.left, y - view.first_row)
    (across, band) = (along / block_pixels, row.floor_div(band_rows))
    coverage_is_one_tiles(patch, tiles, along, stripe_for(drawing.target, byte), row)
    prove if 0 <= row < window_rows {
      has_spot(tiles, across, band) or patch.is_blank(across, band)
    } else {
      not has_spot(tiles, across, band)
    }
  }
}

// Whether the rows above `end` have been drawn, and the others haven't been touched.
spec fn Drawing.is_done_above(self, end: Int, before: [u8], after: [u8]) -> Bool {
  opaque

  every x in @visible().left..@visible().right {
    every y in @visible().top..@visible().bottom {
      every byte in 0..pixel_bytes {
        level_at(after, @target, x, y, byte) == inked(
          before,
          @target,
          @ink,
          x,
          y,
          byte,
          if y < end { @coverage(x, y, byte) } else { 0 },
        )
      }
    }
  }
}

spec fn Drawing.keeps_to(self, top: Int, bottom: Int) -> Bool {
  every span in @stretch.spans { span.keeps_to(top, bottom) }
}

// There's nothing to draw in the rows from `from` to `to`.
proof fn skips_rows(
  drawing: Drawing,
  top: Int,
  bottom: Int,
  from: Int,
  to: Int,
  before: [u8],
  after: [u8],
) {
  (visible, line, baseline) = (drawing.visible(), drawing.line(), drawing.baseline())

  require from <= to, drawing.keeps_to(top, bottom), drawing.is_done_above(from, before, after)
  require visible.is_empty()
    or min(min(to, visible.bottom), baseline + bottom)
      <= max(max(from, visible.top), baseline + top)

  claim drawing.is_done_above(to, before, after)

  prove every x in visible.left..visible.right {
    every y in max(from, visible.top)..min(to, visible.bottom) {
      every byte in 0..pixel_bytes { drawing.coverage(x, y, byte) == 0 }
    }
  } by {
    along = line.along(x, stripe_for(drawing.target, byte))
    other_rows_are_blank(drawing.stretch.spans, line.smoothing, top, bottom, along, y - baseline)
  }
}

proof fn starts_drawing(drawing: Drawing, top: Int, bottom: Int, row: Int, pixels: [u8]) {
  require drawing.keeps_to(top, bottom), row <= max(drawing.visible().top, drawing.baseline() + top)

  claim drawing.is_done_above(row, pixels, pixels)

  skips_rows(drawing, top, bottom, min(row, drawing.visible().top), row, pixels, pixels)
}

proof fn ends_drawing(
  drawing: Drawing,
  top: Int,
  bottom: Int,
  row: Int,
  before: [u8],
  after: [u8],
) {
  visible = drawing.visible()

  require drawing.keeps_to(top, bottom), drawing.is_done_above(row, before, after)
  require visible.is_empty() or row >= min(visible.bottom, drawing.baseline() + bottom)

  claim drawing.turns(before, after)

  skips_rows(drawing, top, bottom, row, max(row, visible.bottom), before, after)
}
