// Draws a line, by working out the tiles of each strip of it and blending them.
part proofs/line

import ./area { Area }
import ./ideal { Line, other_rows_are_blank }
import ./patch { Patch, Tile, are_apart, has_spot }
import ./blend { blend_tiles }
import ./cache { Cache }
import ./canvas {
  Canvas, coverage_in, has_room, inked, level_at, paints_further, paints_next_tile, paints_tile,
  stripe_for,
}
import ./cell { Cell, extent }
import ./coverage { home_band, window_bands, window_rows }
import ./font { Font }
import ./glyph { band_rows }
import ./ink { Ink }
import ./lanes { block_pixels, pixel_bytes }
import ./mix_tables { Mixer, MixTables }
import ./paper { blend_on_paper }
import ./ramp { Ramps }
import ./span { Span, line_is_too_long }
import ./stretch { Stretch }
import ./strip { Strip }
import ./target { Target, bounds, bytes_needed, same_outside, smoothing_of }
import ./tiles { Tiles, View, are_whole, listed_alike, tile_edge }

// A plain line, or one stretch of a line, as it's drawn. Only claims use this, and it has nothing
// of the painter's.
pub spec data Drawing { target: Target, cell: Cell, stretch: Stretch, ink: Ink }

pub spec fn Drawing.plain(target: Target, cell: Cell, text: Str, font: Font, ink: Ink) -> Drawing {
  Drawing { target, cell, stretch: Stretch { spans: [Span { font, text }] }, ink }
}

// Whether each pixel of the cell has had the line's coverage blended into it.
pub spec fn Drawing.turns(self, before: [u8], after: [u8]) -> Bool {
  opaque

  every x in @visible().left..@visible().right {
    every y in @visible().top..@visible().bottom {
      every byte in 0..pixel_bytes {
        level_at(after, @target, x, y, byte)
          == inked(before, @target, @ink, x, y, byte, @coverage(x, y, byte))
      }
    }
  }
}

pub spec fn Drawing.coverage(self, x: Int, y: Int, byte: Int) -> Int {
  @line().coverage(x, stripe_for(@target, byte), y - @baseline())
}

pub spec fn Drawing.line(self) -> Line { Line.of(@stretch, smoothing_of(@target), @cell) }

pub spec fn Drawing.baseline(self) -> Int { @cell.top + @cell.baseline }

pub spec fn Drawing.visible(self) -> Area { visible_part(@target, @cell) }

pub spec fn visible_part(target: Target, cell: Cell) -> Area {
  Area {
    left: max(cell.left, 0),
    top: max(cell.top, 0),
    right: min(cell.left + cell.width, target.width),
    bottom: min(cell.top + cell.height, target.height),
  }
}

// All that a painter keeps from one line to the next.
pub type Memory { cache: Cache, ramps: Ramps, tables: MixTables }

pub spec fn Memory.tells_apart(self, font: Font) -> Bool { @cache.tells_apart(font) }

pub spec fn Memory.adds_only(self, earlier: Memory, stretch: Stretch) -> Bool {
  @cache.adds_only(earlier.cache, stretch)
}

// Whether it can tell each of a stretch's fonts from those that it has met, and from each other.
pub spec fn Memory.knows(self, stretch: Stretch) -> Bool {
  every span in stretch.spans {
    @tells_apart(span.font) and not stretch.collides_with(span.font)
  }
}

// The types of the other parts bound those.
pub spec fn Memory.is_bounded(self, width: Int) -> Bool { @cache.is_bounded(width) }

pub fn Memory.new() -> Memory {
  claim result.is_bounded(0) and every font: Font { result.tells_apart(font) }

  Memory { cache: Cache.new(), ramps: Ramps.new(), tables: MixTables.new() }
}

pub fn Memory.draw(
  edit self,
  edit pixels: [u8],
  target: Target,
  cell: Cell,
  stretch: Stretch,
  ink: Ink,
) {
  spec drawing = Drawing { target, cell, stretch, ink }
  spec is_known = (old self).knows(stretch)

  proved require pixels.size >= bytes_needed(target)

  claim never panics except [line_is_too_long]
  claim same_outside(drawing.visible(), target.stride, old pixels, pixels)
  claim if is_known { drawing.turns(old pixels, pixels) }
  claim @adds_only(old self, stretch)
  claim every width in target.width..1 << 31 {
    if (old self).is_bounded(width) { @is_bounded(width) }
  }

  visible = extent(cell).intersection(bounds(target))
  baseline = cell.top + cell.baseline
  (highest, lowest) = stretch.rows()
  first_row = max(visible.top - baseline, highest)
  end_row = min(visible.bottom - baseline, lowest)
  if visible.is_empty() or end_row <= first_row {
    proof starts_drawing(drawing, highest, lowest, baseline + first_row, pixels)
    proof ends_drawing(drawing, highest, lowest, baseline + first_row, pixels, pixels)
    return
  }

  @ramps.start_line()
  first_band = first_row.floor_div(band_rows)
  var top = first_band - (first_band - home_band).floor_mod(window_bands)

  // No glyph reaches the visible rows above the first strip.
  proof starts_drawing(drawing, highest, lowest, baseline + top * band_rows, pixels)
  while top * band_rows < end_row {
    // Strips don't overlap, so each pixel is blended just once.
    invariant if is_known {
      @knows(stretch) and drawing.is_done_above(baseline + top * band_rows, old pixels, pixels)
    }

    strip = Strip {
      left: tile_edge(visible.left),
      right: visible.right,
      top,
      smoothing: smoothing_of(target),
    }

    place = @cache.find_or_make(strip, cell, stretch)
    view = View {
      left: visible.left,
      top: visible.top,
      right: visible.right,
      bottom: visible.bottom,
      first_row: baseline + top * band_rows,
    }

    spec before = pixels
    tiles = @cache.tiles(place)
    blend(edit pixels, target, view, tiles, ink, edit @ramps, edit @tables)
    proof if is_known {
      draws_next_strip(
        drawing,
        view,
        top,
        tiles.between(strip.smoothing, 0, tiles.spots.size),
        old pixels,
        before,
        pixels,
      )
    }

    top += window_bands
  }

  // No glyph reaches the rows below the last strip.
  proof if is_known {
    ends_drawing(drawing, highest, lowest, baseline + top * band_rows, old pixels, pixels)
  }
}

// Blends tiles through a ramp wherever the paper is plain, and the slow way elsewhere.
fn blend(
  edit pixels: [u8],
  target: Target,
  view: View,
  tiles: Tiles,
  ink: Ink,
  edit ramps: Ramps,
  edit tables: MixTables,
) {
  proved require has_room(target, view, pixels.size),
    are_whole(smoothing_of(target), tiles.spots.size)

  spec canvas = Canvas { target, view, ink }

  claim never panics
  claim same_outside(view.shown(), target.stride, old pixels, pixels)
  claim canvas.paints_between(tiles, 0, tiles.spots.size, old pixels, pixels)

  (size, step) = (tiles.spots.size, smoothing_of(target).pixel_columns)
  var at: Size = 0, batch = step
  while at < size {
    decreases size - at
    invariant at <= size
      and are_whole(smoothing_of(target), at)
      and are_whole(smoothing_of(target), batch)

    spec before = pixels
    area = view.area(tiles.spots[at])
    if area.is_empty() {
      proof paints_next_tile(canvas, tiles, at, old pixels, pixels, pixels)
      at += step
      continue
    }

    if likely_paper(pixels, target, area) is some(paper)
        and ramps.find(ink, paper, target) is some(ramp) {
      done = blend_on_paper(
        edit pixels,
        target,
        view,
        tiles.part(at, size),
        paper,
        ramps.items[ramp],
        proof_only(ink),
      )
      proof paints_part(canvas, tiles, tiles.part(at, size), at, done, old pixels, before, pixels)
      if done > 0 {
        (at, batch) = (at + done, step)
        continue
      }
    }

    // The longer that the paper hasn't been plain, the less often it's tried.
    end = min(at + batch, size)
    tables.charge(ink, (end - at) / step)
    spec unblended = pixels
    blend_tiles(edit pixels, target, view, tiles.part(at, end), Mixer {
      ink,
      table: tables.latest(),
    })

    proof paints_part(
      canvas,
      tiles,
      tiles.part(at, end),
      at,
      end - at,
      old pixels,
      unblended,
      pixels,
    )
    (at, batch) = (end, 2 * (end - at))
  }
}

// Returns an area's color, if two opposite corners agree on it.
fn likely_paper(pixels: [u8], target: Target, area: Area) -> u32? {
  proved require area.is_within(bounds(target)),
    not area.is_empty(),
    pixels.size >= bytes_needed(target)

  claim never panics

  first = pixels.load_le32(area.top * target.stride + area.left * pixel_bytes)
  last = pixels.load_le32((area.bottom - 1) * target.stride + (area.right - 1) * pixel_bytes)
  if first == last { first } else { none }
}
