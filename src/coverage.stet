// The coverage of a line. Neighbors' fringes overlap, and they only cancel if they're added up
// before they're blended. That's done for one window of the line at a time, which stays in the
// processor's nearest cache.
import hint
import ./font { Cursor, Font, glyph_at }
import ./glyph { Smoothing, band_rows }
import ./pen { Pen, split }
import ./sheet { Image, Sheet, most_pieces }

pub const window_columns = 1536
pub const window_bands = 8

// One row of windows starts this many bands below the baseline, and holds all of a small font.
pub const home_band = -6

// There are spare columns between the bands and at both ends, so that a piece that's partly outside
// the window can be added whole. They're never read or cleared.
pub const margin = 144
pub const band_columns = margin + window_columns
const window_bytes = (window_bands * band_columns + margin) * band_rows

// Pieces that overlap are slow to add one after the other, since each load has to wait for the last
// store. So they're queued, and then taken from several parts of the queue in turn.
const queue_size = 1024
const queue_parts = 8
type Queued = Int where 0 <= it <= queue_size

data Scratch { bytes: [u8; window_bytes], pieces: [u32; queue_size], places: [u16; queue_size] }

pub type Coverage {
  scratch: Box<Scratch>,
  queued: Queued = 0,
  bands: u8 = 0,                // A bit for each band that may have ink.
  pub readonly width: Int = 0,  // There's no ink past this many pixels.
}

pub fn Coverage.new() -> Coverage {
  Coverage {
    scratch: Box.of(Scratch {
      bytes: [0; window_bytes],
      pieces: [0; queue_size],
      places: [0; queue_size],
    }),
  }
}

// A window shows the target's pixels from `left` to `right`, and starts `top` bands below the
// baseline.
pub data Window { left: Int, right: Int, top: Int }

pub fn window_width(smoothing: Smoothing) -> Int {
  if smoothing is :gray { window_columns } else { window_columns / 3 }
}

pub fn Coverage.has_ink(self, band: Int) -> Bool { (@bands >> band) & 1 == 1 }

// Returns a band's columns. Whoever reads them has to leave them blank for the next window.
pub inline fn Coverage.band(self, band: Int) -> edit [u8] {
  @scratch.bytes[(band * band_columns + margin) * band_rows..][..window_columns * band_rows]
}

// Returns the first stripe from which a glyph can reach a pixel, or any that's right of it.
pub fn first_to_reach(font: Font, pixel: Int) -> Int { 3 * (pixel - font.reach.right + 1) }

// Adds up the glyphs that reach a window, and returns where to start for the next one on its right.
pub simd fn Coverage.gather(
  edit self,
  font: Font,
  sheet: Sheet,
  text: Str,
  from: Cursor,
  window: Window,
) -> Cursor {
  @bands = 0
  next = @add_glyphs(font, sheet, text, from, first_to_reach(font, window.right), window)
  end = @add_glyphs(font, sheet, text, next, 3 * (window.right - font.reach.left), window)
  reached = split(end.pen.stripe).0 + font.reach.right - window.left
  @width = reached.clamp(0, window_width(sheet.smoothing))
  match sheet.smoothing {
    :striped => add_queue<128>(edit @scratch, @queued, sheet.pieces)
    :gray => add_queue<32>(edit @scratch, @queued, sheet.pieces)
  }

  @queued = 0
  next
}

// Adds or queues the glyphs whose pens are before stripe `limit`.
simd fn Coverage.add_glyphs(
  edit self,
  font: Font,
  sheet: Sheet,
  text: Str,
  from: Cursor,
  limit: Int,
  window: Window,
) -> Cursor {
  var cursor = copy from
  while cursor.at < text.size and cursor.pen.stripe < limit {
    if window.top == home_band {
      cursor = @queue_glyphs(font, sheet, text, cursor, limit, window.left)
      if cursor.at == text.size or cursor.pen.stripe >= limit { break }
    }

    (id, next) = glyph_at(font, text, cursor.at)
    (pixel, offset) = split(cursor.pen.stripe)
    @add_image(sheet, sheet.images[3 * id + offset], pixel, window)
    cursor = Cursor { at: next, pen: cursor.pen.after(font.steps[id], font.scale.units) }
  }

  cursor
}

// A small image stays within the margins if its pen is no more than this many pixels outside.
const slack = margin / 6

// Queues glyphs for as long as they're small, near the window and before stripe `limit`.
simd fn Coverage.queue_glyphs(
  edit self,
  font: Font,
  sheet: Sheet,
  text: Str,
  from: Cursor,
  limit: Int,
  left: Int,
) -> Cursor {
  hint.no_inline()
  pixel_columns = sheet.smoothing.pixel_columns
  origin = 3 * (left - slack)
  end = min(limit - origin, 3 * (window_width(sheet.smoothing) + 2 * slack))
  (steps, images, units) = (font.steps[..], sheet.images[..], font.scale.units)
  edit scratch = @scratch
  var at = from.at, pen = Pen { ..from.pen, stripe: from.pen.stripe - origin }
  var queued = @queued, bands = @bands
  while at < text.size and 0 <= pen.stripe < end and queued <= queue_size - most_pieces {
    (id, next) = glyph_at(font, text, at)
    (pixel, offset) = split(pen.stripe)
    image = images[3 * id + offset]
    if image.count > most_pieces { break }

    // Every place is written, to save a branch, and the next glyph overwrites the unused ones.
    column = u16.wrap((pixel - slack) * pixel_columns)
    var places = [u16(0); most_pieces], pieces = [u32(0); most_pieces]
    for k in 0..most_pieces { places[k] = image.places[k] +% column }
    for k in 0..most_pieces { pieces[k] = image.first_piece +% u32(k) }
    for k in 0..most_pieces { scratch.places[queued + k] = places[k] }
    for k in 0..most_pieces { scratch.pieces[queued + k] = pieces[k] }
    queued += image.count
    bands |= image.bands
    (at, pen) = (next, pen.after(steps[id], units))
  }

  (@queued, @bands) = (queued, bands)
  Cursor { at, pen: Pen { ..pen, stripe: pen.stripe + origin } }
}

inline fn add_queue<size>(edit scratch: Scratch, queued: Queued, pieces: [u8]) {
  part_size = queued / queue_parts
  for turn in 0..part_size {
    for part in 0..queue_parts {
      at = part * part_size + turn
      add_piece<size>(edit scratch.bytes, scratch.places[at], pieces, scratch.pieces[at])
    }
  }

  for at in queue_parts * part_size..queued {
    add_piece<size>(edit scratch.bytes, scratch.places[at], pieces, scratch.pieces[at])
  }
}

// Adds those pieces of an image that are in the window, wherever its pen is.
inline fn Coverage.add_image(edit self, sheet: Sheet, image: Image, pixel: Int, window: Window) {
  (pixel_columns, columns) = (sheet.smoothing.pixel_columns, sheet.smoothing.piece_columns)
  left = (pixel - window.left) * pixel_columns + image.left
  width = (window.right - window.left) * pixel_columns
  first = max(-left, 0) / columns
  last = min((width - left).ceil_div(columns), Int(image.across))
  top = image.top - window.top
  for band in max(top, 0)..min(top + image.down, window_bands) {
    @bands |= u8(1) << band
    for across in first..last {
      place = band * band_columns + margin + left + across * columns
      piece = image.first_piece + (band - top) * image.across + across
      match sheet.smoothing {
        :striped => add_piece<128>(edit @scratch.bytes, place, sheet.pieces, piece)
        :gray => add_piece<32>(edit @scratch.bytes, place, sheet.pieces, piece)
      }
    }
  }
}

inline fn add_piece<size>(edit bytes: [u8; window_bytes], place: Size, pieces: [u8], piece: Size) {
  edit under = bytes[place * band_rows..place * band_rows + size]
  over = pieces[piece * size..piece * size + size]

  // Where glyphs overlap, a stripe can't be more than fully covered.
  var sum = [u8(0); size]
  for k in 0..size { sum[k] = under[k].saturating_add(over[k]) }
  for k in 0..size { under[k] = sum[k] }
}
