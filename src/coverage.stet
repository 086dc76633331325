// The coverage of a line. Neighbors' fringes overlap, and they only cancel if they're added up
// before they're blended. That's done for one window of the line at a time, which stays in the
// processor's nearest cache.
part proofs/queue, proofs/gather, proofs/window

import cpu/simd512
import ./font { Font }
import ./glyph { Smoothing, band_rows }
import ./ideal {
  adds_one_glyph, earlier_glyphs_fall_short, ink_before, ink_of, later_glyphs_fall_short,
}
import ./pen { split, ticks_per_unit, ticks_round_alike }
import ./sheet { Glyph, Sheet, most_pieces, not_small }
import ./span {
  Cursor, Span, are_before, glyph_at, id_at, line_is_too_long, moves_by_advance, pen_at,
  starts_char, stripe_of, stripes_are_in_order, to_pen,
}

pub const window_columns = 1536
pub const window_bands = 8
pub const window_rows = window_bands * band_rows

// One row of windows starts this many bands below the baseline, and holds all of a small font.
pub const home_band = -6

// There are spare columns between the bands and at both ends, so that a piece that's partly outside
// the window can be added whole. They're never read or cleared.
pub const margin = 144
pub const band_columns = margin + window_columns
const window_bytes = (window_bands * band_columns + margin) * band_rows

// Pieces that overlap are slow to add one after the other, since each load has to wait for the last
// store. So they're queued, and then taken from several parts of the queue in turn.
const queue_size = 1024
const queue_parts = 8
type Queued = Int where 0 <= it <= queue_size

data Scratch {
  bytes: [u8; window_bytes],
  pieces: [u32; queue_size + most_pieces],
  places: [u16; queue_size + most_pieces],
}

pub type Coverage {
  scratch: Box<Scratch>,
  queued: Queued = 0,
  pub readonly bands: u8 = 0,   // A bit for each band that may have ink.
  pub readonly width: Int = 0,  // There's no ink past this many pixels.
}

pub spec fn Coverage.level(self, column: Int, row: Int) -> Int {
  level_in(@scratch.bytes, column, row)
}

spec fn level_in(bytes: [u8; window_bytes], column: Int, row: Int) -> Int {
  opaque

  claim 0 <= result <= 255

  if 0 <= column < window_columns and 0 <= row < window_rows {
    bytes[byte_at(column, row)]
  } else {
    0
  }
}

spec fn byte_at(column: Int, row: Int) -> Int {
  (row / band_rows * band_columns + margin + column) * band_rows + row % band_rows
}

pub spec fn Coverage.is_blank(self) -> Bool {
  every column in 0..window_columns {
    every row in 0..window_rows { @level(column, row) == 0 }
  }
}

// Whether all of the ink is in the bands and the width that were noted.
pub spec fn Coverage.is_noted(self, smoothing: Smoothing) -> Bool {
  0 <= smoothing.columns(@width) <= window_columns and every column in 0..window_columns {
    every row in 0..window_rows {
      @level(column, row) == 0
        or (has_band(@bands, row / band_rows) and column < smoothing.columns(@width))
    }
  }
}

pub spec fn has_band(bands: u8, band: Int) -> Bool {
  0 <= band < window_bands and (bands >> band) & 1 == 1
}

pub fn Coverage.new() -> Coverage {
  claim result.is_blank()

  Coverage {
    scratch: Box.of(Scratch {
      bytes: [0; window_bytes],
      pieces: [0; queue_size + most_pieces],
      places: [0; queue_size + most_pieces],
    }),
  }
}

// A pixel or a stripe of the target, or of a cell that may be far off it.
pub type Position = Int where -(1 << 36) < it < 1 << 36

// A window shows the target's pixels from `left` to `right`, and starts `top` bands below the
// baseline of a line that starts on the target's stripe `origin`.
pub data Window { left: Position, right: Position, top: Position, origin: Position }

pub spec fn Window.fits(self, smoothing: Smoothing) -> Bool {
  0 <= @columns(smoothing) <= window_columns
}

pub spec fn Window.columns(self, smoothing: Smoothing) -> Int { smoothing.columns(@right - @left) }

// What the characters before byte `end` should add up to, at one of the window's columns and rows.
pub spec fn Window.ink(
  self,
  span: Span,
  smoothing: Smoothing,
  end: Int,
  column: Int,
  row: Int,
) -> Int {
  ink_before(span, smoothing, end, @along(smoothing, column), @top * band_rows + row)
}

// How many stripes along the line a column starts.
pub spec fn Window.along(self, smoothing: Smoothing, column: Int) -> Int {
  3 * @left - @origin + smoothing.stripes(column)
}

// Whether no character before a cursor reaches the window.
pub spec fn Window.starts_after(self, span: Span, cursor: Cursor) -> Bool {
  cursor.is_on(span)
    and are_before(span, cursor.at, 3 * (@left - span.font.reach.right + 1) - @origin)
}

// The same, for a cursor in the span `first`, and all the spans before that.
pub spec fn Window.starts_at(self, spans: [Span], first: Int, cursor: Cursor) -> Bool {
  0 <= first < spans.size and @starts_after(spans[first], cursor) and @is_past(spans, first)
}

// Whether no character of the first `count` spans reaches the window.
pub spec fn Window.is_past(self, spans: [Span], count: Int) -> Bool {
  every at, span in spans {
    at >= count
      or are_before(span, span.text.size, 3 * (@left - span.font.reach.right + 1) - @origin)
  }
}

// Whether the window has the sum of all of some spans' glyphs, as far as solid.
pub spec fn Coverage.shows(self, spans: [Span], smoothing: Smoothing, window: Window) -> Bool {
  @is_noted(smoothing) and every column in 0..window.columns(smoothing) {
    every row in 0..window_rows {
      ink = ink_of(spans, smoothing, window.along(smoothing, column), window.top * band_rows + row)
      @level(column, row) == min(ink, 255)
    }
  }
}

// Whether all of a span's glyphs have been added to an earlier window, as far as solid.
pub spec fn Coverage.adds(
  self,
  earlier: Coverage,
  span: Span,
  smoothing: Smoothing,
  window: Window,
) -> Bool {
  @is_noted(smoothing) and every column in 0..window.columns(smoothing) {
    every row in 0..window_rows {
      ink = window.ink(span, smoothing, span.text.size, column, row)
      @level(column, row) == min(earlier.level(column, row) + ink, 255)
    }
  }
}

pub fn window_width(smoothing: Smoothing) -> Int {
  if smoothing is :gray { window_columns } else { window_columns / 3 }
}

pub fn Coverage.has_ink(self, band: Int) -> Bool {
  proved require 0 <= band < window_bands

  (@bands >> band) & 1 == 1
}

// Returns a band's columns. Whoever reads them has to leave them blank for the next window.
pub inline fn Coverage.band(self, band: Int) -> edit [u8] {
  @scratch.bytes[(band * band_columns + margin) * band_rows..][..window_columns * band_rows]
}

// Returns how many stripes along its line a glyph has to be, to reach a pixel or any right of it.
pub fn first_to_reach(font: Font, origin: Position, pixel: Position) -> Int {
  3 * (pixel - font.reach.right + 1) - origin
}

// Adds up the glyphs that reach a window, from a place in the span `first` on. Returns the place
// after the last of that span's.
pub fn Coverage.gather(
  edit self,
  spans: [Span],
  smoothing: Smoothing,
  first: Size,
  from: Cursor,
  window: Window,
) -> Cursor {
  proved require first < spans.size, from.is_on(spans[first]), window.fits(smoothing)

  spec is_ready = (old self).is_blank() and window.starts_at(spans, first, from)

  claim never panics except [line_is_too_long]
  claim result.is_on(spans[first])
  claim if is_ready { @shows(spans, smoothing, window) }

  (@bands, @width) = (0, 0)
  spec blank = self
  end = @add_span(spans[first], smoothing, from, window)
  proof if is_ready {
    adds_first_span(spans, first, smoothing, window, blank, self)
  }

  for later in first + 1..spans.size {
    // The window has the sum of the spans so far, including any before `first`.
    invariant if is_ready { @shows(spans[..later], smoothing, window) }

    spec before = self
    _ = @add_span(spans[later], smoothing, spans[later].beginning(), window)
    proof if is_ready {
      adds_next_span(spans, later, smoothing, window, before, self)
    }
  }

  end
}

// Adds a span's glyphs that reach a window, and returns the place after the last.
simd fn Coverage.add_span(
  edit self,
  span: Span,
  smoothing: Smoothing,
  from: Cursor,
  window: Window,
) -> Cursor {
  proved require from.is_on(span), window.fits(smoothing)

  claim never panics except [line_is_too_long]
  claim result.is_on(span)

  // Every character's own glyph is there, on its nearest stripe. So no ink is dropped by starting
  // at `from`, or by stopping before the end.
  claim if (old self).is_noted(smoothing) and window.starts_after(span, from) {
    @adds(old self, span, smoothing, window)
  }

  simd512.enable()
  match smoothing {
    :striped => @gather_from<96>(span, span.font.striped, :striped, from, window)
    :gray => @gather_from<32>(span, span.font.gray, :gray, from, window)
  }
}

// Each smoothing gets its own copy of this, for pieces of `size` bytes.
inline fn Coverage.gather_from<size>(
  edit self,
  span: Span,
  sheet: Sheet,
  smoothing: Smoothing,
  from: Cursor,
  window: Window,
) -> Cursor {
  proved require from.is_on(span), window.fits(smoothing)
  proved require sheet == span.font.sheet(smoothing), size == piece_size(smoothing)

  spec is_ready = (old self).is_noted(smoothing) and window.starts_after(span, from)
  spec job = Job { span, smoothing, window, under: (old @scratch).bytes }

  claim never panics except [line_is_too_long]
  claim result.is_on(span)
  claim if is_ready { @adds(old self, span, smoothing, window) }

  (font, text) = (span.font, span.text)
  @queued = 0
  proof if is_ready { starts_with_earlier_ink(job, @scratch, @bands, from) }
  limit = 3 * (window.right - font.reach.left) - window.origin
  var cursor = copy from, stripe = 0
  loop {
    decreases text.size - cursor.at
    invariant cursor.is_on(span) and job.queue(@scratch).is_in_range(@queued)

    // Each character before the cursor is either in the window or in the queue.
    invariant if is_ready { job.is_done_to(cursor.at, @scratch, @queued, @bands) }

    if window.top == home_band {
      cursor = @queue_glyphs(span, sheet, cursor, limit, window, proof_only(job.under))
    }

    stripe = font.ruler.nearest_stripe(cursor.pen)
    if cursor.at == text.size or stripe >= limit { break }

    spec before = self
    proof moves_by_advance(span, cursor.at)
    (id, next) = glyph_at(font, text, cursor.at)
    @add_glyph<size>(sheet, smoothing, id, window.origin + stripe - 3 * window.left, window)
    proof if is_ready { adds_next_glyph(job, cursor.at, before, self) }
    cursor = Cursor { at: next, pen: to_pen(cursor.pen + sheet.glyphs[id].advance, span) }
  }

  spec queued: Scratch = @scratch
  if smoothing is :gray { choose_offsets(edit @scratch, @queued) }
  spec chosen = Queue.of(@scratch, size, 1, sheet.pieces)
  prove every byte in 0..window_bytes {
    chosen.ink(@queued, byte) == job.queue(queued).ink(@queued, byte)
  } by {
    queues_agree(chosen, job.queue(queued), @queued, byte)
  }

  add_queue<size>(edit @scratch, @queued, sheet.pieces)
  proof if is_ready {
    ends_whole(job, cursor.at, queued, @queued, @bands, @scratch.bytes)
  }

  reached = split(window.origin + stripe).0 + font.reach.right - window.left
  @width = max(@width, reached.clamp(0, window_width(smoothing)))
  cursor
}

// A small glyph stays within the margins if its pen is no more than this many pixels outside.
pub const slack = margin / 6

// Queues glyphs for as long as they're small, near the window and less than `limit` stripes along.
simd fn Coverage.queue_glyphs(
  edit self,
  span: Span,
  sheet: Sheet,
  from: Cursor,
  limit: Int,
  window: Window,
  under: ProofOnly<[u8; window_bytes]>,
) -> Cursor {
  proved require from.is_on(span), sheet == span.font.sheet(sheet.smoothing)
  proved require window.top == home_band, limit.abs() < 1 << 48

  spec job = Job { span, smoothing: sheet.smoothing, window, under }
  spec was_done = job.is_done_to(from.at, old @scratch, old @queued, old @bands)
  spec was_in_range = job.queue(old @scratch).is_in_range(old @queued)

  claim never panics except [line_is_too_long]
  claim result.is_on(span)
  claim result.at >= from.at  // `stet add` only sees that gathering ends if this stands alone.
  claim if was_done { job.is_done_to(result.at, @scratch, @queued, @bands) }
  claim if was_in_range { job.queue(@scratch).is_in_range(@queued) }

  simd512.enable()
  (font, text) = (span.font, span.text)
  first = 3 * (window.left - slack) - window.origin
  room = min(limit - first, 3 * (window_width(sheet.smoothing) + 2 * slack))
  ruler = copy font.ruler
  if not first <= ruler.nearest_stripe(from.pen) < first + room { return from }

  edit scratch = @scratch
  glyphs = sheet.glyphs[..]
  start = ruler.ticks_past(from.pen, first)
  var at = from.at, ticks = start, queued = @queued, bands = @bands
  while at < text.size {
    invariant text.is_boundary(at)
    invariant ticks == start + ticks_per_unit * (pen_at(span, at) - from.pen) and ticks < 1 << 48

    proof moves_by_advance(span, at)
    stripe = ruler.stripe_at(ticks)
    if stripe >= u64(room) { break }
    (id, next) = glyph_at(font, text, at)
    glyph = glyphs[id]
    if queued + glyph.count > queue_size { break }

    spec before: Scratch = scratch
    proof small_glyph_is_in_range(sheet, id, stripe)
    enqueue(edit scratch, queued, glyph, u16(stripe))

    proof ticks_round_alike(pen_at(span, at), ruler.units, first, ticks)
    proof if was_done {
      queues_next_glyph(job, at, stripe, queued, bands, before, scratch)
    }

    queued += glyph.count
    bands |= glyph.bands
    (at, ticks) = (next, ticks + u64(ticks_per_unit * glyph.advance))
  }

  (@queued, @bands) = (queued, bands)
  Cursor { at, pen: to_pen(from.pen + Int(ticks - start) / ticks_per_unit, span) }
}

// The glyph's pen is `stripe` stripes past the start of the slack.
inline fn enqueue(edit scratch: Scratch, queued: Queued, glyph: Glyph, stripe: u16) {
  claim never panics
  claim is_enqueued(old scratch, scratch, queued, glyph, stripe)

  // Every place is written, to save a branch, and the next glyph overwrites the unused ones.
  var places = [u16(0); most_pieces], pieces = [u32(0); most_pieces]
  for k in 0..most_pieces { places[k] = glyph.places[k] +% stripe }
  for k in 0..most_pieces { pieces[k] = glyph.first_piece + u32(k) }
  for k in 0..most_pieces { scratch.places[queued + k] = places[k] }
  for k in 0..most_pieces { scratch.pieces[queued + k] = pieces[k] }
}

// Turns each place from a stripe into a pixel, and picks the piece for the offset that's left over.
inline fn choose_offsets(edit scratch: Scratch, queued: Queued) {
  proved require every at in 0..queued { scratch.pieces[at] < (1 << 32) / 3 }

  claim never panics

  // A piece's pixel and its offset add up to its stripe.
  claim every at in 0..queued {
    3 * scratch.places[at] + scratch.pieces[at] % 3 == (old scratch).places[at]
      and scratch.pieces[at] / 3 == (old scratch).pieces[at]
  }

  claim scratch.bytes == old scratch.bytes

  for at in 0..queued {
    scratch.pieces[at] = 3 * scratch.pieces[at] + u32(scratch.places[at] % 3)
    scratch.places[at] /= 3
  }
}

inline fn add_queue<size>(edit scratch: Scratch, queued: Queued, pieces: [u8]) {
  spec queue = Queue.of(old scratch, size, 1, pieces)

  proved require queue.is_in_range(queued)

  claim never panics

  // Each piece is added just once.
  claim every byte in 0..window_bytes {
    scratch.bytes[byte] == min((old scratch).bytes[byte] + queue.ink(queued, byte), 255)
  }

  part_size = queued / queue_parts
  for turn in 0..part_size {
    for part in 0..queue_parts {
      invariant every byte in 0..window_bytes {
        scratch.bytes[byte]
          == min((old scratch).bytes[byte] + queue.taken(part_size, turn, part, byte), 255)
      }

      at = part * part_size + turn
      add_piece<size>(edit scratch.bytes, scratch.places[at], pieces, scratch.pieces[at])
    }
  }

  prove every byte in 0..window_bytes {
    queue.taken(part_size, part_size, 0, byte) == queue.ink(queue_parts * part_size, byte)
  } by {
    parts_meet(queue, part_size, queue_parts, byte)
  }

  for at in queue_parts * part_size..queued {
    invariant every byte in 0..window_bytes {
      scratch.bytes[byte] == min((old scratch).bytes[byte] + queue.ink(at, byte), 255)
    }

    add_piece<size>(edit scratch.bytes, scratch.places[at], pieces, scratch.pieces[at])
  }
}

// Adds those pieces of any glyph that are in the window. Its pen is `stripe` stripes into that.
inline fn Coverage.add_glyph<size>(
  edit self,
  sheet: Sheet,
  smoothing: Smoothing,
  id: Size,
  stripe: Int,
  window: Window,
) {
  proved require sheet.smoothing == smoothing, size == piece_size(smoothing), window.fits(smoothing)
  proved require id < sheet.glyphs.size, stripe.abs() < 3 << 61

  spec stamp = Stamp { sheet, id, stripe, top: window.top }

  claim never panics
  claim stamp.is_added(window.columns(smoothing), (old @scratch).bytes, @scratch.bytes, @bands)
  claim @bands & old @bands == old @bands and @queued == old @queued
  claim @scratch.places == (old @scratch).places and @scratch.pieces == (old @scratch).pieces

  grid = sheet.grids[id]
  (column, picture) = smoothing.locate(stripe)
  first_piece = Int(sheet.glyphs[id].first_piece)
  (left, top) = (column + grid.left, grid.top - window.top)
  room = (window.right - window.left) * smoothing.pixel_columns - left
  first = max(-left, 0) / smoothing.piece_columns
  last = min(room.ceil_div(smoothing.piece_columns), Int(grid.across))
  prove left == stamp.left() and top == stamp.first_band()
  prove every x in 0..window_columns {
    every row in 0..window_rows {
      stamp.ink(x, row) == 0 or stamp.has(row / band_rows, stamp.across(x))
    }
  } by {
    ink_is_in_grid(stamp, x, row)
  }

  for band in max(top, 0)..min(top + grid.down, window_bands) {
    invariant stamp.is_added_up_to(first, last, band, first, (old @scratch).bytes, @scratch.bytes)
    invariant every done in max(top, 0)..band { has_band(@bands, done) }

    @bands |= u8(1) << band
    for across in first..last {
      invariant stamp.is_added_up_to(
        first,
        last,
        band,
        across,
        (old @scratch).bytes,
        @scratch.bytes,
      )

      spec before = @scratch.bytes
      place = band * band_columns + margin + left + across * smoothing.piece_columns
      piece = first_piece + (band - top) * grid.across + across
      add_piece<size>(
        edit @scratch.bytes,
        place,
        sheet.pieces,
        smoothing.pictures * piece + picture,
      )

      proof adds_next_piece(
        stamp,
        first,
        last,
        band,
        across,
        (old @scratch).bytes,
        before,
        @scratch.bytes,
      )
    }
  }
}

inline fn add_piece<size>(edit bytes: [u8; window_bytes], place: Size, pieces: [u8], piece: Size) {
  claim every byte in 0..window_bytes {
    bytes[byte] == min((old bytes)[byte] + piece_ink(size, pieces, place, piece, byte), 255)
  }

  edit under = bytes[place * band_rows..place * band_rows + size]
  over = pieces[piece * size..piece * size + size]

  // Where glyphs overlap, a stripe can't be more than fully covered.
  var sum = [u8(0); size]
  for k in 0..size { sum[k] = under[k].saturating_add(over[k]) }
  for k in 0..size { under[k] = sum[k] }
}
