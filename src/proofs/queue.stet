// What the queued pieces will add to each of a window's bytes.
part of coverage

spec fn piece_ink(size: Int, pieces: [u8], place: Int, piece: Int, byte: Int) -> Int {
  opaque

  claim result >= 0

  at = byte - place * band_rows
  if 0 <= at < size and 0 <= piece * size + at < pieces.size {
    pieces[piece * size + at]
  } else {
    0
  }
}

// A piece has three `versions` in gray until its offset has been chosen, and otherwise one.
spec data Queue {
  places: List<u16>,
  numbers: List<u32>,
  size: Int,
  versions: Int,
  pieces: List<u8>,
}

spec fn Queue.of(scratch: Scratch, size: Int, versions: Int, pieces: [u8]) -> Queue {
  Queue { places: scratch.places, numbers: scratch.pieces, size, versions, pieces }
}

spec fn Queue.ink_of(self, at: Int, byte: Int) -> Int {
  if not 0 <= at < min(@places.size, @numbers.size) { return 0 }
  (place, piece) = (Int(@places[at]), Int(@numbers[at]))
  if @versions == 1 {
    piece_ink(@size, @pieces, place, piece, byte)
  } else {
    piece_ink(@size, @pieces, place / 3, 3 * piece + place % 3, byte)
  }
}

// Whether each of the first `count` pieces exists, and has a place in the window or its margins.
spec fn Queue.is_in_range(self, count: Int) -> Bool {
  every at in 0..min(count, min(@places.size, @numbers.size)) {
    is_in_range(@size, @versions, @pieces.size, @places[at], @numbers[at])
  }
}

spec fn is_in_range(size: Int, versions: Int, bytes: Int, place: Int, piece: Int) -> Bool {
  if versions == 1 {
    return place * band_rows + size <= window_bytes and (piece + 1) * size <= bytes
  }

  place / 3 * band_rows + size <= window_bytes
    and 3 * (piece + 1) * size <= bytes
    and piece < (1 << 32) / 3
}

proof fn small_glyph_is_in_range(sheet: Sheet, id: Size, stripe: Int) {
  require id < sheet.glyphs.size

  (glyph, smoothing) = (sheet.glyphs[id], sheet.smoothing)

  require glyph.count != not_small, 0 <= stripe < smoothing.stripes(window_columns) + 6 * slack

  claim glyph.count <= most_pieces
  claim every k in 0..min(Int(glyph.count), most_pieces) {
    place = glyph.places[k] + stripe
    place < 1 << 16
      and is_in_range(
        piece_size(smoothing),
        smoothing.pictures,
        sheet.pieces.size,
        place,
        glyph.first_piece + k,
      )
  }
}

// The ink of the first `count` pieces.
spec fn Queue.ink(self, count: Int, byte: Int) -> Int {
  claim result >= 0

  if count <= 0 { 0 } else { @ink(count - 1, byte) + @ink_of(count - 1, byte) }
}

// The ink that's been added after some whole turns, and some parts of the next.
spec fn Queue.taken(self, part_size: Int, turns: Int, parts: Int, byte: Int) -> Int {
  @marks(part_size, turns, queue_parts, byte)
    - @marks(part_size, 0, queue_parts, byte)
    + @marks(part_size, turns + 1, parts, byte)
    - @marks(part_size, turns, parts, byte)
}

// Adds up, for each of the first few parts, the ink before its piece for this turn.
spec fn Queue.marks(self, part_size: Int, turn: Int, parts: Int, byte: Int) -> Int {
  if parts <= 0 { return 0 }
  @marks(part_size, turn, parts - 1, byte) + @ink((parts - 1) * part_size + turn, byte)
}

// Each part ends where the next one starts.
proof fn parts_meet(queue: Queue, part_size: Int, parts: Int, byte: Int) {
  require parts >= 0

  claim queue.marks(part_size, part_size, parts, byte) - queue.marks(part_size, 0, parts, byte)
    == queue.ink(parts * part_size, byte)

  if parts > 0 { parts_meet(queue, part_size, parts - 1, byte) }
}

proof fn queues_agree(queue: Queue, other: Queue, count: Int, byte: Int) {
  require every at in 0..count { queue.ink_of(at, byte) == other.ink_of(at, byte) }

  claim queue.ink(count, byte) == other.ink(count, byte)

  if count > 0 { queues_agree(queue, other, count - 1, byte) }
}

spec fn is_enqueued(
  before: Scratch,
  after: Scratch,
  queued: Queued,
  glyph: Glyph,
  stripe: Int,
) -> Bool {
  after.bytes == before.bytes
    and (every at in 0..queued {
      after.places[at] == before.places[at] and after.pieces[at] == before.pieces[at]
    })
    and every k in 0..most_pieces {
      after.places[queued + k] == (glyph.places[k] + stripe) % (1 << 16)
        and after.pieces[queued + k] == glyph.first_piece + k
    }
}
