// Why the tiles that are taken from a window have all of its coverage.
part of tiles

// Whether a window has its part of a patch.
pub spec fn is_finished(
  coverage: Coverage,
  window: Window,
  smoothing: Smoothing,
  patch: Patch,
) -> Bool {
  window.fits(smoothing)
    and coverage.is_noted(smoothing)
    and 0 <= patch.left <= window.left
    and window.right <= patch.right < 1 << 31
    and (window.left - patch.left) % block_pixels == 0
    and (window.right == patch.right or (window.right - patch.left) % block_pixels == 0)
    and every x in window.left..window.right {
      every stripe in 0..3 {
        every row in 0..window_rows {
          patch.coverage(x, stripe, row)
            == coverage.level(smoothing.column_of(x - window.left, stripe), row)
        }
      }
    }
}

spec fn is_cleared(before: Coverage, after: Coverage, from: Int, to: Int) -> Bool {
  after.bands == before.bands and every column in 0..window_columns {
    every row in 0..window_rows {
      after.level(column, row)
        == if from <= row / band_rows < to { 0 } else { before.level(column, row) }
    }
  }
}

// The spots of one band that are `from` and up to `to` tiles right of this one.
spec fn Spot.run(self, from: Int, to: Int) -> Spots {
  (across, band) = (@bits / window_bands, @bits % window_bands)
  Spots { left: across + from, top: band, right: across + to, bottom: band + 1 }
}

spec fn is_band_of(
  coverage: Coverage,
  first: Spot,
  shown: Int,
  used: Int,
  smoothing: Smoothing,
  patch: Patch,
) -> Bool {
  (left, top) =
    (patch.left + first.bits / window_bands * block_pixels, first.bits % window_bands * band_rows)
  (every column in smoothing.columns(used * block_pixels)..window_columns {
    every row in 0..window_rows { coverage.level(column, row) == 0 }
  })
    and every x in left..min(left + shown * block_pixels, patch.right) {
      every stripe in 0..3 {
        every row in top..top + band_rows {
          patch.coverage(x, stripe, row)
            == coverage.level(smoothing.column_of(x - left, stripe), row)
        }
      }
    }
}

spec fn level_in(columns: [u8], column: Int, row: Int) -> Int {
  opaque

  at = column * band_rows + row
  if 0 <= at < columns.size { columns[at] } else { 0 }
}

spec fn are_columns_of(
  columns: [u8],
  first: Spot,
  tiles: Int,
  smoothing: Smoothing,
  patch: Patch,
) -> Bool {
  opaque

  (left, top) =
    (patch.left + first.bits / window_bands * block_pixels, first.bits % window_bands * band_rows)
  every x in left..min(left + tiles * block_pixels, patch.right) {
    every stripe in 0..3 {
      every row in top..top + band_rows {
        patch.coverage(x, stripe, row)
          == level_in(columns, smoothing.column_of(x - left, stripe), row - top)
      }
    }
  }
}

spec fn is_picked(vector: Vector, bytes: [u8], smoothing: Smoothing, stripe: Int) -> Bool {
  opaque

  every x in 0..block_pixels {
    every row in 0..band_rows {
      vector[x / 4 * 16 + row * 4 + x % 4] == level_in(bytes, smoothing.column_of(x, stripe), row)
    }
  }
}

pub proof fn listed_alike(
  vectors: [Vector],
  spots: [Spot],
  from: Int,
  other_vectors: [Vector],
  other_spots: [Spot],
  other_from: Int,
  size: Int,
  smoothing: Smoothing,
) {
  require 0 <= from, from + size <= min(vectors.size, spots.size)
  require 0 <= other_from, other_from + size <= min(other_vectors.size, other_spots.size)
  require every at in from..from + size {
    vectors[at] == other_vectors[at - from + other_from]
      and spots[at] == other_spots[at - from + other_from]
  }

  claim listed(vectors, spots, smoothing, from, from + size)
    == listed(other_vectors, other_spots, smoothing, other_from, other_from + size)
}

pub proof fn listed_in_parts(
  vectors: [Vector],
  spots: [Spot],
  smoothing: Smoothing,
  from: Int,
  middle: Int,
  to: Int,
) {
  require from <= middle <= to, are_whole(smoothing, middle - from)

  claim listed(vectors, spots, smoothing, from, to)
    == listed(vectors, spots, smoothing, from, middle)
      + listed(vectors, spots, smoothing, middle, to)
}

pub proof fn listing_grows(start: Shelf, before: Shelf, after: Shelf, smoothing: Smoothing) {
  require before.follows(start, smoothing), after.follows(before, smoothing)

  claim after.follows(start, smoothing)
  claim after.listed(smoothing, start.end, after.end)
    == before.listed(smoothing, start.end, before.end)
      + after.listed(smoothing, before.end, after.end)
}

proof fn unnoted_spots_are_blank(
  coverage: Coverage,
  window: Window,
  smoothing: Smoothing,
  patch: Patch,
) {
  require is_finished(coverage, window, smoothing, patch)

  all = patch.spots(window.left, window.right)

  claim every across in all.left..all.right {
    every band in 0..window_bands {
      patch.is_blank(across, band)
        or (has_band(coverage.bands, band) and (across - all.left) * block_pixels < coverage.width)
    }
  }
}

proof fn packs_next_tile(
  patch: Patch,
  columns: [u8],
  first: Spot,
  next: Int,
  tiles: Int,
  vectors: [Vector],
  spots: [Spot],
  kept: Int,
  smoothing: Smoothing,
  has_ink: Bool,
) {
  require 0 <= next < tiles, columns.size == smoothing.columns(tiles) * block_bytes
  require 0 <= kept <= min(vectors.size, spots.size) - smoothing.columns(1),
    are_whole(smoothing, kept)

  bytes = columns[smoothing.columns(next) * block_bytes..smoothing.columns(next + 1) * block_bytes]
  done = listed(vectors, spots, smoothing, 0, kept)
  end = if has_ink { kept + smoothing.columns(1) } else { kept }

  require patch.has_tiles(done, first.run(0, next)),
    are_columns_of(columns, first, tiles, smoothing, patch)
  require spots[kept].bits == first.bits + next * window_bands,
    has_ink or every level in bytes { level == 0 }
  require every column in 0..smoothing.columns(1) {
    is_picked(vectors[kept + column], bytes, smoothing, column)
  }

  claim patch.has_tiles(listed(vectors, spots, smoothing, 0, end), first.run(0, next + 1))

  tile = tile_at(vectors, spots, smoothing, kept)
  (left, top) = (patch.left + tile.across * block_pixels, tile.band * band_rows)
  prove first.run(next, next + 1).has(tile.across, tile.band)
  prove every x in left..min(left + block_pixels, patch.right) {
    every stripe in 0..3 {
      every row in top..top + band_rows {
        patch.coverage(x, stripe, row)
          == level_in(bytes, smoothing.column_of(x - left, stripe), row - top)
      }
    }
  }

  prove every x in 0..block_pixels {
    every stripe in 0..3 {
      every row in 0..band_rows {
        tile.level(x, stripe, row) == level_in(bytes, smoothing.column_of(x, stripe), row)
      }
    }
  }

  prove patch.has_tile(tile) and (has_ink or patch.is_blank(tile.across, tile.band))
  added = listed(vectors, spots, smoothing, kept, end)
  tiles_join(
    patch,
    done,
    first.run(0, next),
    added,
    first.run(next, next + 1),
    first.run(0, next + 1),
  )
}
