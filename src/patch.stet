// Which tiles a part of a line should have. Only claims use this.
import ./coverage { window_bands }
import ./glyph { band_rows }
import ./ideal { Line }
import ./lanes { Vector, block_pixels }

// A tile has a vector for each stripe. In gray, they're all the same one.
pub spec data Tile { across: Int, band: Int, stripes: [Vector; 3] }

pub spec fn Tile.level(self, x: Int, stripe: Int, row: Int) -> Int {
  opaque

  claim 0 <= result <= 255

  if not (0 <= x < block_pixels and 0 <= stripe < 3 and 0 <= row < band_rows) { return 0 }
  @stripes[stripe][x / 4 * 16 + row * 4 + x % 4]
}

// A line, across the target's pixels from `left` to `right`, and from `top` bands below its
// baseline.
pub spec data Patch { line: Line, left: Int, right: Int, top: Int }

pub spec fn Patch.coverage(self, x: Int, stripe: Int, row: Int) -> Int {
  @line.coverage(x, stripe, @top * band_rows + row)
}

// Whether these are the tiles of a whole strip.
pub spec fn Patch.is_made_of(self, tiles: [Tile]) -> Bool {
  @has_tiles(tiles, @spots(@left, @right))
}

// The spots that have the pixels from `left` to `right`, counted in tiles and bands.
pub spec fn Patch.spots(self, left: Int, right: Int) -> Spots {
  Spots {
    left: (left - @left) / block_pixels,
    top: 0,
    right: (right - @left).ceil_div(block_pixels),
    bottom: window_bands,
  }
}

pub spec data Spots { left: Int, top: Int, right: Int, bottom: Int }

pub spec fn Spots.has(self, across: Int, band: Int) -> Bool {
  @left <= across < @right and @top <= band < @bottom
}

// Each of the spots that has ink has a tile, none has two, and each tile has the right coverage.
pub spec fn Patch.has_tiles(self, tiles: [Tile], spots: Spots) -> Bool {
  opaque

  (every tile in tiles { spots.has(tile.across, tile.band) and @has_tile(tile) })
    and are_apart(tiles)
    and every across in spots.left..spots.right {
      every band in spots.top..spots.bottom {
        @is_blank(across, band) or has_spot(tiles, across, band)
      }
    }
}

// What's past the right edge is never shown.
pub spec fn Patch.has_tile(self, tile: Tile) -> Bool {
  opaque

  left = @left + tile.across * block_pixels
  every x in 0..min(block_pixels, @right - left) {
    every stripe in 0..3 {
      every row in 0..band_rows {
        tile.level(x, stripe, row) == @coverage(left + x, stripe, tile.band * band_rows + row)
      }
    }
  }
}

pub spec fn Patch.is_blank(self, across: Int, band: Int) -> Bool {
  opaque

  left = @left + across * block_pixels
  every x in left..min(left + block_pixels, @right) {
    every stripe in 0..3 {
      every row in band * band_rows..(band + 1) * band_rows { @coverage(x, stripe, row) == 0 }
    }
  }
}

pub spec fn has_spot(tiles: [Tile], across: Int, band: Int) -> Bool {
  opaque

  any tile in tiles { tile.across == across and tile.band == band }
}

pub spec fn are_apart(tiles: [Tile]) -> Bool {
  every later in 0..tiles.size {
    every at in 0..later {
      tiles[at].across != tiles[later].across or tiles[at].band != tiles[later].band
    }
  }
}

// Any of `all` that's in neither part has to be blank.
pub proof fn tiles_join(
  patch: Patch,
  first: [Tile],
  first_spots: Spots,
  second: [Tile],
  second_spots: Spots,
  all: Spots,
) {
  require patch.has_tiles(first, first_spots), patch.has_tiles(second, second_spots)
  require first_spots.is_within(all), second_spots.is_within(all)
  require first_spots.right <= second_spots.left or first_spots.bottom <= second_spots.top
  require every across in all.left..all.right {
    every band in all.top..all.bottom {
      first_spots.has(across, band)
        or second_spots.has(across, band)
        or patch.is_blank(across, band)
    }
  }

  claim patch.has_tiles(first + second, all)

  prove every across in all.left..all.right {
    every band in all.top..all.bottom {
      if has_spot(first, across, band) or has_spot(second, across, band) {
        has_spot(first + second, across, band)
      }
    }
  }
}

pub spec fn Spots.is_within(self, other: Spots) -> Bool {
  other.left <= @left and other.top <= @top and @right <= other.right and @bottom <= other.bottom
}

pub proof fn blanks_need_no_tiles(patch: Patch, tiles: [Tile], spots: Spots, all: Spots) {
  require patch.has_tiles(tiles, spots), spots.is_within(all)
  require every across in all.left..all.right {
    every band in all.top..all.bottom { spots.has(across, band) or patch.is_blank(across, band) }
  }

  claim patch.has_tiles(tiles, all)
}
