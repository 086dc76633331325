// A list that scrolls draws nearly the same lines in each frame, so their tiles are kept. Tiles
// don't depend on a line's ink, its paper or how far down it is.
//
// The shelf is a ring, which overwrites the oldest strips. It starts small, and only grows while
// strips that were overwritten keep coming back. So it ends up holding about one frame.
import ./cell { Cell }
import ./font { Font }
import ./lanes { block_bytes }
import ./strip { Strip, Tiler }
import ./tiles { Shelf, Tiles, overrun }

// Sizes here are in vectors. Tiles that have left the processor's caches are as slow to read as to
// make, so a larger ring wouldn't help.
const least_capacity = (16 << 10) / block_bytes
const most_capacity = (8 << 20) / block_bytes

// Keeping a text means reading all of it, which isn't worth it if it has more bytes than these.
const longest_text = 4096
const most_bytes_per_pixel = 16

// Where a strip's tiles are on the shelf.
pub data Place { from: Size, to: Size }

// `lap` and `work` are the cache's when the strip was made.
data Entry { place: Place, lap: Int, work: Int }

pub type Cache {
  tiler: Tiler,
  limit: Size,
  shelf: Shelf = Shelf.new(),
  capacity: Size = least_capacity,
  lap: Int = 0,

  // An entry outlives its tiles, to show when a larger ring would have kept them.
  entries: Map<List<u8>, Entry> = Map(),
  key: List<u8> = [],

  // The size of all the strips that were ever made, and what that was at two earlier times.
  work: Int = 0,
  work_at_review: Int = 0,
  work_at_sweep: Int = 0,

  // How much of the work since the last review had been done before.
  repeated_work: Int = 0,
}

pub fn Cache.new(limit: Size = most_capacity) -> Cache { Cache { tiler: Tiler.new(), limit } }

pub fn Cache.tiles(self, place: Place) -> Tiles { @shelf.tiles(place.from, place.to) }

// Returns where a strip's tiles are, until the next call.
pub fn Cache.find_or_make(edit self, strip: Strip, cell: Cell, text: Str, font: Font) -> Place {
  if text.size > min(longest_text, most_bytes_per_pixel * (strip.right - strip.left)) {
    return @make(strip, cell, text, font)
  }

  write_key(edit @key, strip, cell, text, font)
  var is_repeated = false
  if @entries.get(@key) is some(entry) {
    if @is_intact(entry) { return entry.place }
    is_repeated = @work - entry.work < @limit
  }

  work = @work
  place = @make(strip, cell, text, font)

  // A key counts for several times its size, which bounds the entries even if strips are blank.
  @work += @key.size / 8
  if is_repeated { @repeated_work += @work - work }
  @entries.set(@key, Entry { place, lap: @lap, work })
  if @work - @work_at_sweep > @limit / 8 { @sweep() }
  place
}

// A key has all that a strip's tiles depend on.
fn write_key(edit key: List<u8>, strip: Strip, cell: Cell, text: Str, font: Font) {
  // The range of each of these has no more than 32 bits.
  numbers = [
    strip.left,
    strip.right,
    strip.top,
    Int(strip.smoothing),
    cell.left,
    cell.width,
    cell.indent,
    cell.fade,
  ]
  var bytes = [u8(0); 32]
  for at in 0..numbers.size { bytes.store_le32(4 * at, u32.wrap(numbers[at])) }
  key.clear()
  key.extend(bytes)
  key.extend(font.fingerprint)
  key.extend(text)
}

fn Cache.is_intact(self, entry: Entry) -> Bool {
  entry.lap == @lap or (entry.lap == @lap - 1 and entry.place.from >= @shelf.end + overrun)
}

fn Cache.make(edit self, strip: Strip, cell: Cell, text: Str, font: Font) -> Place {
  if @shelf.end >= @capacity { @review() }
  from = @shelf.end
  @tiler.add_tiles(edit @shelf, strip, cell, text, font)
  @work += @shelf.end - from
  Place { from, to: @shelf.end }
}

// The ring is full, so this either makes it larger or starts its next lap.
fn Cache.review(edit self) {
  if @shelf.end < @limit and 8 * @repeated_work > @work - @work_at_review {
    @capacity = min(@shelf.end + @shelf.end / 16, @limit)
    @shelf.reserve(@limit + @limit / 8)
  } else {
    @shelf.rewind()
    @lap += 1
  }

  (@work_at_review, @repeated_work) = (@work, 0)
}

// Drops the entries that even the largest ring would have overwritten.
fn Cache.sweep(edit self) {
  oldest = @work - @limit
  @entries.retain((_, entry) => entry.work > oldest)
  @work_at_sweep = @work
}
