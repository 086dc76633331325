// A list that scrolls draws nearly the same lines in each frame, so their tiles are kept. Tiles
// don't depend on a line's ink, its paper or how far down it is. They're found by a key (key.stet).
//
// The shelf is a ring, which overwrites the oldest strips. It starts small, and only grows while
// strips that were overwritten keep coming back. So it ends up holding about one frame.
import ./cell { Cell }
import ./font { Font }
import ./glyph { Smoothing }
import ./key { is_key_of, key_has_everything, longest_key, write_key }
import ./lanes { Vector, block_bytes }
import ./patch { Patch }
import ./span { line_is_too_long }
import ./stretch { Stretch }
import ./strip { Strip, Tiler }
import ./tiles {
  Shelf, Spot, Tiles, are_whole, listed, listed_alike, most_room, most_vectors, overrun,
}

// Sizes here are in vectors. Tiles that have left the processor's caches are as slow to read as to
// make, so a larger ring wouldn't help.
const least_capacity = (16 << 10) / block_bytes
const most_capacity = (8 << 20) / block_bytes

type Limit = Int where 0 <= it <= most_capacity

// This many bytes of a key count as a vector of work. That's several times their size, which bounds
// the entries even if strips are blank.
const key_bytes_per_vector = 8

// Old entries are swept out this many times in the work that it takes to fill the largest ring.
const sweeps_per_ring = 8

// A full ring grows if more than one part in so many of its latest work had been done before.
const work_per_repeat = 8

// A cache starts afresh before its counts can overflow, which would take decades.
const most_work = 1 << 59

// Where a strip's tiles are on the shelf.
pub data Place { from: Size, to: Size }

// `lap` and `work` are the cache's when the strip was made.
data Entry { place: Place, lap: Int, work: Int, patch: ProofOnly<Patch> }

// The ring is at `end` in this lap.
fn Entry.is_intact(self, lap: Int, end: Size) -> Bool {
  @lap == lap or (@lap < lap and @lap + 1 == lap and @place.from - overrun >= end)
}

pub type Cache {
  tiler: Tiler,
  limit: Limit,
  shelf: Shelf = Shelf.new(),
  capacity: Size = least_capacity,
  lap: Int = 0,

  // An entry outlives its tiles, to show when a larger ring would have kept them.
  entries: Map<List<u8>, Entry> = Map(),
  key: List<u8> = [],

  // The size of all the strips that were ever made, and what that was at two earlier times.
  work: Int = 0,
  work_at_review: Int = 0,
  work_at_sweep: Int = 0,

  // How much of the work since the last review had been done before.
  repeated_work: Int = 0,
}
  claim @capacity <= max(least_capacity, @limit)
    and 0 <= @work_at_review
    and 0 <= @repeated_work <= @work
  claim every key, entry in @entries { is_key_of(key, entry.patch) }
  claim every _, entry in @entries {
    entry.lap < @lap or (entry.lap == @lap and entry.place.to <= @shelf.end)
  }

  // The keys are bounded, since each counts as work, and a sweep drops all but the latest work.
  claim 0 <= @work_at_sweep <= @work and every _, entry in @entries { 0 <= entry.work <= @work }
  claim every start: Int {
    key_bytes_after(@entries, start) <= key_bytes_per_vector * max(@work - start, 0)
  }
  claim key_bytes(@entries)
    <= key_bytes_per_vector * (@limit + min(@work - @work_at_sweep, @limit / sweeps_per_ring))

  // What's kept is never stale.
  claim every _, entry in @entries {
    if entry.is_intact(@lap, @shelf.end) {
      holds(@shelf.vectors, @shelf.spots, entry.place, entry.patch)
    }
  }

spec fn key_bytes(entries: Map<List<u8>, Entry>) -> Int {
  entries.entry_list().sum(each => each.key.size)
}

spec fn key_bytes_after(entries: Map<List<u8>, Entry>, start: Int) -> Int {
  entries.entry_list().sum(each => if each.value.work > start { each.key.size } else { 0 })
}

// Whether the cache keeps no more than it should for strips of this width: a ring of 8 MB with one
// strip past its end, and keys of 1.2 MB, each of at least 64 bytes.
pub spec fn Cache.is_bounded(self, width: Int) -> Bool {
  (@shelf.vectors.size - most_vectors(width) - most_room) * block_bytes <= 8 << 20
    and @key.size <= longest_key
    and key_bytes(@entries) + @key.size <= 1_200_000
    and every key, _ in @entries { key.size >= 64 }
}

spec fn holds(vectors: [Vector], spots: [Spot], place: Place, patch: Patch) -> Bool {
  opaque

  claim if result { place.from <= place.to <= vectors.size }

  smoothing = patch.line.smoothing
  place.from <= place.to <= vectors.size
    and are_whole(smoothing, place.to - place.from)
    and patch.is_made_of(listed(vectors, spots, smoothing, place.from, place.to))
}

pub spec fn Cache.holds(self, place: Place, patch: Patch) -> Bool {
  holds(@shelf.vectors, @shelf.spots, place, patch)
}

// Whether no other font that the cache has a line in has this one's SHA-256 digest.
pub spec fn Cache.tells_apart(self, font: Font) -> Bool {
  every _, entry in @entries { not entry.patch.line.stretch.collides_with(font) }
}

// Whether the stretch's fonts are the only ones that another could newly be mistaken for.
pub spec fn Cache.adds_only(self, earlier: Cache, stretch: Stretch) -> Bool {
  every other: Font {
    if earlier.tells_apart(other) and not stretch.collides_with(other) { @tells_apart(other) }
  }
}

pub fn Cache.new(limit: Limit = most_capacity) -> Cache { Cache { tiler: Tiler.new(), limit } }

pub spec fn Cache.has(self, place: Place) -> Bool { place.from <= place.to <= @shelf.vectors.size }

pub fn Cache.tiles(self, place: Place) -> Tiles {
  proved require @has(place)

  claim never panics
  claim result.spots.size == place.to - place.from
  claim every smoothing: Smoothing {
    result.between(smoothing, 0, result.spots.size)
      == @shelf.listed(smoothing, place.from, place.to)
  }

  @shelf.tiles(place.from, place.to)
}

// Returns where a strip's tiles are, until the next call.
pub fn Cache.find_or_make(edit self, strip: Strip, cell: Cell, stretch: Stretch) -> Place {
  spec patch = strip.patch(cell, stretch)

  claim never panics except [line_is_too_long]
  claim if every span in stretch.spans { (old self).tells_apart(span.font) } {
    @holds(result, patch)
  }

  claim @has(result) and are_whole(strip.smoothing, result.to - result.from)
  claim @adds_only(old self, stretch)
  claim every width in strip.right - strip.left..1 << 31 {
    if (old self).is_bounded(width) { @is_bounded(width) }
  }

  if max(@work, @lap) > most_work { self = Cache.new(@limit) }
  if not write_key(edit @key, strip, cell, stretch) { return @make(strip, cell, stretch) }

  var is_repeated = false
  if @entries.get(@key) is some(entry) {
    proof key_has_everything(@key, entry.patch, patch)
    if entry.is_intact(@lap, @shelf.end) { return entry.place }
    is_repeated = @work - entry.work < @limit
  }

  work = @work
  place = @make(strip, cell, stretch)

  @remember(Entry { place, lap: @lap, work, patch: proof_only(patch) })
  if is_repeated { @repeated_work += @work - work }
  place
}

// Keeps an entry for the strip that was just made, under the key that was just written.
fn Cache.remember(edit self, entry: Entry) {
  proved require is_key_of(@key, entry.patch), @holds(entry.place, entry.patch)
  proved require entry.lap == @lap, entry.place.to == @shelf.end, 0 <= entry.work <= @work
  proved require every start: Int {
    key_bytes_after(@entries, start) <= key_bytes_per_vector * max(entry.work - start, 0)
  }

  proved require @work < 2 * most_work

  claim @shelf == old @shelf and @limit == old @limit
  claim @work >= old @work and @repeated_work == old @repeated_work
  claim every key, kept in @entries { kept == entry or (old @entries).get(key) == kept }

  @work += @key.size.ceil_div(key_bytes_per_vector)
  @entries.set(@key, entry)
  if @work - @work_at_sweep <= @limit / sweeps_per_ring { return }

  // Even the largest ring would have overwritten these.
  sweep(edit @entries, @work - @limit)
  @work_at_sweep = @work
}

fn Cache.make(edit self, strip: Strip, cell: Cell, stretch: Stretch) -> Place {
  proved require max(@work, @lap) <= most_work

  claim never panics except [line_is_too_long]
  claim @work < 2 * most_work and @repeated_work <= old @work
  claim @holds(result, strip.patch(cell, stretch)) and result.to == @shelf.end
  claim identical(@entries, old @entries)
    and @key == old @key
    and @limit == old @limit
    and @work >= old @work
  claim @shelf.vectors.size <= max(
    old @shelf.vectors.size,
    max(least_capacity, @limit) + most_vectors(strip.right - strip.left) + most_room,
  )

  if @shelf.end >= @capacity { @review() }
  from = @shelf.end
  spec before = @shelf
  @tiler.add_tiles(edit @shelf, strip, cell, stretch)
  prove every _, entry in @entries {
    if entry.is_intact(@lap, @shelf.end) {
      holds(@shelf.vectors, @shelf.spots, entry.place, entry.patch)
    }
  } by {
    prove holds(before.vectors, before.spots, entry.place, entry.patch)
    Place { from: start, to: end } = entry.place
    listed_alike(
      before.vectors,
      before.spots,
      start,
      @shelf.vectors,
      @shelf.spots,
      start,
      end - start,
      entry.patch.line.smoothing,
    )
  }

  @work += @shelf.end - from
  Place { from, to: @shelf.end }
}

// The ring is full, so this either makes it larger or starts its next lap.
fn Cache.review(edit self) {
  // A `proved require` would leave a guard on the lap, which `stet add` reports as unproved.
  require max(@work, @lap) <= most_work

  if @shelf.end < @limit and work_per_repeat * @repeated_work > @work - @work_at_review {
    // A lap's last strip goes past the ring's end, into the spare room.
    (growth, spare_room) = (@shelf.end / 16, @limit / 8)
    @capacity = min(@shelf.end + growth, @limit)
    @shelf.reserve(@limit + spare_room)
  } else {
    @shelf.rewind()
    @lap += 1
  }

  (@work_at_review, @repeated_work) = (@work, 0)
}

fn sweep(edit entries: Map<List<u8>, Entry>, oldest: Int) {
  claim key_bytes(entries) == key_bytes_after(old entries, oldest)
  claim every start: Int {
    key_bytes_after(entries, start) <= key_bytes_after(old entries, start)
  }

  claim every key, kept in entries { (old entries).get(key) == kept }

  entries.retain((_, entry) => entry.work > oldest)
}
