// Text over a picture has every pixel mixed by itself, which takes half as long with a table of all
// the answers. That's 256 KB, so an ink only gets one once it has been used enough to pay for it.
import cpu/simd
import ./ink { Channel, Ink, InkId, id_is_enough, mix_lanes }
import ./lanes { Lanes, are_bytes, block_pixels, byte_in, bytes_of, put_bytes }

const table_size = 256 * 256

// Past this many inks, the one that has gone unused for longest is forgotten.
const most_inks = 16
const tiles_to_pay = 2000

// Once there's a table, its entry 256 * under + coverage is what a level becomes when that much of
// it is covered. Its bytes, from the lowest, are the answers for red, green and blue.
data Account { ink: InkId, tiles: Int = 0, table: List<u32> = [] }

spec fn is_table_of(table: [u32], ink: Ink) -> Bool {
  opaque

  claim if result { table.size == table_size }

  table.size == table_size and has_mixes(table, ink, table_size)
}

spec fn has_mixes(table: [u32], ink: Ink, end: Int) -> Bool {
  every at in 0..min(end, table.size) {
    every channel in 0..3 {
      byte_in(table[at], channel) == ink.mix(channel, at / 256, at % 256)
    }
  }
}

// The last account is the one that was used last.
pub type MixTables { accounts: List<Account> = [] }
  // At most 16 tables of 256 KB are kept, and none is ever stale.
  claim @accounts.size <= 16 and every account in @accounts { 4 * account.table.size <= 256 << 10 }
  claim every account in @accounts {
    every ink: Ink {
      ink.id != account.ink or account.table.is_empty() or is_table_of(account.table, ink)
    }
  }

pub fn MixTables.new() -> MixTables { MixTables {} }

// Notes that an ink is about to be mixed into this many tiles.
pub fn MixTables.charge(edit self, ink: Ink, tiles: Size) {
  claim @is_ready_for(ink)

  if @accounts.find_last_where(account => account.ink == ink.id) is some(at) {
    @accounts[at..].rotate_left(1)
  } else {
    if @accounts.size == most_inks { @accounts.remove(0) }
    @accounts.push(Account { ink: ink.id })
  }

  edit account = @accounts[@accounts.size - 1]
  if not account.table.is_empty() { return }
  account.tiles = account.tiles.saturating_add(tiles)
  if account.tiles >= tiles_to_pay { account.table = table_of(ink) }
}

pub spec fn MixTables.is_ready_for(self, ink: Ink) -> Bool {
  @accounts.last() is some(account) and suits(account.table, ink)
}

pub spec fn suits(table: [u32], ink: Ink) -> Bool { table.is_empty() or is_table_of(table, ink) }

// Returns the table of the ink that was charged last, which is empty if it has none.
pub fn MixTables.latest(self) -> [u32] {
  if @accounts.is_empty() { [] } else { @accounts[@accounts.size - 1].table }
}

simd fn table_of(ink: Ink) -> List<u32> {
  claim is_table_of(result, ink)

  simd.enable_gathers()
  var entries = List.filled(table_size, u32(0))
  for block in 0..table_size / block_pixels {
    start = block * block_pixels
    entries[start..start + block_pixels].copy_from(entries_from(ink, start / 256, start % 256))
  }

  entries
}

inline fn entries_from(ink: Ink, under: Int, first: Int) -> Lanes {
  proved require 0 <= under < 256, 0 <= first <= 256 - block_pixels

  claim every k in 0..block_pixels {
    every channel in 0..3 {
      byte_in(result[k], channel) == ink.mix(channel, under, first + k)
    }
  }

  var coverage = [u32(0); block_pixels], lanes = [u32(0); block_pixels]
  for k in 0..block_pixels { coverage[k] = u32(first + k) }
  for channel in 0..3 {
    invariant every k in 0..block_pixels {
      every byte in 0..3 {
        byte_in(lanes[k], byte) == if byte < channel { ink.mix(byte, under, first + k) } else { 0 }
      }
    }

    put_bytes(edit lanes, channel, mix_lanes(ink, channel, [u32(under); block_pixels], coverage))
  }

  lanes
}

// An ink, and its table if it has one.
pub data Mixer { ink: read Ink, table: [u32] }

// Returns what each level of one channel becomes under that much ink.
pub inline fn Mixer.mix(self, channel: Channel, levels: Lanes, coverage: Lanes) -> Lanes {
  // It makes no difference whether there's a table.
  claim if suits(@table, @ink) and are_bytes(levels) and are_bytes(coverage) {
    every k in 0..block_pixels { result[k] == @ink.mix(channel, levels[k], coverage[k]) }
  }

  if @table.size != table_size { return mix_lanes(@ink, channel, levels, coverage) }

  // The lookup has a loop to itself, and a mask that changes nothing, or it isn't one gather.
  var lanes = [u32(0); block_pixels]
  for k in 0..block_pixels { lanes[k] = (levels[k] <<% 8) | coverage[k] }
  for k in 0..block_pixels { lanes[k] = @table[Int(lanes[k] & 0xffff)] }
  bytes_of(lanes, channel)
}
