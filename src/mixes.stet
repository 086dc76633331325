// Text over a picture has every pixel mixed by itself, which takes half as long with a table of all
// the answers. That's 256 KB, so an ink only gets one once it has been used enough to pay for it.
import cpu/simd
import ./ink { Channel, Ink, InkId, mixed }
import ./lanes { Lanes, block_pixels, bytes_of, put_bytes }

const table_size = 256 * 256

// Past this many inks, the one that has gone unused for longest is forgotten.
const most_inks = 16
const tiles_to_pay = 2000

// Once there's a table, its entry 256 * under + coverage is what a level becomes when that much of
// it is covered. Its bytes, from the lowest, are the answers for red, green and blue.
data Account { ink: InkId, tiles: Int = 0, table: List<u32> = [] }

// The last account is the one that was used last.
pub type Mixes { accounts: List<Account> = [] }

pub fn Mixes.new() -> Mixes { Mixes {} }

// Notes that an ink is about to be mixed into this many tiles.
pub fn Mixes.charge(edit self, ink: Ink, tiles: Size) {
  if @accounts.find_last_where(account => account.ink == ink.id) is some(at) {
    @accounts[at..].rotate_left(1)
  } else {
    if @accounts.size == most_inks { @accounts.remove(0) }
    @accounts.push(Account { ink: ink.id })
  }

  edit account = @accounts[@accounts.size - 1]
  if not account.table.is_empty() { return }
  account.tiles += tiles
  if account.tiles >= tiles_to_pay { account.table = table_of(ink) }
}

// Returns the table of the ink that was charged last, which is empty if it has none.
pub fn Mixes.latest(self) -> [u32] { @accounts[@accounts.size - 1].table }

simd fn table_of(ink: Ink) -> List<u32> {
  simd.enable_gathers()
  var entries = List.filled(table_size, u32(0))
  for start in 0..table_size by block_pixels {
    var coverage = [u32(0); block_pixels], lanes = [u32(0); block_pixels]
    for k in 0..block_pixels { coverage[k] = u32(start % 256 + k) }
    for channel in 0..3 {
      put_bytes(
        edit lanes,
        channel,
        mixed(ink, channel, [u32(start / 256); block_pixels], coverage),
      )
    }

    entries[start..start + block_pixels].copy_from(lanes)
  }

  entries
}

// An ink, and its table if it has one.
pub data Mixer { ink: read Ink, table: [u32] }

// Returns what each level of one channel becomes under that much ink.
pub inline fn Mixer.mix(self, channel: Channel, levels: Lanes, coverage: Lanes) -> Lanes {
  if @table.size != table_size { return mixed(@ink, channel, levels, coverage) }

  // The lookup has a loop to itself, and a mask that changes nothing, or it isn't one gather.
  var lanes = [u32(0); block_pixels]
  for k in 0..block_pixels { lanes[k] = (levels[k] <<% 8) | coverage[k] }
  for k in 0..block_pixels { lanes[k] = @table[Int(lanes[k] & 0xffff)] }
  bytes_of(lanes, channel)
}
