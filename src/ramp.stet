// Most text is drawn on plain paper, where all that a pixel depends on is its coverage.
import ./blend { blended_byte, fill_ramp }
import ./ink { Ink, id_is_enough }
import ./lanes { pixel_bytes }
import ./target { Target }

// What each byte of a paper's pixels becomes at each coverage, in two halves of 128.
pub type Levels = [[u8; 128]; 2]
pub type Ramp = [Levels; pixel_bytes]

pub spec fn level_for(levels: Levels, coverage: Int) -> Int {
  opaque

  if 0 <= coverage < 256 { levels[coverage / 128][coverage % 128] } else { 0 }
}

// Whether a ramp has just what blending each pixel by itself would give.
pub spec fn is_ramp_of(ramp: Ramp, ink: Ink, paper: u32, target: Target) -> Bool {
  opaque

  every byte in 0..pixel_bytes { is_ramp_up_to(ramp[byte], ink, paper, target, byte, 256) }
}

pub spec fn is_ramp_up_to(
  levels: Levels,
  ink: Ink,
  paper: u32,
  target: Target,
  byte: Int,
  end: Int,
) -> Bool {
  every coverage in 0..end {
    level_for(levels, coverage) == blended_byte(ink, target, paper, byte, coverage)
  }
}

// A list has a few inks on a few papers. Past this many pairs, the oldest ramp is replaced.
const most_ramps = 32

// A ramp costs as much as blending a few tiles, so a line over many colors doesn't make one for
// each.
const new_ramps_per_line = 2

// All that a ramp depends on.
data Key { colors: Int, curve: u64 }

inline fn key_of(ink: Ink, paper: u32, target: Target) -> Key {
  [red, green, blue] = ink.id.levels
  color = (Int(red) << 16) + (Int(green) << 8) + Int(blue)
  layout = 2 * Int(target.alpha) + Int(target.format)
  Key { colors: (layout << 56) + (color << 32) + Int(paper), curve: ink.id.curve }
}

spec fn Key.finds(self, ramp: Ramp) -> Bool {
  opaque

  every ink: Ink {
    every paper: u32 {
      every target: Target {
        key_of(ink, paper, target) != self or is_ramp_of(ramp, ink, paper, target)
      }
    }
  }
}

proof fn key_has_everything(ramp: Ramp, ink: Ink, paper: u32, target: Target) {
  require is_ramp_of(ramp, ink, paper, target)

  claim key_of(ink, paper, target).finds(ramp)

  prove every other_ink: Ink {
    every other_paper: u32 {
      every other: Target {
        if key_of(other_ink, other_paper, other) == key_of(ink, paper, target) {
          is_ramp_of(ramp, other_ink, other_paper, other)
        }
      }
    }
  } by {
    prove other_paper == paper and other.alpha == target.alpha and other.format == target.format
    id_is_enough(ink, other_ink)
  }
}

// The ramps that were made last.
pub type Ramps {
  keys: List<Key> = [],
  pub readonly items: List<Ramp> = [],
  oldest: Size = 0,
  last_found: Size = 0,
  allowance: Size = 0,
}
  // At most 32 are kept, and none is ever stale.
  claim @keys.size <= 32
    and @items.size == @keys.size
    and @oldest <= min(@keys.size, most_ramps - 1)
  claim every at in 0..min(@keys.size, @items.size) { @keys[at].finds(@items[at]) }

pub fn Ramps.new() -> Ramps { Ramps {} }

pub fn Ramps.start_line(edit self) { @allowance = new_ramps_per_line }

// Returns the position of the ramp for an ink on a paper, unless this line can't afford to make it.
pub fn Ramps.find(edit self, ink: Ink, paper: u32, target: Target) -> Size? {
  claim if result is some(at) {
    at < @items.size and is_ramp_of(@items[at], ink, paper, target)
  }

  key = key_of(ink, paper, target)
  if @keys.get(@last_found) == key { return @last_found }
  if @keys.find(key) is some(at) {
    @last_found = at
    return at
  }

  if @allowance == 0 { return none }

  @allowance -= 1
  at = @oldest
  @oldest = (at + 1) % most_ramps
  @keys.grow_to(at + 1, key)
  @items.grow_to(at + 1, [[[0; 128]; 2]; pixel_bytes])
  @keys[at] = key
  fill_ramp(edit @items[at], ink, paper, target)
  proof key_has_everything(@items[at], ink, paper, target)
  at
}
