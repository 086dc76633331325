// Most text is drawn on plain paper, where all that a pixel depends on is its coverage.
import ./blend { fill_ramp }
import ./ink { Ink }
import ./lanes { pixel_bytes }
import ./mixes { Mixer }
import ./target { Target }

// What each byte of a paper's pixels becomes at each coverage, in two halves of 128.
pub type Levels = [[u8; 128]; 2]
pub type Ramp = [Levels; pixel_bytes]

// A list has a few inks on a few papers. Past this many pairs, the oldest ramp is replaced.
const most_ramps = 32

// A ramp costs as much as blending a few tiles, so a line over many colors doesn't make one for
// each.
const new_ramps_per_line = 2

// All that a ramp depends on.
data Key { colors: Int, curve: u64 }

// The ramps that were made last.
pub type Ramps {
  keys: List<Key> = [],
  pub readonly items: List<Ramp> = [],
  oldest: Size = 0,
  last_found: Size = 0,
  allowance: Size = 0,
}

pub fn Ramps.new() -> Ramps { Ramps {} }

pub fn Ramps.start_line(edit self) { @allowance = new_ramps_per_line }

// Returns the position of the ramp for an ink on a paper, unless this line can't afford to make it.
pub fn Ramps.find(edit self, ink: Ink, paper: u32, target: Target) -> Size? {
  [red, green, blue] = ink.id.levels
  color = (Int(red) << 16) | (Int(green) << 8) | Int(blue)
  layout = 2 * Int(target.alpha) + Int(target.format)
  key = Key { colors: (layout << 56) | (color << 32) | Int(paper), curve: ink.id.curve }
  if @keys.get(@last_found) == key { return @last_found }
  if @keys.find(key) is some(at) {
    @last_found = at
    return at
  }

  if @allowance == 0 { return none }

  @allowance -= 1
  at = @oldest
  @oldest = (at + 1) % most_ramps
  @keys.grow_to(at + 1, key)
  @items.grow_to(at + 1, [[[0; 128]; 2]; pixel_bytes])
  @keys[at] = key
  fill_ramp(edit @items[at], Mixer { ink, table: [] }, paper, target)
  at
}
