// Which glyph each character has.

// The first glyph is for every character that has none of its own, and doesn't share the space's.
pub const missing_id = 0

// Each of these shares the space's glyph until it's given its own. That's stored like any other
// character's, so looking one up takes no extra test.
const tabs_and_breaks: [Char; 8] = [
  '\t', '\n', '\u{b}', '\u{c}', '\r', '\u{85}', '\u{2028}', '\u{2029}',
]

pub const space_code = 0x20

// Characters are looked up by pages. The first page is ASCII, and the second stands for every page
// that has no glyphs.
const page_size = 128
const blank_page = 1

pub type CharMap { pages: List<u16>, ids: List<u32> } where ids.size >= 2 * page_size
  claim @pages.size > 0 and @pages[0] == 0 and @ids.size % page_size == 0
  claim every page in @pages { page < @ids.size / page_size }
  claim every at in blank_page * page_size..(blank_page + 1) * page_size { @ids[at] == missing_id }

  claim @pages.size <= 0x11_0000 / page_size
    and @ids.size == (1 + @pages.count(page => page != blank_page)) * page_size

  // Only the blank page is shared.
  claim every later in 0..@pages.size {
    every earlier in 0..later {
      @pages[earlier] != @pages[later] or @pages[later] == blank_page
    }
  }

pub fn CharMap.new() -> CharMap {
  claim result.count() == 0 and every code: Size { result.get(code) == missing_id }

  CharMap { pages: [0], ids: List<u32>.filled(2 * page_size, missing_id) }
}

// How many characters have a glyph of their own.
pub spec fn CharMap.count(self) -> Int {
  claim result < 1 << 21

  @ids.count(id => id != missing_id)
}

pub inline fn CharMap.get(self, code: Size) -> Size {
  page = @pages.get(code / page_size) else return missing_id
  @ids[Int(page) * page_size + code % page_size]
}

pub inline fn CharMap.get_ascii(self, code: Size) -> Size {
  require code < page_size

  claim result == @get(code)

  @ids[code]
}

// Whether a character has a glyph of its own.
pub fn CharMap.has(self, code: Size) -> Bool {
  id = @get(code)
  id != missing_id and (code == space_code or id != @get(space_code))
}

// Gives a character a glyph of its own.
pub fn CharMap.set(edit self, char: Char, id: u32) {
  @store(char, id)
  if char == ' ' {
    for other in tabs_and_breaks {
      if @get(Int(other)) == missing_id { @store(other, id) }
    }
  }
}

fn CharMap.store(edit self, char: Char, id: u32) {
  claim never panics
  claim every code: Size {
    @get(code) == if code == Int(char) { Int(id) } else { (old self).get(code) }
  }

  claim if id != missing_id {
    @count() == (old self).count() + Int((old self).get(Int(char)) == missing_id)
  }

  number = Int(char) / page_size
  @pages.grow_to(number + 1, blank_page)
  if @pages[number] == blank_page {
    @pages[number] = u16(@ids.size / page_size)
    @ids.grow_by(page_size, missing_id)
  }

  @ids[Int(@pages[number]) * page_size + Int(char) % page_size] = id
}
