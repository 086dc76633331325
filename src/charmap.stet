// Which glyph each character has.
part proofs/charmap

// The first glyph is for every character that has none of its own, and doesn't share the space's.
pub const missing_id = 0

// Each of these shares the space's glyph until it's given its own. That's stored like any other
// character's, so looking one up takes no extra test.
const tabs_and_breaks: [Char; 8] = [
  '\t', '\n', '\u{b}', '\u{c}', '\r', '\u{85}', '\u{2028}', '\u{2029}',
]

pub const space_code = 0x20

pub spec fn is_tab_or_break(code: Int) -> Bool { code is 0x09..=0x0d | 0x85 | 0x2028 | 0x2029 }

// Characters are looked up by pages. The first page is ASCII, and the second stands for every page
// that has no glyphs.
const page_size = 128
const blank_page = 1

pub type CharMap { pages: List<u16>, ids: List<u32> } where ids.size >= 2 * page_size
  claim @pages.size > 0 and @pages[0] == 0 and @ids.size % page_size == 0
  claim every page in @pages { page < @ids.size / page_size }
  claim every at in blank_page * page_size..(blank_page + 1) * page_size { @ids[at] == missing_id }

  claim @pages.size <= 0x11_0000 / page_size
    and @ids.size == (1 + @pages.count(page => page != blank_page)) * page_size

  // Only the blank page is shared.
  claim every later in 0..@pages.size {
    every earlier in 0..later {
      @pages[earlier] != @pages[later] or @pages[later] == blank_page
    }
  }

pub fn CharMap.new() -> CharMap {
  claim result.count() == 0 and every code: Size { result.get(code) == missing_id }

  CharMap { pages: [0], ids: List<u32>.filled(2 * page_size, missing_id) }
}

// How many characters have a glyph of their own.
pub spec fn CharMap.count(self) -> Int {
  opaque

  claim result < 1 << 21

  @stored() - @shared(tabs_and_breaks.size)
}

// Whether a character is a tab or a line break that has no glyph of its own.
pub spec fn CharMap.stands_for_space(self, code: Int) -> Bool {
  is_tab_or_break(code) and not @has(code)
}

// Whether giving `char` a glyph gives it to the character `code`.
pub spec fn CharMap.follows(self, code: Size, char: Char) -> Bool {
  code == Int(char) or (char == ' ' and @stands_for_space(code))
}

// Whether no two characters own the same glyph, and each that owns none has the right one instead.
pub spec fn CharMap.is_valid(self) -> Bool {
  every code: Size {
    if @has(code) {
      every other: Size {
        other == code or not @has(other) or @get(other) != @get(code)
      }
    } else {
      @get(code) == if is_tab_or_break(code) { @get(space_code) } else { missing_id }
    }
  }
}

pub inline fn CharMap.get(self, code: Size) -> Size {
  page = @pages.get(code / page_size) else return missing_id
  @ids[Int(page) * page_size + code % page_size]
}

pub inline fn CharMap.get_ascii(self, code: Size) -> Size {
  require code < page_size

  claim result == @get(code)

  @ids[code]
}

// Whether a character has a glyph of its own.
pub fn CharMap.has(self, code: Size) -> Bool {
  id = @get(code)
  id != missing_id and (code == space_code or id != @get(space_code))
}

// Whether a character is the space, or stands for it.
pub inline fn CharMap.is_space(self, char: Char) -> Bool {
  claim result == (Int(char) == space_code or @stands_for_space(Int(char)))

  char == ' ' or (tabs_and_breaks.has(char) and not @has(Int(char)))
}

// Gives a character a glyph of its own.
pub fn CharMap.set(edit self, char: Char, id: u32) {
  proved require @is_valid(), id != missing_id
  proved require if @has(Int(char)) {
    id == @get(Int(char))
  } else {
    every code: Size { @get(code) != id }
  }

  claim never panics
  claim every code: Size {
    @get(code) == if (old self).follows(code, char) { Int(id) } else { (old self).get(code) }
  }

  claim every code: Size { @has(code) == (code == Int(char) or (old self).has(code)) }
  claim @is_valid()
  claim @count() == (old self).count() + Int(not (old self).has(Int(char)))

  @store(char, id)
  if char == ' ' { @share(id) }
  proof counts_shared(old self, self, char, id, tabs_and_breaks.size)

  // Without this, the count takes a long search.
  prove @stored()
    == (old self).stored()
      + Int((old self).get(Int(char)) == missing_id)
      + if char == ' ' { (old self).unshared(tabs_and_breaks.size) } else { 0 }
}

fn CharMap.share(edit self, id: u32) {
  proved require id != missing_id

  claim never panics
  claim every code: Size {
    was = (old self).get(code)
    @get(code) == if is_tab_or_break(code) and was == missing_id { Int(id) } else { was }
  }

  claim @stored() == (old self).stored() + (old self).unshared(tabs_and_breaks.size)

  for at, char in tabs_and_breaks {
    invariant every code: Size {
      was = (old self).get(code)
      @get(code) == if is_among_first(code, at) and was == missing_id { Int(id) } else { was }
    }

    invariant @stored() == (old self).stored() + (old self).unshared(at)

    if @get(Int(char)) == missing_id { @store(char, id) }
  }
}

fn CharMap.store(edit self, char: Char, id: u32) {
  claim never panics
  claim every code: Size {
    @get(code) == if code == Int(char) { Int(id) } else { (old self).get(code) }
  }

  claim if id != missing_id {
    @stored() == (old self).stored() + Int((old self).get(Int(char)) == missing_id)
  }

  number = Int(char) / page_size
  @pages.grow_to(number + 1, blank_page)
  if @pages[number] == blank_page {
    @pages[number] = u16(@ids.size / page_size)
    @ids.grow_by(page_size, missing_id)
  }

  @ids[Int(@pages[number]) * page_size + Int(char) % page_size] = id
}
