part of charmap

// How many characters have any glyph but the missing one.
spec fn CharMap.stored(self) -> Int {
  claim result < 1 << 21

  @ids.count(id => id != missing_id)
}

// How many of the first `end` tabs and line breaks share the space's glyph.
spec fn CharMap.shared(self, end: Int) -> Int {
  claim result >= 0

  if not 0 < end <= tabs_and_breaks.size { return 0 }
  code = Int(tabs_and_breaks[end - 1])
  @shared(end - 1) + Int(@get(code) != missing_id and not @has(code))
}

// How many of them have the missing glyph.
spec fn CharMap.unshared(self, end: Int) -> Int {
  if not 0 < end <= tabs_and_breaks.size { return 0 }
  @unshared(end - 1) + Int(@get(Int(tabs_and_breaks[end - 1])) == missing_id)
}

spec fn is_among_first(code: Int, end: Int) -> Bool {
  is_tab_or_break(code)
    and (end >= tabs_and_breaks.size or (end > 0 and code < Int(tabs_and_breaks[end])))
}

// The first space is shared with all that had no glyph, and one that gets its own stops sharing.
proof fn counts_shared(before: CharMap, after: CharMap, char: Char, id: Int, end: Int) {
  require 0 <= end <= tabs_and_breaks.size, id != missing_id
  require every code: Size {
    after.get(code) == if before.follows(code, char) { id } else { before.get(code) }
  }

  require every code: Size { after.has(code) == (code == Int(char) or before.has(code)) }
  decreases end

  was_shared = before.get(Int(char)) != missing_id and not before.has(Int(char))

  claim after.shared(end)
    == before.shared(end)
      + if char == ' ' {
        before.unshared(end)
      } else {
        -Int(was_shared and is_among_first(Int(char), end))
      }

  if end > 0 { counts_shared(before, after, char, id, end - 1) }
}
