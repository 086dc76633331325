// Why the two sides of a cut say whether the whole line overflows.
part of overflow

// The pen where the line starts.
spec fn Cut.start(self) -> Int { @pen - @font.width_of(@head) - width_of(@earlier) }

// The pen after the last word before the cut, or else where the line starts.
spec fn Cut.words_end(self) -> Int {
  codes = utf8_chars(@head)
  if are_spaces(@font, codes) { return @start() + words_width_of(@earlier) }
  @start() + width_of(@earlier) + words_width(@font, codes)
}

// How many spaces are between that and the cut.
spec fn Cut.count_before(self) -> Int {
  codes = utf8_chars(@head)
  last_spaces(@font, codes) + if are_spaces(@font, codes) { last_spaces_of(@earlier) } else { 0 }
}

spec fn Cut.is_blank_after(self) -> Bool {
  are_spaces(@font, utf8_chars(@tail)) and have_no_words(@later)
}

// How many spaces are after the cut, if there's nothing else.
spec fn Cut.count_after(self) -> Int { utf8_chars(@tail).size + last_spaces_of(@later) }

spec fn Cut.goes_past(self, room: Int) -> Bool {
  units = @font.ruler.units
  rounded(@pen, units) > room
    and (rounded(@words_end(), units) > room
      or not @is_blank_after()
      or @count_before() + @count_after() > most_spaces)
}

spec fn Cut.divides(self, font: Font, text: Str) -> Bool {
  @font == font and text.bytes == @head.bytes + @tail.bytes
}

// Whether the cut is past the room, or at the line's end.
spec fn Cut.is_far_enough(self, room: Int) -> Bool {
  rounded(@pen, @font.ruler.units) > room or (@tail.is_empty() and @later.size == 0)
}

proof fn cut_decides_plain_line(cut: Cut, span: Span, room: Int) {
  require cut.divides(span.font, span.text), cut.earlier.size == 0, cut.later.size == 0
  require cut.start() == span.start, cut.is_far_enough(room)

  claim cut.goes_past(room) == (counted_end(span) > room)

  (font, units) = (span.font, span.font.ruler.units)
  utf8_chars_join(cut.head, cut.tail)
  words_join(font, utf8_chars(cut.head), utf8_chars(cut.tail))
  rounds_in_order(cut.words_end(), cut.pen, units)
  rounds_in_order(cut.pen, span.start + font.width_of(span.text), units)
  if not cut.is_blank_after() {
    rounds_in_order(cut.pen, span.start + words_width(font, utf8_chars(span.text)), units)
  }
}

proof fn cut_decides_runs(cut: Cut, runs: [Run], at: Int, room: Int) {
  require share_units(runs), 0 <= at < runs.size, cut.divides(runs[at].font, runs[at].text)
  require identical(cut.earlier, runs[..at]), identical(cut.later, runs[at + 1..])
  require cut.start() == 0, cut.is_far_enough(room)

  claim cut.goes_past(room) == (counted_end_of(runs) > room)

  units = cut.font.ruler.units
  sides_add_up(cut, runs, at)
  rounds_in_order(cut.words_end(), cut.pen, units)
  rounds_in_order(cut.pen, width_of(runs), units)
  if not cut.is_blank_after() { rounds_in_order(cut.pen, words_width_of(runs), units) }
}

proof fn sides_add_up(cut: Cut, runs: [Run], at: Int) {
  require 0 <= at < runs.size, cut.divides(runs[at].font, runs[at].text), cut.start() == 0
  require identical(cut.earlier, runs[..at]), identical(cut.later, runs[at + 1..])

  claim width_of(runs) == cut.pen + cut.font.width_of(cut.tail) + width_of(cut.later)
  claim if cut.is_blank_after() {
    words_width_of(runs) == cut.words_end()
      and last_spaces_of(runs) == cut.count_before() + cut.count_after()
  } else {
    words_width_of(runs) >= cut.pen
  }

  utf8_chars_join(cut.head, cut.tail)
  words_join(cut.font, utf8_chars(cut.head), utf8_chars(cut.tail))
  words_of_runs_join(runs[..at + 1], runs[at + 1..])
}
