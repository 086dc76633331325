// Steps in the proofs of the laws for runs.
part of run_laws

proof fn paints_last_run(site: Site, earlier: [Run], run: Run) {
  claim identical(
    site.after(earlier + [run]),
    site.painted(site.after(earlier), run, site.ink_of(run, width_of(earlier))),
  )
}

proof fn one_run_is_plain_at(
  target: Target,
  cell: Cell,
  run: Run,
  before: [u8],
  x: Int,
  y: Int,
  byte: Int,
) {
  line = RunLine { target, cell, runs: [run] }
  plain = Drawing.plain(target, cell, run.text, run.font, run.ink)
  site = line.site(before, x, y, byte)

  require 0 <= byte < 4

  claim site.finished([run]).level
    == inked(before, target, run.ink, x, y, byte, plain.coverage(x, y, byte))

  (spans, smoothing) = (plain.stretch.spans, smoothing_of(target))
  a_span_has_its_letters(spans[0], smoothing, 0, site.along, site.row)
  adds_one_span(spans, 0, smoothing, site.along, site.row)
  prove plain.line().overflows() == line.overflows()
  prove kept_at(plain.line().column, line.overflows(), x) == site.kept
}

proof fn sites_decide(line: RunLine, runs: [Run], before: [u8], after: [u8]) {
  require end_of(runs) == end_of(line.runs), words_end_of(runs) == words_end_of(line.runs)
  require last_spaces_of(runs) == last_spaces_of(line.runs)
  require every site: Site { identical(site.after(runs), site.after(line.runs)) }

  claim is_alike_with(line, runs, before, after)

  other = RunLine { ..line, runs }
  prove every x in line.visible().left..line.visible().right {
    every y in line.visible().top..line.visible().bottom {
      every byte in 0..4 {
        other.site(before, x, y, byte).finished(runs).level
          == line.site(before, x, y, byte).finished(line.runs).level
      }
    }
  }
}

proof fn the_rest_paints_alike(site: Site, one: [Run], other: [Run], rest: [Run]) {
  require identical(site.after(one), site.after(other)), width_of(one) == width_of(other)
  decreases rest.size

  claim identical(site.after(one + rest), site.after(other + rest))

  if rest.last() is some(last) {
    earlier = rest[..rest.size - 1]
    the_rest_paints_alike(site, one, other, earlier)
  }
}

proof fn middles_end_alike(earlier: [Run], one: [Run], other: [Run], later: [Run]) {
  require width_of(one) == width_of(other), words_width_of(one) == words_width_of(other)
  require have_no_words(one) == have_no_words(other), last_spaces_of(one) == last_spaces_of(other)

  claim words_width_of(earlier + one + later) == words_width_of(earlier + other + later)
  claim last_spaces_of(earlier + one + later) == last_spaces_of(earlier + other + later)

  words_of_runs_join(earlier, one)
  words_of_runs_join(earlier, other)
  words_of_runs_join(earlier + one, later)
  words_of_runs_join(earlier + other, later)
}

proof fn parts_paint_alike(site: Site, earlier: [Run], run: Run, head: Str, tail: Str) {
  (first, second) = (Run { ..run, text: head }, Run { ..run, text: tail })

  require run.text.bytes == head.bytes + tail.bytes

  claim identical(site.after(earlier + [first, second]), site.after(earlier + [run]))

  (pen, next) = (width_of(earlier), width_of(earlier + [first]))
  prove run.text.bytes[..head.size] == head.bytes and run.text.bytes[head.size..] == tail.bytes
  cuts_cleanly(run.font, smoothing_of(site.target), run.text, head.size, pen, site.along, site.row)
  prove next == pen + run.font.width_of(head)
  prove not head.is_empty() or site.ink_of(first, pen) == 0
  paints_last_run(site, earlier, run)
  paints_last_run(site, earlier, first)
}

proof fn spaces_are_the_same_letters(
  font: Font,
  smoothing: Smoothing,
  codes: [Int],
  others: [Int],
  pen: Int,
  x: Int,
  y: Int,
) {
  require others.size == codes.size
  require every at, code in codes {
    others[at] == if font.ids.stands_for_space(code) { space_code } else { code }
  }

  decreases codes.size

  claim font.advances(others) == font.advances(codes)
  claim letters(font, smoothing, others, pen, x, y) == letters(font, smoothing, codes, pen, x, y)

  if codes.first() is some(code) {
    prove font.glyph_of(others[0]) == font.glyph_of(code)
    prove font.advances([others[0]]) == font.advances([code])
    spaces_are_the_same_letters(
      font,
      smoothing,
      codes[1..],
      others[1..],
      pen + font.advances([code]),
      x,
      y,
    )
  }
}

proof fn spaces_paint_alike(site: Site, runs: [Run], others: [Run], count: Int) {
  require are_spaced(runs, others), 0 <= count <= runs.size
  decreases count

  claim width_of(others[..count]) == width_of(runs[..count])
  claim identical(site.after(others[..count]), site.after(runs[..count]))

  if count > 0 {
    (at, run, other) = (count - 1, runs[count - 1], others[count - 1])
    spaces_paint_alike(site, runs, others, at)
    (codes, pen) = (utf8_chars(run.text), width_of(runs[..at]))
    spaces_are_the_same_letters(
      run.font,
      smoothing_of(site.target),
      codes,
      utf8_chars(other.text),
      pen,
      site.along,
      site.row,
    )
    prove other.text.is_empty() == run.text.is_empty()
  }
}

proof fn spaces_end_alike(runs: [Run], others: [Run], count: Int) {
  require are_spaced(runs, others), 0 <= count <= runs.size
  decreases count

  claim width_of(others[..count]) == width_of(runs[..count])
  claim words_width_of(others[..count]) == words_width_of(runs[..count])
  claim last_spaces_of(others[..count]) == last_spaces_of(runs[..count])

  if count > 0 {
    (run, other) = (runs[count - 1], others[count - 1])
    spaces_end_alike(runs, others, count - 1)
    spaces_have_the_same_words(run.font, utf8_chars(run.text), utf8_chars(other.text))
  }
}

proof fn nothing_is_kept(site: Site, runs: [Run]) {
  require site.kept == 0

  claim site.after(runs).level == site.level and site.finished(runs).level == site.level

  if runs.size > 0 { nothing_is_kept(site, runs[..runs.size - 1]) }
}

proof fn grays_dry_alike(site: Site, other: Site, paint: Paint) {
  require 0 <= site.byte < 3, 0 <= other.byte < 3, other == Site { ..site, byte: other.byte }
  require if paint.ink is some(ink) { is_gray(ink.id.levels) }

  claim identical(site.dried(paint), other.dried(paint))
}

proof fn grays_paint_alike(site: Site, other: Site, runs: [Run]) {
  require 0 <= site.byte < 3, 0 <= other.byte < 3, other == Site { ..site, byte: other.byte }
  require every run in runs { is_gray(run.ink.id.levels) }

  claim identical(site.after(runs), other.after(runs))
    and identical(site.finished(runs), other.finished(runs))
  claim if site.after(runs).ink is some(ink) { is_gray(ink.id.levels) }

  if runs.size > 0 { grays_paint_alike(site, other, runs[..runs.size - 1]) }

  grays_dry_alike(site, other, site.after(runs))
}

proof fn only_spaces_are_no_words(runs: [Run]) {
  require are_only_spaces(runs)

  claim have_no_words(runs) and last_spaces_of(runs) == char_count(runs)

  if runs.last() is some(run) { only_spaces_are_no_words(runs[..runs.size - 1]) }
}
