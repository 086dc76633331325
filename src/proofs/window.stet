// Why gathering a line's glyphs one by one leaves their sum in the window.
part of coverage

// The span is added to the bytes that earlier ones left `under` it.
spec data Job { span: Span, smoothing: Smoothing, window: Window, under: [u8; window_bytes] }

spec fn Job.queue(self, scratch: Scratch) -> Queue {
  Queue.of(
    scratch,
    piece_size(@smoothing),
    @smoothing.pictures,
    @span.font.sheet(@smoothing).pieces,
  )
}

spec fn Job.ink(self, end: Int, column: Int, row: Int) -> Int {
  level_in(@under, column, row) + @window.ink(@span, @smoothing, end, column, row)
}

// The glyph of the character at byte `at`, where it belongs.
spec fn Job.stamp(self, at: Int) -> Stamp {
  Stamp {
    sheet: @span.font.sheet(@smoothing),
    id: id_at(@span.font, @span.text, at),
    stripe: @window.origin + stripe_of(@span, at) - 3 * @window.left,
    top: @window.top,
  }
}

// Whether each character before byte `end` has been either added or queued.
spec fn Job.is_done_to(self, end: Int, scratch: Scratch, queued: Int, bands: u8) -> Bool {
  opaque

  every column in 0..window_columns {
    every row in 0..window_rows {
      @allows(end, column, row, @level(scratch, queued, column, row), bands)
    }
  }
}

// What a level will be once the queue has been added.
spec fn Job.level(self, scratch: Scratch, queued: Int, column: Int, row: Int) -> Int {
  min(level_in(scratch.bytes, column, row) + @queue(scratch).ink(queued, byte_at(column, row)), 255)
}

// A column that's past the window's right edge may lack some of its ink.
spec fn Job.allows(self, end: Int, column: Int, row: Int, level: Int, bands: u8) -> Bool {
  level <= @ink(end, column, row)
    and (column >= @window.columns(@smoothing) or level == min(@ink(end, column, row), 255))
    and (level == 0 or has_band(bands, row / band_rows))
}

proof fn starts_with_earlier_ink(job: Job, scratch: Scratch, bands: u8, from: Cursor) {
  require job.window.starts_after(job.span, from), scratch.bytes == job.under
  require every column in 0..window_columns {
    every row in 0..window_rows {
      level_in(job.under, column, row) == 0 or has_band(bands, row / band_rows)
    }
  }

  claim job.is_done_to(from.at, scratch, 0, bands)

  Job { span, smoothing, window, .. } = job
  limit = 3 * (window.left - span.font.reach.right + 1) - window.origin
  prove every column in 0..window_columns {
    every row in 0..window_rows { window.ink(span, smoothing, from.at, column, row) == 0 }
  } by {
    earlier_glyphs_fall_short(
      span,
      smoothing,
      from.at,
      limit,
      window.along(smoothing, column),
      window.top * band_rows + row,
    )
  }
}

proof fn ink_grows_by_stamp(job: Job, at: Int, column: Int, row: Int) {
  require starts_char(job.span.text, at)

  claim job.ink(at + utf8_width(job.span.text[at]), column, row)
    == job.ink(at, column, row) + job.stamp(at).ink(column, row)

  adds_one_glyph(
    job.span,
    job.smoothing,
    at,
    job.window.along(job.smoothing, column),
    job.window.top * band_rows + row,
  )
}

proof fn adds_next_glyph(job: Job, at: Int, before: Coverage, after: Coverage) {
  require starts_char(job.span.text, at),
    job.is_done_to(at, before.scratch, before.queued, before.bands)
  require job.stamp(at).is_added(
    job.window.columns(job.smoothing),
    before.scratch.bytes,
    after.scratch.bytes,
    after.bands,
  )
  require after.bands & before.bands == before.bands, after.queued == before.queued
  require job.queue(after.scratch) == job.queue(before.scratch)

  next = at + utf8_width(job.span.text[at])

  claim job.is_done_to(next, after.scratch, after.queued, after.bands)

  prove every column in 0..window_columns {
    every row in 0..window_rows {
      job.allows(
        next,
        column,
        row,
        job.level(after.scratch, after.queued, column, row),
        after.bands,
      )
    }
  } by {
    prove job.allows(
      at,
      column,
      row,
      job.level(before.scratch, before.queued, column, row),
      before.bands,
    )
    ink_grows_by_stamp(job, at, column, row)
  }
}

proof fn queues_next_glyph(
  job: Job,
  at: Int,
  stripe: Int,
  queued: Queued,
  bands: u8,
  before: Scratch,
  after: Scratch,
) {
  stamp = job.stamp(at)
  glyph = stamp.sheet.glyphs[stamp.id]

  require starts_char(job.span.text, at), job.is_done_to(at, before, queued, bands)
  require stamp.is_near_home(), glyph.count != not_small
  require stripe == stamp.stripe + 3 * slack, is_enqueued(before, after, queued, glyph, stripe)

  next = at + utf8_width(job.span.text[at])

  claim job.is_done_to(next, after, queued + glyph.count, bands | glyph.bands)

  small_glyph_is_in_range(stamp.sheet, stamp.id, stripe)

  prove every column in 0..window_columns {
    every row in 0..window_rows {
      job.allows(
        next,
        column,
        row,
        job.level(after, queued + glyph.count, column, row),
        bands | glyph.bands,
      )
    }
  } by {
    prove job.allows(at, column, row, job.level(before, queued, column, row), bands)
    ink_grows_by_stamp(job, at, column, row)
    queues_agree(job.queue(before), job.queue(after), queued, byte_at(column, row))
    queued_glyph_adds_up(stamp, job.queue(after), queued, column, row)
  }
}

// Once the rest of the text is out of reach, adding the queue finishes the window.
proof fn ends_whole(
  job: Job,
  end: Int,
  scratch: Scratch,
  queued: Int,
  bands: u8,
  bytes: [u8; window_bytes],
) {
  (span, smoothing, window) = (job.span, job.smoothing, job.window)
  (font, text) = (span.font, span.text)
  stripe = stripe_of(span, end)

  require text.is_boundary(end), job.is_done_to(end, scratch, queued, bands), window.fits(smoothing)
  require end == text.size or stripe >= 3 * (window.right - font.reach.left) - window.origin
  require every byte in 0..window_bytes {
    bytes[byte] == min(scratch.bytes[byte] + job.queue(scratch).ink(queued, byte), 255)
  }

  reached = (window.origin + stripe).floor_div(3) + font.reach.right - window.left

  claim every column in 0..window.columns(smoothing) {
    every row in 0..window_rows {
      level_in(bytes, column, row) == min(job.ink(text.size, column, row), 255)
    }
  } by {
    later_glyphs_fall_short(
      span,
      smoothing,
      end,
      text.size,
      window.along(smoothing, column),
      window.top * band_rows + row,
    )
  }

  claim every column in 0..window_columns {
    every row in 0..window_rows {
      level_in(bytes, column, row) == 0
        or (has_band(bands, row / band_rows)
          and (column < smoothing.columns(reached) or level_in(job.under, column, row) > 0))
    }
  } by {
    if column >= smoothing.columns(reached) {
      earlier_glyphs_fall_short(
        span,
        smoothing,
        end,
        stripe + 1,
        window.along(smoothing, column),
        window.top * band_rows + row,
      )
    }
  }

  prove are_before(span, end, stripe + 1) by { stripes_are_in_order(span, end) }
  prove every column in 0..window_columns {
    every row in 0..window_rows {
      job.allows(end, column, row, level_in(bytes, column, row), bands)
    }
  } by {
    prove level_in(bytes, column, row) == job.level(scratch, queued, column, row)
  }
}

pub proof fn earlier_spans_fall_short(
  window: Window,
  spans: [Span],
  smoothing: Smoothing,
  x: Int,
  y: Int,
) {
  require window.is_past(spans, spans.size), x >= window.along(smoothing, 0)

  claim ink_of(spans, smoothing, x, y) == 0

  if spans.last() is some(last) {
    earlier_spans_fall_short(window, spans[..spans.size - 1], smoothing, x, y)
    limit = 3 * (window.left - last.font.reach.right + 1) - window.origin
    earlier_glyphs_fall_short(last, smoothing, last.text.size, limit, x, y)
  }
}

proof fn adds_first_span(
  spans: [Span],
  first: Int,
  smoothing: Smoothing,
  window: Window,
  before: Coverage,
  after: Coverage,
) {
  require 0 <= first < spans.size, window.is_past(spans, first), window.fits(smoothing)
  require before.is_blank(),
    before.is_noted(smoothing),
    after.adds(before, spans[first], smoothing, window)

  claim after.shows(spans[..first + 1], smoothing, window)

  prove every column in 0..window.columns(smoothing) {
    every row in 0..window_rows {
      ink_of(
        spans[..first],
        smoothing,
        window.along(smoothing, column),
        window.top * band_rows + row,
      ) == 0
    }
  } by {
    earlier_spans_fall_short(
      window,
      spans[..first],
      smoothing,
      window.along(smoothing, column),
      window.top * band_rows + row,
    )
  }
}

proof fn adds_next_span(
  spans: [Span],
  at: Int,
  smoothing: Smoothing,
  window: Window,
  before: Coverage,
  after: Coverage,
) {
  require 0 <= at < spans.size, before.shows(spans[..at], smoothing, window)
  require after.adds(before, spans[at], smoothing, window)

  claim after.shows(spans[..at + 1], smoothing, window)
}
