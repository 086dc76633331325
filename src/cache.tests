import ./coverage { home_band }
import ./font { Scale }
import ./glyph { Smoothing }
import ./key { longest_text }
import ./mask { Mask }
import ./span { Span }

const column = Cell { left: 0, top: 0, width: 900, height: 16, baseline: 12 }

fn dashes() -> Font {
  dash = Mask { coverage: [50, 150, 250], width: 3, height: 1, left: 0, top: 1 }
  var font = Font.new(Scale { across: 1, down: 1, units: 1 }, dash, 8)
  for digit in 0..10 {
    font.add(Char(u8(48 + digit)), Mask { ..dash, top: digit }, 3 + digit)
  }

  font.add(' ', Mask { ..dash, coverage: [], width: 0 }, 20)
  font
}

// Each number stands for a different line.
fn ask(edit cache: Cache, font: Font, number: Int, smoothing: Smoothing = :striped) -> Place {
  strip = Strip { left: 0, right: column.width, top: home_band, smoothing }
  text = "{number}{"-".repeat(number % 40)}{" ".repeat(number % 3)}"
  cache.find_or_make(strip, column, Stretch { spans: [Span { font, text }] })
}

test "the tiles are a new cache's, however the ring has grown and gone around" (
  requests: [(u8, Smoothing); 150],
  limit: u16,
) {
  font = dashes()
  var cache = Cache.new(limit % 2000)
  for (number, smoothing) in requests {
    var fresh = Cache.new()
    (place, expected) =
      (ask(edit cache, font, number % 32, smoothing), ask(edit fresh, font, number % 32, smoothing))
    (found, made) = (cache.tiles(place), fresh.tiles(expected))
    expect found.vectors == made.vectors
    for at in 0..made.spots.size by smoothing.pixel_columns {
      expect found.spots[at] == made.spots[at]
    }
  }
}

test "a list that scrolls soon makes only its new lines, in a ring of about one frame" {
  font = dashes()
  var cache = Cache.new(), works = List<Int>()
  for first in 0..40 {
    before = cache.work
    for number in first..first + 80 { _ = ask(edit cache, font, number) }
    works.push(cache.work - before)
  }

  expect works[10..].sum() < 30 * works[0] / 8
  expect cache.shelf.vectors.size < 3 * works[0] / 2
}

test "the ring stays small if lines never come back, or are too many for it" {
  (font, period) = (dashes(), each(1500, 300))
  var cache = Cache.new(4000)
  for number in 0..1500 { _ = ask(edit cache, font, number % period) }
  expect cache.capacity == least_capacity and cache.entries.size < 200
}

test "blank lines don't pile up, and a very long one isn't kept" {
  (font, strip) = (dashes(), Strip { left: 0, right: 9, top: home_band, smoothing: :gray })
  var cache = Cache.new(800)
  _ = cache.find_or_make(strip, column, Stretch {
    spans: [Span { font, text: "-".repeat(longest_text + 1) }],
  })

  expect cache.entries.is_empty()
  for indent in 0..1000 {
    _ = cache.find_or_make(
      strip,
      Cell { ..column, indent },
      Stretch { spans: [Span { font, text: " " }] },
    )
  }

  expect cache.entries.size < 120
}

test "the keys of many short, blank lines stay within 1.2 MB" {
  (font, strip) = (dashes(), Strip { left: 0, right: 9, top: home_band, smoothing: :gray })
  var cache = Cache.new(), most_keys = 0
  for fade in 0..20_000 {
    _ = cache.find_or_make(
      strip,
      Cell { ..column, fade },
      Stretch { spans: [Span { font, text: " ".repeat(7) }] },
    )
    most_keys = max(most_keys, cache.entries.size)
  }

  expect 1_000_000 < most_keys * cache.key.size <= 1_200_000
}

test "a cache whose counts are about to overflow starts afresh, with the same tiles" {
  (font, count) = (dashes(), each("work", "lap"))
  var cache = Cache.new(), fresh = Cache.new()
  for number in 0..5 { _ = ask(edit cache, font, number) }
  if count == "work" { cache.work = most_work + 1 } else { cache.lap = most_work + 1 }
  (place, expected) = (ask(edit cache, font, 3), ask(edit fresh, font, 3))
  expect cache.tiles(place).vectors == fresh.tiles(expected).vectors
  expect cache.entries.size == 1 and cache.work == fresh.work and cache.lap == 0
}

test "a stretch of very many spans isn't kept" {
  (font, strip) = (dashes(), Strip { left: 0, right: 900, top: home_band, smoothing: :gray })
  spans = List.filled_by(1000, at => Span { font, text: "-", start: 8 * at })
  var cache = Cache.new()
  _ = cache.find_or_make(strip, column, Stretch { spans, fit: :overflows })
  expect cache.entries.is_empty() and cache.key.size <= longest_key
}
