import ../tests/fixtures { font_a, spaced_font, wide }
import ./coverage { home_band }

test "stretches that differ in any one way have different keys" {
  (font, other) = (font_a(), spaced_font())
  strip = Strip { left: 0, right: wide.width, top: home_band, smoothing: :gray }
  var keys = Set<List<u8>>(), key = List<u8>()
  (a, b) = (Span { font, text: "a" }, Span { font, text: "b" })
  stretches = [
    Stretch { spans: [a] },
    Stretch { spans: [a], fit: :fits },
    Stretch { spans: [a], fit: :overflows },
    Stretch { spans: [Span { ..a, start: 1 }], fit: :overflows },
    Stretch { spans: [Span { ..a, start: 1 << 32 }], fit: :overflows },
    Stretch { spans: [a, b], fit: :overflows },
    Stretch { spans: [b, a], fit: :overflows },
    Stretch { spans: [a, Span { ..b, font: other }], fit: :overflows },
    Stretch { spans: [Span { ..a, text: "ab" }, Span { ..b, text: "" }], fit: :overflows },
  ]

  for stretch in stretches {
    expect write_key(edit key, strip, wide, stretch)
    keys.add(key)
  }

  expect keys.size == stretches.size
}
