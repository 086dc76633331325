// The part of a line whose coverage is added up, faded and blended together.
import ./font { Font }
import ./overflow { Fit }
import ./span { Span }

// The `fit` is that of the whole line. A plain line is a stretch of one span.
pub data Stretch { spans: [Span], fit: Fit = :deferred }
  where spans.size == 1 or (spans.size > 1 and fit is not :deferred)

// Returns the first row below the baseline that any glyph reaches, and the one after the last.
pub fn Stretch.rows(self) -> (Int, Int) {
  claim max(result.0.abs(), result.1.abs()) <= 1 << 20
  claim every span in @spans { span.keeps_to(result.0, result.1) }

  var top = 1 << 20, bottom = -(1 << 20)
  for span in @spans {
    if span.text.is_empty() { continue }
    (top, bottom) = (min(top, span.font.reach.top), max(bottom, span.font.reach.bottom))
  }

  (top, bottom)
}

// Whether one of its fonts is another than `font`, with the same digest.
pub spec fn Stretch.collides_with(self, font: Font) -> Bool {
  any span in @spans { span.font.collides_with(font) }
}
