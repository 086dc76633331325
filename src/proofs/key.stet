// Why two strips that have the same key have the same tiles.
part of key

pub proof fn key_has_everything(key: [u8], patch: Patch, other: Patch) {
  (stretch, others) = (patch.line.stretch, other.line.stretch)

  require is_key_of(key, patch), is_key_of(key, other)

  claim patch.line.smoothing == other.line.smoothing
  claim if every span in others.spans { not stretch.collides_with(span.font) } { patch == other }

  if every span in others.spans { not stretch.collides_with(span.font) } {
    lists_just_one(key[head_size..], stretch.spans, others.spans)
  }
}

proof fn lists_just_one(bytes: [u8], spans: [Span], others: [Span]) {
  require lists(bytes, spans), lists(bytes, others)
  require every span in spans {
    every other in others { not span.font.collides_with(other.font) }
  }

  decreases spans.size

  claim spans == others

  if spans.last() is some(span) and others.last() is some(other) {
    // The last label says where its text starts, so a key can be read back from its end.
    start = bytes.size - label_size - span.text.size
    lists_just_one(bytes[..start], spans[..spans.size - 1], others[..others.size - 1])
  }
}
