// The bytes that the cache knows a strip by, which have all that its tiles depend on.
part proofs/key

import ./cell { Cell }
import ./glyph { Smoothing }
import ./overflow { Fit }
import ./patch { Patch }
import ./span { Span }
import ./stretch { Stretch }
import ./strip { Strip }

// A key's head is eight numbers, of 4 bytes each. Then comes each span's text and its label, which
// is its font's digest (32 bytes), its start (8) and the size of its text (4).
const head_size = 32
const label_size = 44

// Keeping a text means reading all of it, which isn't worth it if it has more bytes than these.
pub const longest_text = 4096
const most_bytes_per_pixel = 16

pub const longest_key = head_size + longest_text + label_size

// Returns false if the key would be too long to keep.
pub fn write_key(edit key: List<u8>, strip: Strip, cell: Cell, stretch: Stretch) -> Bool {
  claim if result { is_key_of(key, strip.patch(cell, stretch)) }
  claim key.size <= longest_key

  // The range of each of these has no more than 32 bits.
  numbers = [
    strip.left,
    strip.right,
    strip.top,
    pair_number(strip.smoothing, stretch.fit),
    cell.left,
    cell.width,
    cell.indent,
    cell.fade,
  ]
  var bytes = [u8(0); head_size]
  for at in 0..numbers.size { bytes.store_le32(4 * at, u32.wrap(numbers[at])) }
  key.clear()
  key.extend(bytes)

  most = head_size + min(longest_text, most_bytes_per_pixel * (strip.right - strip.left))
  for at, span in stretch.spans {
    // The spans so far can be read back from the key.
    invariant lists(key[head_size..], stretch.spans[..at])

    if key.size + span.text.size > most { return false }
    key.extend(span.text)
    key.extend(label_of(span))
  }

  true
}

// Gives each pair its own number, so that these two take only one of the head's.
inline fn pair_number(smoothing: Smoothing, fit: Fit) -> Int {
  Int(fit) * Smoothing.all.size + Int(smoothing)
}

inline fn label_of(span: Span) -> [u8; label_size] {
  proved require span.text.size <= longest_text

  claim is_label_of(result, span)

  var label = [u8(0); label_size]
  label[..32].copy_from(span.font.digest)
  label.store_le64(32, u64(span.start))
  label.store_le32(40, u32(span.text.size))
  label
}

pub spec fn is_key_of(key: [u8], patch: Patch) -> Bool {
  opaque

  (line, column) = (patch.line, patch.line.column)
  numbers = [
    patch.left,
    patch.right,
    patch.top,
    pair_number(line.smoothing, line.stretch.fit),
    column.left,
    column.width,
    column.indent,
    column.fade,
  ]
  key.size >= 64
    and (every at in 0..8 { i32.wrap(key.load_le32(4 * at)) == numbers[at] })
    and lists(key[head_size..], line.stretch.spans)
    and column.top == 0
    and column.height == 0
    and column.baseline == 0
}

// Whether the bytes are just the text and the label of each span.
spec fn lists(bytes: [u8], spans: [Span]) -> Bool {
  span = spans.last() else return bytes.size == 0
  (label, start) = (bytes.size - label_size, bytes.size - label_size - span.text.size)
  start >= 0
    and lists(bytes[..start], spans[..spans.size - 1])
    and bytes[start..label] == span.text.bytes
    and is_label_of(bytes[label..], span)
}

spec fn is_label_of(label: [u8], span: Span) -> Bool {
  label.size == label_size
    and label[..32] == span.font.digest[..]
    and label.load_le64(32) == span.start
    and label.load_le32(40) == span.text.size
}
