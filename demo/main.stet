// Draws an inbox twice, with the screen's stripes above and with gray smoothing below, and saves
// the picture as inbox.bmp. Look at it unscaled, on a screen whose stripes are red, green, blue.
import io
import sharptext { StripeOrder, Target }
import ./inbox { Inbox, row_height, sample_mail }

const width = 560
const height = 14 * row_height

fn main() {
  var list = Inbox.new(sample_mail(100, 2))
  var pixels = List.filled(2 * height * 4 * width, u8(0))
  for half, stripes in [StripeOrder.rgb, StripeOrder.unknown] {
    target = Target { width, height, stride: 4 * width, format: :bgra, stripes, alpha: :opaque }
    list.paint(edit pixels[half * height * target.stride..], target, scroll: 0, selected: 4)
  }

  io.save("inbox.bmp", bmp(pixels))
  Console.print("wrote inbox.bmp")
}

fn bmp(pixels: [u8]) -> List<u8> {
  header_size: u32 = 54
  rows = pixels.size / (4 * width)
  var file = copy "BM".bytes
  for field in [header_size + u32(pixels.size), 0, header_size, 40, width] { file.put_le32(field) }
  file.put_le32(u32.wrap(-rows))  // A negative height means that the top row is first.
  file.put_le16(1)
  file.put_le16(32)
  file.grow_to(header_size, 0)
  file.extend(pixels)
  file
}
