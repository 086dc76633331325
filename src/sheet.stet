// All of a font's images for one kind of smoothing, cut into pieces of one size.
import ./coverage { band_columns, home_band, margin, window_bands }
import ./glyph { Picture, Smoothing, band_rows }

// A small image has no more pieces than this.
pub const most_pieces = 8

// A glyph at one offset. Its pieces go across each band in turn, from `left` columns to the right
// of the pen's pixel and `top` bands below the baseline.
pub data Image {
  // If it's small, these say where each piece goes in a window whose column 0 has the pen.
  places: [u16; most_pieces],
  first_piece: u32,
  left: i32,
  top: i16,
  across: u16,
  down: u16,
  count: u8,  // How many places there are, or `not_small`.
  bands: u8,  // A bit for each of the window's bands that has one.
}

pub const not_small: u8 = 255

pub type Sheet {
  pub readonly smoothing: Smoothing,
  pub readonly images: List<Image> = [],  // Item 3 * id + offset is for that glyph at that offset.
  pub readonly pieces: List<u8> = [],
  unused_bytes: Int = 0,  // How much of `pieces` is left from glyphs that were replaced.
}

pub fn Sheet.new(smoothing: Smoothing) -> Sheet { Sheet { smoothing } }

pub fn Sheet.piece_bytes(self) -> Int { @smoothing.piece_columns * band_rows }

// Stores a picture's pieces, and returns the number of the first.
pub fn Sheet.cut(edit self, picture: Picture) -> u32 {
  start = @pieces.size
  image = @image(picture, 0)
  band_bytes = Int(image.across) * @piece_bytes()
  @pieces.grow_by(band_bytes * image.down, 0)
  for y in 0..picture.height {
    row = picture.top + y - band_rows * Int(image.top)
    edit band = @pieces[start + row / band_rows * band_bytes + row % band_rows..]
    for x, coverage in picture.coverage.chunk(y, picture.width) { band[band_rows * x] = coverage }
  }

  u32(start / @piece_bytes())
}

// Returns the image of a picture that has been cut, once it's moved right by `shift` columns.
pub fn Sheet.image(self, picture: Picture, first_piece: u32, shift: Int = 0) -> Image {
  columns = @smoothing.piece_columns
  left = picture.left + shift
  top = picture.top.floor_div(band_rows)
  down = (picture.top + picture.height).ceil_div(band_rows) - top
  across = picture.width.ceil_div(columns)
  is_small = across * down <= most_pieces
    and -margin / 2 <= left
    and left + across * columns <= margin / 2
    and home_band <= top
    and top + down <= home_band + window_bands

  var places = [u16(0); most_pieces], bands: u8 = 0
  if is_small {
    for piece in 0..across * down {
      band = top + piece / across - home_band
      places[piece] = u16(band * band_columns + margin + left + piece % across * columns)
      bands |= u8(1) << band
    }
  }

  Image {
    places,
    first_piece,
    left: i32(left),
    top: i16(top),
    across: u16(across),
    down: u16(down),
    count: if is_small { u8(across * down) } else { not_small },
    bands,
  }
}

// Sets the images of a glyph, or of the next new one. Their pieces have to be together, in order.
pub fn Sheet.put(edit self, id: Size, images: [Image; 3]) {
  if 3 * id == @images.size { return @images.extend(images) }

  @unused_bytes += @pieces_of(id).size
  @images.chunk(id, 3).copy_from(images)
  if @unused_bytes > @pieces.size / 2 { @compact() }
}

fn Sheet.pieces_of(self, id: Size) -> [u8] {
  (first, last) = (@images[3 * id], @images[3 * id + 2])
  end = Int(last.first_piece) + Int(last.across) * last.down
  @pieces[first.first_piece * @piece_bytes()..end * @piece_bytes()]
}

fn Sheet.compact(edit self) {
  var kept = List<u8>()
  for id in 0..@images.size / 3 {
    (from, to) = (@images[3 * id].first_piece, u32(kept.size / @piece_bytes()))
    kept.extend(@pieces_of(id))
    for edit image in @images.chunk(id, 3) { image.first_piece = image.first_piece - from + to }
  }

  @pieces = kept
  @unused_bytes = 0
}
