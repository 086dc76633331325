// Draws a line, by working out the tiles of each strip of it and blending them.
import ./area { Area }
import ./blend { blend_tiles }
import ./cache { Cache }
import ./canvas { has_room }
import ./cell { Cell, extent }
import ./coverage { home_band, window_bands }
import ./font { Font }
import ./glyph { band_rows }
import ./ink { Ink }
import ./lanes { pixel_bytes }
import ./mixes { Mixer, Mixes }
import ./paper { blend_on_paper }
import ./ramp { Ramps }
import ./strip { Strip }
import ./target { Target, bounds, bytes_needed, same_outside, smoothing_of }
import ./tiles { Tiles, View, are_whole, tile_edge }

pub type Scratch { cache: Cache, ramps: Ramps, mixes: Mixes }

pub fn Scratch.new() -> Scratch {
  Scratch { cache: Cache.new(), ramps: Ramps.new(), mixes: Mixes.new() }
}

pub fn Scratch.draw(
  edit self,
  edit pixels: [u8],
  target: Target,
  cell: Cell,
  text: Str,
  font: Font,
  ink: Ink,
) {
  proved require pixels.size >= bytes_needed(target)

  claim same_outside(extent(cell).intersection(bounds(target)), target.stride, old pixels, pixels)

  visible = extent(cell).intersection(bounds(target))
  baseline = cell.top + cell.baseline
  first_row = max(visible.top - baseline, font.reach.top)
  end_row = min(visible.bottom - baseline, font.reach.bottom)
  if visible.is_empty() or text.is_empty() or end_row <= first_row { return }

  @ramps.start_line()
  first_band = first_row.floor_div(band_rows)
  first_top = first_band - (first_band - home_band).floor_mod(window_bands)
  for top in first_top..end_row.ceil_div(band_rows) by window_bands {
    invariant same_outside(visible, target.stride, old pixels, pixels)

    strip = Strip {
      left: tile_edge(visible.left),
      right: visible.right,
      top,
      smoothing: smoothing_of(target),
    }

    place = @cache.find_or_make(strip, cell, text, font)
    view = View {
      left: visible.left,
      top: visible.top,
      right: visible.right,
      bottom: visible.bottom,
      first_row: baseline + top * band_rows,
    }

    blend(edit pixels, target, view, @cache.tiles(place), ink, edit @ramps, edit @mixes)
  }
}

// Blends tiles through a ramp wherever the paper is plain, and the slow way elsewhere.
fn blend(
  edit pixels: [u8],
  target: Target,
  view: View,
  tiles: Tiles,
  ink: Ink,
  edit ramps: Ramps,
  edit mixes: Mixes,
) {
  proved require has_room(target, view, pixels.size),
    are_whole(smoothing_of(target), tiles.spots.size)

  claim same_outside(view.shown(), target.stride, old pixels, pixels)

  (size, step) = (tiles.spots.size, smoothing_of(target).pixel_columns)
  var at: Size = 0, stretch = step
  while at < size {
    invariant at <= size
      and are_whole(smoothing_of(target), at)
      and are_whole(smoothing_of(target), stretch)
    invariant same_outside(view.shown(), target.stride, old pixels, pixels)

    area = view.area(tiles.spots[at])
    if area.is_empty() {
      at += step
      continue
    }

    if likely_paper(pixels, target, area) is some(paper)
        and ramps.find(ink, paper, target) is some(ramp) {
      done = blend_on_paper(
        edit pixels,
        target,
        view,
        tiles.part(at, size),
        paper,
        ramps.items[ramp],
        proof_only(ink),
      )
      if done > 0 {
        (at, stretch) = (at + done, step)
        continue
      }
    }

    // The longer that the paper hasn't been plain, the less often it's tried.
    end = min(at + stretch, size)
    mixes.charge(ink, (end - at) / step)
    blend_tiles(edit pixels, target, view, tiles.part(at, end), Mixer {
      ink,
      table: mixes.latest(),
    })

    (at, stretch) = (end, 2 * stretch)
  }
}

// Returns an area's color, if two opposite corners agree on it.
fn likely_paper(pixels: [u8], target: Target, area: Area) -> u32? {
  first = pixels.load_le32(area.top * target.stride + area.left * pixel_bytes)
  last = pixels.load_le32((area.bottom - 1) * target.stride + (area.right - 1) * pixel_bytes)
  if first == last { first } else { none }
}
