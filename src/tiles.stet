// The frame is drawn in square tiles. A whole tile is worked on where it lies, and one that hangs
// over the frame's edge in a small buffer of its own.
part proofs/tiles

import masks { Lane16 }
import ./input { Puff, Side }
import ./layers { Row, Snow, least, paint, painted }
import ./rules { depth_at, is_edge_tile, pixel_at }
import ./sprites {
  Area, Sprite, are_ordinary, at_least, at_most, inside, may_become_under_puffs, sprite_of,
}

// The side of a tile, in pixels. A row of a tile is one vector.
pub const size = 16

// A number of a tile's columns or rows.
pub type Extent = Int where 0 <= it <= size

// One row of tiles. The frame's last band may be short.
pub type Band {
  pub readonly top: Side,
  pub readonly width: Side,
  pub readonly height: Int,
  pub readonly depths: [F32],
} where width > 0 and 1 <= height <= size and depths.size == height * width
  claim every depth in @depths { 0.0 <= depth }

pub fn Band.of(depths: [F32], width: Side, frame_height: Side, top: Side) -> Band {
  require width > 0 and top < frame_height and depths.size == width * frame_height
  proved require every depth in depths { 0.0 <= depth }
  claim result.top == top
    and result.width == width
    and result.height == min(size, frame_height - top)
  claim every y in 0..result.height {
    every x in 0..width {
      identical(depth_at(result.depths, width, x, y), depth_at(depths, width, x, top + y))
    }
  }

  height = min(size, frame_height - top)
  Band { top, width, height, depths: depths[top * width..(top + height) * width] }
}

// The part of the band that's up to `width` pixels wide, starting at `left`.
pub fn Band.area(self, left: Side, width: Side) -> Area {
  Area {
    left: center(left),
    top: center(@top),
    right: center(min(left + width, @width) - 1),
    bottom: center(@top + @height - 1),
  }
}

// The center of a column or a row of pixels.
pub inline fn center(pixel: Int) -> F32 { F32(pixel) + 0.5 }

pub fn Band.has_whole_tile(self, left: Side) -> Bool { @height == size and left + size <= @width }

// A tile's first pixel is at (left, top) in the frame. It lies in 16 rows of `stride` items, from
// column `start`. That goes both for `depths` and for the pixels that go with it. `width` and
// `height` count its columns and rows that are in the frame.
pub type Tile {
  pub readonly left: Side,
  pub readonly top: Side,
  pub readonly width: Extent,
  pub readonly height: Extent,
  pub readonly depths: [F32],
  pub readonly stride: Side,
  pub readonly start: Side,
  pub readonly near: F32,
  pub readonly far: F32,
} where start + size <= stride and depths.size == size * stride
  claim 0.0 <= @near
  claim every y in 0..16 {
    every x in @start..@start + 16 { @near <= depth_at(@depths, @stride, x, y) <= @far }
  }
  claim any y in 0..16 {
    any x in @start..@start + 16 { @near == depth_at(@depths, @stride, x, y) }
  }
  claim any y in 0..16 {
    any x in @start..@start + 16 { @far == depth_at(@depths, @stride, x, y) }
  }

pub inline fn Tile.of(band: Band, left: Side, depths: [F32], stride: Side, start: Side) -> Tile {
  require left < band.width and start + size <= stride and depths.size == size * stride
  proved require every depth in depths { 0.0 <= depth }
  claim result.left == left and result.top == band.top
  claim result.width == min(size, band.width - left) and result.height == band.height
  claim identical(result.depths, depths)
  claim result.stride == stride and result.start == start

  var nears = [F32.infinity(); 16], fars = [F32(0); 16]
  for y in 0..16 {
    invariant every k in 0..16 {
      every v in 0..y {
        nears[k] <= depth_at(depths, stride, start + k, v) <= fars[k]
      }
    }

    invariant every k in 0..16 {
      if y == 0 {
        nears[k] == F32.infinity()
      } else {
        any v in 0..y { nears[k] == depth_at(depths, stride, start + k, v) }
      }
    }

    invariant every k in 0..16 {
      if y == 0 {
        fars[k] == 0.0
      } else {
        any v in 0..y { fars[k] == depth_at(depths, stride, start + k, v) }
      }
    }

    row = depths[y * stride + start..][..16]
    for k in 0..16 {
      nears[k] = at_most(nears[k], row[k])
      fars[k] = at_least(fars[k], row[k])
    }
  }

  for k in 0..16 { fars[k] = -fars[k] }
  Tile {
    left,
    top: band.top,
    width: min(size, band.width - left),
    height: band.height,
    depths,
    stride,
    start,
    near: least(nears),
    far: -least(fars),
  }
}

pub fn Tile.is_edge(self, threshold: F32) -> Bool {
  proved require 0.0 <= threshold
  claim result == is_edge_tile(@depths, @stride, 16, @start, 0, threshold)

  prove every y in 0..16 {
    every x in @start..@start + 16 {
      every v in 0..16 {
        every u in @start..@start + 16 {
          if F64(depth_at(@depths, @stride, x, y)) - F64(depth_at(@depths, @stride, u, v))
              > F64(threshold) {
            F64(@far) - F64(@near) > F64(threshold)
          }
        }
      }
    }
  } by {
    range_is_widest(
      @near,
      @far,
      depth_at(@depths, @stride, u, v),
      depth_at(@depths, @stride, x, y),
      threshold,
    )
  }

  // In F32, a range just over the threshold could round down to it. A tile of sky has no range,
  // although infinity minus infinity is NaN.
  F64(@far) - F64(@near) > F64(threshold)
}

pub inline fn Tile.is_flat(self) -> Bool { @near == @far }

pub inline fn Tile.row_start(self, y: Lane16) -> Size {
  claim result + size <= @depths.size

  y * @stride + @start
}

pub inline fn Tile.row(self, y: Lane16) -> Row {
  claim every k in 0..16 { identical(result[k], @depth(k, y)) }

  items = @depths[@row_start(y)..][..16]
  var row = [F32(0); 16]
  for k in 0..16 { row[k] = items[k] }
  row
}

// The center of each column.
pub inline fn Tile.xs(self) -> Row {
  claim every k in 0..16 { identical(result[k], center(@left + k)) }

  var xs = [F32(0); 16]
  for k in 0..16 { xs[k] = center(@left + k) }
  xs
}

// A bit for each of the tile's pixels that's in the frame.
pub inline fn Tile.in_frame(self) -> [u16; 16] {
  claim @are_in_frame(result)

  var bits = [u16(0); 16]
  bits[..@height].fill(u16((1 << @width) - 1))
  bits
}

// Whether one of the `open` pixels is inside a sprite's disc, and beyond it. Pixels that turn out
// to hide the sprite are closed, since they hide every farther one too.
pub inline fn Tile.is_reached_by(self, sprite: Sprite, edit open: [u16; 16]) -> Bool {
  proved require @are_in_frame(open)
  claim @are_in_frame(open)
  claim if result { @is_under(sprite) }

  xs = @xs()
  columns = masks.bitmask_x16(k => inside(sprite.x - xs[k], 0.0, sprite.per_radius) > 0.0)
  var rows = u64(masks.bitmask_x16(y => columns & open[y] != 0))
  while rows != 0 {
    invariant rows < 1 << 16 and @are_in_frame(open)

    y = masks.first_set_bit(rows)
    rows = masks.clear_first_set_bit(rows)
    dy = sprite.y - center(@top + y)
    over = masks.bitmask_x16(k => inside(sprite.x - xs[k], dy, sprite.per_radius) > 0.0)
    if over & open[y] == 0 { continue }
    surfaces = @row(y)
    open[y] &= masks.bitmask_x16(k => sprite.depth < surfaces[k])
    if over & open[y] != 0 { return true }
  }

  false
}

// Lays snow over those pixels of row y whose bits are set in `chosen`.
pub inline fn Tile.paint_row(
  self,
  edit pixels: [u32],
  y: Lane16,
  snow: Snow,
  chosen: u16 = 0xffff,
) {
  require pixels.size == @depths.size
  claim every k in 0..16 {
    @pixel(pixels, k, y)
      == if has_bit(chosen, k) {
        painted(@pixel(old pixels, k, y), snow, k)
      } else {
        @pixel(old pixels, k, y)
      }
  }

  claim every v in 0..16 {
    every k in 0..16 { v == y or @pixel(pixels, k, v) == @pixel(old pixels, k, v) }
  }

  claim @keeps_the_rest(old pixels, pixels)

  paint(edit pixels[@row_start(y)..][..16], snow, chosen)
}

// Returns the tile's pixels, row by row.
pub fn Tile.save(self, pixels: [u32]) -> [u32; 256] {
  require pixels.size == @depths.size
  claim every y in 0..16 {
    every k in 0..16 { result[16 * y + k] == @pixel(pixels, k, y) }
  }

  var saved = [u32(0); 256]
  for y in 0..16 {
    saved[16 * y..][..16].copy_from(pixels[@row_start(y)..][..16])
  }

  saved
}

// Puts back all of the saved pixels.
pub fn Tile.restore(self, edit pixels: [u32], saved: [u32; 256]) {
  require pixels.size == @depths.size
  claim @has_restored(old pixels, pixels, saved, @far, 16)

  // No surface is beyond the farthest.
  @restore_up_to(edit pixels, saved, @far)
}

// Puts back the saved pixels whose surfaces aren't beyond `depth`.
pub simd fn Tile.restore_up_to(self, edit pixels: [u32], saved: [u32; 256], depth: F32) {
  require pixels.size == @depths.size
  claim @has_restored(old pixels, pixels, saved, depth, 16)

  for y in 0..16 {
    invariant @has_restored(old pixels, pixels, saved, depth, y)

    surfaces = @row(y)
    edit row = pixels[@row_start(y)..][..16]
    for k in 0..16 {
      row[k] = if surfaces[k] <= depth { saved[16 * y + k] } else { row[k] }
    }
  }
}

// Starts fetching a tile from memory. Its 16 rows are too far apart for the processor to foresee.
pub inline fn prefetch<T: Plain>(band: [T], width: Side, left: Size) {
  for y in 0..16 { band.prefetch(y * width + left) }
}

// Copies a partial tile out of a band's pixels or depths, and repeats the band's edge to fill it.
pub fn Band.load<T: Plain>(self, from: [T], left: Side) -> [T; 256] {
  require from.size == @depths.size and left < @width
  claim every i in 0..256 {
    identical(result[i], from[min(i / 16, @height - 1) * @width + min(left + i % 16, @width - 1)])
  }

  var items = [from[0]; 256]
  count = min(size, @width - left)
  for y in 0..16 {
    invariant every i in 0..16 * y {
      identical(items[i], from[min(i / 16, @height - 1) * @width + min(left + i % 16, @width - 1)])
    }

    row = from[min(y, @height - 1) * @width + left..][..count]
    items[16 * y..][..count].copy_from(row)
    items[16 * y..][count..16].fill(row[count - 1])
  }

  items
}

// Copies the part of a tile that's inside the frame back into the band's pixels.
pub fn Band.store(self, edit pixels: [u32], left: Side, items: [u32; 256]) {
  require pixels.size == @depths.size and left < @width
  claim @has_stored(old pixels, pixels, left, items, @height)

  count = min(size, @width - left)
  for y in 0..@height {
    invariant @has_stored(old pixels, pixels, left, items, y)

    pixels[y * @width + left..][..count].copy_from(items[16 * y..][..count])
  }
}
