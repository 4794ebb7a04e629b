// The frame is drawn in square tiles. A whole tile is worked on where it lies, and one that hangs
// over the frame's edge in a small buffer of its own.
import masks { Lane16 }
import ./input { Side }
import ./layers { Row, least }
import ./sprites { Area, at_least, at_most }

// The side of a tile, in pixels. A row of a tile is one vector.
pub const size = 16

// One row of tiles. The frame's last band may be short.
pub data Band { top: Side, width: Side, height: Int, depths: [F32] }
  where width > 0 and 1 <= height <= size and depths.size == height * width

pub fn Band.of(depths: [F32], width: Side, frame_height: Side, top: Side) -> Band {
  require width > 0 and top < frame_height and depths.size == width * frame_height

  height = min(size, frame_height - top)
  Band { top, width, height, depths: depths[top * width..(top + height) * width] }
}

// The part of the band that's up to `width` pixels wide, starting at `left`.
pub fn Band.area(self, left: Side, width: Side) -> Area {
  Area {
    left: F32(left) + 0.5,
    top: F32(@top) + 0.5,
    right: F32(min(left + width, @width)) - 0.5,
    bottom: F32(@top + @height) - 0.5,
  }
}

pub fn Band.has_whole_tile(self, left: Side) -> Bool { @height == size and left + size <= @width }

// A tile lies in 16 rows of `stride` items, from column `start`. That goes both for `depths` and
// for the pixels that go with it.
pub type Tile {
  pub readonly area: Area,
  pub readonly depths: [F32],
  pub readonly stride: Side,
  pub readonly start: Side,
  pub readonly near: F32,
  pub readonly far: F32,
} where start + size <= stride and depths.size == size * stride

pub inline fn Tile.of(area: Area, depths: [F32], stride: Side, start: Side) -> Tile {
  require start + size <= stride and depths.size == size * stride

  var nears = [F32.infinity(); 16], fars = [F32(0); 16]
  for y in 0..16 {
    row = depths[y * stride + start..][..16]
    for k in 0..16 {
      nears[k] = at_most(nears[k], row[k])
      fars[k] = at_least(fars[k], row[k])
    }
  }

  for k in 0..16 { fars[k] = -fars[k] }
  Tile { area, depths, stride, start, near: least(nears), far: -least(fars) }
}

pub inline fn Tile.row_start(self, y: Lane16) -> Size {
  claim result + size <= @depths.size

  y * @stride + @start
}

pub inline fn Tile.row(self, y: Lane16) -> Row {
  items = @depths[@row_start(y)..][..16]
  var row = [F32(0); 16]
  for k in 0..16 { row[k] = items[k] }
  row
}

// Starts fetching a tile from memory. Its 16 rows are too far apart for the processor to foresee.
pub inline fn prefetch<T: Plain>(band: [T], width: Side, left: Size) {
  for y in 0..16 { band.prefetch(y * width + left) }
}

// Copies a partial tile out of a band's pixels or depths, and repeats the band's edge to fill it.
pub fn Band.load<T: Plain>(self, from: [T], left: Side) -> [T; 256] {
  require from.size == @depths.size and left < @width

  var items = [from[0]; 256]
  count = min(size, @width - left)
  for y in 0..16 {
    row = from[min(y, @height - 1) * @width + left..][..count]
    items[16 * y..][..count].copy_from(row)
    items[16 * y..][count..16].fill(row[count - 1])
  }

  items
}

// Copies the part of a tile that's inside the frame back into the band's pixels.
pub fn Band.store(self, edit pixels: [u32], left: Side, items: [u32; 256]) {
  require pixels.size == @depths.size and left < @width

  count = min(size, @width - left)
  for y in 0..@height {
    pixels[y * @width + left..][..count].copy_from(items[16 * y..][..count])
  }
}
