// The frame is drawn in square tiles. A whole tile is worked on where it lies, and one that hangs
// over the frame's edge in a small buffer of its own.
import ./input { Side }
import ./layers { Row, least }
import ./sprites { Area, at_least, at_most }

// The side of a tile, in pixels. A row of a tile is one vector.
pub const size = 16

// One row of tiles. The frame's last band may be short.
pub data Band { top: Side, width: Side, depths: [F32] } where width > 0

// The part of the band that's up to `width` pixels wide, starting at `left`.
pub fn Band.area(self, left: Side, width: Side) -> Area {
  Area {
    left: F32(left) + 0.5,
    top: F32(@top) + 0.5,
    right: F32(min(left + width, @width)) - 0.5,
    bottom: F32(@top + @depths.size / @width) - 0.5,
  }
}

pub fn Band.has_whole_tile(self, left: Side) -> Bool {
  @depths.size == size * @width and left + size <= @width
}

// Row y of the tile starts at `y * stride`, both in `depths` and in the pixels that go with it.
pub data Tile { area: Area, depths: [F32], stride: Side, near: F32, far: F32 }

pub inline fn Tile.of(area: Area, depths: [F32], stride: Side) -> Tile {
  var nears = [F32.infinity(); 16], fars = [F32(0); 16]
  for y in 0..16 {
    row = depths[y * stride..][..16]
    for k in 0..16 {
      nears[k] = at_most(nears[k], row[k])
      fars[k] = at_least(fars[k], row[k])
    }
  }

  for k in 0..16 { fars[k] = -fars[k] }
  Tile { area, depths, stride, near: least(nears), far: -least(fars) }
}

pub inline fn Tile.row(self, y: Int) -> Row {
  items = @depths[y * @stride..][..16]
  var row = [F32(0); 16]
  for k in 0..16 { row[k] = items[k] }
  row
}

// Starts fetching a tile from memory. Its 16 rows are too far apart for the processor to foresee.
pub inline fn prefetch<T: Plain>(band: [T], width: Side, left: Int) {
  for y in 0..16 { band.prefetch(y * width + left) }
}

// Copies a partial tile out of a band, and repeats the band's edge to fill it.
pub fn load<T: Plain>(band: [T], width: Side, left: Side) -> [T; 256] {
  var items = [band[0]; 256]
  last_row = band.size / width - 1
  count = min(size, width - left)
  for y in 0..16 {
    row = band[min(y, last_row) * width + left..][..count]
    items[16 * y..][..count].copy_from(row)
    items[16 * y..][count..16].fill(row[count - 1])
  }

  items
}

// Copies the part of a tile that's inside the frame back into its band.
pub fn store(edit band: [u32], width: Side, left: Side, items: [u32; 256]) {
  count = min(size, width - left)
  for y in 0..band.size / width {
    band[y * width + left..][..count].copy_from(items[16 * y..][..count])
  }
}
