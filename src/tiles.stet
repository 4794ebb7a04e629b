// The frame is drawn in square tiles, each of which is worked on in a small buffer of its own.
import hint
import ./input { Side }
import ./layers { Row }
import ./sprites { Area, at_least, at_most }

// The side of a tile, in pixels. A row of a tile is one vector.
pub const size = 16

pub type Pixels = [[u32; 16]; 16]

// One row of tiles. The frame's last band may be short.
pub data Band { top: Side, width: Side, depths: [F32] } where width > 0

pub fn Band.height(self) -> Int { @depths.size / @width }

pub fn Band.area(self) -> Area { area_of(0, @top, @width, @height()) }

// Where a tile hangs over the frame's edge, its depths repeat the last row or column.
pub data Tile { left: Side, area: Area, depths: [Row; 16], near: F32, far: F32 }

pub simd fn Band.tile(self, left: Side) -> Tile {
  depths = load(@depths, @width, left)
  var nears = copy depths[0], fars = copy depths[0]
  for y in 1..16 {
    for k in 0..16 {
      nears[k] = at_most(nears[k], depths[y][k])
      fars[k] = at_least(fars[k], depths[y][k])
    }
  }

  var near = nears[0], far = fars[0]
  for k in 1..16 {
    near = at_most(near, nears[k])
    far = at_least(far, fars[k])
  }

  Tile { left, area: area_of(left, @top, min(size, @width - left), @height()), depths, near, far }
}

fn area_of(left: Int, top: Int, width: Int, height: Int) -> Area {
  Area {
    left: F32(left) + 0.5,
    top: F32(top) + 0.5,
    right: F32(left + width) - 0.5,
    bottom: F32(top + height) - 0.5,
  }
}

// Copies a tile out of a band, and repeats the band's edge to fill it.
pub inline fn load<T: Plain>(band: [T], width: Side, left: Side) -> [[T; 16]; 16] {
  if band.size < size * width or left + size > width { return load_partial(band, width, left) }
  var rows = [[band[0]; 16]; 16]
  for y in 0..16 {
    row = band[y * width + left..][..16]
    for k in 0..16 { rows[y][k] = row[k] }
  }

  rows
}

fn load_partial<T: Plain>(band: [T], width: Side, left: Side) -> [[T; 16]; 16] {
  hint.no_inline()
  var rows = [[band[0]; 16]; 16]
  last_row = band.size / width - 1
  count = min(size, width - left)
  for y in 0..16 {
    row = band[min(y, last_row) * width + left..][..count]
    rows[y][..count].copy_from(row)
    rows[y][count..].fill(row[count - 1])
  }

  rows
}

// Copies the part of a tile that's inside the frame back into its band.
pub inline fn store(edit band: [u32], width: Side, left: Side, rows: Pixels) {
  if band.size == size * width and left + size <= width {
    for y in 0..16 {
      edit row = band[y * width + left..][..16]
      for k in 0..16 { row[k] = rows[y][k] }
    }
  } else {
    for y in 0..band.size / width {
      for k in 0..min(size, width - left) { band[y * width + left + k] = rows[y][k] }
    }
  }
}
