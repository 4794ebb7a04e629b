// The frame is drawn in square tiles, each of which is worked on in a small buffer of its own.
import ./input { Side }
import ./layers { Row }
import ./sprites { Area, at_least, at_most }

// The side of a tile, in pixels. A row of a tile is one vector.
pub const size = 16

pub type Pixels = [[u32; 16]; 16]

// One row of tiles. The frame's last band may be short.
pub data Band { top: Side, width: Side, depths: [F32] } where width > 0

// The part of the band that's up to `width` pixels wide, starting at `left`.
pub fn Band.area(self, left: Side, width: Side) -> Area {
  Area {
    left: F32(left) + 0.5,
    top: F32(@top) + 0.5,
    right: F32(min(left + width, @width)) - 0.5,
    bottom: F32(@top + @depths.size / @width) - 0.5,
  }
}

// Where a tile hangs over the frame's edge, its depths repeat the last row or column.
pub data Tile { area: Area, depths: [Row; 16], near: F32, far: F32 }

pub simd fn Band.tile(self, left: Side) -> Tile {
  depths = load(@depths, @width, left)
  var nears = copy depths[0], fars = copy depths[0]
  for y in 1..16 {
    for k in 0..16 {
      nears[k] = at_most(nears[k], depths[y][k])
      fars[k] = at_least(fars[k], depths[y][k])
    }
  }

  var near = nears[0], far = fars[0]
  for k in 1..16 {
    near = at_most(near, nears[k])
    far = at_least(far, fars[k])
  }

  Tile { area: @area(left, size), depths, near, far }
}

// Starts fetching a tile from memory. Its 16 rows are too far apart for the processor to foresee.
pub inline fn prefetch<T: Plain>(band: [T], width: Side, left: Int) {
  for y in 0..16 { band.prefetch(y * width + left) }
}

// Copies a tile out of a band, and repeats the band's edge to fill it.
pub inline fn load<T: Plain>(band: [T], width: Side, left: Side) -> [[T; 16]; 16] {
  if band.size < size * width or left + size > width { return load_partial(band, width, left) }
  var rows = [[band[0]; 16]; 16]
  for y in 0..16 {
    row = band[y * width + left..][..16]
    for k in 0..16 { rows[y][k] = row[k] }
  }

  rows
}

fn load_partial<T: Plain>(band: [T], width: Side, left: Side) -> [[T; 16]; 16] {
  var rows = [[band[0]; 16]; 16]
  last_row = band.size / width - 1
  count = min(size, width - left)
  for y in 0..16 {
    row = band[min(y, last_row) * width + left..][..count]
    rows[y][..count].copy_from(row)
    rows[y][count..].fill(row[count - 1])
  }

  rows
}

// Copies the part of a tile that's inside the frame back into its band.
pub inline fn store(edit band: [u32], width: Side, left: Side, rows: Pixels) {
  if band.size == size * width and left + size <= width {
    for y in 0..16 {
      edit row = band[y * width + left..][..16]
      for k in 0..16 { row[k] = rows[y][k] }
    }
  } else {
    for y in 0..band.size / width {
      for k in 0..min(size, width - left) { band[y * width + left + k] = rows[y][k] }
    }
  }
}
