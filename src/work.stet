// What a call did, and what it saved.

// A puff is blended at 8 x 8 samples of a tile, or at all of its 16 x 16 pixels.
pub table Resolution | blends_per_puff: Int {
  reduced            | 64
  full               | 256
}

// `puffs` counts those that touch the tile and are nearer than its farthest pixel. In a reduced
// tile, `unreduced` of them are among its surfaces or fading into them unevenly, so they save
// nothing. Those are blended at every pixel, apart from any small ones, which a reduced tile counts
// but leaves out. `unreduced` is 0 in a full tile. `flake_blends` has one for each flake at each of
// the frame's pixels that it reaches.
pub data TileWork {
  resolution: Resolution,
  puffs: Size,
  unreduced: Size = 0,
  flake_blends: Size = 0,
} where unreduced <= puffs

fn TileWork.blends(self) -> i128 {
  i128(@puffs - @unreduced) * @resolution.blends_per_puff
    + i128(@unreduced) * Resolution.full.blends_per_puff
    + i128(@flake_blends)
}

fn TileWork.full_blends(self) -> i128 {
  i128(@puffs) * Resolution.full.blends_per_puff + i128(@flake_blends)
}

// The tiles are listed row by row from the top left.
pub data Work { tiles_across: Size, tiles: List<TileWork> }

// Counts the tiles that were given a resolution, whether or not they had any snow.
pub fn Work.tiles_at(self, resolution: Resolution) -> Int {
  @tiles.count(tile => tile.resolution == resolution)
}

// A blend is one puff or flake at one sample or pixel. This count and the next both include the
// blends behind a whiteout, and those of puffs that were skipped behind a surface.
pub fn Work.blends(self) -> Int {
  claim if @full_blends() returns full { result <= full <= 4 * result }

  as_count(@tiles.sum(tile => tile.blends()))
}

// The blends that the same frame takes at full resolution everywhere.
pub fn Work.full_blends(self) -> Int { as_count(@tiles.sum(tile => tile.full_blends())) }

// A call would take years to do this many, but a caller can make up a Work.
fn as_count(blends: i128) -> Int {
  Int.of(blends) else panic("more blends than an Int can hold")
}

// The share of the blends that were saved, from 0 to 0.75.
pub fn Work.saved(self) -> F64 {
  full = @full_blends()
  if full == 0 { 0.0 } else { F64(full - @blends()) / F64(full) }
}
