// The terms that the package's promises are made in. Nothing here is ever run, and it calls none of
// the code that it judges.
import ./input { Flake, Mode, Options, Puff, Side }
import ./work { Resolution, TileWork, Work }

// What a call is given, apart from the frame.
pub data Scene {
  depths: [F32],
  width: Side,
  height: Side,
  puffs: [Puff],
  options: Options,
  flakes: [Flake],
}

pub spec fn Scene.is_acceptable(self) -> Bool {
  @depths.size == @width * @height
    and @options.is_acceptable()
    and (every puff in @puffs { puff.is_acceptable() })
    and (every flake in @flakes { flake.is_acceptable() })
    and (every depth in @depths { 0.0 <= depth })
}

// No puff is more than a billion pixels away, or has a radius under a billionth of one, apart
// from 0.
pub spec fn are_ordinary(puffs: [Puff]) -> Bool {
  every puff in puffs {
    -1e9 <= puff.x <= 1e9 and -1e9 <= puff.y <= 1e9 and (puff.radius == 0.0 or puff.radius >= 1e-9)
  }
}

// Whether a puff is in front of a surface, and its disc has the center of pixel (x, y). Rounding
// may move its rim out by a hundred-thousandth of the radius.
pub spec fn reaches(puff: Puff, x: Int, y: Int, surface: F32) -> Bool {
  across = (F64(puff.x) - F64(F32(x) + 0.5)) / F64(puff.radius)
  down = (F64(puff.y) - F64(F32(y) + 0.5)) / F64(puff.radius)
  puff.radius > 0.0
    and puff.opacity >= 1e-12
    and puff.depth < surface
    and across * across + down * down < 1.00002
}

// Whether a flake is in front of a surface, and the center of pixel (x, y) is nearer to its path
// than its radius, or than 1.5. Both sides of that test are squared, and scaled by the axis's
// length.
pub spec fn flake_reaches(flake: Flake, x: Int, y: Int, surface: F32) -> Bool {
  opaque

  (dx, dy) = (F64(F32(x) + 0.5) - F64(flake.x), F64(F32(y) + 0.5) - F64(flake.y))
  (across, down) = axis_of(flake)
  aside = dx * down - dy * across
  past_end = (dx * across + dy * down).abs() - 0.5 * length_squared(flake)
  beyond = if past_end > 0.0 { past_end } else { 0.0 }
  flake.radius > 0.0
    and flake.opacity >= 1e-12
    and flake.depth < surface
    and aside * aside + beyond * beyond < limit_of(flake)
}

pub spec fn length_squared(flake: Flake) -> F64 {
  F64(flake.streak_x) * F64(flake.streak_x) + F64(flake.streak_y) * F64(flake.streak_y)
}

pub spec fn axis_of(flake: Flake) -> (F64, F64) {
  if length_squared(flake) > 0.0 { (F64(flake.streak_x), F64(flake.streak_y)) } else { (1.0, 0.0) }
}

pub spec fn limit_of(flake: Flake) -> F64 {
  reach = F64(if flake.radius > 1.5 { flake.radius } else { 1.5 })
  reach * reach * if length_squared(flake) > 0.0 { length_squared(flake) } else { 1.0 }
}

pub spec fn any_flake_reaches(flakes: [Flake], x: Int, y: Int, surface: F32) -> Bool {
  opaque

  any flake in flakes { flake_reaches(flake, x, y, surface) }
}

// Whether a flake that reaches the pixel has any of channel c.
pub spec fn any_flake_tints(flakes: [Flake], x: Int, y: Int, surface: F32, c: Int) -> Bool {
  opaque

  0 <= c < 3 and any flake in flakes {
    flake_reaches(flake, x, y, surface) and channel(flake.color, c) > 0
  }
}

pub spec fn channel(pixel: u32, c: Int) -> u32 {
  require 0 <= c < 4

  (pixel >> (8 * c)) & 255
}

// A pixel that no snow reaches is unchanged. Snow that's behind it never tints it: a channel only
// gets brighter if a puff in front of the pixel has some of that channel, or a flake that reaches
// it does. The top byte is kept.
pub spec fn is_fair(
  before: u32,
  after: u32,
  puffs: [Puff],
  flakes: [Flake],
  x: Int,
  y: Int,
  surface: F32,
) -> Bool {
  opaque

  (after == before
      or (any puff in puffs { reaches(puff, x, y, surface) })
      or any_flake_reaches(flakes, x, y, surface))
    and channel(after, 3) == channel(before, 3)
    and every c in 0..3 {
      channel(after, c) <= channel(before, c)
        or any_flake_tints(flakes, x, y, surface, c)
        or any puff in puffs { puff.depth < surface and channel(puff.color, c) > 0 }
    }
}

pub spec fn Scene.is_drawn_fairly(self, before: [u32], after: [u32]) -> Bool {
  every y in 0..@height {
    every x in 0..@width {
      is_fair(
        pixel_at(before, @width, x, y),
        pixel_at(after, @width, x, y),
        @puffs,
        @flakes,
        x,
        y,
        depth_at(@depths, @width, x, y),
      )
    }
  }
}

// The resolution that the depths call for, in the tile that has pixel (x, y).
pub spec fn Scene.resolution(self, x: Int, y: Int, mode: Mode) -> Resolution {
  resolution_due(@depths, @width, @height, x - x % 16, y - y % 16, @options, mode)
}

// Whether a small puff that's no nearer than `depth` reaches the tile whose first pixel is at
// (left, top). Where it reaches is only judged if the puffs are ordinary.
pub spec fn Scene.has_small_puff(self, left: Int, top: Int, depth: F32) -> Bool {
  opaque

  any puff in @puffs {
    puff.radius < @options.sharp_radius
      and depth <= puff.depth
      and if are_ordinary(@puffs) {
        any y in top..min(top + 16, @height) {
          any x in left..min(left + 16, @width) {
            reaches(puff, x, y, depth_at(@depths, @width, x, y))
          }
        }
      }
  }
}

// Whether pixel (x, y) has to match the full-resolution frame. It does in a tile that's over the
// threshold. It does in any other that's reported as full, unless it hides a small puff of that
// tile's.
pub spec fn Scene.is_due_exactly(self, tiles: [TileWork], x: Int, y: Int, mode: Mode) -> Bool {
  @resolution(x, y, mode) == :full
    or (resolution_at(tiles, @width.ceil_div(16), x / 16, y / 16) == :full
      and not @has_small_puff(x - x % 16, y - y % 16, depth_at(@depths, @width, x, y)))
}

// Frames and parts of frames are stored row by row.
pub spec fn depth_at(depths: [F32], width: Int, x: Int, y: Int) -> F32 {
  opaque

  depths.get(y * width + x) else 0.0
}

pub spec fn pixel_at(pixels: [u32], width: Int, x: Int, y: Int) -> u32 {
  opaque

  pixels.get(y * width + x) else 0
}

// Whether two depths differ by more than the threshold, in the tile whose first pixel is at
// (left, top). The tile may hang over the frame's edge.
pub spec fn is_edge_tile(
  depths: [F32],
  width: Int,
  height: Int,
  left: Int,
  top: Int,
  threshold: F32,
) -> Bool {
  opaque

  (right, bottom) = (min(left + 16, width), min(top + 16, height))
  any y in top..bottom {
    any x in left..right {
      any v in top..bottom {
        any u in left..right {
          F64(depth_at(depths, width, x, y)) - F64(depth_at(depths, width, u, v)) > F64(threshold)
        }
      }
    }
  }
}

pub spec fn resolution_due(
  depths: [F32],
  width: Int,
  height: Int,
  left: Int,
  top: Int,
  options: Options,
  mode: Mode,
) -> Resolution {
  if mode == :always_full { return :full }
  if is_edge_tile(depths, width, height, left, top, options.edge_threshold) {
    :full
  } else {
    :reduced
  }
}

pub spec fn resolution_at(tiles: [TileWork], across: Int, column: Int, row: Int) -> Resolution? {
  opaque

  tiles.get(row * across + column)?.resolution
}

// A tile is reported with the resolution that its depths call for, or as full for a small puff.
pub spec fn Scene.reports_tile(self, tiles: [TileWork], column: Int, row: Int, mode: Mode) -> Bool {
  reported = resolution_at(tiles, @width.ceil_div(16), column, row)
  reported == resolution_due(@depths, @width, @height, 16 * column, 16 * row, @options, mode)
    or (reported == :full and @has_small_puff(16 * column, 16 * row, 0.0))
}

pub spec fn Scene.reports_every_tile(self, work: Work, mode: Mode) -> Bool {
  (across, down) = if @height == 0 { (0, 0) } else { (@width.ceil_div(16), @height.ceil_div(16)) }
  work.tiles_across == across and work.tiles.size == across * down and every row in 0..down {
    every column in 0..across { @reports_tile(work.tiles, column, row, mode) }
  }
}
