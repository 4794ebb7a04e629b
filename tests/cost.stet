// Scenes for test/cost.sh, which compares the work that `draw` and `draw_full` do on each. Each
// function returns the saving that was reported.
import random
import thicksnow { Flake, Options, Puff, Resolution }

// A whiteout between a post and the wall behind it.
pub fn post(resolution: Resolution) -> F64 {
  depths = List.filled_by(256, i => if i % 16 < 4 { F32(10) } else { F32(13.5) })
  puffs = List.filled(1000, Puff { x: 8.0, y: 8.0, radius: 100.0, depth: 11.0, opacity: 0.5 })
  draw_tile(depths, puffs, resolution)
}

// A haze near a wall, behind a veil that's just short of a whiteout.
pub fn veil(resolution: Resolution) -> F64 {
  draw_tile(List.filled(256, F32(20)), veiled_haze(), resolution)
}

// The same on a slope, where the haze is blended at every pixel.
pub fn veiled_slope(resolution: Resolution) -> F64 { draw_tile(slope(), veiled_haze(), resolution) }

// One puff on a slope. It saves nothing, and there's little other work to hide an overhead.
pub fn wisp(resolution: Resolution) -> F64 {
  draw_tile(slope(), [Puff { x: 4.0, y: 4.0, radius: 9.0, depth: 19.5, opacity: 0.5 }], resolution)
}

// Small puffs that are all hidden, so each has to be tried before the tile can be reduced. The wall
// behind them shows beside a post, under a rail, or in one corner.
pub fn plume_behind_post(resolution: Resolution) -> F64 {
  hidden_plume(resolution, (x, _) => x == 15)
}

pub fn plume_behind_rail(resolution: Resolution) -> F64 {
  hidden_plume(resolution, (_, y) => y == 15)
}

pub fn plume_by_corner(resolution: Resolution) -> F64 {
  hidden_plume(resolution, (x, y) => x == 0 and y >= 12)
}

fn hidden_plume(resolution: Resolution, is_wall: fn(Int, Int) -> Bool) -> F64 {
  depths = List.filled_by(256, i => if is_wall(i % 16, i / 16) { F32(13.5) } else { F32(10) })
  puffs = List.filled(1000, Puff { x: 7.0, y: 7.0, radius: 7.9, depth: 12.0, opacity: 0.5 })
  draw_tile(depths, puffs, resolution, options: Options { sharp_radius: 8.0 })
}

fn veiled_haze() -> List<Puff> {
  haze = Puff { x: 8.0, y: 8.0, radius: 1e4, depth: 19.5, opacity: 0.02 }
  List.filled(1000, haze) + [Puff { ..haze, depth: 5.0, opacity: 0.998 }]
}

fn slope() -> List<F32> { List.filled_by(256, i => 20.0 + F32(i / 16) / 64.0) }

// Flat or sloping ground with a few boxes on it, all within the default threshold. The snow is
// anywhere from a haze to a whiteout, and starts in front of the surfaces or among them.
pub fn any_tile(seed: Int, resolution: Resolution, flake_count: Int = 0) -> F64 {
  var rng = random.new(seed)
  (across, down) = (F32(rng.between(-1, 1)) / 16.0, F32(rng.between(-1, 1)) / 16.0)
  var depths = List.filled_by(256, i => 12.0 + across * F32(i % 16) + down * F32(i / 16))
  for _ in 0..rng.below(4) {
    (left, top, depth) = (rng.below(16), rng.below(16), F32(10.0 + 4.0 * rng.float()))
    (right, bottom) = (rng.between(left + 1, 16), rng.between(top + 1, 16))
    for y in top..bottom { depths[16 * y + left..16 * y + right].fill(depth) }
  }

  nearest = 8.0 + 3.0 * rng.float()
  most_opacity = [0.01, 0.1, 0.5, 1.0][rng.below(4)]
  most_radius = [15.0, 50.0, 300.0][rng.below(3)]
  puffs = List.filled_by(1000, _ => Puff {
    x: F32(32.0 * rng.float() - 8.0),
    y: F32(32.0 * rng.float() - 8.0),
    radius: F32(most_radius * (0.5 + rng.float() / 2.0)),
    depth: F32(nearest + 4.0 * rng.float()),
    opacity: F32(most_opacity * rng.float()),
  })

  flakes = List.filled_by(flake_count, _ => Flake {
    x: F32(16.0 * rng.float()),
    y: F32(16.0 * rng.float()),
    radius: F32(3.0 * rng.float()),
    depth: F32(nearest + 4.0 * rng.float()),
    opacity: 0.8,
    streak_x: F32(rng.between(-28, 28)),
    streak_y: F32(rng.between(-28, 28)),
  })

  draw_tile(depths, puffs, resolution, flakes)
}

fn draw_tile(
  depths: [F32],
  puffs: [Puff],
  resolution: Resolution,
  flakes: [Flake] = [],
  options: Options = Options {},
) -> F64 {
  var frame = List.filled(256, u32(0))
  work = match resolution {
    :reduced => thicksnow.draw(edit frame, depths, 16, 16, puffs, options, flakes)
    :full => thicksnow.draw_full(edit frame, depths, 16, 16, puffs, options, flakes)
  }

  if work.tiles_at(resolution) != 1 { panic("the tile has the wrong resolution") }
  work.saved()
}
