// The plain version of the package: one point at a time, with no searching and no shortcuts. It
// rounds just as the package does, so the two have to agree on every bit. It calls nothing of the
// package's, and takes only input that the package accepts.
import thicksnow { Flake, Options, Puff, TileWork, Work }

// A point's color is `color` plus `light` times the color behind the snow.
data Snow { color: [F32; 3] = [0.0; 3], light: F32 = 1.0 }

// A tile's first pixel, and how many of its columns and rows are in the frame.
data Tile { left: Int, top: Int, width: Int, height: Int, depths: List<F32> }

const whiteout: F32 = 1.0 / 1024.0

// With an `edge_threshold` under 0, this is draw_full.
pub fn draw(
  edit frame: [u32],
  depths: [F32],
  width: Int,
  height: Int,
  puffs: [Puff],
  options: Options,
  flakes: [Flake] = [],
) -> Work {
  if frame.is_empty() { return Work { tiles_across: 0, tiles: [] } }
  in_order = puffs
    .filter(puff => puff.radius > 0.0 and puff.opacity >= 1e-12)
    .sorted_by(puff => F64(puff.depth) + 0.0)
  flakes_in_order = flakes
    .filter(flake => flake.radius > 0.0 and flake.opacity >= 1e-12)
    .sorted_by(flake => F64(flake.depth) + 0.0)
  var work = Work { tiles_across: width.ceil_div(16), tiles: [] }
  for top in 0..height by 16 {
    for left in 0..width by 16 {
      tile = Tile {
        left,
        top,
        width: min(16, width - left),
        height: min(16, height - top),
        depths: List.filled_by(
          256,
          i => depths[min(top + i / 16, height - 1) * width + min(left + i % 16, width - 1)],
        ),
      }

      work.tiles.push(draw_tile(edit frame, width, tile, in_order, flakes_in_order, options))
    }
  }

  work
}

fn draw_tile(
  edit frame: [u32],
  width: Int,
  tile: Tile,
  all: [Puff],
  all_flakes: [Flake],
  options: Options,
) -> TileWork {
  near = tile.depths.min() else panic("a tile has depths")
  far = tile.depths.max() else panic("a tile has depths")
  range = if far == near { 0.0 } else { F64(far) - F64(near) }
  is_edge = range > F64(options.edge_threshold)
  puffs = all.filter(puff => puff.depth < far and touches(puff, tile))
  flakes = all_flakes.filter(flake => not is_far_off(flake, tile))

  small = puffs.filter(puff => puff.radius < options.sharp_radius and reaches(puff, tile))
  large = puffs.filter(puff => puff.radius >= options.sharp_radius)
  count = if is_edge { 0 } else { count_clear(large, near, far, options) }
  samples = sample(tile, near, large[..count], options)
  var flake_blends = 0
  for row in 0..tile.height {
    for column in 0..tile.width {
      (x, y) = (center(tile.left + column), center(tile.top + row))
      depth = tile.depths[16 * row + column]

      // A small puff makes its whole tile sharp, apart from the pixels that hide it. Any other
      // pixel is drawn as if there were no small puffs.
      is_sharp = is_edge or small.any(puff => puff.depth < depth)
      sampled = large[..if is_sharp { 0 } else { count }]
      rest = if is_sharp { puffs[..] } else { large[count..] }
      is_reached = sampled.any(puff => inside(puff, x, y) > 1.0 / 65_536.0)
      front = if is_reached { enlarge(samples, column, row) } else { Snow {} }

      // The flakes are laid over the puffs, each in the color that it has through the nearer ones.
      var cover = Snow {}
      for flake in flakes {
        if flake.depth >= depth { break }
        alpha = opacity_at(flake, x, y) else continue
        nearer = sampled.count(puff => puff.depth < flake.depth)
        veil = if is_reached and nearer < count {
          enlarge(sample(tile, near, sampled[..nearer], options), column, row)
        } else {
          blend(front, rest.filter(puff => puff.depth < flake.depth), x, y, depth, options)
        }

        cover = with_flake(cover, alpha, flake.color, veil)
        flake_blends += 1
      }

      edit pixel = frame[(tile.top + row) * width + tile.left + column]
      pixel = painted(pixel, over(cover, blend(front, rest, x, y, depth, options)))
    }
  }

  if is_edge or not small.is_empty() {
    return TileWork { resolution: :full, puffs: puffs.size, flake_blends }
  }

  unreduced = puffs.size - count_clear(puffs, near, far, options)
  TileWork { resolution: :reduced, puffs: puffs.size, unreduced, flake_blends }
}

// A reduced tile samples the puffs that are clear of it, or all of them if its depths are equal.
fn count_clear(puffs: [Puff], near: F32, far: F32, options: Options) -> Int {
  puffs.count(puff => far == near or strength(puff, near, options) == 1.0)
}

// Returns none if the flake doesn't reach the point.
fn opacity_at(flake: Flake, x: F32, y: F32) -> F32? {
  (dx, dy) = (F64(x) - F64(flake.x), F64(y) - F64(flake.y))
  (across, down) = (F64(flake.streak_x), F64(flake.streak_y))
  (radius, reach) = (F64(flake.radius), max(F64(flake.radius), 1.5))
  length_squared = across * across + down * down

  // The square of the distance from the path is `spread / scale`.
  aside = dx * down - dy * across
  beyond = max((dx * across + dy * down).abs() - length_squared / 2.0, 0.0)
  (spread, scale) = if length_squared == 0.0 {
    (dx * dx + dy * dy, 1.0)
  } else {
    (aside * aside + beyond * beyond, length_squared)
  }

  limit = reach * reach * scale
  if spread >= limit { return none }
  shape = max(F32(1.0 - spread * (1.0 / limit)), 0.0)
  shape * shape * (flake.opacity * F32(radius / reach * (radius / (reach + length_squared.sqrt()))))
}

fn with_flake(cover: Snow, alpha: F32, color: u32, veil: Snow) -> Snow {
  caught = alpha * cover.light
  var snow = Snow { light: cover.light - caught }
  if snow.light <= 1e-9 { snow.light = 0.0 }
  for c in 0..3 {
    seen = veil.light.mul_add(channel(color, c), veil.color[c])
    snow.color[c] = caught.mul_add(seen, cover.color[c])
  }

  snow
}

fn over(front: Snow, behind: Snow) -> Snow {
  var snow = Snow { light: front.light * behind.light }
  for c in 0..3 {
    snow.color[c] = front.light.mul_add(behind.color[c], front.color[c])
  }

  snow
}

fn center(pixel: Int) -> F32 { F32(pixel) + 0.5 }

fn inside(puff: Puff, x: F32, y: F32) -> F32 {
  per_radius = min(1.0 / puff.radius, F32.max_value())
  (across, down) = ((x - puff.x) * per_radius, (y - puff.y) * per_radius)
  (-down).mul_add(down, (-across).mul_add(across, 1.0))
}

fn touches(puff: Puff, tile: Tile) -> Bool {
  x = puff.x.clamp(center(tile.left), center(tile.left + tile.width - 1))
  y = puff.y.clamp(center(tile.top), center(tile.top + tile.height - 1))
  inside(puff, x, y) > 0.0
}

fn reaches(puff: Puff, tile: Tile) -> Bool {
  for row in 0..tile.height {
    for column in 0..tile.width {
      is_over = inside(puff, center(tile.left + column), center(tile.top + row)) > 0.0
      if is_over and puff.depth < tile.depths[16 * row + column] { return true }
    }
  }

  false
}

// This only keeps a large frame from taking minutes, and errs far on the safe side.
fn is_far_off(flake: Flake, tile: Tile) -> Bool {
  distance = (F64(flake.x) - F64(tile.left)).hypot(F64(flake.y) - F64(tile.top))
  distance > F64(flake.streak_x).hypot(F64(flake.streak_y)) + 2.0 * F64(flake.radius) + 32.0
}

fn strength(puff: Puff, surface: F32, options: Options) -> F32 {
  if puff.depth >= surface { return 0.0 }
  min((surface - puff.depth) * (1.0 / options.fade_distance.abs()), 1.0)
}

// Adds the puffs behind the snow that's in `front`.
fn blend(front: Snow, puffs: [Puff], x: F32, y: F32, depth: F32, options: Options) -> Snow {
  var snow = front
  for puff in puffs {
    if puff.depth >= depth { break }

    // Enlarging can leave the light under the cutoff.
    if snow.light <= whiteout { snow.light = 0.0 }
    shape = max(inside(puff, x, y), 0.0)
    caught = shape * shape * (puff.opacity * strength(puff, depth, options)) * snow.light
    for c in 0..3 {
      snow.color[c] = caught.mul_add(channel(puff.color, c), snow.color[c])
    }

    snow.light -= caught
    if snow.light <= whiteout { snow.light = 0.0 }
  }

  snow
}

fn sample(tile: Tile, near: F32, puffs: [Puff], options: Options) -> List<Snow> {
  xs = List.filled_by(8, column => center(tile.left) + F32(15 * column) / 7.0)
  ys = List.filled_by(8, row => center(tile.top) + F32(15 * row) / 7.0)
  List.filled_by(64, i => blend(Snow {}, puffs, xs[i % 8], ys[i / 8], near, options))
}

// Returns a pixel's own sample along one side, its other sample, and the other one's share.
fn neighbors(pixel: Int) -> (Int, Int, F32) {
  own = pixel / 2
  if pixel % 2 == 0 {
    (own, max(own - 1, 0), F32(own) / 15.0)
  } else {
    (own, min(own + 1, 7), F32(7 - own) / 15.0)
  }
}

fn enlarge(samples: [Snow], column: Int, row: Int) -> Snow {
  (x0, x1, across) = neighbors(column)
  (y0, y1, down) = neighbors(row)
  four = [samples[8 * y0 + x0], samples[8 * y0 + x1], samples[8 * y1 + x0], samples[8 * y1 + x1]]
  var snow = Snow { light: bilinear(four, across, down, it => it.light) }
  for c in 0..3 {
    snow.color[c] = bilinear(four, across, down, it => it.color[c])
  }

  snow
}

fn bilinear(four: [Snow], across: F32, down: F32, value: fn(Snow) -> F32) -> F32 {
  own = across.mul_add(value(four[1]) - value(four[0]), value(four[0]))
  other = across.mul_add(value(four[3]) - value(four[2]), value(four[2]))
  down.mul_add(other - own, own)
}

fn channel(pixel: u32, which: Int) -> F32 { F32((pixel >> (8 * which)) & 255) }

fn painted(pixel: u32, snow: Snow) -> u32 {
  var result = pixel & 0xff00_0000
  for c in 0..3 {
    level = channel(pixel, c).mul_add(snow.light, snow.color[c]) + 0.5
    result |= u32(level.to_int_clamped(0, 255)) << (8 * c)
  }

  result
}
