// Generated scenes, which have the features that the rules are about.
import random
import thicksnow { Flake, Options, Puff, Work }

pub data Scene {
  width: Int,
  height: Int,
  pixels: List<u32>,
  depths: List<F32>,
  puffs: List<Puff>,
  flakes: List<Flake> = [],
  options: Options = Options {},
}

pub fn Scene.drawn(self) -> List<u32> {
  var frame = copy @pixels
  _ = thicksnow.draw(edit frame, @depths, @width, @height, @puffs, @options, @flakes)
  frame
}

pub fn Scene.drawn_full(self) -> List<u32> {
  var frame = copy @pixels
  _ = thicksnow.draw_full(edit frame, @depths, @width, @height, @puffs, @options, @flakes)
  frame
}

pub fn Scene.work(self) -> Work {
  var frame = copy @pixels
  thicksnow.draw(edit frame, @depths, @width, @height, @puffs, @options, @flakes)
}

pub fn Scene.work_full(self) -> Work {
  var frame = copy @pixels
  thicksnow.draw_full(edit frame, @depths, @width, @height, @puffs, @options, @flakes)
}

// `depth_at` is given a column and a row.
pub fn Scene.with_depths(self, depth_at: fn(Int, Int) -> F32) -> Scene {
  Scene { ..self, depths: List.filled_by(@depths.size, i => depth_at(i % @width, i / @width)) }
}

// A black wall that faces the camera.
pub fn wall(width: Int, height: Int, depth: F32, puffs: [Puff]) -> Scene {
  count = width * height
  Scene {
    width,
    height,
    pixels: List.filled(count, u32(0)),
    depths: List.filled(count, depth),
    puffs,
  }
}

// Up to three tiles each way, with sloping ground or sky, a few boxes and cables, and puffs among
// them. Depths are multiples of a quarter or less, so that they often tie.
pub fn any_scene(seed: u32) -> Scene {
  var rng = random.new(seed)
  width = pick(edit rng, [16, 32, rng.between(1, 40), rng.between(17, 40)])
  height = pick(edit rng, [16, 32, rng.between(1, 40), rng.between(17, 40)])
  Scene {
    width,
    height,
    pixels: List.filled_by(width * height, _ => u32.wrap(rng.next())),
    depths: any_depths(edit rng, width, height),
    puffs: List.filled_by(pick(edit rng, [1, 3, 8, 24]), _ => any_puff(edit rng, width, height)),
    options: any_options(edit rng),
  }
}

// A few tiles of the same scenery under hundreds of puffs, which is enough to reach the radix sort,
// several groups of hits and many batches. The snow is anywhere from a haze to a whiteout.
pub fn crowded_scene(seed: u32) -> Scene {
  var rng = random.new(seed)
  (width, height) = pick(edit rng, [(16, 16), (32, 8), (19, 18)])
  most_opacity = pick(edit rng, [0.02, 0.06, 0.12, 0.25, 0.5])
  Scene {
    width,
    height,
    pixels: List.filled_by(width * height, _ => u32.wrap(rng.next())),
    depths: any_depths(edit rng, width, height),
    puffs: List.filled_by(pick(edit rng, [70, 200, 500]), _ => Puff {
      ..any_puff(edit rng, width, height),
      radius: pick<F32>(edit rng, [3.0, 13.0, 40.0, 300.0, 300.0]),
      opacity: F32(most_opacity * (0.5 + rng.float() / 2.0)),
    }),
    options: any_options(edit rng),
  }
}

// Scenery with no snow yet, whose depths may change at every pixel: a slope, slats, a net or
// leaves. The steps are anywhere from a millimeter to several meters, and some pixels may be sky.
pub fn rough_scene(seed: u32) -> Scene {
  var rng = random.new(seed)
  (width, height) = pick(edit rng, [(16, 16), (32, 16), (rng.between(1, 40), rng.between(1, 40))])
  var scene = wall(width, height, 20.0, [])
  step = pick(edit rng, [0.0, 0.001, 0.05, 0.5, 3.5, 9.0])
  slope = pick(edit rng, [0.0, 0.0, 0.001, 0.02, 0.12])
  (across, down) = (slope * F64(rng.between(-1, 1)), slope * F64(rng.between(-1, 1)))
  (pattern, spacing) = (rng.below(4), rng.between(2, 9))
  for at in 0..width * height {
    (x, y) = (at % width, at / width)
    (is_post, is_rail) = (x % spacing == 1, y % spacing == 1)
    nearness = match pattern {
      0 => F64(Int(is_post))
      1 => F64(Int(is_rail))
      2 => F64(Int(is_post or is_rail))
      else => rng.float()
    }

    scene.depths[at] = F32(20.0 + across * F64(x) + down * F64(y) - step * nearness)
    scene.pixels[at] = u32.wrap(rng.next())
  }

  for _ in 0..pick(edit rng, [0, 0, 0, 5]) {
    scene.depths[rng.below(width * height)] = F32.infinity()
  }

  scene.options = any_options(edit rng)
  if rng.below(2) == 0 { scene.options.edge_threshold = F32.infinity() }
  scene
}

// The same scenery under puffs of all sizes, from a haze to a whiteout.
pub fn snowy_rough_scene(seed: u32) -> Scene {
  var scene = rough_scene(seed), rng = random.new(seed + u64(1))
  scene.puffs = List.filled_by(pick(edit rng, [2, 8, 60]), _ => Puff {
    ..any_puff(edit rng, scene.width, scene.height),
    depth: scene.any_snow_depth(edit rng),
  })

  scene
}

// Any of those kinds of scene, with flakes.
pub fn flaky_scene(seed: u32) -> Scene {
  scene = match seed % 5 {
    0 => crowded_scene(seed)
    1 | 2 => any_scene(seed)
    else => snowy_rough_scene(seed)
  }

  scene.with_flakes(seed)
}

// Adds flakes, from specks to blots and from still ones to streaks of 10,000 pixels. Their depths
// are among the puffs' and the surfaces', and often tie with them.
pub fn Scene.with_flakes(self, seed: u32) -> Scene {
  var rng = random.new(seed + u64(2))
  flakes = List.filled_by(pick(edit rng, [1, 4, 12]), _ => {
    Puff { x, y, depth, opacity, color, .. } = any_puff(edit rng, @width, @height)
    tied = if @puffs.is_empty() { depth } else { @puffs[rng.below(@puffs.size)].depth }
    speed = pick<F32>(edit rng, [0.0, 1.0, 1.0, F32(5.0 * rng.float()), 850.0])
    Flake {
      x: x + pick<F32>(edit rng, [0.0, F32(rng.float())]),
      y,
      radius: pick<F32>(edit rng, [0.0, 0.3, 1.5, 2.0, 5.0, F32(9.0 * rng.float())]),
      depth: pick(edit rng, [depth, tied, @any_snow_depth(edit rng)]),
      opacity,
      color,
      streak_x: speed * F32(rng.between(-8, 8)),
      streak_y: speed * F32(rng.between(-8, 8)),
    }
  })

  Scene { ..self, flakes }
}

// Rough scenery behind puffs that enlarging doesn't get exactly, with small puffs among its
// surfaces.
fn plume_scene(seed: u32) -> Scene {
  var scene = rough_scene(seed), rng = random.new(seed + u64(1))
  scene.options = Options { ..scene.options, edge_threshold: F32.infinity(), sharp_radius: 8.0 }
  scene.puffs = List.filled_by(12, i => Puff {
    ..any_puff(edit rng, scene.width, scene.height),
    radius: F32(if i < 8 { 8.0 + 8.0 * rng.float() } else { 8.0 * rng.float() }),
    depth: if i < 8 { F32(i) } else { min(scene.depths[rng.below(scene.depths.size)], 30.0) },
  })

  scene.with_flakes(seed)
}

// Any kind of scene, with a sharp radius and a few more puffs that may be under it. They're among
// the surfaces, so some pixels often hide them.
pub fn sharp_scene(seed: u32) -> Scene {
  var rng = random.new(seed + u64(3))
  is_plume = rng.below(2) == 0
  var scene = if is_plume { plume_scene(seed) } else { flaky_scene(seed) }
  if rng.below(2) == 0 { scene.flakes.clear() }
  if is_plume { return scene }
  if rng.below(2) == 0 { scene.options.edge_threshold = F32.infinity() }
  scene.options.sharp_radius = pick<F32>(edit rng, [0.6, 2.0, 2.5, 8.0, 13.0, F32.infinity()])
  for _ in 0..rng.below(4) {
    scene.puffs.push(Puff {
      ..any_puff(edit rng, scene.width, scene.height),
      radius: F32(8.0 * rng.float()),
      depth: pick(edit rng, [scene.any_snow_depth(edit rng), min(scene.depths[0], 30.0)]),
    })
  }

  scene
}

// The same with fog, and with motes: puffs that only just miss every pixel's center. They're
// between the pixels or past the frame's edge.
pub fn mote_scene(seed: u32) -> Scene {
  var scene = sharp_scene(seed), rng = random.new(seed + u64(4))
  for _ in 0..pick(edit rng, [3, 30, 100]) {
    x = F32(F64(scene.width + 4) * rng.float() - 2.0)
    y = F32(F64(scene.height + 4) * rng.float() - 2.0)
    gap = gap_to_pixel(x, scene.width).hypot(gap_to_pixel(y, scene.height))
    scene.puffs.push(Puff {
      ..any_puff(edit rng, scene.width, scene.height),
      x,
      y,
      radius: min(0.99 * gap, 0.99 * scene.options.sharp_radius),
      depth: scene.any_snow_depth(edit rng),
    })
  }

  scene.puffs.push(Puff { x: 0.0, y: 0.0, radius: 1e5, depth: F32(rng.below(8)), opacity: 0.1 })
  scene
}

fn gap_to_pixel(place: F32, side: Int) -> F32 {
  place - (place.floor() + 0.5).clamp(0.5, F32(side) - 0.5)
}

// A depth that's at one of the scene's surfaces, fading into it or clear of it.
pub fn Scene.any_snow_depth(self, edit rng: random.Rng) -> F32 {
  surface = min(@depths[rng.below(@depths.size)], 30.0)
  max(surface - F32(pick(edit rng, [0.0, 0.01, 0.3, 2.0, 15.0]) * rng.float()), 0.0)
}

fn any_options(edit rng: random.Rng) -> Options {
  Options {
    fade_distance: pick<F32>(edit rng, [0.0, 0.25, 1.0, 5.0]),
    edge_threshold: pick<F32>(edit rng, [0.0, 1.0, 4.0, 8.0, F32.infinity()]),
  }
}

fn any_depths(edit rng: random.Rng, width: Int, height: Int) -> List<F32> {
  ground = pick<F32>(edit rng, [10.0, 12.0, F32.infinity()])
  across = F32(rng.between(-1, 1)) / 16.0
  down = F32(rng.between(-2, 2)) / 16.0
  var depths =
    List.filled_by(width * height, i => ground + across * F32(i % width) + down * F32(i / width))
  for _ in 0..rng.below(4) {
    left = rng.below(width)
    top = rng.below(height)
    right = min(width, left + pick(edit rng, [1, 5, 40]))
    bottom = min(height, top + pick(edit rng, [1, 5, 40]))
    depth = F32(rng.below(56)) / 4.0
    for y in top..bottom { depths[y * width + left..y * width + right].fill(depth) }
  }

  depths
}

fn any_puff(edit rng: random.Rng, width: Int, height: Int) -> Puff {
  Puff {
    x: F32(rng.between(-16, 2 * width + 16)) / 2.0,
    y: F32(rng.between(-16, 2 * height + 16)) / 2.0,
    radius: pick<F32>(edit rng, [0.5, 2.0, 5.0, 13.0, 25.0, 300.0, F32(rng.float() * 30.0)]),
    depth: F32(rng.below(64)) / 4.0,
    opacity: pick<F32>(edit rng, [0.0, 0.1, 0.5, 1.0, F32(rng.float())]),
    color: u32.wrap(rng.next()),
  }
}

fn pick<T: Plain>(edit rng: random.Rng, choices: [T]) -> T { choices[rng.below(choices.size)] }
