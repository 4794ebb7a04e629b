// Generated scenes, which have the features that the rules are about.
import random
import thicksnow { Options, Puff, Work }

pub data Scene {
  width: Int,
  height: Int,
  pixels: List<u32>,
  depths: List<F32>,
  puffs: List<Puff>,
  options: Options = Options {},
}

pub fn Scene.drawn(self) -> List<u32> {
  var frame = copy @pixels
  _ = thicksnow.draw(edit frame, @depths, @width, @height, @puffs, @options)
  frame
}

pub fn Scene.drawn_full(self) -> List<u32> {
  var frame = copy @pixels
  _ = thicksnow.draw_full(edit frame, @depths, @width, @height, @puffs, @options)
  frame
}

pub fn Scene.work(self) -> Work {
  var frame = copy @pixels
  thicksnow.draw(edit frame, @depths, @width, @height, @puffs, @options)
}

// A black wall that faces the camera.
pub fn wall(width: Int, height: Int, depth: F32, puffs: [Puff]) -> Scene {
  count = width * height
  Scene {
    width,
    height,
    pixels: List.filled(count, u32(0)),
    depths: List.filled(count, depth),
    puffs,
  }
}

// Up to three tiles each way, with sloping ground or sky, a few boxes and cables, and puffs among
// them. Depths are multiples of a quarter or less, so that they often tie.
pub fn any_scene(seed: u32) -> Scene {
  var rng = random.new(seed)
  width = pick(edit rng, [16, 32, rng.between(1, 40), rng.between(17, 40)])
  height = pick(edit rng, [16, 32, rng.between(1, 40), rng.between(17, 40)])
  Scene {
    width,
    height,
    pixels: List.filled_by(width * height, _ => u32.wrap(rng.next())),
    depths: any_depths(edit rng, width, height),
    puffs: List.filled_by(pick(edit rng, [1, 3, 8, 24]), _ => any_puff(edit rng, width, height)),
    options: any_options(edit rng),
  }
}

// A few tiles of the same scenery under hundreds of puffs, which is enough to reach the radix sort,
// several groups of hits and many batches. The snow is anywhere from a haze to a whiteout.
pub fn crowded_scene(seed: u32) -> Scene {
  var rng = random.new(seed)
  (width, height) = pick(edit rng, [(16, 16), (32, 8), (19, 18)])
  most_opacity = pick(edit rng, [0.02, 0.06, 0.12, 0.25, 0.5])
  Scene {
    width,
    height,
    pixels: List.filled_by(width * height, _ => u32.wrap(rng.next())),
    depths: any_depths(edit rng, width, height),
    puffs: List.filled_by(pick(edit rng, [70, 200, 500]), _ => Puff {
      ..any_puff(edit rng, width, height),
      radius: pick<F32>(edit rng, [3.0, 13.0, 40.0, 300.0, 300.0]),
      opacity: F32(most_opacity * (0.5 + rng.float() / 2.0)),
    }),
    options: any_options(edit rng),
  }
}

fn any_options(edit rng: random.Rng) -> Options {
  Options {
    fade_distance: pick<F32>(edit rng, [0.0, 0.25, 1.0, 5.0]),
    edge_threshold: pick<F32>(edit rng, [0.0, 1.0, 4.0, 8.0, F32.infinity()]),
  }
}

fn any_depths(edit rng: random.Rng, width: Int, height: Int) -> List<F32> {
  ground = pick<F32>(edit rng, [10.0, 12.0, F32.infinity()])
  across = F32(rng.between(-1, 1)) / 16.0
  down = F32(rng.between(-2, 2)) / 16.0
  var depths =
    List.filled_by(width * height, i => ground + across * F32(i % width) + down * F32(i / width))
  for _ in 0..rng.below(4) {
    left = rng.below(width)
    top = rng.below(height)
    right = min(width, left + pick(edit rng, [1, 5, 40]))
    bottom = min(height, top + pick(edit rng, [1, 5, 40]))
    depth = F32(rng.below(56)) / 4.0
    for y in top..bottom { depths[y * width + left..y * width + right].fill(depth) }
  }

  depths
}

fn any_puff(edit rng: random.Rng, width: Int, height: Int) -> Puff {
  Puff {
    x: F32(rng.between(-16, 2 * width + 16)) / 2.0,
    y: F32(rng.between(-16, 2 * height + 16)) / 2.0,
    radius: pick<F32>(edit rng, [0.5, 2.0, 5.0, 13.0, 25.0, 300.0, F32(rng.float() * 30.0)]),
    depth: F32(rng.below(64)) / 4.0,
    opacity: pick<F32>(edit rng, [0.0, 0.1, 0.5, 1.0, F32(rng.float())]),
    color: u32.wrap(rng.next()),
  }
}

fn pick<T: Plain>(edit rng: random.Rng, choices: [T]) -> T { choices[rng.below(choices.size)] }
