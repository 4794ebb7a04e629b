// The model: one pixel at a time, in F64, with each puff laid over those behind it. It
// calls nothing of the package's.
import thicksnow { Puff }
import ./scenes { Scene }

// The square of the distance from a puff's center to a pixel's, as a share of the radius's square.
fn spread(scene: Scene, puff: Puff, at: Int) -> F64 {
  dx = F64(at % scene.width) + 0.5 - F64(puff.x)
  dy = F64(at / scene.width) + 0.5 - F64(puff.y)
  (dx * dx + dy * dy) / (F64(puff.radius) * F64(puff.radius))
}

pub fn reaches(scene: Scene, puff: Puff, at: Int) -> Bool {
  puff.opacity > 0.0 and puff.depth < scene.depths[at] and spread(scene, puff, at) < 1.0
}

pub fn channel(pixel: u32, which: Int) -> F64 { F64((pixel >> (8 * which)) & 255) }

// Returns a pixel's three channels, unrounded.
pub fn color_at(scene: Scene, at: Int) -> List<F64> {
  var color = List.filled_by(3, which => channel(scene.pixels[at], which))
  puffs =
    scene.puffs.filter(puff => reaches(scene, puff, at)).sorted_by(puff => F64(puff.depth) + 0.0)
  for puff in reverse puffs {
    gap = F64(scene.depths[at]) - F64(puff.depth)
    fade_distance = F64(scene.options.fade_distance)
    fade = if gap >= fade_distance { 1.0 } else { gap / fade_distance }
    alpha = F64(puff.opacity) * (1.0 - spread(scene, puff, at)).powi(2) * fade
    for which in 0..3 {
      color[which] = alpha * channel(puff.color, which) + (1.0 - alpha) * color[which]
    }
  }

  color
}

// Returns the most that a channel of the frame differs from the model's, in levels out of 255.
pub fn worst_error(scene: Scene, frame: [u32]) -> F64 {
  var worst = 0.0
  for at, pixel in frame {
    for which, level in color_at(scene, at) {
      worst = max(worst, (channel(pixel, which) - level).abs())
    }
  }

  worst
}

// Returns the pixels of each 16 x 16 tile, row by row.
pub fn tiles(scene: Scene) -> List<List<Int>> {
  across = scene.width.ceil_div(16)
  var found = List.filled(across * scene.height.ceil_div(16), List<Int>())
  for at in 0..scene.pixels.size {
    found[at / scene.width / 16 * across + at % scene.width / 16].push(at)
  }

  found
}

pub fn exceeds_threshold(scene: Scene, tile: [Int]) -> Bool {
  var near = F64.infinity(), far = 0.0
  for at in tile {
    near = min(near, F64(scene.depths[at]))
    far = max(far, F64(scene.depths[at]))
  }

  far != near and far - near > F64(scene.options.edge_threshold)
}
