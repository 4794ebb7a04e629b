// The model: one pixel at a time, in F64, with each puff or flake laid over those behind it. It
// calls nothing of the package's.
import thicksnow { Flake, Puff }
import ./scenes { Scene }

// The square of the distance from a puff's center to a pixel's, as a share of the radius's square.
fn spread(scene: Scene, puff: Puff, at: Int) -> F64 {
  dx = F64(at % scene.width) + 0.5 - F64(puff.x)
  dy = F64(at / scene.width) + 0.5 - F64(puff.y)
  (dx * dx + dy * dy) / (F64(puff.radius) * F64(puff.radius))
}

pub fn reaches(scene: Scene, puff: Puff, at: Int) -> Bool {
  puff.opacity >= 1e-12 and puff.depth < scene.depths[at] and spread(scene, puff, at) < 1.0
}

// `slack` moves the rim out by a share of the radius, or in if it's negative.
pub fn small_puff_reaches(scene: Scene, puff: Puff, at: Int, slack: F64) -> Bool {
  puff.radius < scene.options.sharp_radius
    and puff.opacity >= 1e-12
    and puff.depth < scene.depths[at]
    and spread(scene, puff, at) < (1.0 + slack).powi(2)
}

fn reach(flake: Flake) -> F64 { max(F64(flake.radius), 1.5) }

fn length(flake: Flake) -> F64 { F64(flake.streak_x).hypot(F64(flake.streak_y)) }

// The distance from a pixel's center to the nearest point of a flake's path, as a share of its
// reach.
fn remoteness(scene: Scene, flake: Flake, at: Int) -> F64 {
  dx = F64(at % scene.width) + 0.5 - F64(flake.x)
  dy = F64(at / scene.width) + 0.5 - F64(flake.y)
  (across, down) = (F64(flake.streak_x), F64(flake.streak_y))
  nearest = if length(flake) == 0.0 {
    0.0
  } else {
    ((dx * across + dy * down) / length(flake).powi(2)).clamp(-0.5, 0.5)
  }

  (dx - nearest * across).hypot(dy - nearest * down) / reach(flake)
}

// `slack` moves the rim out by a share of the reach, or in if it's negative.
pub fn flake_reaches(scene: Scene, flake: Flake, at: Int, slack: F64 = 0.0) -> Bool {
  flake.radius > 0.0
    and flake.opacity >= 1e-12
    and flake.depth < scene.depths[at]
    and remoteness(scene, flake, at) < 1.0 + slack
}

pub fn channel(pixel: u32, which: Int) -> F64 { F64((pixel >> (8 * which)) & 255) }

// A puff or a flake, at one pixel.
data Film { depth: F64, alpha: F64, color: u32 }

fn puff_film(scene: Scene, puff: Puff, at: Int) -> Film {
  gap = F64(scene.depths[at]) - F64(puff.depth)
  fade_distance = F64(scene.options.fade_distance)
  fade = if gap >= fade_distance { 1.0 } else { gap / fade_distance }
  alpha = F64(puff.opacity) * (1.0 - spread(scene, puff, at)).powi(2) * fade
  Film { depth: F64(puff.depth), alpha, color: puff.color }
}

fn flake_film(scene: Scene, flake: Flake, at: Int) -> Film {
  shape = (1.0 - remoteness(scene, flake, at).powi(2)).powi(2)
  thinning = F64(flake.radius).powi(2) / (reach(flake) * (reach(flake) + length(flake)))
  Film { depth: F64(flake.depth), alpha: F64(flake.opacity) * shape * thinning, color: flake.color }
}

// Returns a pixel's three channels, unrounded.
pub fn color_at(scene: Scene, at: Int) -> List<F64> {
  var color = List.filled_by(3, which => channel(scene.pixels[at], which))
  flakes = scene.flakes.filter(flake => flake_reaches(scene, flake, at))
  puffs = scene.puffs.filter(puff => reaches(scene, puff, at))

  // The sort is stable, so at equal depths the flakes stay in front.
  films = flakes.map(it => flake_film(scene, it, at)) + puffs.map(it => puff_film(scene, it, at))
  for film in reverse films.sorted_by(film => film.depth + 0.0) {
    for which in 0..3 {
      color[which] = film.alpha * channel(film.color, which) + (1.0 - film.alpha) * color[which]
    }
  }

  color
}

// Returns the most that a channel of the frame differs from the model's, in levels out of 255.
pub fn worst_error(scene: Scene, frame: [u32]) -> F64 {
  var worst = 0.0
  for at, pixel in frame {
    for which, level in color_at(scene, at) {
      worst = max(worst, (channel(pixel, which) - level).abs())
    }
  }

  worst
}

// Returns the pixels of each 16 x 16 tile, row by row.
pub fn tiles(scene: Scene) -> List<List<Int>> {
  across = scene.width.ceil_div(16)
  var found = List.filled(across * scene.height.ceil_div(16), List<Int>())
  for at in 0..scene.pixels.size {
    found[at / scene.width / 16 * across + at % scene.width / 16].push(at)
  }

  found
}

pub fn exceeds_threshold(scene: Scene, tile: [Int]) -> Bool {
  var near = F64.infinity(), far = 0.0
  for at in tile {
    near = min(near, F64(scene.depths[at]))
    far = max(far, F64(scene.depths[at]))
  }

  far != near and far - near > F64(scene.options.edge_threshold)
}
