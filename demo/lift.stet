// A stand-in for the simulator: a chair lift in a blizzard, seen from the operator's hut.
import random
import thicksnow { Flake, Puff }

pub data Scene { width: Int, height: Int, pixels: List<u32>, depths: List<F32> }

// A place in meters: to the camera's right, above the ground, and away from the camera.
data Place { x: F64, y: F64, z: F64 }

const eye_height = 5.0
const steel: u32 = 0x23_28_30
pub const chair_red: u32 = 0xc0_28_20

pub fn scene(width: Int, height: Int) -> Scene {
  var view = Scene { width, height, pixels: [], depths: [] }
  for y in 0..height {
    for x in 0..width {
      (color, depth) = view.landscape(F64(x) + 0.5, F64(y) + 0.5)
      view.pixels.push(color)
      view.depths.push(F32(depth))
    }
  }

  var rng = random.new(7)
  for _ in 0..26 {
    z = 30.0 + 70.0 * rng.float()
    view.add_pine(-z * (0.35 + 0.6 * rng.float()), z, 6.0 + 4.0 * rng.float())
  }

  view.add_lift()
  view
}

// Gusts of puffs, which are thickest near the ground.
pub fn blizzard(view: Scene, count: Int) -> List<Puff> {
  var rng = random.new(11), puffs = List<Puff>()
  while puffs.size < count {
    z = 9.0 + 60.0 * rng.float().powi(2)
    gust = Place { x: z * (2.2 * rng.float() - 1.1), y: 0.9 * z * rng.float().powi(3), z }
    for _ in 0..min(40, count - puffs.size) {
      along = rng.normal() * z / 7.0
      place = Place {
        x: gust.x + along,
        y: gust.y + 0.2 * along + 0.3 * rng.normal(),
        z: z + 4.0 * rng.float() - 2.0,
      }

      (x, y) = view.project(place)
      puffs.push(Puff {
        x: F32(x),
        y: F32(y),
        radius: F32((0.4 + rng.float()) * (0.8 + z / 20.0) * view.scale(place.z)),
        depth: F32(place.z),
        opacity: F32(0.02 + 0.1 * rng.float()),
        color: mix(0xc4_d0_e2, 0xff_ff_ff, rng.float()),
      })
    }
  }

  puffs
}

// Flakes in a crosswind from the left, both in front of the chairs and behind them.
pub fn flakes(view: Scene, count: Int) -> List<Flake> {
  var rng = random.new(13)
  List.filled_by(count, _ => {
    z = 4.0 + 36.0 * rng.float()
    scale = view.scale(z)
    Flake {
      x: F32(F64(view.width) * rng.float()),
      y: F32(F64(view.height) * rng.float()),
      radius: F32((0.015 + 0.02 * rng.float()) * scale),
      depth: F32(z),
      opacity: 1.0,
      // The wind blows them about 15 cm in a frame.
      streak_x: F32((0.15 + 0.02 * rng.normal()) * scale),
      streak_y: F32((0.04 + 0.012 * rng.normal()) * scale),
    }
  })
}

fn Scene.horizon(self) -> F64 { 0.55 * F64(@height) }

// Pixels to a meter, at a depth.
fn Scene.scale(self, z: F64) -> F64 { F64(@height) / z }

fn Scene.project(self, place: Place) -> (F64, F64) {
  scale = @scale(place.z)
  (0.5 * F64(@width) + place.x * scale, @horizon() + (eye_height - place.y) * scale)
}

// Returns the color and depth of the ground, the far ridge or the sky.
fn Scene.landscape(self, x: F64, y: F64) -> (u32, F64) {
  across = x / F64(@height)
  down = (y - @horizon()) / F64(@height)
  ridge = -0.13 + 0.06 * (4.0 * across).sin() + 0.03 * (11.0 * across).sin().abs()
  if down > eye_height / 120.0 {
    z = eye_height / down
    drift = (0.5 * z + 2.0 * (0.3 * z * (across - 0.9)).sin()).sin()
    (mix(0x86_9c_bc, 0xb4_c4_da, 0.5 + 0.5 * drift * 12.0 / max(z, 12.0)), z)
  } else if down > ridge {
    (mix(0x44_56_76, 0x74_88_a8, (down - ridge) * 4.0), 900.0)
  } else {
    (mix(0x1c_36_66, 0x6c_8c_b8, y / @horizon()), F64.infinity())
  }
}

fn Scene.add_lift(edit self) {
  for z in [24.0, 54.0, 84.0] {
    @add_rod(Place { x: 4.5, y: 0.0, z }, Place { x: 4.5, y: 10.2, z }, 0.5, steel)
    @add_rod(Place { x: 1.6, y: 10.2, z }, Place { x: 7.4, y: 10.2, z }, 0.3, steel)
  }

  for x in [2.0, 7.0] {
    for z in 5..110 {
      @add_rod(on_cable(x, F64(z)), on_cable(x, F64(z + 1)), 0.05, steel)
    }

    for z in 0..8 { @add_chair(on_cable(x, 8.0 + x + 12.0 * F64(z))) }
  }
}

// The cable sags between towers that are 30 meters apart.
fn on_cable(x: F64, z: F64) -> Place {
  span = ((z - 24.0) / 30.0).floor_mod(1.0)
  Place { x, y: 10.0 - 3.0 * span * (1.0 - span), z }
}

fn Scene.add_chair(edit self, grip: Place) {
  top = Place { ..grip, y: grip.y - 1.2 }
  @add_rod(grip, top, 0.07, steel)
  @add_rod(Place { ..top, x: top.x - 0.9 }, Place { ..top, x: top.x + 0.9 }, 0.07, steel)
  for x in [top.x - 0.9, top.x + 0.9] {
    @add_rod(Place { ..top, x }, Place { ..top, x, y: top.y - 1.7 }, 0.07, steel)
  }

  for y in [top.y - 1.1, top.y - 1.35, top.y - 1.65] {
    slat = Place { x: top.x - 0.82, y, z: top.z - 0.1 }
    @add_rod(slat, Place { ..slat, x: top.x + 0.82 }, 0.18, chair_red)
  }
}

fn Scene.add_pine(edit self, x: F64, z: F64, height: F64) {
  (center, top) = @project(Place { x, y: height, z })
  rows = height * @scale(z)
  for row in 0..rows.to_int_clamped() {
    share = F64(row) / rows
    half = rows * (0.16 * share + 0.07 * (6.0 * share).floor_mod(1.0))
    y = top + F64(row)
    @add_box(center - half, y, center + half, y, z, 0x14_34_2e)
  }
}

fn Scene.add_rod(edit self, from: Place, to: Place, thickness: F64, color: u32) {
  (x0, y0) = @project(from)
  (x1, y1) = @project(to)
  steps = (x1 - x0).hypot(y1 - y0).to_int_clamped() + 1
  for step in 0..=steps {
    t = F64(step) / F64(steps)
    (x, y, z) = (x0 + t * (x1 - x0), y0 + t * (y1 - y0), from.z + t * (to.z - from.z))
    half = 0.5 * thickness * @scale(z)
    @add_box(x - half, y - half, x + half, y + half, z, color)
  }
}

// Clips the box to the frame, and to whatever is nearer.
fn Scene.add_box(edit self, left: F64, top: F64, right: F64, bottom: F64, z: F64, color: u32) {
  for y in top.to_int_clamped(0, @height)..(bottom + 1.0).to_int_clamped(0, @height) {
    for x in left.to_int_clamped(0, @width)..(right + 1.0).to_int_clamped(0, @width) {
      at = y * @width + x
      if F32(z) < @depths[at] { (@pixels[at], @depths[at]) = (color, F32(z)) }
    }
  }
}

pub fn mix(from: u32, to: u32, share: F64) -> u32 {
  var mixed: u32 = 0
  for shift in [0, 8, 16] {
    (a, b) = (F64((from >> shift) & 255), F64((to >> shift) & 255))
    mixed |= u32((a + share * (b - a) + 0.5).to_int_clamped(0, 255)) << shift
  }

  mixed
}

// Returns the largest and the mean difference between two frames' channels, in levels out of 255.
pub fn difference(a: [u32], b: [u32]) -> (Int, F64) {
  var worst = 0, total = 0
  for at in 0..a.size {
    for shift in [0, 8, 16] {
      gap = (Int((a[at] >> shift) & 255) - Int((b[at] >> shift) & 255)).abs()
      worst = max(worst, gap)
      total += gap
    }
  }

  (worst, F64(total) / F64(3 * a.size))
}
