// Blends sprites at 64 points at once. Both resolutions use this code, and differ in where they
// put the points.
import ./sprites { Sprite, inside, limited, at_least }

// One vector.
pub type Row = [F32; 16]

// A point that lets through less light than this counts as whited out, which changes its color by
// under a quarter of a level. Blending stops once every point is.
const least_light: F32 = 1.0 / 1024.0

// How many sprites are blended between two tests for a whiteout.
const batch_size = 16

// The snow at 16 points. A point's color is `color` plus `light` times the color behind the snow.
pub data Snow { color: [Row; 3], light: Row }

pub const no_snow = Snow { color: [[F32(0); 16]; 3], light: [F32(1); 16] }

// Where 64 points are, and the scene's depth at each. The four rows share their xs.
pub data Points { xs: Row, ys: [Row; 4], depths: [Row; 4] }

// The snow at each of the Points.
pub type Layer = [Snow; 4]

// Weakens snow as it nears the surface behind it.
pub type Fade { pub readonly distance: F32, per_distance: F32 }
  claim not (@per_distance < 0.0)

pub fn Fade.over(distance: F32) -> Fade { Fade { distance, per_distance: 1.0 / distance.abs() } }

// Returns how much of a sprite shows against a surface, which is 0 unless the sprite is nearer.
pub inline fn Fade.strength(self, sprite: Sprite, surface: F32) -> F32 {
  claim 0.0 <= result <= 1.0
  claim if sprite.depth >= surface { result == 0.0 }

  limited((surface - sprite.depth) * @per_distance, 0.0, 1.0)
}

// Counts the leading sprites that show in full against any surface at `near` or beyond.
pub fn Fade.count_clear(self, sprites: [Sprite], near: F32) -> Int {
  sprites.partition_point(sprite => @strength(sprite, near) == 1.0)
}

// Adds sprites that are clear of every surface, behind the snow that the layer already has.
pub simd fn blend_clear(edit layer: Layer, points: Points, sprites: [Sprite]) {
  blend(edit layer, points, sprites, (sprite, _) => sprite.opacity)
}

// Does the same for sprites that may be close to a surface, or behind one.
pub simd fn blend_fading(edit layer: Layer, points: Points, sprites: [Sprite], fade: Fade) {
  blend(
    edit layer,
    points,
    sprites,
    (sprite, depth) => sprite.opacity * fade.strength(sprite, depth),
  )
}

inline fn blend(
  edit layer: Layer,
  points: Points,
  sprites: [Sprite],
  opacity_against: fn(Sprite, F32) -> F32,
) {
  for batch in sprites.chunks(batch_size) {
    if is_whited_out(layer) { return }
    for sprite in batch {
      for r in 0..4 {
        for k in 0..16 {
          shape = at_least(
            inside(points.xs[k] - sprite.x, points.ys[r][k] - sprite.y, sprite.per_radius),
            0.0,
          )
          caught = shape * shape * opacity_against(sprite, points.depths[r][k]) * layer[r].light[k]
          layer[r].color[0][k] = caught.mul_add(sprite.color[0], layer[r].color[0][k])
          layer[r].color[1][k] = caught.mul_add(sprite.color[1], layer[r].color[1][k])
          layer[r].color[2][k] = caught.mul_add(sprite.color[2], layer[r].color[2][k])

          // Each point is cut off by itself, so that its color can't depend on when the others
          // stop.
          light = layer[r].light[k] - caught
          layer[r].light[k] = if light > least_light { light } else { 0.0 }
        }
      }
    }
  }
}

pub inline fn is_whited_out(layer: Layer) -> Bool {
  var lit: u32 = 0
  for k in 0..16 {
    light = layer[0].light[k] + layer[1].light[k] + layer[2].light[k] + layer[3].light[k]
    lit |= if light > 0.0 { u32(1) << k } else { 0 }
  }

  lit == 0
}

// Lays snow over 16 pixels, and keeps their top bytes.
pub inline fn paint(edit pixels: [u32; 16], snow: Snow) {
  for k in 0..16 {
    pixel = pixels[k]
    low = mix(pixel, snow.light[k], snow.color[0][k])
    middle = mix(pixel >> 8, snow.light[k], snow.color[1][k])
    high = mix(pixel >> 16, snow.light[k], snow.color[2][k])
    pixels[k] = (pixel & 0xff00_0000) | (high << 16) | (middle << 8) | low
  }
}

inline fn mix(behind: u32, light: F32, color: F32) -> u32 {
  u32((F32(behind & 255).mul_add(light, color) + 0.5).to_int_clamped(0, 255))
}
