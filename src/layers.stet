// Blends sprites at 64 points at once. Both resolutions use this code, and differ in where they
// put the points.
part proofs/layers

import masks { Lane16 }
import ./hits { Hits }
import ./rules { channel }
import ./sprites {
  Sprite, any_reaches, any_tints, are_ordinary, inside, limited, at_least, at_most,
}

// One vector.
pub type Row = [F32; 16]

// Returns the smallest lane, by folding the row in half four times.
pub inline fn least(row: Row) -> F32 {
  proved require every value in row { not value.is_nan() }
  claim every value in row { result <= value }
  claim any value in row { result == value }

  var a = [F32(0); 16], b = [F32(0); 16]
  for k in 0..16 { a[k] = at_most(row[k], row[k ^ 8]) }
  for k in 0..16 { b[k] = at_most(a[k], a[k ^ 4]) }
  for k in 0..16 { a[k] = at_most(b[k], b[k ^ 2]) }
  at_most(a[0], a[1])
}

// A point that lets through no more light than this counts as whited out, which changes its color
// by under a quarter of a level. Blending stops once every point is.
const cutoff: F32 = 1.0 / 1024.0

const batch_doublings = 4

// How many sprites are blended between two tests of the light.
const batch_size = 1 << batch_doublings

// The snow at 16 points. A point's color is `color` plus `light` times the color behind the snow.
pub data Snow { color: [Row; 3], light: Row }

pub const no_snow = Snow { color: [[F32(0); 16]; 3], light: [F32(1); 16] }

// Where 64 points are, and the scene's depth at each. The four rows share their xs.
pub data Points { xs: Row, ys: [Row; 4], depths: [Row; 4] }

// The snow at each of the Points.
pub type Layer = [Snow; 4]

// Weakens snow as it nears the surface behind it.
pub type Fade { pub readonly distance: F32, per_distance: F32 }
  claim 0.0 <= @distance < F32.infinity() and not (@per_distance < 0.0)

pub fn Fade.over(distance: F32) -> Fade {
  proved require 0.0 <= distance < F32.infinity()

  Fade { distance, per_distance: 1.0 / distance.abs() }
}

// Returns how much of a sprite at `depth` shows against a surface, which is 0 unless it's nearer.
pub inline fn Fade.strength(self, depth: F32, surface: F32) -> F32 {
  claim 0.0 <= result <= 1.0
  claim if depth >= surface { result == 0.0 }

  limited((surface - depth) * @per_distance, 0.0, 1.0)
}

// Whether snow at `depth` is in front of a surface, and too far from it to fade at all.
pub spec fn Fade.is_clear(self, depth: F32, surface: F32) -> Bool {
  depth < surface and @strength(depth, surface) == 1.0
}

// Returns the end of the hits that show in full against any surface at `near` or beyond.
pub inline fn Fade.clear_end(self, hits: Hits, near: F32) -> Int {
  claim 0 <= result <= hits.lineup.sprites.size
  claim every sprite in hits.lineup.sprites[..result] {
    every surface: F32 {
      if surface >= near { @is_clear(sprite.depth, surface) }
    }
  }

  prove every depth: F32 {
    every nearer: F32 {
      every surface: F32 {
        if 0.0 <= nearer <= depth and near <= surface and @strength(depth, near) == 1.0 {
          @is_clear(nearer, surface)
        }
      }
    }
  } by {
    moving_apart(self, depth, near, nearer, surface)
  }

  hits.lineup.count(depth => @strength(depth, near) == 1.0)
}

// The same, but no later than index `end`. A pause at a flake is mostly in the clear, and then
// needs no search.
pub inline fn Fade.clear_end_before(self, hits: Hits, end: Int, near: F32) -> Int {
  require 0 <= end <= hits.lineup.sprites.size
  claim 0 <= result <= end
  claim every sprite in hits.lineup.sprites[..result] {
    every surface: F32 {
      if surface >= near { @is_clear(sprite.depth, surface) }
    }
  }

  if end > 0 and @strength(hits.lineup.sprites[end - 1].depth, near) == 1.0 {
    prove every sprite in hits.lineup.sprites[..end] {
      every surface: F32 {
        if surface >= near { @is_clear(sprite.depth, surface) }
      }
    } by {
      moving_apart(self, hits.lineup.sprites[end - 1].depth, near, sprite.depth, surface)
    }

    return end
  }

  min(@clear_end(hits, near), end)
}

// Takes the hits before index `end`, and adds them behind the snow that the layer already has. A
// whiteout may leave some in the queue.
pub simd fn blend_clear(
  edit layer: Layer,
  points: Points,
  edit hits: Hits,
  end: Int,
  fade: ProofOnly<Fade>,
) {
  require end <= hits.lineup.sprites.size

  // They skip the fade, so they have to be clear of the surface at each point that has light left.
  proved require every i in hits.index..end {
    every r in 0..4 {
      every k in 0..16 {
        layer[r].light[k] == 0.0 or fade.is_clear(hits.lineup.sprites[i].depth, points.depths[r][k])
      }
    }
  }

  proved require starts_fairly(layer, points, hits.lineup.sprites)
  claim blends_fairly(old layer, layer, points, hits.lineup.sprites)
  claim identical(hits.lineup, (old hits).lineup) and hits.index >= (old hits).index

  if is_whited_out(layer) { return }

  // Cutting off light takes time, so it's left out for as long as no point could need it.
  limit = safe_light(hits.lineup.most_opacity)
  blend(
    edit layer,
    points,
    edit hits,
    end,
    (so_far, _) => is_dim(so_far, limit),
    (sprite, _) => sprite.opacity,
    light => light,
  )

  blend(
    edit layer,
    points,
    edit hits,
    end,
    (so_far, _) => is_whited_out(so_far),
    (sprite, _) => sprite.opacity,
    cut_off,
  )
}

// Does the same for hits that may be close to a surface, or behind one. It stops at the end of a
// batch once it has taken `count`.
pub simd fn blend_fading(
  edit layer: Layer,
  points: Points,
  edit hits: Hits,
  end: Int,
  count: Int,
  fade: Fade,
) {
  require end <= hits.lineup.sprites.size
  proved require starts_fairly(layer, points, hits.lineup.sprites)
  claim blends_fairly(old layer, layer, points, hits.lineup.sprites)
  claim identical(hits.lineup, (old hits).lineup) and hits.index >= (old hits).index
  claim if count > 0 and (old hits).index < end and not is_whited_out(old layer) {
    hits.index > (old hits).index
  }

  blend(
    edit layer,
    points,
    edit hits,
    end,
    (so_far, done) => done >= count or is_whited_out(so_far),
    (sprite, surface) => sprite.opacity * fade.strength(sprite.depth, surface),
    cut_off,
  )
}

// Returns a level of light that's too high to fall to the cutoff between two tests. A batch may be
// followed by one more sprite, and the margin is far more than rounding can take away.
inline fn safe_light(most_opacity: F32) -> F32 {
  kept = at_least(0.999 - most_opacity, 0.0)
  var kept_by_batch = kept
  for _ in 0..batch_doublings { kept_by_batch *= kept_by_batch }
  cutoff / (kept_by_batch * kept)
}

// Nearly all of a frame's time is spent here, and the limit is the processor's multipliers. One
// sprite is a long chain of steps, which would leave them waiting. So each pass finds one sprite's
// shape while it blends the sprite before.
//
// Before each batch, `should_stop` is given the layer and how many hits have been taken. `settle`
// is applied to each new level of light.
inline fn blend(
  edit target: Layer,
  points: Points,
  edit hits: Hits,
  end: Int,
  should_stop: fn(Layer, Int) -> Bool,
  opacity_against: fn(Sprite, F32) -> F32,
  settle: fn(F32) -> F32,
) {
  require end <= hits.lineup.sprites.size
  spec all = (old hits).lineup.sprites
  spec is_ordinary = cannot_overflow(points, all)
  proved require starts_fairly(target, points, all)
  proved require if is_ordinary {
    every i in hits.index..end {
      every r in 0..4 {
        every k in 0..16 {
          opacity = opacity_against(all[i], points.depths[r][k])
          0.0 <= opacity <= 1.0
            and (opacity == 0.0 or target[r].light[k] == 0.0 or all[i].depth < points.depths[r][k])
        }
      }
    }
  }

  claim blends_fairly(old target, target, points, all)
  claim identical(hits.lineup, (old hits).lineup) and hits.index >= (old hits).index
  claim if (old hits).index < end and not should_stop(old target, 0) {
    hits.index > (old hits).index
  }

  if hits.index >= end { return }
  sprites = hits.lineup.sprites[..end]

  // With no shape, the first pass adds nothing.
  var layer = [no_snow; 4], rest = hits, last = hits.index, shapes = [[F32(0); 16]; 4]
  copy_layer(target, edit layer)
  for done in 0..sprites.size by batch_size {
    invariant identical(rest.lineup, hits.lineup) and hits.index <= last < end
    invariant blends_fairly(target, layer, points, all)
    invariant if is_ordinary { are_shapes_of(sprites[last], shapes, points) }
    invariant if done == 0 {
      identical(layer, target) and rest.index == hits.index
    } else {
      rest.index > hits.index
    }

    if rest.index >= sprites.size or should_stop(layer, done) { break }
    for taken in 0..batch_size {
      invariant identical(rest.lineup, hits.lineup) and hits.index <= last < end
      invariant blends_fairly(target, layer, points, all)
      invariant if is_ordinary { are_shapes_of(sprites[last], shapes, points) }
      invariant if done + taken == 0 { rest.index == hits.index } else { rest.index > hits.index }

      if rest.index >= sprites.size { break }
      sprite = sprites[last]
      alphas = alphas_of(sprite, shapes, points, opacity_against)
      next = sprites[rest.index]
      for r in 0..4 {
        for k in 0..16 {
          shapes[r][k] = inside(next.x - points.xs[k], next.y - points.ys[r][k], next.per_radius)
        }
      }

      prove if is_ordinary { are_shapes_of(next, shapes, points) } by {
        shapes_are_bounded(next, shapes, points)
      }

      prove if is_ordinary { are_alphas_for(layer, sprite, alphas, points) }
      spec before = layer
      absorb(edit layer, sprite, alphas, settle)
      prove if is_ordinary { blends_fairly(before, layer, points, all) } by {
        absorbing_is_fair(before, layer, all, last, alphas, points)
      }

      last = rest.index
      rest.advance()
    }
  }

  sprite = sprites[last]
  alphas = alphas_of(sprite, shapes, points, opacity_against)
  prove if is_ordinary { are_alphas_for(layer, sprite, alphas, points) }
  spec before = layer
  absorb(edit layer, sprite, alphas, settle)
  prove if is_ordinary { blends_fairly(before, layer, points, all) } by {
    absorbing_is_fair(before, layer, all, last, alphas, points)
  }

  copy_layer(layer, edit target)
  hits = rest
}

inline fn alphas_of(
  sprite: Sprite,
  shapes: [Row; 4],
  points: Points,
  opacity_against: fn(Sprite, F32) -> F32,
) -> [Row; 4] {
  claim every r in 0..4 {
    every k in 0..16 {
      opacity = opacity_against(sprite, points.depths[r][k])
      if shapes[r][k] <= 1.0 and 0.0 <= opacity <= 1.0 {
        0.0 <= result[r][k] <= 1.0
          and (result[r][k] == 0.0 or (shapes[r][k] > 0.0 and opacity > 0.0))
      }
    }
  }

  var alphas = [[F32(0); 16]; 4]
  for r in 0..4 {
    for k in 0..16 {
      alphas[r][k] = alpha_of(shapes[r][k], opacity_against(sprite, points.depths[r][k]))
    }
  }

  alphas
}

pub inline fn alpha_of(shape: F32, opacity: F32) -> F32 {
  claim if shape <= 1.0 and 0.0 <= opacity <= 1.0 {
    0.0 <= result <= 1.0 and (result == 0.0 or (shape > 0.0 and opacity > 0.0))
  }

  thickness = at_least(shape, 0.0)
  thickness * thickness * opacity
}

inline fn absorb(edit layer: Layer, sprite: Sprite, alphas: [Row; 4], settle: fn(F32) -> F32) {
  claim has_absorbed(old layer, layer, sprite, alphas)

  var caught = [[F32(0); 16]; 4]
  for r in 0..4 {
    for k in 0..16 { caught[r][k] = alphas[r][k] * layer[r].light[k] }
  }

  take_light(edit layer, caught, settle)
  spec dimmed = layer
  for c in 0..3 {
    invariant every r in 0..4 {
      identical(layer[r].light, dimmed[r].light) and every d in 0..3 {
        every k in 0..16 {
          color = (old layer)[r].color[d][k]
          identical(
            layer[r].color[d][k],
            if d < c { caught[r][k].mul_add(sprite.color[d], color) } else { color },
          )
        }
      }
    }

    add_color(edit layer, caught, c, sprite.color[c])
  }

  prove every r in 0..4 {
    every k in 0..16 {
      identical(caught[r][k], alphas[r][k] * (old layer)[r].light[k])
    }
  }
}

inline fn take_light(edit layer: Layer, caught: [Row; 4], settle: fn(F32) -> F32) {
  claim every r in 0..4 {
    identical(layer[r].color, (old layer)[r].color) and every k in 0..16 {
      identical(layer[r].light[k], settle((old layer)[r].light[k] - caught[r][k]))
    }
  }

  for r in 0..4 {
    for k in 0..16 { layer[r].light[k] = settle(layer[r].light[k] - caught[r][k]) }
  }
}

inline fn add_color(edit layer: Layer, caught: [Row; 4], c: Int, tint: F32) {
  require 0 <= c < 3
  claim every r in 0..4 {
    identical(layer[r].light, (old layer)[r].light)
      and (every other in 0..3 {
        other == c or identical(layer[r].color[other], (old layer)[r].color[other])
      })
      and every k in 0..16 {
        identical(layer[r].color[c][k], caught[r][k].mul_add(tint, (old layer)[r].color[c][k]))
      }
  }

  for r in 0..4 {
    for k in 0..16 {
      layer[r].color[c][k] = caught[r][k].mul_add(tint, layer[r].color[c][k])
    }
  }
}

// Each point is cut off by itself, so that its color can't depend on when the others stop.
inline fn cut_off(light: F32) -> F32 {
  if light > cutoff { light } else { 0.0 }
}

// A local layer stays in registers only if it's filled a row at a time.
pub inline fn copy_layer(from: Layer, edit to: Layer) {
  claim identical(to, from)

  for r in 0..4 {
    for c in 0..3 {
      for k in 0..16 { to[r].color[c][k] = from[r].color[c][k] }
    }

    for k in 0..16 { to[r].light[k] = from[r].light[k] }
  }
}

// Whether any point has some light left, but less than `limit`.
inline fn is_dim(layer: Layer, limit: F32) -> Bool {
  var dim: u32 = 0
  for r in 0..4 {
    for k in 0..16 {
      light = layer[r].light[k]
      dim |= if (light > 0.0) & (light < limit) { u32(1) << k } else { 0 }
    }
  }

  dim != 0
}

pub inline fn is_whited_out(layer: Layer) -> Bool {
  var lit: u32 = 0
  for k in 0..16 {
    light = layer[0].light[k] + layer[1].light[k] + layer[2].light[k] + layer[3].light[k]
    lit |= if light > 0.0 { u32(1) << k } else { 0 }
  }

  lit == 0
}

// Lays snow over those of 16 pixels whose bits are set in `chosen`.
pub inline fn paint(edit pixels: [u32], snow: Snow, chosen: u16 = 0xffff) {
  require pixels.size == 16
  claim every k in 0..16 {
    pixels[k]
      == if has_bit(chosen, k) { painted((old pixels)[k], snow, k) } else { (old pixels)[k] }
  }

  for k in 0..16 {
    (pixel, covered) = (pixels[k], painted(pixels[k], snow, k))
    pixels[k] = if chosen & (u16(1) << k) != 0 { covered } else { pixel }
  }
}

// Returns a pixel under the snow at point k, with its top byte kept.
pub inline fn painted(pixel: u32, snow: Snow, k: Lane16) -> u32 {
  claim if snow.light[k] == 1.0 and (every c in 0..3 { snow.color[c][k] == 0.0 }) {
    result == pixel
  }

  claim channel(result, 3) == channel(pixel, 3)
  claim every c in 0..3 {
    if snow.adds_none_of(c, k) { channel(result, c) <= channel(pixel, c) }
  }

  low = mix(pixel, snow.light[k], snow.color[0][k])
  middle = mix(pixel >> 8, snow.light[k], snow.color[1][k])
  high = mix(pixel >> 16, snow.light[k], snow.color[2][k])
  (pixel & 0xff00_0000) | (high << 16) | (middle << 8) | low
}

inline fn mix(behind: u32, light: F32, color: F32) -> u32 {
  claim result <= 255
  claim if light == 1.0 and color == 0.0 { result == behind & 255 }
  claim if 0.0 <= light <= 1.0 and color == 0.0 { result <= behind & 255 }

  u32((F32(behind & 255).mul_add(light, color) + 0.5).to_int_clamped(0, 255))
}
