// What blending may do to each point.
part of layers

pub spec fn Points.is_reached(self, sprites: [Sprite], r: Int, k: Int) -> Bool {
  require 0 <= r < 4, 0 <= k < 16

  any_reaches(sprites, @xs[k], @ys[r][k], @depths[r][k])
}

pub spec fn Points.are_in_frame(self) -> Bool {
  every k in 0..16 {
    0.0 <= @xs[k] <= 5e6 and every r in 0..4 { 0.0 <= @ys[r][k] <= 5e6 }
  }
}

// Every number is in range, and a point only has a color that's from snow in front of its surface.
pub spec fn is_fair(layer: Layer, points: Points, sprites: [Sprite]) -> Bool {
  opaque

  every r in 0..4 {
    every k in 0..16 {
      0.0 <= layer[r].light[k] <= 1.0 and every c in 0..3 {
        color = layer[r].color[c][k]
        0.0 <= color <= 1e20
          and (color == 0.0
            or (points.is_reached(sprites, r, k) and any_tints(sprites, points.depths[r][k], c)))
      }
    }
  }
}

pub spec fn Snow.is_in_range(self, k: Lane16) -> Bool {
  0.0 <= @light[k] <= 1.0 and every c in 0..3 { 0.0 <= @color[c][k] <= 1e20 }
}

// Point k can't brighten channel c.
pub spec fn Snow.adds_none_of(self, c: Int, k: Int) -> Bool {
  require 0 <= c < 3, 0 <= k < 16

  @color[c][k] == 0.0 and 0.0 <= @light[k] <= 1.0
}

// A point that's dark stays dark, and one that no sprite reaches keeps all of its light.
pub spec fn keeps_light(before: Layer, after: Layer, points: Points, sprites: [Sprite]) -> Bool {
  every r in 0..4 {
    every k in 0..16 {
      light = before[r].light[k]
      if light == 0.0 or (light == 1.0 and not points.is_reached(sprites, r, k)) {
        after[r].light[k] == light
      }
    }
  }
}

// The condition of every claim about blending.
pub spec fn cannot_overflow(points: Points, sprites: [Sprite]) -> Bool {
  are_ordinary(sprites) and points.are_in_frame()
}

pub spec fn starts_fairly(layer: Layer, points: Points, sprites: [Sprite]) -> Bool {
  if cannot_overflow(points, sprites) { is_fair(layer, points, sprites) }
}

pub spec fn blends_fairly(before: Layer, after: Layer, points: Points, sprites: [Sprite]) -> Bool {
  if cannot_overflow(points, sprites) {
    is_fair(after, points, sprites) and keeps_light(before, after, points, sprites)
  }
}

spec fn are_shapes_of(sprite: Sprite, shapes: [Row; 4], points: Points) -> Bool {
  every r in 0..4 {
    every k in 0..16 {
      shapes[r][k] <= 1.0
        and (shapes[r][k] <= 0.0 or sprite.shape_at(points.xs[k], points.ys[r][k]) > 0.0)
    }
  }
}

// The sprite only catches light at the points that it reaches.
spec fn are_alphas_for(layer: Layer, sprite: Sprite, alphas: [Row; 4], points: Points) -> Bool {
  every r in 0..4 {
    every k in 0..16 {
      0.0 <= alphas[r][k] <= 1.0
        and (alphas[r][k] == 0.0
          or layer[r].light[k] == 0.0
          or (sprite.depth < points.depths[r][k]
            and sprite.shape_at(points.xs[k], points.ys[r][k]) > 0.0))
    }
  }
}

proof fn shape_is_bounded(sprite: Sprite, x: F32, y: F32) {
  require sprite.is_ordinary(), 0.0 <= x <= 5e6, 0.0 <= y <= 5e6
  claim sprite.shape_at(x, y) <= 1.0

  (across, down) = ((sprite.x - x) * sprite.per_radius, (sprite.y - y) * sprite.per_radius)
  prove -1e37 <= (-across).mul_add(across, 1.0) <= 1.0
}

proof fn shapes_are_bounded(sprite: Sprite, shapes: [Row; 4], points: Points) {
  require sprite.is_ordinary(), points.are_in_frame()
  require every r in 0..4 {
    every k in 0..16 {
      identical(shapes[r][k], sprite.shape_at(points.xs[k], points.ys[r][k]))
    }
  }

  claim are_shapes_of(sprite, shapes, points)

  prove every r in 0..4 {
    every k in 0..16 { shapes[r][k] <= 1.0 }
  } by {
    shape_is_bounded(sprite, points.xs[k], points.ys[r][k])
  }
}

spec fn has_absorbed(before: Layer, after: Layer, sprite: Sprite, alphas: [Row; 4]) -> Bool {
  every r in 0..4 {
    every k in 0..16 {
      caught = alphas[r][k] * before[r].light[k]
      left = before[r].light[k] - caught
      (identical(after[r].light[k], left) or (not (left > cutoff) and after[r].light[k] == 0.0))
        and every c in 0..3 {
          identical(after[r].color[c][k], caught.mul_add(sprite.color[c], before[r].color[c][k]))
        }
    }
  }
}

pub proof fn catching_light(alpha: F32, light: F32) {
  require 0.0 <= alpha <= 1.0, 0.0 <= light <= 1.0
  claim 0.0 <= alpha * light <= 1.0 and 0.0 <= light - alpha * light <= 1.0
  claim if alpha == 0.0 or light == 0.0 { alpha * light == 0.0 and light - alpha * light == light }
}

proof fn adding_color(caught: F32, tint: F32, color: F32) {
  require 0.0 <= caught <= 1.0, 0.0 <= tint <= 255.0, 0.0 <= color <= 1e20
  claim 0.0 <= caught.mul_add(tint, color) <= 1e20
  claim if color == 0.0 and (caught == 0.0 or tint == 0.0) { caught.mul_add(tint, color) == 0.0 }
}

proof fn absorbing_is_fair(
  before: Layer,
  after: Layer,
  sprites: [Sprite],
  i: Int,
  alphas: [Row; 4],
  points: Points,
) {
  require 0 <= i < sprites.size, cannot_overflow(points, sprites), is_fair(before, points, sprites)
  require are_alphas_for(before, sprites[i], alphas, points),
    has_absorbed(before, after, sprites[i], alphas)
  claim is_fair(after, points, sprites) and keeps_light(before, after, points, sprites)

  sprite = sprites[i]
  prove every r in 0..4 {
    every k in 0..16 {
      light = before[r].light[k]
      caught = alphas[r][k] * light
      0.0 <= caught <= 1.0
        and 0.0 <= after[r].light[k] <= 1.0
        and (caught == 0.0
          or (sprite.depth < points.depths[r][k] and points.is_reached(sprites, r, k)))
        and (if light == 0.0 or (light == 1.0 and not points.is_reached(sprites, r, k)) {
          after[r].light[k] == light
        })
    }
  } by {
    catching_light(alphas[r][k], before[r].light[k])
  }

  prove every r in 0..4 {
    every k in 0..16 {
      every c in 0..3 {
        color = after[r].color[c][k]
        0.0 <= color <= 1e20
          and (color == 0.0
            or (points.is_reached(sprites, r, k) and any_tints(sprites, points.depths[r][k], c)))
      }
    }
  } by {
    adding_color(alphas[r][k] * before[r].light[k], sprite.color[c], before[r].color[c][k])
  }
}

// Rounding can't make snow fade as it moves away from a surface, or as the surface moves back.
proof fn moving_apart(fade: Fade, depth: F32, surface: F32, nearer: F32, farther: F32) {
  require 0.0 <= nearer <= depth, surface <= farther, fade.strength(depth, surface) == 1.0
  claim fade.is_clear(nearer, farther)

  prove surface - nearer >= surface - depth

  wider_gap(surface - depth, farther - nearer, fade.per_distance)
}

proof fn wider_gap(gap: F32, wider: F32, scale: F32) {
  require gap <= wider, scale >= 0.0, gap * scale >= 1.0
  claim wider * scale >= 1.0
}
