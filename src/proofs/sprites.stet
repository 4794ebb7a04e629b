// What the drawing may assume of sprites, and what they may do to a pixel.
part of sprites

pub spec fn sprite_of(puff: Puff) -> Sprite {
  per_radius = at_most(1.0 / puff.radius, F32.max_value())
  is_shrunk = puff.radius > widest
  Sprite {
    x: if is_shrunk { puff.x / shrinking } else { puff.x },
    y: if is_shrunk { puff.y / shrinking } else { puff.y },
    per_radius: if is_shrunk { per_radius * shrinking } else { per_radius },
    depth: puff.depth,
    opacity: puff.opacity,
    color: [F32(puff.color & 255), F32((puff.color >> 8) & 255), F32((puff.color >> 16) & 255)],
  }
}

// Whether a sprite stands for one of the drawable puffs.
pub spec fn Sprite.is_among(self, puffs: [Puff]) -> Bool {
  any puff in puffs { puff.is_drawable() and identical(self, sprite_of(puff)) }
}

// A processor is up to 40 times slower with subnormal numbers, which are those under 1.2e-38. These
// are the two numbers of a sprite's that every blend multiplies by, and they leave room for the
// other factors: its shape and the light, or its distance from a point.
spec fn Sprite.is_quick_to_blend(self) -> Bool { @opacity >= 1e-12 and @per_radius >= 1e-30 }

proof fn no_puff_is_too_wide(puff: Puff) {
  require 0.0 < puff.radius <= F32.max_value()
  claim sprite_of(puff).per_radius >= 1e-30
}

// What the rest of the drawing relies on, of the sprites that it's given.
pub spec fn are_in_order(sprites: [Sprite]) -> Bool {
  (every sprite in sprites { 0.0 <= sprite.depth < F32.infinity() })
    and every b in 0..sprites.size {
      every a in 0..b { sprites[a].depth <= sprites[b].depth }
    }
}

// Whether these are some of the cloud's sprites, in order, and none is beyond those from `next` on.
spec fn Cloud.are_before(self, found: [Sprite], next: Int) -> Bool {
  found.size <= next and are_in_order(found) and every sprite in found {
    sprite.is_among(@puffs) and every i in max(next, 0)..@size { sprite.depth <= @sprites[i].depth }
  }
}

pub spec fn are_small(small: [Puff], puffs: [Puff], sharp_radius: F32) -> Bool {
  every puff in small {
    puff.radius < sharp_radius and any other in puffs { identical(other, puff) }
  }
}

spec fn Cloud.are_small_at(self, found: [Sprite], indexes: [Size]) -> Bool {
  every at in indexes { at < found.size and found[at].is_among(@small_puffs) }
}

// With these limits, no step of blending can overflow. The prover can't follow an infinity through
// mul_add, so what's proved about colors is only for such sprites.
pub spec fn are_ordinary(sprites: [Sprite]) -> Bool {
  every sprite in sprites { sprite.is_ordinary() }
}

pub spec fn Sprite.is_ordinary(self) -> Bool {
  -1e9 <= @x <= 1e9
    and -1e9 <= @y <= 1e9
    and 0.0 <= @per_radius <= 2e9
    and 0.0 <= @opacity <= 1.0
    and every c in 0..3 { 0.0 <= @color[c] <= 255.0 }
}

pub spec fn Sprite.shape_at(self, x: F32, y: F32) -> F32 { inside(@x - x, @y - y, @per_radius) }

// Whether some sprite is over a point, and in front of the surface there.
pub spec fn any_reaches(sprites: [Sprite], x: F32, y: F32, surface: F32) -> Bool {
  opaque

  any sprite in sprites { sprite.depth < surface and sprite.shape_at(x, y) > 0.0 }
}

// Whether some sprite in front of a surface has any of channel c.
pub spec fn any_tints(sprites: [Sprite], surface: F32, c: Int) -> Bool {
  opaque

  0 <= c < 3 and any sprite in sprites { sprite.depth < surface and sprite.color[c] > 0.0 }
}

// What the sprites may make of a pixel at (x, y). `mingled.may_become` allows for flakes too.
pub spec fn may_become_under_puffs(
  before: u32,
  after: u32,
  sprites: [Sprite],
  x: F32,
  y: F32,
  surface: F32,
) -> Bool {
  opaque

  (after == before or any_reaches(sprites, x, y, surface))
    and channel(after, 3) == channel(before, 3)
    and every c in 0..3 {
      channel(after, c) <= channel(before, c) or any_tints(sprites, surface, c)
    }
}
