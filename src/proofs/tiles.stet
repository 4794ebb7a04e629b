// The terms in which a tile's pixels and depths are described, and lemmas about them.
part of tiles

pub spec fn Tile.pixel(self, pixels: [u32], k: Int, y: Int) -> u32 {
  pixel_at(pixels, @stride, @start + k, y)
}

pub spec fn Tile.depth(self, k: Int, y: Int) -> F32 { depth_at(@depths, @stride, @start + k, y) }

pub spec fn Tile.may_become_under_puffs(
  self,
  before: u32,
  after: u32,
  sprites: [Sprite],
  k: Lane16,
  y: Lane16,
) -> Bool {
  may_become_under_puffs(before, after, sprites, center(@left + k), center(@top + y), @depth(k, y))
}

// The first `rows` rows have been painted as the sprites allow, and nothing else has changed.
pub spec fn Tile.is_painted_by_puffs(
  self,
  before: [u32],
  after: [u32],
  sprites: [Sprite],
  rows: Int,
) -> Bool {
  @keeps_the_rest(before, after) and every y in 0..16 {
    every k in 0..16 {
      (was, now) = (@pixel(before, k, y), @pixel(after, k, y))
      if y >= rows {
        now == was
      } else {
        if are_ordinary(sprites) { @may_become_under_puffs(was, now, sprites, k, y) }
      }
    }
  }
}

// The pixels on either side of the tile are as they were.
pub spec fn Tile.keeps_the_rest(self, before: [u32], after: [u32]) -> Bool {
  every y in 0..16 {
    every x in 0..@stride {
      @start <= x < @start + 16 or pixel_at(after, @stride, x, y) == pixel_at(before, @stride, x, y)
    }
  }
}

pub spec fn Tile.has_restored(
  self,
  before: [u32],
  after: [u32],
  saved: [u32; 256],
  depth: F32,
  rows: Int,
) -> Bool {
  @keeps_the_rest(before, after) and every y in 0..16 {
    every k in 0..16 {
      @pixel(after, k, y)
        == if y < rows and @depth(k, y) <= depth { saved[16 * y + k] } else { @pixel(before, k, y) }
    }
  }
}

pub spec fn Tile.are_in_frame(self, bits: [u16; 16]) -> Bool {
  every y in 0..16 {
    every k in 0..16 {
      if has_bit(bits[y], k) { k < @width and y < @height }
    }
  }
}

// Whether a sprite reaches one of the tile's pixels.
pub spec fn Tile.is_under(self, sprite: Sprite) -> Bool {
  any y in 0..@height {
    any k in 0..@width {
      sprite.depth < @depth(k, y) and sprite.shape_at(center(@left + k), center(@top + y)) > 0.0
    }
  }
}

// Whether the tile is reached by one of the puffs that's no nearer than `depth`.
pub spec fn Tile.has_puff_from(self, puffs: [Puff], depth: F32) -> Bool {
  any puff in puffs {
    puff.is_drawable() and depth <= puff.depth and @is_under(sprite_of(puff))
  }
}

// The same for the band's tile that starts at `left`.
pub spec fn Band.has_puff_from(self, left: Int, puffs: [Puff], depth: F32) -> Bool {
  opaque

  any puff in puffs {
    puff.is_drawable() and depth <= puff.depth and @is_under(left, sprite_of(puff))
  }
}

spec fn Band.is_under(self, left: Int, sprite: Sprite) -> Bool {
  any y in 0..@height {
    any x in max(left, 0)..min(left + 16, @width) {
      sprite.depth < depth_at(@depths, @width, x, y)
        and sprite.shape_at(center(x), center(@top + y)) > 0.0
    }
  }
}

pub spec fn Band.has_stored(
  self,
  before: [u32],
  after: [u32],
  left: Int,
  items: [u32],
  rows: Int,
) -> Bool {
  every y in 0..@height {
    every x in 0..@width {
      pixel_at(after, @width, x, y)
        == if y < rows and left <= x < left + 16 {
          pixel_at(items, 16, x - left, y)
        } else {
          pixel_at(before, @width, x, y)
        }
    }
  }
}

proof fn widening_keeps_order(a: F32, b: F32) {
  require 0.0 <= a <= b
  claim 0.0 <= F64(a) <= F64(b)

  prove if b.is_finite() { F64(a) <= F64(b) }
}

proof fn range_is_widest(near: F32, far: F32, a: F32, b: F32, threshold: F32) {
  require 0.0 <= near <= a <= far,
    near <= b <= far,
    0.0 <= threshold,
    F64(b) - F64(a) > F64(threshold)
  claim F64(far) - F64(near) > F64(threshold)

  widening_keeps_order(near, a)
  widening_keeps_order(b, far)
  widening_keeps_order(threshold, threshold)
  prove F64(far) - F64(a) > F64(threshold)
}
