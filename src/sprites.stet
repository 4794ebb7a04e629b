// Puffs in the form that the inner loops use, and the search for those that touch an area.
import parallel
import ./input { Puff }
import ./order

pub data Sprite { x: F32, y: F32, per_radius: F32, depth: F32, opacity: F32, color: [F32; 3] }

fn Sprite.of(puff: Puff) -> Sprite {
  Sprite {
    x: puff.x,
    y: puff.y,
    // An infinite one would make a NaN at the center of the very smallest puffs.
    per_radius: at_most(1.0 / puff.radius, F32.max_value()),
    depth: puff.depth,
    opacity: puff.opacity,
    color: [F32(puff.color & 255), F32((puff.color >> 8) & 255), F32((puff.color >> 16) & 255)],
  }
}

// Returns 1 - (distance / radius)^2 for a point at (dx, dy) from a disc's center, which is positive
// only inside the disc. Searching and blending both use it, so that they round alike.
pub inline fn inside(dx: F32, dy: F32, per_radius: F32) -> F32 {
  across = dx * per_radius
  down = dy * per_radius
  (-down).mul_add(down, (-across).mul_add(across, 1.0))
}

// A rectangle whose corners are the centers of its outermost pixels.
pub data Area { left: F32, top: F32, right: F32, bottom: F32 }

// The discs of 64 sprites, laid out so that one vector tests many of them.
pub data Discs { x: [F32; 64], y: [F32; 64], per_radius: [F32; 64] }

// Any discs past the last sprite's mean nothing.
pub inline fn Discs.of(sprites: [Sprite]) -> Discs {
  zeros = [F32(0); 64]
  var discs = Discs { x: zeros, y: zeros, per_radius: zeros }
  for k, sprite in sprites.first_items(64) {
    discs.x[k] = sprite.x
    discs.y[k] = sprite.y
    discs.per_radius[k] = sprite.per_radius
  }

  discs
}

// Sprites in order from the nearest to the farthest.
pub type Cloud { sprites: List<Sprite>, discs: List<Discs> }

// Leaves out the puffs that can't be seen. Puffs at the same depth keep their order.
pub fn Cloud.of(puffs: [Puff]) -> Cloud {
  indexes = order.nearest_first(puffs)
  sprites = parallel.map(indexes, i => Sprite.of(puffs[i]))
  discs = parallel.filled_by(sprites.size.ceil_div(64), i => Discs.of(sprites[64 * i..]))
  Cloud { sprites, discs }
}

// Returns the sprites that touch an area, nearest first.
pub simd fn Cloud.touching(self, area: Area) -> List<Sprite> {
  var words = List.filled(@discs.size, u64(0)), count = 0
  for i, discs in @discs {
    words[i] = discs.touching(area)
    if @sprites.size - 64 * i < 64 { words[i] &= (u64(1) << (@sprites.size - 64 * i)) - 1 }
    count += words[i].count_ones()
  }

  var found = List<Sprite>()
  found.reserve(count)
  for i in 0..words.size {
    var word = words[i]
    while word != 0 {
      found.push(@sprites[64 * i + word.trailing_zeros()])
      word &= word - 1
    }
  }

  found
}

// Returns a bit for each disc, which is set if the area's closest point is inside it.
inline fn Discs.touching(self, area: Area) -> u64 {
  var hits: u64 = 0
  for k in 0..64 {
    dx = limited(@x[k], area.left, area.right) - @x[k]
    dy = limited(@y[k], area.top, area.bottom) - @y[k]
    hits |= if inside(dx, dy, @per_radius[k]) > 0.0 { u64(1) << k } else { 0 }
  }

  hits
}

// These three turn a NaN into the limit, unlike min, max and clamp. That's what a vector does in
// one instruction, and it gives 0 * infinity the value that blending needs.
pub inline fn at_least(value: F32, low: F32) -> F32 {
  if value > low { value } else { low }
}

pub inline fn at_most(value: F32, high: F32) -> F32 {
  if value < high { value } else { high }
}

pub inline fn limited(value: F32, low: F32, high: F32) -> F32 {
  at_most(at_least(value, low), high)
}
