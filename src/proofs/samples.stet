// Why enlarging doesn't tint a pixel with snow that's behind it.
part of reduced

// Where pixel (k, y) finds sample i of the four around it.
spec fn vector_of(i: Int, y: Lane16) -> Int {
  claim 0 <= result < 4

  (if i < 2 { own_sample(y) } else { other_sample(y) }) / 2
}

spec fn lane_of(i: Int, k: Lane16, y: Lane16) -> Lane16 {
  row = if i < 2 { own_sample(y) } else { other_sample(y) }
  row % 2 * 8 + if i % 2 == 0 { own_sample(k) } else { other_sample(k) }
}

spec fn sample_at(samples: [Row; 4], i: Int, k: Lane16, y: Lane16) -> F32 {
  samples[vector_of(i, y)][lane_of(i, k, y)]
}

spec fn are_up_to(samples: [Row; 4], most: F32) -> Bool {
  every r in 0..4 {
    every k in 0..16 { 0.0 <= samples[r][k] <= most }
  }
}

spec fn is_in_range(layer: Layer) -> Bool {
  every r in 0..4 {
    every k in 0..16 { layer[r].is_in_range(k) }
  }
}

spec fn lacks(layer: Layer, c: Int) -> Bool {
  require 0 <= c < 3

  every r in 0..4 {
    every k in 0..16 { layer[r].color[c][k] == 0.0 }
  }
}

// The front layer only has colors from in front of the whole tile.
pub spec fn is_front(front: Layer, tile: Tile, sprites: [Sprite]) -> Bool {
  if are_ordinary(sprites) {
    is_in_range(front) and every c in 0..3 { lacks(front, c) or any_tints(sprites, tile.near, c) }
  }
}

// All the snow that has channel c is behind pixel (k, y).
spec fn is_hidden(tile: Tile, sprites: [Sprite], c: Int, k: Int, y: Int) -> Bool {
  are_ordinary(sprites) and not any_tints(sprites, tile.depth(k, y), c)
}

spec fn is_untinted(snow: Snow, tile: Tile, sprites: [Sprite], y: Int) -> Bool {
  every c in 0..3 {
    every k in 0..16 {
      if is_hidden(tile, sprites, c, k, y) { snow.adds_none_of(c, k) }
    }
  }
}

proof fn front_is_untinted(front: Layer, tile: Tile, sprites: [Sprite], y: Lane16) {
  require is_front(front, tile, sprites)
  claim every c in 0..3 {
    every k in 0..16 {
      if is_hidden(tile, sprites, c, k, y) { lacks(front, c) }
    }
  }
}

// The most that a color can be if it's absent, that the light can be, and that any color can be.
const limits: [F32; 3] = [0.0, 1.0, 1e20]

proof fn mixing_two(own: F32, other: F32, k: Lane16) {
  claim every most in limits {
    if 0.0 <= own <= most and 0.0 <= other <= most {
      0.0 <= mixed_in(own, other, other_shares[k]) <= most
    }
  }

  mixing_by_up_to_half(own, other, other_shares[k])
}

proof fn mixing_by_up_to_half(own: F32, other: F32, share: F32) {
  spec mixed = mixed_in(own, other, share)

  require 0.0 <= share <= 0.5

  claim if own == 0.0 and other == 0.0 { mixed == 0.0 }
  claim if 0.0 <= own <= 1.0 and 0.0 <= other <= 1.0 { mixed <= 1.0 }
  claim if 0.0 <= own <= 1e20 and 0.0 <= other <= 1e20 { 0.0 <= mixed <= 1e20 }

  prove if 0.0 <= own <= 1e20 and 0.0 <= other <= 1e20 { -own <= other - own <= 1e20 }
}

proof fn mixing_four(a: F32, b: F32, c: F32, d: F32, k: Lane16, y: Lane16) {
  spec (upper, lower) = (mixed_in(a, b, other_shares[k]), mixed_in(c, d, other_shares[k]))
  claim every most in limits {
    if 0.0 <= a <= most and 0.0 <= b <= most and 0.0 <= c <= most and 0.0 <= d <= most {
      0.0 <= mixed_in(upper, lower, other_shares[y]) <= most
    }
  }

  mixing_two(a, b, k)
  mixing_two(c, d, k)
  mixing_two(upper, lower, y)
}
