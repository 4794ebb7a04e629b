// Why enlarging doesn't tint a pixel with snow that's behind it.
//
// A sample that's hidden from a pixel has a weight of 0, and that only cancels it if the other
// factor is finite. So the ranges here are loose. The best match has a share of at least 0.004,
// just under 1/15 squared, which keeps each weight under 300 and four of them under 1300.
part of reduced

// Where pixel (k, y) finds sample i of the four around it.
spec fn vector_of(i: Int, y: Lane16) -> Int {
  claim 0 <= result < 4

  (if i < 2 { own_sample(y) } else { other_sample(y) }) / 2
}

spec fn lane_of(i: Int, k: Lane16, y: Lane16) -> Lane16 {
  row = if i < 2 { own_sample(y) } else { other_sample(y) }
  row % 2 * 8 + if i % 2 == 0 { own_sample(k) } else { other_sample(k) }
}

spec fn sample_at(samples: [Row; 4], i: Int, k: Lane16, y: Lane16) -> F32 {
  samples[vector_of(i, y)][lane_of(i, k, y)]
}

// No pixel in the first `rows` is nearer than its own sample.
spec fn are_sample_depths(depths: [Row; 4], tile: Tile, rows: Int) -> Bool {
  every y in 0..min(rows, 16) {
    every k in 0..16 { 0.0 <= sample_at(depths, 0, k, y) <= tile.depth(k, y) }
  }
}

proof fn other_share_is_in_range(k: Lane16) {
  claim if k == 0 or k == 15 { other_shares[k] == 0.0 } else { 0.066 <= other_shares[k] <= 0.5 }
}

proof fn share_is_in_range(i: Int, k: Lane16, y: Lane16) {
  require 0 <= i < 4
  claim 0.0 <= share_of(i, k, y) <= 1.0
  claim if (i % 2 == 0 or 0 < k < 15) and (i < 2 or 0 < y < 15) { share_of(i, k, y) >= 0.004 }

  other_share_is_in_range(k)
  other_share_is_in_range(y)
}

// On a tile's border, the other sample has no share. But there it's the pixel's own sample again.
proof fn some_share_is_best(depths: [Row; 4], best: F32, k: Lane16, y: Lane16) {
  require any i in 0..4 { best == sample_at(depths, i, k, y) }
  claim any i in 0..4 {
    best == sample_at(depths, i, k, y) and share_of(i, k, y) >= 0.004
  }

  share_is_in_range(0, k, y)
  share_is_in_range(1, k, y)
  share_is_in_range(2, k, y)
  share_is_in_range(3, k, y)
  prove if k == 0 or k == 15 {
    lane_of(1, k, y) == lane_of(0, k, y) and lane_of(3, k, y) == lane_of(2, k, y)
  }

  prove if y == 0 or y == 15 {
    vector_of(2, y) == vector_of(0, y)
      and lane_of(2, k, y) == lane_of(0, k, y)
      and lane_of(3, k, y) == lane_of(1, k, y)
  }
}

proof fn scaling_a_weight(weight: F32, scale: F32) {
  require 0.0 <= weight <= 1.0, 0.0 <= scale <= 300.0
  claim 0.0 <= weight * scale <= 300.0
  claim if weight == 0.0 { weight * scale == 0.0 }
}

spec fn are_up_to(samples: [Row; 4], most: F32) -> Bool {
  every r in 0..4 {
    every k in 0..16 { 0.0 <= samples[r][k] <= most }
  }
}

spec fn is_in_range(layer: Layer) -> Bool {
  every r in 0..4 {
    every k in 0..16 {
      0.0 <= layer[r].light[k] <= 1.0 and every c in 0..3 { 0.0 <= layer[r].color[c][k] <= 1e20 }
    }
  }
}

spec fn lacks(layer: Layer, c: Int) -> Bool {
  require 0 <= c < 3

  every r in 0..4 {
    every k in 0..16 { layer[r].color[c][k] == 0.0 }
  }
}

// The front layer only has colors from in front of the whole tile.
spec fn is_front(front: Layer, tile: Tile, sprites: [Sprite]) -> Bool {
  if are_ordinary(sprites) {
    is_in_range(front) and every c in 0..3 { lacks(front, c) or any_tints(sprites, tile.near, c) }
  }
}

// Each sample of the back layer only has colors from in front of its own depth.
spec fn is_back(back: Layer, depths: [Row; 4], sprites: [Sprite]) -> Bool {
  if are_ordinary(sprites) {
    is_in_range(back) and every r in 0..4 {
      every k in 0..16 {
        every c in 0..3 {
          back[r].color[c][k] == 0.0 or any_tints(sprites, depths[r][k], c)
        }
      }
    }
  }
}

// All the snow that has channel c is behind pixel (k, y).
spec fn is_hidden(tile: Tile, sprites: [Sprite], c: Int, k: Int, y: Int) -> Bool {
  are_ordinary(sprites) and not any_tints(sprites, tile.depth(k, y), c)
}

spec fn is_untinted(snow: Snow, tile: Tile, sprites: [Sprite], y: Int) -> Bool {
  every c in 0..3 {
    every k in 0..16 {
      if is_hidden(tile, sprites, c, k, y) { snow.adds_none_of(c, k) }
    }
  }
}

proof fn front_is_untinted(front: Layer, tile: Tile, sprites: [Sprite], y: Lane16) {
  require is_front(front, tile, sprites)
  claim every c in 0..3 {
    every k in 0..16 {
      if is_hidden(tile, sprites, c, k, y) { lacks(front, c) }
    }
  }
}

// Each of pixel k's samples has no weight or no value.
spec fn is_weightless(weights: Around, values: Around, k: Lane16) -> Bool {
  every i in 0..4 {
    0.0 <= weights[i][k] <= 300.0
      and 0.0 <= values[i][k] <= 1e20
      and (weights[i][k] == 0.0 or values[i][k] == 0.0)
  }
}

proof fn back_is_untinted(
  back: Layer,
  depths: [Row; 4],
  weights: Around,
  colors: Around,
  tile: Tile,
  sprites: [Sprite],
  c: Int,
  k: Lane16,
  y: Lane16,
) {
  require 0 <= c < 3, is_back(back, depths, sprites), is_hidden(tile, sprites, c, k, y)
  require every i in 0..4 {
    identical(colors[i][k], back[vector_of(i, y)].color[c][lane_of(i, k, y)])
      and 0.0 <= weights[i][k] <= 300.0
      and (weights[i][k] == 0.0 or sample_at(depths, i, k, y) <= tile.depth(k, y))
  }

  claim is_weightless(weights, colors, k)

  prove every i in 0..4 {
    0.0 <= colors[i][k] <= 1e20 and (weights[i][k] == 0.0 or colors[i][k] == 0.0)
  } by {
    nearer_sample_is_untinted(
      back,
      depths,
      sprites,
      c,
      vector_of(i, y),
      lane_of(i, k, y),
      tile.depth(k, y),
    )
  }
}

proof fn nearer_sample_is_untinted(
  back: Layer,
  depths: [Row; 4],
  sprites: [Sprite],
  c: Int,
  r: Int,
  k: Lane16,
  surface: F32,
) {
  require 0 <= c < 3,
    0 <= r < 4,
    is_back(back, depths, sprites),
    are_ordinary(sprites),
    not any_tints(sprites, surface, c)
  claim 0.0 <= back[r].color[c][k] <= 1e20
  claim if depths[r][k] <= surface { back[r].color[c][k] == 0.0 }
}

// What's known of a weighted sum of the first `count` of pixel k's samples.
spec fn is_weighed(sum: F32, weights: Around, values: Around, k: Lane16, count: Int) -> Bool {
  require 0 <= count <= 4

  most = [F32(0), 301.0, 602.0, 903.0, 1204.0][count]
  (if is_weightless(weights, values, k) { sum == 0.0 })
    and if every i in 0..4 { 0.0 <= weights[i][k] <= 300.0 and 0.0 <= values[i][k] <= 1.0 } {
      0.0 <= sum <= most
    }
}

proof fn weighing_one_more(sum: F32, weights: Around, values: Around, k: Lane16, i: Int) {
  require 0 <= i < 4, is_weighed(sum, weights, values, k, i)
  claim is_weighed(weights[i][k].mul_add(values[i][k], sum), weights, values, k, i + 1)
}

proof fn mixing_two(own: F32, other: F32, k: Lane16) {
  spec mixed = mixed_in(own, other, other_shares[k])
  claim if own == 0.0 and other == 0.0 { mixed == 0.0 }
  claim if 0.0 <= own <= 1.0 and 0.0 <= other <= 1.0 { 0.0 <= mixed <= 1.0001 }
  claim if 0.0 <= own <= 1.0001 and 0.0 <= other <= 1.0001 { 0.0 <= mixed <= 1.0002 }

  other_share_is_in_range(k)
  prove 0.0 <= other_shares[k] <= 0.5
  prove if 0.0 <= own <= 2.0 and 0.0 <= other <= 2.0 { -own <= other - own <= 2.0 }
}

proof fn mixing_four(a: F32, b: F32, c: F32, d: F32, k: Lane16, y: Lane16) {
  spec (upper, lower) = (mixed_in(a, b, other_shares[k]), mixed_in(c, d, other_shares[k]))
  spec mixed = mixed_in(upper, lower, other_shares[y])
  claim if a == 0.0 and b == 0.0 and c == 0.0 and d == 0.0 { mixed == 0.0 }
  claim if 0.0 <= a <= 1.0 and 0.0 <= b <= 1.0 and 0.0 <= c <= 1.0 and 0.0 <= d <= 1.0 {
    0.0 <= mixed <= 1.0002
  }

  mixing_two(a, b, k)
  mixing_two(c, d, k)
  mixing_two(upper, lower, y)
}
