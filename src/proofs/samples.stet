// Why enlarging doesn't tint a pixel with snow that's behind it.
part of reduced

// Where pixel (k, y) finds sample i of the four around it.
spec fn vector_of(i: Int, y: Lane16) -> Int {
  claim 0 <= result < 4

  (if i < 2 { own_sample(y) } else { other_sample(y) }) / 2
}

spec fn lane_of(i: Int, k: Lane16, y: Lane16) -> Lane16 {
  row = if i < 2 { own_sample(y) } else { other_sample(y) }
  row % 2 * 8 + if i % 2 == 0 { own_sample(k) } else { other_sample(k) }
}

spec fn sample_at(samples: [Row; 4], i: Int, k: Lane16, y: Lane16) -> F32 {
  samples[vector_of(i, y)][lane_of(i, k, y)]
}

// No pixel in the first `rows` is nearer than its own sample.
spec fn are_sample_depths(depths: [Row; 4], tile: Tile, rows: Int) -> Bool {
  every y in 0..min(rows, 16) {
    every k in 0..16 { 0.0 <= sample_at(depths, 0, k, y) <= tile.depth(k, y) }
  }
}

proof fn other_share_is_in_range(k: Lane16) {
  claim if k == 0 or k == 15 {
    other_shares[k] == 0.0
  } else {
    0.066 <= other_shares[k] <= 0.5
  } by {
    cases k
  }
}

proof fn share_is_in_range(i: Int, k: Lane16, y: Lane16) {
  require 0 <= i < 4
  claim 0.0 <= share_of(i, k, y) <= 1.0
  claim if (i % 2 == 0 or 0 < k < 15) and (i < 2 or 0 < y < 15) { share_of(i, k, y) >= 0.004 }

  other_share_is_in_range(k)
  other_share_is_in_range(y)
}

// On a tile's border, the other sample has no share. But there it's the pixel's own sample again.
proof fn some_share_is_best(depths: [Row; 4], best: F32, k: Lane16, y: Lane16) {
  require any i in 0..4 { best == sample_at(depths, i, k, y) }
  claim any i in 0..4 {
    best == sample_at(depths, i, k, y) and share_of(i, k, y) >= 0.004
  }

  share_is_in_range(0, k, y)
  share_is_in_range(1, k, y)
  share_is_in_range(2, k, y)
  share_is_in_range(3, k, y)
  prove if k == 0 or k == 15 {
    lane_of(1, k, y) == lane_of(0, k, y) and lane_of(3, k, y) == lane_of(2, k, y)
  }

  prove if y == 0 or y == 15 {
    vector_of(2, y) == vector_of(0, y)
      and lane_of(2, k, y) == lane_of(0, k, y)
      and lane_of(3, k, y) == lane_of(1, k, y)
  }
}

proof fn scaling_a_weight(weight: F32, scale: F32) {
  require 0.0 <= weight <= 1.0, 0.0 <= scale <= 300.0
  claim 0.0 <= weight * scale <= 300.0
  claim if weight == 0.0 { weight * scale == 0.0 }
}
