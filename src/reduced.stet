// The reduced path, which blends a tile's sprites at 8 x 8 samples, and enlarges them to 16 x 16.
//
// Along each side, sample i stands for pixels 2i and 2i + 1, and sits i/7 of the way between them.
// That puts the outer samples right on the tile's border, so a tile needs nothing from its
// neighbors.
part proofs/reduced, proofs/samples

import masks { Lane16 }
import ./hits { Hits }
import ./layers {
  Fade, Layer, Points, Row, Snow, blend_clear, copy_layer, cutoff_behind, is_whited_out, no_snow,
  usual_cutoff,
}
import ./sprites { Sprite, any_reaches, any_tints, are_ordinary, at_least, at_most, inside }
import ./surfaces
import ./tiles { Tile, center, centers_are_in_order }

const sample_offsets: [F32; 8] = sample_offset_table()

fn sample_offset_table() -> [F32; 8] {
  var offsets = [F32(0); 8]
  for i in 0..8 { offsets[i] = F32(15 * i) / 7.0 }
  offsets
}

// A pixel lies between its own sample and another, which has this share of its color.
const other_shares: Row = other_share_table()

fn other_share_table() -> Row {
  var shares = [F32(0); 16]
  for pixel in 0..16 {
    shares[pixel] = F32(if pixel % 2 == 0 { pixel / 2 } else { 7 - pixel / 2 }) / 15.0
  }

  shares
}

// Two depths match if they're within this share of the fade distance, so a matching sample lacks at
// most this share of a puff. More leaves a halo around an object that's close to its background.
// Less leaves a pixel on a slope with only one sample, which makes small puffs look blocky.
const matching_share: F32 = 1.0 / 16.0

inline fn own_sample(pixel: Int) -> Int { pixel / 2 }

inline fn other_sample(pixel: Int) -> Int { (pixel / 2 + 2 * (pixel % 2) - 1).clamp(0, 7) }

// Snow that's clear of the whole tile looks the same against each of its pixels, so it's enlarged
// smoothly. The rest goes in a second layer, which is enlarged by matching depths.
pub simd fn draw(edit pixels: [u32], tile: Tile, hits: Hits, fade: Fade) {
  require pixels.size == tile.depths.size
  claim tile.is_painted(old pixels, pixels, hits.lineup.sprites, 16)

  spec all = hits.lineup.sprites
  var points = sample_points(tile), front = [no_snow; 4], rest = hits
  clear_end = fade.clear_end(hits, tile.near)
  is_covered = hits.any(clear_end, sprite => covers(sprite, tile))
  prove if is_covered { are_reached([u16.max_value(); 16], tile, all) } by {
    one_clear_cover_is_enough(tile, all[..clear_end], all)
  }

  reached = if is_covered { [u16.max_value(); 16] } else { reached_pixels(tile, hits) }
  blend_clear(edit front, points, edit rest, clear_end, usual_cutoff, proof_only(fade))
  if rest.is_empty() or is_whited_out(front) {
    paint_smoothly(edit pixels, tile, front, reached, proof_only(all))
  } else {
    var back = [no_snow; 4]
    points.depths = sample_depths(tile)
    surfaces.blend_all(edit back, points, rest, cutoff_behind(front), fade)
    tolerance = matching_share * fade.distance
    prove 0.0 <= tolerance < F32.infinity()
    paint_by_depth(edit pixels, tile, front, back, points, tolerance, reached, proof_only(all))
  }
}

// A vector holds two rows of samples. Each has the tile's nearest depth, which is all that the
// front layer needs.
inline fn sample_points(tile: Tile) -> Points {
  claim result.are_in_frame() and identical(result.depths, [[tile.near; 16]; 4])

  prove every i in 0..8 { 0.0 <= sample_offsets[i] <= 15.0 }
  prove every i in 0..8 {
    0.0 <= tile.area.left + sample_offsets[i] <= 5e6
      and 0.0 <= tile.area.top + sample_offsets[i] <= 5e6
  }

  (area, zeros) = (tile.area, [F32(0); 16])
  var points = Points { xs: zeros, ys: [zeros; 4], depths: [[tile.near; 16]; 4] }
  for k in 0..16 { points.xs[k] = area.left + sample_offsets[k % 8] }
  for r in 0..4 {
    for k in 0..16 { points.ys[r][k] = area.top + sample_offsets[2 * r + k / 8] }
  }

  points
}

// A sample's depth is the nearest of its four pixels', so that all of its snow is in front of each
// of them.
inline fn sample_depths(tile: Tile) -> [Row; 4] {
  claim are_sample_depths(result, tile, 16)

  var depths = [[F32(0); 16]; 4]
  for r in 0..4 {
    rows = [tile.row(4 * r), tile.row(4 * r + 1), tile.row(4 * r + 2), tile.row(4 * r + 3)]
    var upper = [F32(0); 16], lower = [F32(0); 16]
    for k in 0..16 {
      upper[k] = at_most(rows[0][k], rows[1][k])
      lower[k] = at_most(rows[2][k], rows[3][k])
    }

    prove every y in 4 * r..4 * r + 4 {
      every k in 0..16 {
        0.0 <= (if y % 4 < 2 { upper[k] } else { lower[k] }) <= tile.depth(k, y)
      }
    }

    depths[r] = nearer_of_each_pair(upper, lower)
  }

  depths
}

// The first half of the result is from `upper`, and the second from `lower`.
inline fn nearer_of_each_pair(upper: Row, lower: Row) -> Row {
  claim every k in 0..8 {
    identical(result[k], at_most(upper[2 * k], upper[2 * k + 1]))
      and identical(result[8 + k], at_most(lower[2 * k], lower[2 * k + 1]))
  }

  var nearer = [F32(0); 16]
  for k in 0..16 {
    even = if k < 8 { upper[2 * k % 16] } else { lower[2 * k % 16] }
    odd = if k < 8 { upper[2 * k % 16 + 1] } else { lower[2 * k % 16 + 1] }
    nearer[k] = at_most(even, odd)
  }

  nearer
}

// These two take one row of samples out of a vector, and give each pixel's column its own sample,
// or its other one.
inline fn own_columns(samples: Row, row: Size) -> Row {
  claim every k in 0..16 { identical(result[k], samples[row % 2 * 8 + own_sample(k)]) }

  var columns = [F32(0); 16]
  for k in 0..16 { columns[k] = samples[row % 2 * 8 + own_sample(k)] }
  columns
}

inline fn other_columns(samples: Row, row: Size) -> Row {
  claim every k in 0..16 { identical(result[k], samples[row % 2 * 8 + other_sample(k)]) }

  var columns = [F32(0); 16]
  for k in 0..16 { columns[k] = samples[row % 2 * 8 + other_sample(k)] }
  columns
}

inline fn between(own: Row, other: Row, shares: Row) -> Row {
  claim every k in 0..16 { identical(result[k], mixed_in(own[k], other[k], shares[k])) }

  var mixed = [F32(0); 16]
  for k in 0..16 { mixed[k] = mixed_in(own[k], other[k], shares[k]) }
  mixed
}

inline fn mixed_in(own: F32, other: F32, share: F32) -> F32 { share.mul_add(other - own, own) }

// Returns the snow on one row of pixels, interpolated bilinearly.
inline fn enlarged(layer: Layer, y: Lane16) -> Snow {
  claim every c in 0..3 {
    if lacks(layer, c) {
      every k in 0..16 { result.color[c][k] == 0.0 }
    }
  }

  claim if is_in_range(layer) {
    every k in 0..16 { 0.0 <= result.light[k] <= 1.0002 }
  }

  Snow {
    color: [
      bilinear(y, r => layer[r].color[0]),
      bilinear(y, r => layer[r].color[1]),
      bilinear(y, r => layer[r].color[2]),
    ],
    light: bilinear(y, r => layer[r].light),
  }
}

inline fn bilinear(y: Lane16, samples: fn(Int) -> Row) -> Row {
  spec all = [samples(0), samples(1), samples(2), samples(3)]
  claim if are_up_to(all, 0.0) {
    every k in 0..16 { result[k] == 0.0 }
  }

  claim if are_up_to(all, 1.0) {
    every k in 0..16 { 0.0 <= result[k] <= 1.0002 }
  }

  four = around(y, samples)
  prove every i in 0..4 {
    every k in 0..16 { identical(four[i][k], sample_at(all, i, k, y)) }
  }

  prove every k in 0..16 {
    mixed = mixed_in(
      mixed_in(four[0][k], four[1][k], other_shares[k]),
      mixed_in(four[2][k], four[3][k], other_shares[k]),
      other_shares[y],
    )
    (if are_up_to(all, 0.0) { mixed == 0.0 })
      and (if are_up_to(all, 1.0) { 0.0 <= mixed <= 1.0002 })
  } by {
    mixing_four(four[0][k], four[1][k], four[2][k], four[3][k], k, y)
  }

  between(
    between(four[0], four[1], other_shares),
    between(four[2], four[3], other_shares),
    [other_shares[y]; 16],
  )
}

simd fn paint_smoothly(
  edit pixels: [u32],
  tile: Tile,
  front: Layer,
  reached: Reached,
  sprites: ProofOnly<List<Sprite>>,
) {
  require pixels.size == tile.depths.size
  proved require are_reached(reached, tile, sprites) and is_front(front, tile, sprites)
  claim tile.is_painted(old pixels, pixels, sprites, 16)

  var layer = [no_snow; 4]
  copy_layer(front, edit layer)
  for y in 0..16 {
    invariant tile.is_painted(old pixels, pixels, sprites, y)

    snow = enlarged(layer, y)
    proof front_is_untinted(front, tile, sprites, y)
    prove is_untinted(snow, tile, sprites, y)
    tile.paint_row(edit pixels, y, snow, reached[y])
  }
}

// Adds a layer behind the front one, interpolating between just the samples that match each pixel's
// depth.
simd fn paint_by_depth(
  edit pixels: [u32],
  tile: Tile,
  front: Layer,
  back: Layer,
  points: Points,
  tolerance: F32,
  reached: Reached,
  sprites: ProofOnly<List<Sprite>>,
) {
  require pixels.size == tile.depths.size
  proved require are_reached(reached, tile, sprites) and is_front(front, tile, sprites)
  proved require is_back(back, points.depths, sprites)
  proved require are_sample_depths(points.depths, tile, 16) and 0.0 <= tolerance < F32.infinity()
  claim tile.is_painted(old pixels, pixels, sprites, 16)

  // The light that the snow stops. Unlike the light that it lets through, a weighted sum of it is
  // exact where there's no snow.
  var covers = [[F32(0); 16]; 4]
  for r in 0..4 {
    for k in 0..16 { covers[r][k] = 1.0 - back[r].light[k] }
  }

  prove every r in 0..4 {
    every k in 0..16 { identical(covers[r][k], 1.0 - back[r].light[k]) }
  }

  for y in 0..16 {
    invariant tile.is_painted(old pixels, pixels, sprites, y)

    in_front = enlarged(front, y)
    weights = match_depths(y, tile.row(y), points.depths, tolerance)
    var snow = copy in_front
    proof front_is_untinted(front, tile, sprites, y)
    for c in 0..3 {
      invariant every d in 0..3 {
        every k in 0..16 {
          if is_hidden(tile, sprites, d, k, y) { snow.color[d][k] == 0.0 }
        }
      }

      colors = around(y, r => back[r].color[c])
      prove every k in 0..16 {
        if is_hidden(tile, sprites, c, k, y) { is_weightless(weights, colors, k) }
      } by {
        back_is_untinted(back, points.depths, weights, colors, tile, sprites, c, k, y)
      }

      snow.color[c] = seen_through(in_front.light, weigh(weights, colors), snow.color[c])
    }

    prove if are_ordinary(sprites) { are_up_to(covers, 1.0) }
    cover = weigh(weights, around(y, r => covers[r]))
    snow.light = dimmed(in_front.light, cover)
    prove is_untinted(snow, tile, sprites, y)
    tile.paint_row(edit pixels, y, snow, reached[y])
  }
}

// Adds the color from behind some snow, as much as its light lets through.
inline fn seen_through(light: Row, behind: Row, color: Row) -> Row {
  claim every k in 0..16 {
    if 0.0 <= light[k] <= 2.0 and behind[k] == 0.0 and color[k] == 0.0 { result[k] == 0.0 }
  }

  var seen = [F32(0); 16]
  for k in 0..16 { seen[k] = light[k].mul_add(behind[k], color[k]) }
  seen
}

inline fn dimmed(light: Row, cover: Row) -> Row {
  claim every k in 0..16 {
    if 0.0 <= light[k] <= 1.0002 and 0.0 <= cover[k] <= 1300.0 { -1e4 <= result[k] <= 1.001 }
  }

  var left = [F32(0); 16]
  for k in 0..16 { left[k] = light[k] * (1.0 - cover[k]) }
  left
}

// A value for each of the four samples around each pixel in a row: its own, the one across, the one
// above or below, and the diagonal one.
type Around = [Row; 4]

inline fn around(y: Lane16, samples: fn(Int) -> Row) -> Around {
  claim every i in 0..4 {
    every k in 0..16 {
      identical(result[i][k], samples(vector_of(i, y))[lane_of(i, k, y)])
    }
  }

  own = samples(own_sample(y) / 2)
  other = samples(other_sample(y) / 2)
  [
    own_columns(own, own_sample(y)),
    other_columns(own, own_sample(y)),
    own_columns(other, other_sample(y)),
    other_columns(other, other_sample(y)),
  ]
}

// Returns the samples' weights, which add up to 1 for each pixel. A sample that's farther than the
// pixel may hold snow that the pixel hides, so it gets none. Nor does one that's well in front of
// the best match, since it lacks snow that the pixel shows.
inline fn match_depths(y: Lane16, pixels: Row, depths: [Row; 4], tolerance: F32) -> Around {
  proved require 0.0 <= tolerance < F32.infinity()
  proved require every k in 0..16 { 0.0 <= sample_at(depths, 0, k, y) <= pixels[k] }

  // No pixel uses a sample that's farther than itself, and none divides by a total weight of 0.
  claim every i in 0..4 {
    every k in 0..16 {
      0.0 <= result[i][k] <= 300.0
        and (result[i][k] == 0.0 or sample_at(depths, i, k, y) <= pixels[k])
    }
  }

  samples = around(y, r => depths[r])
  best = best_matches(pixels, samples)
  var weights = [[F32(0); 16]; 4]
  for i in 0..4 {
    for k in 0..16 {
      is_match = (samples[i][k] <= pixels[k]) & (samples[i][k] >= best[k] - tolerance)
      weights[i][k] = if is_match { share_of(i, k, y) } else { 0.0 }
    }
  }

  prove every i in 0..4 {
    every k in 0..16 {
      identical(
        weights[i][k],
        if samples[i][k] <= pixels[k] and samples[i][k] >= best[k] - tolerance {
          share_of(i, k, y)
        } else {
          0.0
        },
      )
    }
  }

  prove every i in 0..4 {
    every k in 0..16 { 0.0 <= weights[i][k] <= 1.0 }
  } by {
    share_is_in_range(i, k, y)
  }

  prove every k in 0..16 {
    any i in 0..4 { weights[i][k] >= 0.004 }
  } by {
    some_share_is_best(depths, best[k], k, y)
    prove best[k] >= best[k] - tolerance
  }

  normalized(weights)
}

// Returns the farthest of each pixel's samples that isn't beyond it.
inline fn best_matches(pixels: Row, samples: Around) -> Row {
  proved require every k in 0..16 { samples[0][k] <= pixels[k] }
  claim every k in 0..16 {
    samples[0][k] <= result[k] <= pixels[k] and any i in 0..4 { result[k] == samples[i][k] }
  }

  var best = copy samples[0]
  for i in 1..4 {
    for k in 0..16 {
      best[k] = if samples[i][k] <= pixels[k] { at_least(best[k], samples[i][k]) } else { best[k] }
    }
  }

  best
}

// The share that sample i has in pixel (k, y), if all four match.
inline fn share_of(i: Int, k: Lane16, y: Lane16) -> F32 {
  across = if i % 2 == 0 { 1.0 - other_shares[k] } else { other_shares[k] }
  down = if i < 2 { 1.0 - other_shares[y] } else { other_shares[y] }
  across * down
}

inline fn normalized(weights: Around) -> Around {
  proved require every k in 0..16 {
    (every i in 0..4 { 0.0 <= weights[i][k] <= 1.0 }) and (any i in 0..4 { weights[i][k] >= 0.004 })
  }

  claim every i in 0..4 {
    every k in 0..16 {
      0.0 <= result[i][k] <= 300.0 and (result[i][k] == 0.0 or weights[i][k] > 0.0)
    }
  }

  var scales = [F32(0); 16], scaled = [[F32(0); 16]; 4]
  for k in 0..16 {
    invariant every j in 0..k { 0.0 <= scales[j] <= 300.0 }

    total = weights[0][k] + weights[1][k] + weights[2][k] + weights[3][k]
    prove 0.0039 <= total <= 4.0
    scales[k] = 1.0 / total
  }

  for i in 0..4 {
    for k in 0..16 { scaled[i][k] = weights[i][k] * scales[k] }
  }

  prove every i in 0..4 {
    every k in 0..16 { identical(scaled[i][k], weights[i][k] * scales[k]) }
  }

  prove every i in 0..4 {
    every k in 0..16 {
      0.0 <= scaled[i][k] <= 300.0 and (scaled[i][k] == 0.0 or weights[i][k] > 0.0)
    }
  } by {
    scaling_a_weight(weights[i][k], scales[k])
  }

  scaled
}

inline fn weigh(weights: Around, values: Around) -> Row {
  claim every k in 0..16 { is_weighed(result[k], weights, values, k, 4) }

  var sum = [F32(0); 16]
  for i in 0..4 {
    invariant every k in 0..16 { is_weighed(sum[k], weights, values, k, i) }

    spec before = sum
    for k in 0..16 { sum[k] = weights[i][k].mul_add(values[i][k], sum[k]) }
    prove every k in 0..16 { is_weighed(sum[k], weights, values, k, i + 1) } by {
      weighing_one_more(before[k], weights, values, k, i)
    }
  }

  sum
}

// A pixel counts as reached only if it's further inside a disc than rounding could have put it.
const rim: F32 = 1.0 / 65_536.0

// Whether every pixel of the tile is inside the sprite's disc.
inline fn covers(sprite: Sprite, tile: Tile) -> Bool {
  dx = at_least(sprite.x - tile.area.left, -(sprite.x - tile.area.right))
  dy = at_least(sprite.y - tile.area.top, -(sprite.y - tile.area.bottom))
  inside(dx, dy, sprite.per_radius) > rim
}

// A bit for each pixel of a tile.
type Reached = [u16; 16]

// Enlarging smears a puff up to two pixels past its rim, so only the pixels that some sprite really
// reaches are painted.
simd fn reached_pixels(tile: Tile, hits: Hits) -> Reached {
  spec all = hits.lineup.sprites
  claim are_reached(result, tile, all)

  xs = tile.xs()
  var reached = [u16(0); 16]
  for top in 0..16 by 4 {
    var ys = [xs; 4], depths = [xs; 4], strip = [u16(0); 4]
    for r in 0..4 {
      (ys[r], depths[r]) = ([center(tile.top + top + r); 16], tile.row(top + r))
    }

    prove every r in 0..4 {
      every k in 0..16 {
        identical(ys[r][k], center(tile.top + top + r))
          and identical(depths[r][k], tile.depth(k, top + r))
      }
    }

    _ = hits.any(hits.lineup.sprites.size, sprite => {
      invariant every r in 0..4 { is_row_reached(strip[r], tile, all, top + r) }

      // The sprites come nearest first, so a pixel that hides this one hides the rest too.
      var waiting: u16 = 0
      for r in 0..4 {
        exposed = masks.bitmask_x16(k => sprite.depth < depths[r][k])
        row = exposed & masks.bitmask_x16(
          k => inside(sprite.x - xs[k], sprite.y - ys[r][k], sprite.per_radius) > rim
        )
        prove is_row_reached(row, tile, all, top + r)
        strip[r] |= row
        waiting |= exposed & ~strip[r]
      }

      waiting == 0
    })

    for r in 0..4 { reached[top + r] = strip[r] }
  }

  reached
}
