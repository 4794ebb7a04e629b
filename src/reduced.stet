// The reduced path, which blends a tile's sprites at 8 x 8 samples, and enlarges them to 16 x 16.
//
// Along each side, sample i stands for pixels 2i and 2i + 1, and sits i/7 of the way between them.
// That puts the outer samples right on the tile's border, so a tile needs nothing from its
// neighbors.
import ./layers {
  Fade, Layer, Points, Row, Snow, blend_clear, blend_fading, is_whited_out, no_snow, paint,
}
import ./hits { Hits }
import ./sprites { Sprite, at_least, at_most, inside }
import ./tiles { Pixels, Tile }

const sample_offsets: [F32; 8] = sample_offset_table()

fn sample_offset_table() -> [F32; 8] {
  var offsets = [F32(0); 8]
  for i in 0..8 { offsets[i] = F32(15 * i) / 7.0 }
  offsets
}

// A pixel lies between its own sample and another, which has this share of its color.
const other_shares: Row = other_share_table()

fn other_share_table() -> Row {
  var shares = [F32(0); 16]
  for pixel in 0..16 {
    shares[pixel] = F32(if pixel % 2 == 0 { pixel / 2 } else { 7 - pixel / 2 }) / 15.0
  }

  shares
}

inline fn own_sample(pixel: Int) -> Int { pixel / 2 }

inline fn other_sample(pixel: Int) -> Int { (pixel / 2 + 2 * (pixel % 2) - 1).clamp(0, 7) }

// Snow that's clear of the whole tile looks the same against each of its pixels, so it's enlarged
// smoothly. The rest goes in a second layer, which is enlarged by matching depths.
pub simd fn draw(edit pixels: Pixels, tile: Tile, hits: Hits, fade: Fade) {
  points = sample_points(tile)
  clear_end = fade.clear_end(hits, tile.near)
  var front = [no_snow; 4], snow = [no_snow; 16], rest = hits
  blend_clear(edit front, points, edit rest, clear_end)
  enlarge_smoothly(front, edit snow)
  if not rest.is_empty() and not is_whited_out(front) {
    var back = [no_snow; 4]
    blend_fading(edit back, points, edit rest, hits.sprites.size, fade)
    enlarge_by_depth(back, points, tile, fade.distance, edit snow)
  }

  if not hits.any(clear_end, sprite => covers(sprite, tile)) {
    clear_unreached(edit snow, tile, hits)
  }

  for y in 0..16 { paint(edit pixels[y], snow[y]) }
}

// A vector holds two rows of samples. A sample's depth is the nearest of its four pixels', so that
// all of its snow is in front of each of them.
inline fn sample_points(tile: Tile) -> Points {
  zeros = [F32(0); 16]
  var points = Points { xs: zeros, ys: [zeros; 4], depths: [zeros; 4] }
  for k in 0..16 { points.xs[k] = tile.area.left + sample_offsets[k % 8] }
  for r in 0..4 {
    var upper = [F32(0); 16], lower = [F32(0); 16]
    for k in 0..16 {
      points.ys[r][k] = tile.area.top + sample_offsets[2 * r + k / 8]
      upper[k] = at_most(tile.depths[4 * r][k], tile.depths[4 * r + 1][k])
      lower[k] = at_most(tile.depths[4 * r + 2][k], tile.depths[4 * r + 3][k])
    }

    for k in 0..16 {
      even = if k < 8 { upper[2 * k % 16] } else { lower[2 * k % 16] }
      odd = if k < 8 { upper[2 * k % 16 + 1] } else { lower[2 * k % 16 + 1] }
      points.depths[r][k] = at_most(even, odd)
    }
  }

  points
}

// These two take one row of samples out of a vector, and give each pixel's column its own sample,
// or its other one.
inline fn own_columns(samples: Row, row: Int) -> Row {
  var columns = [F32(0); 16]
  for k in 0..16 { columns[k] = samples[row % 2 * 8 + own_sample(k)] }
  columns
}

inline fn other_columns(samples: Row, row: Int) -> Row {
  var columns = [F32(0); 16]
  for k in 0..16 { columns[k] = samples[row % 2 * 8 + other_sample(k)] }
  columns
}

inline fn between(own: Row, other: Row, shares: Row) -> Row {
  var mixed = [F32(0); 16]
  for k in 0..16 { mixed[k] = shares[k].mul_add(other[k] - own[k], own[k]) }
  mixed
}

// Interpolates bilinearly.
simd fn enlarge_smoothly(layer: Layer, edit snow: [Snow; 16]) {
  for c in 0..3 {
    stretch(r => layer[r].color[c], (y, row) => { snow[y].color[c] = row })
  }

  stretch(r => layer[r].light, (y, row) => { snow[y].light = row })
}

inline fn stretch(samples: fn(Int) -> Row, put: fn(Int, Row)) {
  var wide = [[F32(0); 16]; 8]
  for row in 0..8 {
    pair = samples(row / 2)
    wide[row] = between(own_columns(pair, row), other_columns(pair, row), other_shares)
  }

  for y in 0..16 {
    put(y, between(wide[own_sample(y)], wide[other_sample(y)], [other_shares[y]; 16]))
  }
}

// Adds a layer behind `snow`, interpolating between just the samples that match each pixel's depth.
simd fn enlarge_by_depth(
  layer: Layer,
  points: Points,
  tile: Tile,
  tolerance: F32,
  edit snow: [Snow; 16],
) {
  // The light that the snow stops. Unlike the light that it lets through, a weighted sum of it is
  // exact where there's no snow.
  var covers = [[F32(0); 16]; 4]
  for r in 0..4 {
    for k in 0..16 { covers[r][k] = 1.0 - layer[r].light[k] }
  }

  for y in 0..16 {
    weights = match_depths(y, tile.depths[y], around(y, r => points.depths[r]), tolerance)
    for c in 0..3 {
      color = weigh(weights, around(y, r => layer[r].color[c]))
      for k in 0..16 {
        snow[y].color[c][k] = snow[y].light[k].mul_add(color[k], snow[y].color[c][k])
      }
    }

    cover = weigh(weights, around(y, r => covers[r]))
    for k in 0..16 { snow[y].light[k] *= 1.0 - cover[k] }
  }
}

// A value for each of the four samples around each pixel in a row: its own, the one across, the one
// above or below, and the diagonal one.
type Around = [Row; 4]

inline fn around(y: Int, samples: fn(Int) -> Row) -> Around {
  own = samples(own_sample(y) / 2)
  other = samples(other_sample(y) / 2)
  [
    own_columns(own, own_sample(y)),
    other_columns(own, own_sample(y)),
    own_columns(other, other_sample(y)),
    other_columns(other, other_sample(y)),
  ]
}

// Returns the samples' weights, which add up to 1 for each pixel. A sample that's farther than the
// pixel may hold snow that the pixel hides, so it gets none. Nor does one that's well in front of
// the best match, since it lacks snow that the pixel shows.
inline fn match_depths(y: Int, pixels: Row, samples: Around, tolerance: F32) -> Around {
  var best = copy samples[0]
  for i in 1..4 {
    for k in 0..16 {
      best[k] = if samples[i][k] <= pixels[k] { at_least(best[k], samples[i][k]) } else { best[k] }
    }
  }

  var weights = [[F32(0); 16]; 4], scales = [F32(0); 16]
  for i in 0..4 {
    down = if i < 2 { 1.0 - other_shares[y] } else { other_shares[y] }
    for k in 0..16 {
      across = if i % 2 == 0 { 1.0 - other_shares[k] } else { other_shares[k] }
      is_match = (samples[i][k] <= pixels[k]) & (samples[i][k] >= best[k] - tolerance)
      weights[i][k] = if is_match { across * down } else { 0.0 }
    }
  }

  for k in 0..16 {
    scales[k] = 1.0 / (weights[0][k] + weights[1][k] + weights[2][k] + weights[3][k])
  }

  for i in 0..4 {
    for k in 0..16 { weights[i][k] *= scales[k] }
  }

  weights
}

inline fn weigh(weights: Around, values: Around) -> Row {
  var sum = [F32(0); 16]
  for i in 0..4 {
    for k in 0..16 { sum[k] = weights[i][k].mul_add(values[i][k], sum[k]) }
  }

  sum
}

// A pixel counts as reached only if it's further inside a disc than rounding could have put it.
const rim: F32 = 1.0 / 65_536.0

// Whether every pixel of the tile is inside the sprite's disc.
inline fn covers(sprite: Sprite, tile: Tile) -> Bool {
  dx = at_least(sprite.x - tile.area.left, tile.area.right - sprite.x)
  dy = at_least(sprite.y - tile.area.top, tile.area.bottom - sprite.y)
  inside(dx, dy, sprite.per_radius) > rim
}

// Enlarging smears a puff up to two pixels past its rim. This takes the snow off each pixel that no
// sprite really reaches.
simd fn clear_unreached(edit snow: [Snow; 16], tile: Tile, hits: Hits) {
  var xs = [F32(0); 16]
  for k in 0..16 { xs[k] = tile.area.left + F32(k) }
  for y in 0..16 {
    var unreached: u32 = 0xffff
    is_covered = hits.any(hits.sprites.size, sprite => {
      var reached: u32 = 0
      for k in 0..16 {
        is_inside =
          inside(xs[k] - sprite.x, tile.area.top + F32(y) - sprite.y, sprite.per_radius) > rim
        reached |= if is_inside & (sprite.depth < tile.depths[y][k]) { u32(1) << k } else { 0 }
      }

      unreached &= ~reached
      unreached == 0
    })

    if is_covered { continue }
    for k in 0..16 {
      is_bare = unreached & (u32(1) << k) != 0
      for i in 0..3 {
        snow[y].color[i][k] = if is_bare { 0.0 } else { snow[y].color[i][k] }
      }

      snow[y].light[k] = if is_bare { 1.0 } else { snow[y].light[k] }
    }
  }
}
