// The reduced path, which blends sprites at 8 x 8 samples of a tile, and enlarges them to 16 x 16.
// A sample can only stand for pixels that all see the same snow. So any sprites that are among the
// tile's surfaces, or fading into them unevenly, are then blended at every pixel.
//
// Along each side, sample i stands for pixels 2i and 2i + 1, and sits i/7 of the way between them.
// That puts the outer samples right on the tile's border, so a tile needs nothing from its
// neighbors.
part proofs/reduced, proofs/samples

import masks { Lane16 }
import ./full
import ./hits { Hits }
import ./layers {
  Fade, Layer, Points, Row, Snow, blend_clear, blend_fading, copy_layer, no_snow, starts_fairly,
}
import ./sprites { Sprite, any_reaches, any_tints, are_ordinary, at_least, inside }
import ./tiles { Tile, center }

const sample_offsets: [F32; 8] = sample_offset_table()

fn sample_offset_table() -> [F32; 8] {
  var offsets = [F32(0); 8]
  for i in 0..8 { offsets[i] = F32(15 * i) / 7.0 }
  offsets
}

// A pixel lies between its own sample and another, which has this share of its color.
const other_shares: Row = other_share_table()

fn other_share_table() -> Row {
  var shares = [F32(0); 16]
  for pixel in 0..16 {
    shares[pixel] = F32(if pixel % 2 == 0 { pixel / 2 } else { 7 - pixel / 2 }) / 15.0
  }

  shares
}

inline fn own_sample(pixel: Int) -> Int { pixel / 2 }

inline fn other_sample(pixel: Int) -> Int { (pixel / 2 + 2 * (pixel % 2) - 1).clamp(0, 7) }

// A reduced tile's hits. Those before index `end` are blended at the samples, and the `rest` at
// every pixel.
pub type Split { pub readonly hits: Hits, pub readonly end: Int, pub readonly rest: Hits }
  where 0 <= end <= hits.lineup.sprites.size
  claim identical(@rest.lineup, @hits.lineup) and @rest.count() <= @hits.count()

pub inline fn Split.of(tile: Tile, hits: Hits, fade: Fade) -> Split {
  claim identical(result.hits, hits) and result.is_for(tile, fade)

  end = sampled_end(tile, hits, fade)
  Split { hits, end, rest: hits.from(end) }
}

pub inline fn Split.has_sampled(self) -> Bool { @hits.index < @end }

pub simd fn draw(edit pixels: [u32], tile: Tile, split: Split, fade: Fade) {
  spec all = split.hits.lineup.sprites
  require pixels.size == tile.depths.size
  proved require split.is_for(tile, fade)
  claim tile.is_painted_by_puffs(old pixels, pixels, all, 16)

  var front = [no_snow; 4]
  blend_samples(edit front, tile, split.hits, split.end, fade)
  reached = reached_pixels(tile, split.hits, split.end)
  if split.rest.is_empty() {
    paint_smoothly(edit pixels, tile, front, reached, proof_only(all))
  } else {
    paint_with_rest(edit pixels, tile, front, reached, split.rest, fade)
  }
}

// Returns the end of the sprites that are blended at the samples.
inline fn sampled_end(tile: Tile, hits: Hits, fade: Fade) -> Int {
  claim 0 <= result <= hits.lineup.sprites.size
  claim every sprite in hits.lineup.sprites[..result] { can_be_sampled(sprite, tile, fade) }

  if tile.is_flat() {
    hits.lineup.count(depth => depth < tile.near)
  } else {
    fade.clear_end(hits, tile.near)
  }
}

// Adds the hits before index `end` behind the snow that the samples already have. It leaves out any
// from `sampled_end` on.
pub inline fn blend_samples(edit layer: Layer, tile: Tile, hits: Hits, end: Int, fade: Fade) {
  spec all = hits.lineup.sprites
  require 0 <= end <= hits.lineup.sprites.size
  proved require starts_fairly(layer, sample_points(tile), all)
  claim starts_fairly(layer, sample_points(tile), all) and is_front(layer, tile, all)

  points = sample_points(tile)
  var rest = hits
  clear_end = fade.clear_end_before(hits, end, tile.near)
  blend_clear(edit layer, points, edit rest, clear_end, proof_only(fade))
  if tile.is_flat() { blend_fading(edit layer, points, edit rest, end, end, fade) }
}

// A vector holds two rows of samples. Each has the tile's nearest depth.
inline fn sample_points(tile: Tile) -> Points {
  claim result.are_in_frame() and identical(result.depths, [[tile.near; 16]; 4])

  prove every i in 0..8 { 0.0 <= sample_offsets[i] <= 15.0 }
  prove every i in 0..8 {
    0.0 <= center(tile.left) + sample_offsets[i] <= 5e6
      and 0.0 <= center(tile.top) + sample_offsets[i] <= 5e6
  }

  zeros = [F32(0); 16]
  var points = Points { xs: zeros, ys: [zeros; 4], depths: [[tile.near; 16]; 4] }
  for k in 0..16 { points.xs[k] = center(tile.left) + sample_offsets[k % 8] }
  for r in 0..4 {
    for k in 0..16 {
      points.ys[r][k] = center(tile.top) + sample_offsets[2 * r + k / 8]
    }
  }

  points
}

// These two take one row of samples out of a vector, and give each pixel's column its own sample,
// or its other one.
inline fn own_columns(samples: Row, row: Size) -> Row {
  claim every k in 0..16 { identical(result[k], samples[row % 2 * 8 + own_sample(k)]) }

  var columns = [F32(0); 16]
  for k in 0..16 { columns[k] = samples[row % 2 * 8 + own_sample(k)] }
  columns
}

inline fn other_columns(samples: Row, row: Size) -> Row {
  claim every k in 0..16 { identical(result[k], samples[row % 2 * 8 + other_sample(k)]) }

  var columns = [F32(0); 16]
  for k in 0..16 { columns[k] = samples[row % 2 * 8 + other_sample(k)] }
  columns
}

inline fn between(own: Row, other: Row, shares: Row) -> Row {
  claim every k in 0..16 { identical(result[k], mixed_in(own[k], other[k], shares[k])) }

  var mixed = [F32(0); 16]
  for k in 0..16 { mixed[k] = mixed_in(own[k], other[k], shares[k]) }
  mixed
}

inline fn mixed_in(own: F32, other: F32, share: F32) -> F32 { share.mul_add(other - own, own) }

// Returns the snow on one row of pixels, interpolated bilinearly.
inline fn enlarged(layer: Layer, y: Lane16) -> Snow {
  claim every c in 0..3 {
    if lacks(layer, c) {
      every k in 0..16 { result.color[c][k] == 0.0 }
    }
  }

  claim if is_in_range(layer) {
    every k in 0..16 { result.is_in_range(k) }
  }

  Snow {
    color: [
      bilinear(y, r => layer[r].color[0]),
      bilinear(y, r => layer[r].color[1]),
      bilinear(y, r => layer[r].color[2]),
    ],
    light: bilinear(y, r => layer[r].light),
  }
}

inline fn bilinear(y: Lane16, samples: fn(Int) -> Row) -> Row {
  spec all = [samples(0), samples(1), samples(2), samples(3)]
  claim every most in limits {
    if are_up_to(all, most) {
      every k in 0..16 { 0.0 <= result[k] <= most }
    }
  }

  four = around(y, samples)
  prove every i in 0..4 {
    every k in 0..16 { identical(four[i][k], sample_at(all, i, k, y)) }
  }

  prove every k in 0..16 {
    mixed = mixed_in(
      mixed_in(four[0][k], four[1][k], other_shares[k]),
      mixed_in(four[2][k], four[3][k], other_shares[k]),
      other_shares[y],
    )
    every most in limits {
      if are_up_to(all, most) { 0.0 <= mixed <= most }
    }
  } by {
    mixing_four(four[0][k], four[1][k], four[2][k], four[3][k], k, y)
  }

  between(
    between(four[0], four[1], other_shares),
    between(four[2], four[3], other_shares),
    [other_shares[y]; 16],
  )
}

simd fn paint_smoothly(
  edit pixels: [u32],
  tile: Tile,
  front: Layer,
  reached: Reached,
  sprites: ProofOnly<List<Sprite>>,
) {
  require pixels.size == tile.depths.size
  proved require are_reached(reached, tile, sprites) and is_front(front, tile, sprites)
  claim tile.is_painted_by_puffs(old pixels, pixels, sprites, 16)

  var layer = [no_snow; 4]
  copy_layer(front, edit layer)
  for y in 0..16 {
    invariant tile.is_painted_by_puffs(old pixels, pixels, sprites, y)

    snow = enlarged(layer, y)
    proof front_is_untinted(front, tile, sprites, y)
    prove is_untinted(snow, tile, sprites, y)
    tile.paint_row(edit pixels, y, snow, reached[y])
  }
}

// Each pixel starts from the enlarged snow, and goes on through the rest as it would in a full
// tile. One that hides all of the rest has its light set aside at once, before any cutoff. So it
// comes out just as `paint_smoothly` would leave it.
simd fn paint_with_rest(
  edit pixels: [u32],
  tile: Tile,
  front: Layer,
  reached: Reached,
  rest: Hits,
  fade: Fade,
) {
  spec all = rest.lineup.sprites
  require pixels.size == tile.depths.size
  proved require are_reached(reached, tile, all) and is_front(front, tile, all)
  claim tile.is_painted_by_puffs(old pixels, pixels, all, 16)

  for strip in 0..4 {
    invariant tile.is_painted_by_puffs(old pixels, pixels, all, 4 * strip)

    var layer = [no_snow; 4]
    for r in 0..4 {
      invariant full.is_strip(layer, tile, strip, all)

      layer[r] = front_of_row(tile, front, reached, 4 * strip + r, proof_only(all))
    }

    full.blend_strip(edit layer, tile, strip, rest, rest.lineup.sprites.size, fade)
    for r in 0..4 {
      invariant tile.is_painted_by_puffs(old pixels, pixels, all, 4 * strip + r)

      tile.paint_row(edit pixels, 4 * strip + r, layer[r])
    }
  }
}

// Returns the enlarged snow on row y, with none on the pixels that it doesn't reach.
pub inline fn front_of_row(
  tile: Tile,
  front: Layer,
  reached: Reached,
  y: Lane16,
  sprites: ProofOnly<List<Sprite>>,
) -> Snow {
  proved require are_reached(reached, tile, sprites) and is_front(front, tile, sprites)
  claim if are_ordinary(sprites) {
    every k in 0..16 { full.is_puff_snow_for(result, tile, sprites, k, y) }
  }

  proof front_is_untinted(front, tile, sprites, y)
  Snow { color, light } = enlarged(front, y)
  Snow {
    color: [
      only_at(reached[y], color[0], 0.0),
      only_at(reached[y], color[1], 0.0),
      only_at(reached[y], color[2], 0.0),
    ],
    light: only_at(reached[y], light, 1.0),
  }
}

// Keeps the lanes whose bits are set in `chosen`, and fills the others.
inline fn only_at(chosen: u16, row: Row, filler: F32) -> Row {
  claim every k in 0..16 {
    identical(result[k], if has_bit(chosen, k) { row[k] } else { filler })
  }

  var kept = [F32(0); 16]
  for k in 0..16 {
    kept[k] = if chosen & (u16(1) << k) != 0 { row[k] } else { filler }
  }

  kept
}

// A value for each of the four samples around each pixel in a row: its own, the one across, the one
// above or below, and the diagonal one.
type Around = [Row; 4]

inline fn around(y: Lane16, samples: fn(Int) -> Row) -> Around {
  claim every i in 0..4 {
    every k in 0..16 {
      identical(result[i][k], samples(vector_of(i, y))[lane_of(i, k, y)])
    }
  }

  own = samples(own_sample(y) / 2)
  other = samples(other_sample(y) / 2)
  [
    own_columns(own, own_sample(y)),
    other_columns(own, own_sample(y)),
    own_columns(other, other_sample(y)),
    other_columns(other, other_sample(y)),
  ]
}

// A pixel counts as reached only if it's further inside a disc than rounding could have put it.
const rim: F32 = 1.0 / 65_536.0

// Whether every pixel of the tile is inside the sprite's disc, even those past the frame's edge.
inline fn covers(sprite: Sprite, tile: Tile) -> Bool {
  dx = at_least(sprite.x - center(tile.left), -(sprite.x - center(tile.left + 15)))
  dy = at_least(sprite.y - center(tile.top), -(sprite.y - center(tile.top + 15)))
  inside(dx, dy, sprite.per_radius) > rim
}

// A bit for each pixel of a tile.
pub type Reached = [u16; 16]

// Enlarging smears a puff up to two pixels past its rim, so a pixel only gets the enlarged snow if
// one of the hits before index `end` really reaches it.
pub simd fn reached_pixels(tile: Tile, hits: Hits, end: Int) -> Reached {
  spec all = hits.lineup.sprites
  require 0 <= end <= hits.lineup.sprites.size
  proved require every sprite in all[..end] { sprite.depth < tile.near }
  claim are_reached(result, tile, all)

  if hits.any(end, sprite => covers(sprite, tile)) {
    proof one_clear_cover_is_enough(tile, all[..end], all)
    return [u16.max_value(); 16]
  }

  xs = tile.xs()
  var reached = [u16(0); 16]
  for top in 0..16 by 4 {
    var ys = [xs; 4], strip = [u16(0); 4]
    for r in 0..4 { ys[r] = [center(tile.top + top + r); 16] }
    prove every r in 0..4 {
      every k in 0..16 { identical(ys[r][k], center(tile.top + top + r)) }
    }

    _ = hits.any(end, sprite => {
      invariant every r in 0..4 { is_row_reached(strip[r], tile, all, top + r) }

      var waiting: u16 = 0
      for r in 0..4 {
        row = masks.bitmask_x16(
          k => inside(sprite.x - xs[k], sprite.y - ys[r][k], sprite.per_radius) > rim
        )
        prove is_row_reached(row, tile, all, top + r)
        strip[r] |= row
        waiting |= ~strip[r]
      }

      waiting == 0
    })

    for r in 0..4 { reached[top + r] = strip[r] }
  }

  reached
}
