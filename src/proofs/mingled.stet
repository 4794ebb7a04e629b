// What flakes and sprites together may do to a tile's pixels.
part of mingled

// What the sprites and flakes may make of pixel (x, y) of the frame.
pub spec fn may_become(
  before: u32,
  after: u32,
  sprites: [Sprite],
  flakes: [Flake],
  x: Int,
  y: Int,
  surface: F32,
) -> Bool {
  opaque

  (after == before
      or any_reaches(sprites, center(x), center(y), surface)
      or any_flake_reaches(flakes, x, y, surface))
    and channel(after, 3) == channel(before, 3)
    and every c in 0..3 {
      channel(after, c) <= channel(before, c)
        or any_tints(sprites, surface, c)
        or any_flake_tints(flakes, x, y, surface, c)
    }
}

// The tile has been painted as the sprites and flakes allow, and nothing else has changed.
pub spec fn is_painted(
  before: [u32],
  after: [u32],
  tile: Tile,
  sprites: [Sprite],
  flakes: [Flake],
) -> Bool {
  tile.keeps_the_rest(before, after) and every y in 0..16 {
    every k in 0..16 {
      (was, now) = (tile.pixel(before, k, y), tile.pixel(after, k, y))
      if are_ordinary(sprites) {
        may_become(was, now, sprites, flakes, tile.left + k, tile.top + y, tile.depth(k, y))
      }
    }
  }
}

pub proof fn flakes_only_allow_more(
  before: [u32],
  after: [u32],
  tile: Tile,
  sprites: [Sprite],
  flakes: [Flake],
) {
  require tile.is_painted_by_puffs(before, after, sprites, 16)
  claim is_painted(before, after, tile, sprites, flakes)
}

// A pixel only has snow that reaches it, and colors from in front of its surface.
spec fn is_snow_for(
  snow: Snow,
  tile: Tile,
  sprites: [Sprite],
  flakes: [Flake],
  k: Lane16,
  y: Lane16,
) -> Bool {
  (column, row, surface) = (tile.left + k, tile.top + y, tile.depth(k, y))
  0.0 <= snow.light[k] <= 1.0
    and (any_reaches(sprites, center(column), center(row), surface)
      or any_flake_reaches(flakes, column, row, surface)
      or (snow.light[k] == 1.0 and every c in 0..3 { snow.color[c][k] == 0.0 }))
    and every c in 0..3 {
      any_tints(sprites, surface, c)
        or any_flake_tints(flakes, column, row, surface, c)
        or snow.color[c][k] == 0.0
    }
}

spec fn is_row(snow: Snow, tile: Tile, sprites: [Sprite], flakes: [Flake], y: Lane16) -> Bool {
  opaque

  if are_ordinary(sprites) {
    every k in 0..16 { is_snow_for(snow, tile, sprites, flakes, k, y) }
  }
}

spec fn is_cover(cover: Cover, tile: Tile, sprites: [Sprite], flakes: [Flake]) -> Bool {
  every y in 0..16 { is_row(cover.rows[y], tile, sprites, flakes, y) }
}

// A veil is a row of the sprites' snow alone.
spec fn is_veil(veil: Snow, tile: Tile, sprites: [Sprite], y: Lane16) -> Bool {
  if are_ordinary(sprites) {
    every k in 0..16 { full.is_puff_snow_for(veil, tile, sprites, k, y) }
  }
}

spec fn has_added(before: Snow, after: Snow, alphas: Row, tints: [F32; 3], veil: Snow) -> Bool {
  every k in 0..16 {
    caught = alphas[k] * before.light[k]
    left = before.light[k] - caught
    identical(after.light[k], if left > darkness { left } else { 0.0 }) and every c in 0..3 {
      seen = veil.light[k].mul_add(tints[c], veil.color[c][k])
      identical(after.color[c][k], caught.mul_add(seen, before.color[c][k]))
    }
  }
}

proof fn adding_is_fair(
  before: Snow,
  after: Snow,
  alphas: Row,
  veil: Snow,
  flake: ReadyFlake,
  tile: Tile,
  sprites: [Sprite],
  flakes: [Flake],
  y: Lane16,
) {
  spec tints = channels_of(flake.given.color)

  require is_row(before, tile, sprites, flakes, y), is_veil(veil, tile, sprites, y)
  require flake.is_among(flakes), flake.are_alphas(alphas, tile, y)
  require has_added(before, after, alphas, tints, veil)

  claim is_row(after, tile, sprites, flakes, y)

  prove every c in 0..3 {
    0.0 <= tints[c] <= 255.0 and (tints[c] == 0.0 or channel(flake.given.color, c) > 0)
  }

  if are_ordinary(sprites) {
    prove every k in 0..16 { is_snow_for(after, tile, sprites, flakes, k, y) } by {
      (column, row, surface) = (tile.left + k, tile.top + y, tile.depth(k, y))
      prove is_snow_for(before, tile, sprites, flakes, k, y)
      catching_light(alphas[k], before.light[k])
      prove alphas[k] == 0.0 or any_flake_reaches(flakes, column, row, surface)
      prove every c in 0..3 {
        alphas[k] == 0.0 or tints[c] == 0.0 or any_flake_tints(flakes, column, row, surface, c)
      }

      prove every c in 0..3 {
        if before.color[c][k] == 0.0
            and (alphas[k] == 0.0 or (tints[c] == 0.0 and veil.color[c][k] == 0.0)) {
          after.color[c][k] == 0.0
        }
      } by {
        adding_no_color(
          alphas[k] * before.light[k],
          veil.light[k],
          tints[c],
          veil.color[c][k],
          before.color[c][k],
        )
      }
    }
  }
}

proof fn adding_no_color(caught: F32, light: F32, tint: F32, veiling: F32, color: F32) {
  require 0.0 <= caught <= 1.0, 0.0 <= light <= 1.0, 0.0 <= tint <= 255.0, 0.0 <= veiling <= 1e20
  claim if color == 0.0 and (caught == 0.0 or (tint == 0.0 and veiling == 0.0)) {
    caught.mul_add(light.mul_add(tint, veiling), color) == 0.0
  }
}

spec fn is_over(snow: Snow, front: Snow, behind: Snow) -> Bool {
  every k in 0..16 {
    identical(snow.light[k], front.light[k] * behind.light[k]) and every c in 0..3 {
      identical(snow.color[c][k], front.light[k].mul_add(behind.color[c][k], front.color[c][k]))
    }
  }
}

proof fn laying_over_is_fair(
  snow: Snow,
  front: Snow,
  behind: Snow,
  tile: Tile,
  sprites: [Sprite],
  flakes: [Flake],
  y: Lane16,
) {
  require is_row(front, tile, sprites, flakes, y), is_veil(behind, tile, sprites, y)
  require is_over(snow, front, behind)
  claim is_row(snow, tile, sprites, flakes, y)

  if are_ordinary(sprites) {
    prove every k in 0..16 { is_snow_for(snow, tile, sprites, flakes, k, y) } by {
      prove is_snow_for(front, tile, sprites, flakes, k, y)
      catching_light(front.light[k], behind.light[k])
      prove every c in 0..3 {
        if front.color[c][k] == 0.0 and behind.color[c][k] == 0.0 { snow.color[c][k] == 0.0 }
      }
    }
  }
}

// The first `rows` rows have been painted with the cover, and nothing else has changed.
spec fn has_painted(before: [u32], after: [u32], tile: Tile, cover: Cover, rows: Int) -> Bool {
  tile.keeps_the_rest(before, after) and every y in 0..16 {
    every k in 0..16 {
      was = tile.pixel(before, k, y)
      tile.pixel(after, k, y) == if y < rows { painted(was, cover.rows[y], k) } else { was }
    }
  }
}

proof fn painting_is_fair(
  before: [u32],
  after: [u32],
  tile: Tile,
  cover: Cover,
  sprites: [Sprite],
  flakes: [Flake],
) {
  require has_painted(before, after, tile, cover, 16), is_cover(cover, tile, sprites, flakes)
  claim is_painted(before, after, tile, sprites, flakes)
}

// What this path makes of a pixel at full resolution, which doesn't depend on any other pixel's
// color.
pub spec fn drawn(
  pixel: u32,
  tile: Tile,
  hits: Hits,
  crossings: [Crossing],
  fade: Fade,
  flakes: [Flake],
  k: Lane16,
  y: Lane16,
) -> u32? {
  opaque

  require are_crossings(crossings, hits.lineup.sprites, flakes)

  cover = try cover_of(tile, hits, crossings, fade, proof_only(flakes))
  painted(pixel, cover.rows[y], k)
}

// To a proof, this is none if memory runs out.
fn cover_of(
  tile: Tile,
  hits: Hits,
  crossings: [Crossing],
  fade: Fade,
  flakes: ProofOnly<List<Flake>>,
) -> Cover? {
  proved require are_crossings(crossings, hits.lineup.sprites, flakes)

  full_cover(tile, hits, crossings, fade, flakes)
}
