// The path for a tile that has flakes. Its puffs are blended just as they would be with none, at
// either resolution, and the flakes are kept in a layer of their own that's laid over the puffs'.
//
// That gives the same colors as blending them all in order of depth, so long as each flake takes on
// the color that it has through the puffs in front of it. So the puffs' blending pauses at each
// flake, and the snow so far, its veil, is read off at the flake's pixels.
part proofs/mingled

import masks { Lane16 }
import ./full
import ./hits { Hits }
import ./input { Flake }
import ./layers { Fade, Layer, Row, Snow, catching_light, is_whited_out, no_snow, painted }
import ./reduced { Reached, Split }
import ./rules { any_flake_reaches, any_flake_tints, channel }
import ./sections { Crossing, are_crossings }
import ./sprites { Sprite, any_reaches, any_tints, are_ordinary, channels_of }
import ./ready_flakes { ReadyFlake }
import ./tiles { Tile, center }

// Less light than this can't be seen. Under a heap of flakes, it would go on falling to numbers so
// small that the processor is slow with them.
const darkness: F32 = 1e-9

// Snow on each of a tile's rows, and the flake blends that went into it.
data Cover { rows: [Snow; 16] = [no_snow; 16], blends: Size = 0 }

// These two return how many flake blends they did.
pub simd fn draw_full(
  edit pixels: [u32],
  tile: Tile,
  hits: Hits,
  crossings: [Crossing],
  fade: Fade,
  flakes: ProofOnly<List<Flake>>,
) -> Size {
  spec all = hits.lineup.sprites
  require pixels.size == tile.depths.size
  proved require are_crossings(crossings, all, flakes)
  claim is_painted(old pixels, pixels, tile, all, flakes)
  claim every y in 0..16 {
    every k in 0..16 {
      tile.pixel(pixels, k, y)
        == drawn(tile.pixel(old pixels, k, y), tile, hits, crossings, fade, flakes, k, y)
    }
  }

  cover = full_cover(tile, hits, crossings, fade, flakes)
  cover.paint(edit pixels, tile)
  proof painting_is_fair(old pixels, pixels, tile, cover, all, flakes)
  cover.blends
}

pub simd fn draw_reduced(
  edit pixels: [u32],
  tile: Tile,
  split: Split,
  crossings: [Crossing],
  fade: Fade,
  flakes: ProofOnly<List<Flake>>,
) -> Size {
  spec all = split.hits.lineup.sprites
  require pixels.size == tile.depths.size
  proved require are_crossings(crossings, all, flakes) and split.is_for(tile, fade)
  claim is_painted(old pixels, pixels, tile, all, flakes)

  cover = reduced_cover(tile, split, crossings, fade, flakes)
  cover.paint(edit pixels, tile)
  proof painting_is_fair(old pixels, pixels, tile, cover, all, flakes)
  cover.blends
}

inline fn Cover.paint(self, edit pixels: [u32], tile: Tile) {
  require pixels.size == tile.depths.size
  claim has_painted(old pixels, pixels, tile, self, 16)

  for y in 0..16 { tile.paint_row(edit pixels, y, @rows[y]) }
}

inline fn full_cover(
  tile: Tile,
  hits: Hits,
  crossings: [Crossing],
  fade: Fade,
  flakes: ProofOnly<List<Flake>>,
) -> Cover {
  spec all = hits.lineup.sprites
  proved require are_crossings(crossings, all, flakes)
  claim is_cover(result, tile, all, flakes)

  var cover = Cover {}
  for strip in 0..4 {
    invariant cover.blends <= 64 * strip * crossings.size

    var layer = [no_snow; 4]
    finish_strip(edit cover, edit layer, tile, strip, hits, crossings, fade, flakes)
  }

  cover
}

// Each strip starts from the enlarged samples, and goes on as it would in a full tile.
inline fn reduced_cover(
  tile: Tile,
  split: Split,
  crossings: [Crossing],
  fade: Fade,
  flakes: ProofOnly<List<Flake>>,
) -> Cover {
  spec all = split.hits.lineup.sprites
  proved require are_crossings(crossings, all, flakes) and split.is_for(tile, fade)
  claim is_cover(result, tile, all, flakes)

  reached = reduced.reached_pixels(tile, split.hits, split.end)
  var cover = Cover {}
  (front, done) = blend_front(edit cover, tile, split, reached, crossings, fade, flakes)
  for strip in 0..4 {
    invariant cover.blends <= 256 * done + 64 * strip * (crossings.size - done)

    var layer = [no_snow; 4]
    for r in 0..4 {
      layer[r] = reduced.front_of_row(tile, front, reached, 4 * strip + r, proof_only(all))
    }

    finish_strip(edit cover, edit layer, tile, strip, split.rest, crossings[done..], fade, flakes)
  }

  cover
}

// Blends the sampled hits, and adds the flakes that are among them to the cover. Returns the
// samples, and how many of the crossings it added.
inline fn blend_front(
  edit cover: Cover,
  tile: Tile,
  split: Split,
  reached: Reached,
  crossings: [Crossing],
  fade: Fade,
  flakes: ProofOnly<List<Flake>>,
) -> (Layer, Size) {
  spec all = split.hits.lineup.sprites
  proved require are_crossings(crossings, all, flakes) and reduced.are_reached(reached, tile, all)
  proved require is_cover(cover, tile, all, flakes) and cover.blends == 0
  claim reduced.is_front(result.0, tile, all) and result.1 <= crossings.size
  claim is_cover(cover, tile, all, flakes) and cover.blends <= 256 * result.1

  // Each flake is veiled by the samples so far, enlarged. Once they can't change any more, the
  // other flakes are left to the strips, which enlarge them just once.
  var front = [no_snow; 4], rest = split.hits, done = 0
  for i, crossing in crossings {
    invariant done == i and cover.blends <= 256 * done and is_cover(cover, tile, all, flakes)
    invariant identical(rest.lineup, split.hits.lineup)

    later = rest.from(crossing.behind)
    if later.index >= split.end or is_whited_out(front) { break }
    if rest.index < crossing.behind {
      reduced.blend_samples(edit front, tile, rest, crossing.behind, fade)
    }

    for y in crossing.top..crossing.bottom {
      veil = reduced.front_of_row(tile, front, reached, y, proof_only(all))
      cover.add(crossing.flake, tile, y, veil, proof_only(all), flakes)
    }

    (rest, done) = (later, done + 1)
  }

  reduced.blend_samples(edit front, tile, rest, split.end, fade)
  (front, done)
}

// Blends the hits behind the snow in `layer`, adds the flakes that are among them to the cover, and
// then puts all of the strip's puffs behind its flakes.
simd fn finish_strip(
  edit cover: Cover,
  edit layer: Layer,
  tile: Tile,
  strip: Int,
  hits: Hits,
  crossings: [Crossing],
  fade: Fade,
  flakes: ProofOnly<List<Flake>>,
) {
  spec all = hits.lineup.sprites
  require 0 <= strip < 4
  proved require are_crossings(crossings, all, flakes) and full.is_strip(layer, tile, strip, all)
  proved require is_cover(cover, tile, all, flakes)
    and cover.blends + 64 * crossings.size <= 1 << 56
  claim is_cover(cover, tile, all, flakes)
    and cover.blends <= (old cover).blends + 64 * crossings.size

  var rest = hits
  for i, crossing in crossings {
    invariant cover.blends <= (old cover).blends + 64 * i and is_cover(cover, tile, all, flakes)
    invariant identical(rest.lineup, hits.lineup) and full.is_strip(layer, tile, strip, all)

    (top, bottom) = (max(crossing.top, 4 * strip), min(crossing.bottom, 4 * strip + 4))
    if top >= bottom { continue }
    if rest.index < crossing.behind {
      full.blend_strip(edit layer, tile, strip, rest, crossing.behind, fade)
      rest = rest.from(crossing.behind)
    }

    for y in top..bottom {
      cover.add(crossing.flake, tile, y, layer[y % 4], proof_only(all), flakes)
    }
  }

  full.blend_strip(edit layer, tile, strip, rest, hits.lineup.sprites.size, fade)
  for r in 0..4 {
    y = 4 * strip + r
    snow = over(cover.rows[y], layer[r])
    proof laying_over_is_fair(snow, cover.rows[y], layer[r], tile, all, flakes, y)
    cover.rows[y] = snow
  }
}

// Adds a flake behind the others on row y.
inline fn Cover.add(
  edit self,
  flake: ReadyFlake,
  tile: Tile,
  y: Lane16,
  veil: Snow,
  sprites: ProofOnly<List<Sprite>>,
  flakes: ProofOnly<List<Flake>>,
) {
  proved require flake.is_among(flakes) and is_veil(veil, tile, sprites, y)
  proved require is_cover(self, tile, sprites, flakes) and @blends + 16 <= 1 << 56
  claim is_cover(self, tile, sprites, flakes) and @blends <= old @blends + 16

  (alphas, reached) = flake.on_row(tile, y)
  @blends += (reached & u16((1 << tile.width) - 1)).count_ones()
  spec before = @rows[y]
  absorb(edit @rows[y], alphas, channels_of(flake.given.color), veil)
  proof adding_is_fair(before, @rows[y], alphas, veil, flake, tile, sprites, flakes, y)
}

inline fn absorb(edit snow: Snow, alphas: Row, tints: [F32; 3], veil: Snow) {
  claim has_added(old snow, snow, alphas, tints, veil)

  var caught = [F32(0); 16]
  for k in 0..16 { caught[k] = alphas[k] * snow.light[k] }
  for k in 0..16 {
    light = snow.light[k] - caught[k]
    snow.light[k] = if light > darkness { light } else { 0.0 }
  }

  for c in 0..3 {
    for k in 0..16 {
      seen = veil.light[k].mul_add(tints[c], veil.color[c][k])
      snow.color[c][k] = caught[k].mul_add(seen, snow.color[c][k])
    }
  }
}

// Where there's no snow in front, this is exactly the snow behind.
inline fn over(front: Snow, behind: Snow) -> Snow {
  claim is_over(result, front, behind)

  var snow = no_snow
  for c in 0..3 {
    for k in 0..16 {
      snow.color[c][k] = front.light[k].mul_add(behind.color[c][k], front.color[c][k])
    }
  }

  for k in 0..16 { snow.light[k] = front.light[k] * behind.light[k] }
  snow
}
