// The path for a tile that has flakes. Its puffs are blended just as they would be with none, at
// either resolution, and the flakes are kept in a layer of their own that's laid over the puffs'.
//
// That gives the same colors as blending them all in order of depth, so long as each flake takes on
// the color that it has through the puffs in front of it. So the puffs' blending pauses at each
// flake, and the snow so far, its veil, is read off at the flake's pixels.
import masks { Lane16 }
import ./full
import ./hits { Hits }
import ./layers { Fade, Layer, Snow, is_whited_out, no_snow }
import ./reduced
import ./sections { Crossing }
import ./sprites { channels_of }
import ./streaks { Streak }
import ./tiles { Tile }
import ./work { Resolution, TileWork }

// Less light than this can't be seen. Under a heap of flakes, it would go on falling to numbers so
// small that the processor is slow with them.
const darkness: F32 = 1e-9

// Snow on each of a tile's rows, and the flake blends that went into it.
data Cover { rows: [Snow; 16] = [no_snow; 16], blends: Size = 0 }

pub simd fn draw(
  edit pixels: [u32],
  tile: Tile,
  hits: Hits,
  crossings: [Crossing],
  resolution: Resolution,
  fade: Fade,
) -> TileWork {
  require pixels.size == tile.depths.size

  (end, unreduced) = match resolution {
    :full => (0, 0)
    :reduced => {
      sampled_end = reduced.sampled_end(tile, hits, fade)
      (sampled_end, hits.from(sampled_end).count())
    }
  }

  cover = snow_on_tile(tile, hits, end, crossings, fade)
  for y in 0..16 { tile.paint_row(edit pixels, y, cover.rows[y]) }
  TileWork { resolution, puffs: hits.count(), unreduced, flake_blends: cover.blends }
}

// The hits before index `end` are blended at the samples, and the rest at every pixel.
inline fn snow_on_tile(
  tile: Tile,
  hits: Hits,
  end: Int,
  crossings: [Crossing],
  fade: Fade,
) -> Cover {
  require 0 <= end <= hits.lineup.sprites.size

  spec all = hits.lineup.sprites
  var cover = Cover {}, front = [no_snow; 4], reached = [u16(0); 16], rest = hits, done = 0
  is_sampled = hits.index < end
  if is_sampled {
    reached = reduced.reached_pixels(tile, hits, end)

    // Each flake is veiled by the samples so far, enlarged. Once they can't change any more,
    // they're enlarged just once for the rest.
    for crossing in crossings {
      later = rest.from(crossing.behind)
      if later.index >= end or is_whited_out(front) { break }
      if rest.index < crossing.behind {
        reduced.blend_samples(edit front, tile, rest, crossing.behind, fade)
      }

      for y in crossing.top..crossing.bottom {
        veil = reduced.front_of_row(tile, front, reached, y, proof_only(all))
        cover.add(crossing.streak, tile, y, veil)
      }

      (rest, done) = (later, done + 1)
    }

    reduced.blend_samples(edit front, tile, rest, end, fade)
  }

  for strip in 0..4 {
    var layer = [no_snow; 4]
    if is_sampled {
      for r in 0..4 {
        layer[r] = reduced.front_of_row(tile, front, reached, 4 * strip + r, proof_only(all))
      }
    }

    finish_strip(edit cover, edit layer, tile, strip, rest.from(end), crossings[done..], fade)
  }

  cover
}

// Blends the hits behind the snow in `layer`, adds the flakes that are among them to the cover, and
// then puts all of the strip's puffs behind its flakes.
simd fn finish_strip(
  edit cover: Cover,
  edit layer: Layer,
  tile: Tile,
  strip: Int,
  hits: Hits,
  crossings: [Crossing],
  fade: Fade,
) {
  require 0 <= strip < 4

  var rest = hits
  for crossing in crossings {
    (top, bottom) = (max(crossing.top, 4 * strip), min(crossing.bottom, 4 * strip + 4))
    if top >= bottom { continue }
    if rest.index < crossing.behind {
      full.blend_strip(edit layer, tile, strip, rest, crossing.behind, fade)
      rest = rest.from(crossing.behind)
    }

    for y in top..bottom { cover.add(crossing.streak, tile, y, layer[y % 4]) }
  }

  full.blend_strip(edit layer, tile, strip, rest, hits.lineup.sprites.size, fade)
  for r in 0..4 {
    cover.rows[4 * strip + r] = over(cover.rows[4 * strip + r], layer[r])
  }
}

// Adds a flake behind the others on row y.
inline fn Cover.add(edit self, streak: Streak, tile: Tile, y: Lane16, veil: Snow) {
  (alphas, reached) = streak.on_row(tile, y)
  @blends += (u32(reached) & ((u32(1) << tile.width) - 1)).count_ones()
  tints = channels_of(streak.flake.color)
  edit snow = @rows[y]
  var caught = [F32(0); 16]
  for k in 0..16 { caught[k] = alphas[k] * snow.light[k] }
  for k in 0..16 {
    light = snow.light[k] - caught[k]
    snow.light[k] = if light > darkness { light } else { 0.0 }
  }

  for c in 0..3 {
    for k in 0..16 {
      seen = veil.light[k].mul_add(tints[c], veil.color[c][k])
      snow.color[c][k] = caught[k].mul_add(seen, snow.color[c][k])
    }
  }
}

// Where there's no snow in front, this is exactly the snow behind.
inline fn over(front: Snow, behind: Snow) -> Snow {
  var snow = no_snow
  for c in 0..3 {
    for k in 0..16 {
      snow.color[c][k] = front.light[k].mul_add(behind.color[c][k], front.color[c][k])
    }
  }

  for k in 0..16 { snow.light[k] = front.light[k] * behind.light[k] }
  snow
}
