// The full-resolution path, which blends every sprite at every pixel of a tile.
part proofs/full

import masks { Lane16 }
import ./hits { Hits }
import ./layers {
  Fade, Layer, Points, Row, Snow, blend_clear, blend_fading, blends_fairly, cannot_overflow,
  starts_fairly, is_fair, is_whited_out, least, no_snow, painted,
}
import ./sprites { Sprite, any_reaches, any_tints, are_ordinary, at_most }
import ./tiles { Tile, center }

// How many sprites are faded before a strip first looks again for a run that needn't be. It doubles
// each time, so that a strip with many surfaces doesn't spend its time looking.
const first_fading_run = 32

pub simd fn draw(edit pixels: [u32], tile: Tile, hits: Hits, fade: Fade) {
  require pixels.size == tile.depths.size
  claim has_drawn(old pixels, pixels, tile, hits, fade, 16)
  claim tile.is_painted(old pixels, pixels, hits.lineup.sprites, 16)

  for strip in 0..4 {
    layer = snow_on_strip(tile, strip, hits, fade)
    for r in 0..4 {
      invariant has_drawn(old pixels, pixels, tile, hits, fade, 4 * strip + r)

      tile.paint_row(edit pixels, 4 * strip + r, layer[r])
    }
  }
}

// What this path makes of a pixel, which doesn't depend on any other pixel's color.
pub spec fn drawn(pixel: u32, tile: Tile, hits: Hits, fade: Fade, k: Lane16, y: Lane16) -> u32 {
  opaque

  claim if are_ordinary(hits.lineup.sprites) {
    tile.may_become(pixel, result, hits.lineup.sprites, k, y)
  }

  painted(pixel, snow_on_strip(tile, y / 4, hits, fade)[y % 4], k)
}

// A strip is four rows of a tile.
inline fn snow_on_strip(tile: Tile, strip: Int, hits: Hits, fade: Fade) -> Layer {
  require 0 <= strip < 4
  claim every r in 0..4 {
    every k in 0..16 {
      if are_ordinary(hits.lineup.sprites) {
        is_snow_for(
          result[r],
          k,
          hits.lineup.sprites,
          center(tile.left + k),
          center(tile.top + 4 * strip + r),
          tile.depth(k, 4 * strip + r),
        )
      }
    }
  }

  var layer = [no_snow; 4]
  blend_strip(edit layer, strip_points(tile, strip), hits, fade)
  layer
}

inline fn strip_points(tile: Tile, strip: Int) -> Points {
  require 0 <= strip < 4
  claim result.are_in_frame()
  claim every r in 0..4 {
    every k in 0..16 {
      identical(result.xs[k], center(tile.left + k))
        and identical(result.ys[r][k], center(tile.top + 4 * strip + r))
        and identical(result.depths[r][k], tile.depth(k, 4 * strip + r))
    }
  }

  prove every k in 0..16 {
    0.0 <= center(tile.left + k) <= 5e6 and 0.0 <= center(tile.top + k) <= 5e6
  }

  xs = tile.xs()
  var points = Points { xs, ys: [xs; 4], depths: [xs; 4] }
  for r in 0..4 {
    points.ys[r] = [center(tile.top + 4 * strip + r); 16]
    points.depths[r] = tile.row(4 * strip + r)
  }

  points
}

// Once the sprites have passed a pixel's surface, its light is set aside, so that it catches no
// more of them. The sprites between a cable and the sky then need no fading, and the strip is
// finished as soon as all of its pixels are passed or whited out.
inline fn blend_strip(edit layer: Layer, points: Points, hits: Hits, fade: Fade) {
  spec all = hits.lineup.sprites
  proved require starts_fairly(layer, points, all)
  claim blends_fairly(old layer, layer, points, all)

  var rest = hits, fading_run = first_fading_run, set_aside = [[F32(0); 16]; 4]
  for pass in 0..hits.lineup.sprites.size {
    // So the passes can't run out before the sprites do.
    invariant rest.index >= pass
    invariant identical(rest.lineup, hits.lineup) and 0 < fading_run <= 1 << 57
    invariant is_split_fairly(old layer, layer, set_aside, points, all)

    if rest.is_empty() { break }
    spec (lit, aside) = (layer, set_aside)
    near = set_light_aside(edit layer, edit set_aside, points, rest.first().depth)
    proof setting_aside_is_fair(
      old layer,
      lit,
      aside,
      layer,
      set_aside,
      points,
      all,
      rest.first().depth,
    )
    if is_whited_out(layer) { break }
    blend_clear(edit layer, points, edit rest, fade.clear_end(rest, near), proof_only(fade))
    prove is_split_fairly(old layer, layer, set_aside, points, all)
    if is_whited_out(layer) { break }
    blend_fading(edit layer, points, edit rest, fading_run, fade)
    fading_run = 2 * min(fading_run, hits.lineup.sprites.size)
  }

  spec dimmed = layer
  for r in 0..4 {
    for k in 0..16 { layer[r].light[k] += set_aside[r][k] }
  }

  proof giving_back_is_fair(old layer, dimmed, set_aside, layer, points, all)
}

// Takes the light from each point whose surface isn't beyond `depth`. Returns the nearest of the
// other points' surfaces.
inline fn set_light_aside(
  edit layer: Layer,
  edit set_aside: [Row; 4],
  points: Points,
  depth: F32,
) -> F32 {
  claim has_set_aside(old layer, old set_aside, layer, set_aside, points, depth)
  claim every r in 0..4 {
    every k in 0..16 { layer[r].light[k] == 0.0 or result <= points.depths[r][k] }
  }

  var nears = [F32.infinity(); 16]
  for r in 0..4 {
    for k in 0..16 {
      (surface, light) = (points.depths[r][k], layer[r].light[k])
      set_aside[r][k] += if surface > depth { 0.0 } else { light }
      layer[r].light[k] = if surface > depth { light } else { 0.0 }
    }
  }

  for r in 0..4 {
    invariant every k in 0..16 {
      not nears[k].is_nan() and every q in 0..r {
        if points.depths[q][k] > depth { nears[k] <= points.depths[q][k] }
      }
    }

    for k in 0..16 {
      surface = points.depths[r][k]
      nears[k] = if surface > depth { at_most(nears[k], surface) } else { nears[k] }
    }
  }

  least(nears)
}
