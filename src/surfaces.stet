// Blends a queue of sprites at points whose surfaces are at different depths.
part proofs/surfaces

import ./hits { Hits }
import ./layers {
  Fade, Layer, Points, Row, blend_clear, blend_fading, blends_fairly, cannot_overflow,
  starts_fairly, is_fair, is_whited_out, least,
}
import ./sprites { Sprite, at_most }

// How many sprites are faded before the first new look for a run that needn't be. It doubles each
// time, so that points with many surfaces don't spend their time looking.
const first_fading_run = 32

// Adds the hits before index `end` behind the snow that the layer already has.
//
// Once the sprites have passed a point's surface, its light is set aside, so that it catches no
// more of them. The sprites between a cable and the sky then need no fading, and the layer is
// finished as soon as all of its points are passed or whited out.
pub inline fn blend_all(edit layer: Layer, points: Points, hits: Hits, end: Int, fade: Fade) {
  spec all = hits.lineup.sprites
  require 0 <= end <= hits.lineup.sprites.size
  proved require starts_fairly(layer, points, all)
  claim blends_fairly(old layer, layer, points, all)

  var rest = hits, fading_run = first_fading_run, set_aside = [[F32(0); 16]; 4]
  for pass in 0..hits.lineup.sprites.size {
    // So the passes can't run out before the sprites do.
    invariant rest.index >= pass
    invariant identical(rest.lineup, hits.lineup) and 0 < fading_run <= 1 << 57
    invariant is_split_fairly(old layer, layer, set_aside, points, all)

    if rest.index >= end { break }
    spec (lit, aside) = (layer, set_aside)
    near = set_light_aside(edit layer, edit set_aside, points, rest.first().depth)
    proof setting_aside_is_fair(
      old layer,
      lit,
      aside,
      layer,
      set_aside,
      points,
      all,
      rest.first().depth,
    )
    if is_whited_out(layer) { break }
    clear_end = fade.clear_end_before(rest, end, near)
    blend_clear(edit layer, points, edit rest, clear_end, proof_only(fade))
    prove is_split_fairly(old layer, layer, set_aside, points, all)
    if is_whited_out(layer) { break }
    blend_fading(edit layer, points, edit rest, end, fading_run, fade)
    fading_run = 2 * min(fading_run, hits.lineup.sprites.size)
  }

  spec dimmed = layer
  for r in 0..4 {
    for k in 0..16 { layer[r].light[k] += set_aside[r][k] }
  }

  proof giving_back_is_fair(old layer, dimmed, set_aside, layer, points, all)
}

// Takes the light from each point whose surface isn't beyond `depth`. Returns the nearest of the
// other points' surfaces.
inline fn set_light_aside(
  edit layer: Layer,
  edit set_aside: [Row; 4],
  points: Points,
  depth: F32,
) -> F32 {
  claim has_set_aside(old layer, old set_aside, layer, set_aside, points, depth)
  claim every r in 0..4 {
    every k in 0..16 { layer[r].light[k] == 0.0 or result <= points.depths[r][k] }
  }

  var nears = [F32.infinity(); 16]
  for r in 0..4 {
    for k in 0..16 {
      (surface, light) = (points.depths[r][k], layer[r].light[k])
      set_aside[r][k] += if surface > depth { 0.0 } else { light }
      layer[r].light[k] = if surface > depth { light } else { 0.0 }
    }
  }

  for r in 0..4 {
    invariant every k in 0..16 {
      not nears[k].is_nan() and every q in 0..r {
        if points.depths[q][k] > depth { nears[k] <= points.depths[q][k] }
      }
    }

    for k in 0..16 {
      surface = points.depths[r][k]
      nears[k] = if surface > depth { at_most(nears[k], surface) } else { nears[k] }
    }
  }

  least(nears)
}
