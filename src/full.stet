// The full-resolution path, which blends every sprite at every pixel of a tile.
import ./hits { Hits }
import ./layers {
  Fade, Layer, Points, Row, blend_clear, blend_fading, is_whited_out, least, no_snow, paint,
}
import ./sprites { at_most }
import ./tiles { Tile }

// How many sprites are faded before a strip first looks again for a run that needn't be. It doubles
// each time, so that a strip with many surfaces doesn't spend its time looking.
const first_fading_run = 32

pub simd fn draw(edit pixels: [u32], tile: Tile, hits: Hits, fade: Fade) {
  require pixels.size == tile.depths.size

  var xs: Row = [0.0; 16]
  for k in 0..16 { xs[k] = tile.area.left + F32(k) }
  for strip in 0..4 {
    var points = Points { xs, ys: [xs; 4], depths: [xs; 4] }
    for r in 0..4 {
      points.ys[r] = [tile.area.top + F32(4 * strip + r); 16]
      points.depths[r] = tile.row(4 * strip + r)
    }

    var layer = [no_snow; 4]
    blend_strip(edit layer, points, hits, fade)
    for r in 0..4 {
      paint(edit pixels[tile.row_start(4 * strip + r)..][..16], layer[r])
    }
  }
}

// Once the sprites have passed a pixel's surface, its light is set aside, so that it catches no
// more of them. The sprites between a cable and the sky then need no fading, and the strip is
// finished as soon as all of its pixels are passed or whited out.
inline fn blend_strip(edit layer: Layer, points: Points, hits: Hits, fade: Fade) {
  var rest = hits, fading_run = first_fading_run, set_aside = [[F32(0); 16]; 4]
  for pass in 0..hits.lineup.sprites.size {
    // So the passes can't run out before the sprites do.
    invariant rest.index >= pass
    invariant identical(rest.lineup, hits.lineup) and 0 < fading_run <= 1 << 57

    if rest.is_empty() { break }
    depth = rest.first().depth
    var nears = [F32.infinity(); 16]
    for r in 0..4 {
      for k in 0..16 {
        (surface, light) = (points.depths[r][k], layer[r].light[k])
        set_aside[r][k] += if surface > depth { 0.0 } else { light }
        layer[r].light[k] = if surface > depth { light } else { 0.0 }
        nears[k] = if surface > depth { at_most(nears[k], surface) } else { nears[k] }
      }
    }

    if is_whited_out(layer) { break }
    clear_end = fade.clear_end(rest, least(nears))
    blend_clear(edit layer, points, edit rest, clear_end)
    if is_whited_out(layer) { break }
    blend_fading(edit layer, points, edit rest, fading_run, fade)
    fading_run = 2 * min(fading_run, hits.lineup.sprites.size)
  }

  for r in 0..4 {
    for k in 0..16 { layer[r].light[k] += set_aside[r][k] }
  }
}
