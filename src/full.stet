// The full-resolution path, which blends every sprite at every pixel of a tile.
part proofs/full

import masks { Lane16 }
import ./hits { Hits }
import ./layers { Fade, Layer, Points, Snow, no_snow, painted }
import ./sprites { Sprite, any_reaches, any_tints, are_ordinary }
import ./surfaces
import ./tiles { Tile, center }

pub simd fn draw(edit pixels: [u32], tile: Tile, hits: Hits, fade: Fade) {
  require pixels.size == tile.depths.size
  claim has_drawn(old pixels, pixels, tile, hits, fade, 16)
  claim tile.is_painted_by_puffs(old pixels, pixels, hits.lineup.sprites, 16)

  for strip in 0..4 {
    layer = snow_on_strip(tile, strip, hits, fade)
    for r in 0..4 {
      invariant has_drawn(old pixels, pixels, tile, hits, fade, 4 * strip + r)

      tile.paint_row(edit pixels, 4 * strip + r, layer[r])
    }
  }
}

// What this path makes of a pixel, which doesn't depend on any other pixel's color.
pub spec fn drawn(pixel: u32, tile: Tile, hits: Hits, fade: Fade, k: Lane16, y: Lane16) -> u32 {
  opaque

  claim if are_ordinary(hits.lineup.sprites) {
    tile.may_become_under_puffs(pixel, result, hits.lineup.sprites, k, y)
  }

  painted(pixel, snow_on_strip(tile, y / 4, hits, fade)[y % 4], k)
}

inline fn snow_on_strip(tile: Tile, strip: Int, hits: Hits, fade: Fade) -> Layer {
  require 0 <= strip < 4
  claim is_strip(result, tile, strip, hits.lineup.sprites)

  var layer = [no_snow; 4]
  blend_strip(edit layer, tile, strip, hits, hits.lineup.sprites.size, fade)
  layer
}

// Adds the hits before index `end` behind the snow that a strip already has. A strip is four rows
// of a tile.
pub inline fn blend_strip(
  edit layer: Layer,
  tile: Tile,
  strip: Int,
  hits: Hits,
  end: Int,
  fade: Fade,
) {
  require 0 <= strip < 4 and 0 <= end <= hits.lineup.sprites.size
  proved require is_strip(layer, tile, strip, hits.lineup.sprites)
  claim is_strip(layer, tile, strip, hits.lineup.sprites)

  surfaces.blend_all(edit layer, strip_points(tile, strip), hits, end, fade)
}

inline fn strip_points(tile: Tile, strip: Int) -> Points {
  require 0 <= strip < 4
  claim result.are_in_frame()
  claim every r in 0..4 {
    every k in 0..16 {
      identical(result.xs[k], center(tile.left + k))
        and identical(result.ys[r][k], center(tile.top + 4 * strip + r))
        and identical(result.depths[r][k], tile.depth(k, 4 * strip + r))
    }
  }

  prove every k in 0..16 {
    0.0 <= center(tile.left + k) <= 5e6 and 0.0 <= center(tile.top + k) <= 5e6
  }

  xs = tile.xs()
  var points = Points { xs, ys: [xs; 4], depths: [xs; 4] }
  for r in 0..4 {
    points.ys[r] = [center(tile.top + 4 * strip + r); 16]
    points.depths[r] = tile.row(4 * strip + r)
  }

  points
}
