// The full-resolution path, which blends every sprite at every pixel of a tile.
import ./layers { Fade, Points, Row, blend_clear, blend_fading, no_snow, paint }
import ./hits { Hits }
import ./tiles { Pixels, Tile }

pub simd fn draw(edit pixels: Pixels, tile: Tile, hits: Hits, fade: Fade) {
  (clear, fading) = fade.split_clear(hits, tile.near)
  var xs: Row = [0.0; 16]
  for k in 0..16 { xs[k] = tile.area.left + F32(k) }
  for strip in 0..4 {
    var points = Points { xs, ys: [xs; 4], depths: [xs; 4] }
    for r in 0..4 {
      points.ys[r] = [tile.area.top + F32(4 * strip + r); 16]
      points.depths[r] = tile.depths[4 * strip + r]
    }

    var layer = [no_snow; 4]
    blend_clear(edit layer, points, clear)
    blend_fading(edit layer, points, fading, fade)
    for r in 0..4 { paint(edit pixels[4 * strip + r], layer[r]) }
  }
}
