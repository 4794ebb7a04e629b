// The terms in which the full-resolution path is described.
part of full

spec fn is_snow_for(
  snow: Snow,
  k: Lane16,
  sprites: [Sprite],
  x: F32,
  y: F32,
  surface: F32,
) -> Bool {
  (any_reaches(sprites, x, y, surface)
      or (snow.light[k] == 1.0 and every c in 0..3 { snow.color[c][k] == 0.0 }))
    and every c in 0..3 { any_tints(sprites, surface, c) or snow.adds_none_of(c, k) }
}

pub spec fn has_drawn(
  before: [u32],
  after: [u32],
  tile: Tile,
  hits: Hits,
  fade: Fade,
  rows: Int,
) -> Bool {
  tile.keeps_the_rest(before, after) and every y in 0..16 {
    every k in 0..16 {
      tile.pixel(after, k, y)
        == if y < rows {
          drawn(tile.pixel(before, k, y), tile, hits, fade, k, y)
        } else {
          tile.pixel(before, k, y)
        }
    }
  }
}
