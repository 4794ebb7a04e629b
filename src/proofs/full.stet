// The terms in which the full-resolution path is described.
part of full

// Each pixel of a strip only has snow that reaches it, and colors from in front of its surface.
pub spec fn is_strip(layer: Layer, tile: Tile, strip: Int, sprites: [Sprite]) -> Bool {
  if are_ordinary(sprites) {
    every r in 0..4 {
      every k in 0..16 { is_puff_snow_for(layer[r], tile, sprites, k, 4 * strip + r) }
    }
  }
}

pub spec fn is_puff_snow_for(snow: Snow, tile: Tile, sprites: [Sprite], k: Lane16, y: Int) -> Bool {
  surface = tile.depth(k, y)
  snow.is_in_range(k)
    and (any_reaches(sprites, center(tile.left + k), center(tile.top + y), surface)
      or (snow.light[k] == 1.0 and every c in 0..3 { snow.color[c][k] == 0.0 }))
    and every c in 0..3 { any_tints(sprites, surface, c) or snow.color[c][k] == 0.0 }
}

pub spec fn has_drawn(
  before: [u32],
  after: [u32],
  tile: Tile,
  hits: Hits,
  fade: Fade,
  rows: Int,
) -> Bool {
  tile.keeps_the_rest(before, after) and every y in 0..16 {
    every k in 0..16 {
      tile.pixel(after, k, y)
        == if y < rows {
          drawn(tile.pixel(before, k, y), tile, hits, fade, k, y)
        } else {
          tile.pixel(before, k, y)
        }
    }
  }
}
