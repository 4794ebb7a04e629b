// Why enlarging doesn't spread snow to a pixel that it doesn't reach.
part of reduced

// The sprite is in front of every pixel, and is as strong there as it is at a sample. So enlarging
// it can't hide snow from a pixel, or show it snow that's behind it.
spec fn can_be_sampled(sprite: Sprite, tile: Tile, fade: Fade) -> Bool {
  sprite.depth < tile.near and every y in 0..16 {
    every k in 0..16 {
      fade.strength(sprite.depth, tile.depth(k, y)) == fade.strength(sprite.depth, tile.near)
    }
  }
}

pub spec fn Split.is_for(self, tile: Tile, fade: Fade) -> Bool {
  every sprite in @hits.lineup.sprites[..@end] { can_be_sampled(sprite, tile, fade) }
}

spec fn is_reached(tile: Tile, sprites: [Sprite], k: Lane16, y: Lane16) -> Bool {
  any_reaches(sprites, center(tile.left + k), center(tile.top + y), tile.depth(k, y))
}

spec fn is_row_reached(bits: u16, tile: Tile, sprites: [Sprite], y: Lane16) -> Bool {
  every k in 0..16 {
    if has_bit(bits, k) { is_reached(tile, sprites, k, y) }
  }
}

pub spec fn are_reached(reached: Reached, tile: Tile, sprites: [Sprite]) -> Bool {
  every y in 0..16 {
    every k in 0..16 {
      if are_ordinary(sprites) and has_bit(reached[y], k) { is_reached(tile, sprites, k, y) }
    }
  }
}

proof fn one_clear_cover_is_enough(tile: Tile, clear: [Sprite], sprites: [Sprite]) {
  require clear.size <= sprites.size, identical(clear, sprites[..clear.size])
  require any sprite in clear { sprite.depth < tile.near and covers(sprite, tile) }
  claim are_reached([u16.max_value(); 16], tile, sprites)

  if clear.first_where(sprite => sprite.depth < tile.near and covers(sprite, tile))
      is some(sprite) {
    prove every y in 0..16 {
      every k in 0..16 {
        if are_ordinary(sprites) {
          sprite.shape_at(center(tile.left + k), center(tile.top + y)) > 0.0
        }
      }
    } by {
      covering(sprite, tile, k, y)
    }
  }
}

proof fn covering(sprite: Sprite, tile: Tile, k: Lane16, y: Lane16) {
  require sprite.is_ordinary(), covers(sprite, tile)
  claim sprite.shape_at(center(tile.left + k), center(tile.top + y)) > 0.0

  (left, right) = (center(tile.left), center(tile.left + 15))
  (top, bottom) = (center(tile.top), center(tile.top + 15))
  scale = sprite.per_radius
  between_the_ends(sprite.x, left, center(tile.left + k), right, scale)
  between_the_ends(sprite.y, top, center(tile.top + y), bottom, scale)
  nearer_is_inside(
    (sprite.x - center(tile.left + k)) * scale,
    (sprite.y - center(tile.top + y)) * scale,
    at_least(sprite.x - left, -(sprite.x - right)) * scale,
    at_least(sprite.y - top, -(sprite.y - bottom)) * scale,
  )
}

// A point is no farther from a center than the farther of two that it's between.
proof fn between_the_ends(middle: F32, low: F32, point: F32, high: F32, scale: F32) {
  require -1e9 <= middle <= 1e9, 0.0 <= low <= point <= high <= 5e6, 0.0 <= scale <= 2e9

  spec most = at_least(middle - low, -(middle - high))
  claim -(most * scale) <= (middle - point) * scale <= most * scale <= 3e18

  prove middle - high <= middle - point <= middle - low
  prove -most <= middle - point <= most <= 1.1e9
  prove (-most) * scale == -(most * scale)
}

proof fn nearer_is_inside(across: F32, down: F32, most_across: F32, most_down: F32) {
  require -most_across <= across <= most_across <= 3e18, -most_down <= down <= most_down <= 3e18
  require (-most_down).mul_add(most_down, (-most_across).mul_add(most_across, 1.0)) > rim
  claim (-down).mul_add(down, (-across).mul_add(across, 1.0)) > 0.0
}
