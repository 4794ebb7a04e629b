// Sprites in order of depth, with an index that finds a depth among them.
import masks
import ./sprites { Sprite, at_least }

// `depths` has a block for every 64 sprites, and `lasts` has the last depth of each block. Both are
// filled up with infinity, and have at least one.
pub type Lineup {
  pub readonly sprites: List<Sprite>,
  pub readonly most_opacity: F32,  // No sprite has more.
  depths: List<[F32; 64]>,
  lasts: List<[F32; 64]>,
}

// The sprites have to be nearest first.
pub fn Lineup.of(take sprites: List<Sprite>) -> Lineup {
  var depths = List.filled(sprites.size / 64 + 1, [F32.infinity(); 64]), most_opacity = F32(0)
  for i, sprite in sprites {
    depths[i / 64][i % 64] = sprite.depth
    most_opacity = at_least(most_opacity, sprite.opacity)
  }

  var lasts = List.filled(depths.size.ceil_div(64), [F32.infinity(); 64])
  for i, block in depths { lasts[i / 64][i % 64] = block[63] }
  Lineup { sprites, most_opacity, depths, lasts }
}

// Counts the sprites whose depths pass a test. It has to fail for infinity, and for every depth
// beyond one that it fails for. A binary search would wait for a dozen comparisons in turn.
pub inline fn Lineup.count(self, is_nearer: fn(F32) -> Bool) -> Size {
  var block = 0
  for lasts in @lasts {
    block += masks.bitmask_x64(k => is_nearer(lasts[k])).count_ones()
  }

  depths = @depths[block]
  64 * block + masks.bitmask_x64(k => is_nearer(depths[k])).count_ones()
}
