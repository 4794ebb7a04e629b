// Sprites in order of depth, with an index that finds a depth among them.
import masks
import ./sprites { Sprite, are_in_order, at_least }

// `depths` has a block for every 64 sprites, and `lasts` has the last depth of each block. Both are
// filled up with infinity, and have at least one.
pub type Lineup {
  pub readonly sprites: List<Sprite>,
  pub readonly most_opacity: F32,  // No sprite has more.
  depths: List<[F32; 64]>,
  lasts: List<[F32; 64]>,
} where depths.size == sprites.size / 64 + 1 and lasts.size == (depths.size + 63) / 64
  claim are_in_order(@sprites)
  claim every i in 0..64 * @depths.size {
    identical(@depths[i / 64][i % 64], depth_at(@sprites, i))
  }
  claim every i in 0..64 * @lasts.size {
    identical(@lasts[i / 64][i % 64], depth_at(@sprites, 64 * i + 63))
  }

spec fn depth_at(sprites: [Sprite], i: Int) -> F32 {
  if 0 <= i < sprites.size { sprites[i].depth } else { F32.infinity() }
}

pub fn Lineup.of(take sprites: List<Sprite>) -> Lineup {
  proved require are_in_order(sprites)
  claim identical(result.sprites, old sprites)

  var depths = List.filled(sprites.size / 64 + 1, [F32.infinity(); 64]), most_opacity = F32(0)
  for i, sprite in sprites {
    depths[i / 64][i % 64] = sprite.depth
    most_opacity = at_least(most_opacity, sprite.opacity)
  }

  var lasts = List.filled(depths.size.ceil_div(64), [F32.infinity(); 64])
  for i, block in depths {
    invariant every j in 0..64 * lasts.size {
      identical(lasts[j / 64][j % 64], if j < i { depths[j][63] } else { F32.infinity() })
    }

    lasts[i / 64][i % 64] = block[63]
  }

  Lineup { sprites, most_opacity, depths, lasts }
}

// Counts the sprites whose depths pass a test. A binary search would wait for a dozen comparisons
// in turn.
pub inline fn Lineup.count(self, is_nearer: fn(F32) -> Bool) -> Size {
  proved require not is_nearer(F32.infinity())
  proved require every near: F32 {
    every far: F32 {
      if 0.0 <= near <= far and is_nearer(far) { is_nearer(near) }
    }
  }

  claim result <= @sprites.size
  claim every i, sprite in @sprites { is_nearer(sprite.depth) == (i < result) }

  var block = 0
  for row, lasts in @lasts {
    invariant 0 <= block <= 64 * row and block < @depths.size
    invariant block == 0 or is_nearer(depth_at(@sprites, 64 * block - 1))
    invariant block == 64 * row or not is_nearer(depth_at(@sprites, 64 * block + 63))

    prove every k in 0..64 {
      identical(lasts[k], depth_at(@sprites, 64 * (64 * row + k) + 63))
    }

    block += passing(lasts, is_nearer)
  }

  prove every k in 0..64 {
    identical(@depths[block][k], depth_at(@sprites, 64 * block + k))
  }

  64 * block + passing(@depths[block], is_nearer)
}

// Counts the depths before the first one that fails.
inline fn passing(depths: [F32; 64], is_nearer: fn(F32) -> Bool) -> Int {
  claim 0 <= result <= 64
  claim result == 0 or is_nearer(depths[result - 1])
  claim result == 64 or not is_nearer(depths[result])

  masks.first_set_bit(masks.bitmask_x64(k => not is_nearer(depths[k])))
}
