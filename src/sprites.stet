// Puffs in the form that the inner loops use, and the search for those that touch an area.
part proofs/sprites

import masks { Lane64 }
import ./flurries { Flurry }
import ./input { Flake, Puff }
import ./order
import ./rules { channel }

pub data Sprite { x: F32, y: F32, per_radius: F32, depth: F32, opacity: F32, color: [F32; 3] }

// Returns 1 - (distance / radius)^2 for a point at (dx, dy) from a disc's center, which is positive
// only inside the disc. Searching and blending both use it, so that they round alike.
pub inline fn inside(dx: F32, dy: F32, per_radius: F32) -> F32 {
  across = dx * per_radius
  down = dy * per_radius
  (-down).mul_add(down, (-across).mul_add(across, 1.0))
}

// A rectangle whose corners are the centers of its outermost pixels.
pub data Area { left: F32, top: F32, right: F32, bottom: F32 }

// The discs of 64 sprites, laid out so that one vector tests many of them.
pub data Discs { x: [F32; 64], y: [F32; 64], per_radius: [F32; 64] }

// Any discs past the last sprite's mean nothing.
pub inline fn Discs.of(sprites: [Sprite]) -> Discs {
  zeros = [F32(0); 64]
  var discs = Discs { x: zeros, y: zeros, per_radius: zeros }
  for k, sprite in sprites.first_items(64) {
    discs.x[k] = sprite.x
    discs.y[k] = sprite.y
    discs.per_radius[k] = sprite.per_radius
  }

  discs
}

// 64 puffs, which take about the room that the caller gave them. `small` has a bit for each.
type Block { discs: Discs, looks: [Look; 64], small: u64 }

data Look { depth: F32, opacity: F32, color: u32 }

// A wider puff would lead to subnormal numbers, so it's shrunk toward the frame's corner. That's by
// a power of two, which rounds nothing, and leaves the puff so wide that the frame is still a mere
// point to it. So it reaches the same pixels, and is as thick there.
const widest: F32 = 1e29
const shrinking: F32 = 4_294_967_296.0

// Holds the puffs at the first 64 of the indexes.
fn Block.of(puffs: [Puff], indexes: [Size], sharp_radius: F32) -> Block {
  proved require every i in indexes { i < puffs.size }
  claim every k in 0..min(64, indexes.size) {
    identical(result.sprite(k), sprite_of(puffs[indexes[k]]))
      and has_bit(result.small, k) == (puffs[indexes[k]].radius < sharp_radius)
  }

  zeros = [F32(0); 64]
  var block = Block {
    discs: Discs { x: zeros, y: zeros, per_radius: zeros },
    looks: [Look { depth: 0.0, opacity: 0.0, color: 0 }; 64],
    small: 0,
  }

  var radii = [F32(1); 64]
  for k, i in indexes.first_items(64) {
    Puff { x, y, radius, depth, opacity, color } = puffs[i]
    (block.discs.x[k], block.discs.y[k], radii[k]) = (x, y, radius)
    block.looks[k] = Look { depth, opacity, color }
  }

  for k in 0..64 {
    // An infinite one would make a NaN at the center of the very smallest puffs.
    block.discs.per_radius[k] = at_most(1.0 / radii[k], F32.max_value())
    if radii[k] > widest {
      block.discs.x[k] /= shrinking
      block.discs.y[k] /= shrinking
      block.discs.per_radius[k] *= shrinking
    }
  }

  block.small = masks.bitmask_x64(k => radii[k] < sharp_radius)
  block
}

inline fn Block.sprite(self, k: Lane64) -> Sprite {
  Look { depth, opacity, color } = @looks[k]
  Sprite {
    x: @discs.x[k],
    y: @discs.y[k],
    per_radius: @discs.per_radius[k],
    depth,
    opacity,
    color: channels_of(color),
  }
}

pub inline fn channels_of(color: u32) -> [F32; 3] {
  [F32(color & 255), F32((color >> 8) & 255), F32((color >> 16) & 255)]
}

// Puffs in order from the nearest to the farthest, and the flakes among them. `sprites` is what the
// blocks hold.
pub type Cloud {
  size: Size,
  blocks: List<Block>,
  pub readonly flurry: Flurry,
  sprites: ProofOnly<List<Sprite>>,
  pub readonly puffs: ProofOnly<List<Puff>>,
  pub readonly small_puffs: ProofOnly<List<Puff>>,
} where blocks.size == (size + 63) / 64
  claim @sprites.size == @size and are_in_order(@sprites)
  claim every i in 0..@size { identical(@blocks[i / 64].sprite(i % 64), @sprites[i]) }
  claim every sprite in @sprites { sprite.is_among(@puffs) }
  claim every sprite in @sprites { sprite.is_quick_to_blend() }
  claim every i in 0..@size {
    if has_bit(@blocks[i / 64].small, i % 64) { @sprites[i].is_among(@small_puffs) }
  }

// Leaves out the puffs that aren't drawable, and marks those under the sharp radius as small. Puffs
// at the same depth keep their order.
pub fn Cloud.of(puffs: [Puff], flakes: [Flake] = [], sharp_radius: F32 = 0.0) -> Cloud {
  proved require every puff in puffs { puff.is_acceptable() }
  proved require every flake in flakes { flake.is_acceptable() }
  claim identical(result.puffs, puffs) and identical(result.flurry.given, flakes)
  claim are_small(result.small_puffs, puffs, sharp_radius)

  indexes = order.nearest_first(puffs)
  blocks =
    List.filled_by(indexes.size.ceil_div(64), i => Block.of(puffs, indexes[64 * i..], sharp_radius))
  spec sprites = indexes.map(i => sprite_of(puffs[i]))
  prove every i in indexes { sprite_of(puffs[i]).is_quick_to_blend() } by {
    no_puff_is_too_wide(puffs[i])
  }

  spec small_puffs = puffs.filter(puff => puff.radius < sharp_radius)
  Cloud {
    size: indexes.size,
    blocks,
    flurry: Flurry.of(flakes),
    sprites: proof_only(sprites),
    puffs: proof_only(puffs),
    small_puffs: proof_only(small_puffs),
  }
}

// Returns the sprites that touch an area, nearest first, and the indexes of the small ones in that
// list.
pub simd fn Cloud.touching(self, area: Area) -> (List<Sprite>, List<Size>) {
  claim are_in_order(result.0)
  claim every sprite in result.0 { sprite.is_among(@puffs) }
  claim @are_small_at(result.0, result.1)

  var words = List.filled(@blocks.size, u64(0)), count = 0
  for i, block in @blocks {
    invariant every j in 0..i {
      every k in 0..64 {
        if has_bit(words[j], k) { 64 * j + k < @size }
      }
    }

    words[i] = block.discs.touching(area)
    if @size - 64 * i < 64 { words[i] &= (u64(1) << (@size - 64 * i)) - 1 }
    count += words[i].count_ones()
  }

  var found = List<Sprite>(), small = List<Size>()
  found.reserve(count)
  spec var next = 0
  for i, block in @blocks {
    invariant 0 <= next <= 64 * i and @are_before(found, next)

    // Asking once for the block keeps the test out of most blocks' loops.
    has_small = words[i] & block.small != 0
    var word = words[i]
    while word != 0 {
      invariant 0 <= next <= 64 * i + 64 and @are_before(found, next)
      invariant @are_small_at(found, small)
      invariant every k in 0..64 {
        if has_bit(word, k) { next <= 64 * i + k < @size }
      }

      k = masks.first_set_bit(word)
      prove identical(block.sprite(k), @sprites[64 * i + k])
      found.push(block.sprite(k))
      if has_small and block.small & (u64(1) << k) != 0 { small.push(found.size - 1) }
      spec next = 64 * i + k + 1
      word = masks.clear_first_set_bit(word)
    }
  }

  (found, small)
}

// Returns a bit for each disc, which is set if the area's closest point is inside it.
inline fn Discs.touching(self, area: Area) -> u64 {
  var hits: u64 = 0
  for first in 0..64 by 16 {
    row = masks.bitmask_x16(lane => {
      k = first + lane
      dx = limited(@x[k], area.left, area.right) - @x[k]
      dy = limited(@y[k], area.top, area.bottom) - @y[k]
      inside(dx, dy, @per_radius[k]) > 0.0
    })

    hits |= u64(row) << first
  }

  hits
}

// These three turn a NaN into the limit, unlike min, max and clamp. That's what a vector does in
// one instruction, and it gives 0 * infinity the value that blending needs.
pub inline fn at_least(value: F32, low: F32) -> F32 {
  if value > low { value } else { low }
}

pub inline fn at_most(value: F32, high: F32) -> F32 {
  if value < high { value } else { high }
}

pub inline fn limited(value: F32, low: F32, high: F32) -> F32 {
  at_most(at_least(value, low), high)
}
