import random
import ./hits { Hits }
import ./input { Puff }

// Returns the depths of the sprites that touch a tile, in a section that's `width` pixels wide.
fn depths_found(puffs: [Puff], width: Int, tile: u8, limit: F32) -> List<F32> {
  area = Area { left: 10.0, top: 20.0, right: F32(9 + width), bottom: 35.0 }
  section = Section.of(Cloud.of(puffs), area)
  var groups = section.new_groups(), depths = List<F32>()
  used = section.find(tile, limit, edit groups)
  found = Hits.of(section.lineup, groups[..used])
  _ = found.any(section.lineup.sprites.size, sprite => {
    depths.push(sprite.depth)
    false
  })

  expect found.count() == depths.size
  depths
}

test "a puff at the limit's own depth is left out" {
  puff = Puff { x: 11.0, y: 25.0, radius: 4.0, depth: 6.0, opacity: 0.5 }
  expect depths_found([puff, Puff { ..puff, depth: 7.0 }], 16, 0, 7.0) == [6.0]
}

test "a search finds just the discs that overlap the tile" (seed: u32, count: u8, limit: u8) {
  var rng = random.new(seed), puffs = List<Puff>(), expected = List<F32>()
  width = min(rng.between(1, 17 << rng.below(10)), 16 * most_tiles)
  tile = min(rng.below(width + width / 4) / 16, (width - 1) / 16)
  (left, right) = (10 + 16 * tile, 9 + min(16 * tile + 16, width))
  for depth in 0..Int(count) {
    x = left + rng.between(-30, 50)
    y = rng.between(-20, 60)

    // The half keeps the rim off the whole numbers, where rounding could go either way.
    radius = F32(rng.below(30)) + 0.5
    puffs.push(Puff { x: F32(x), y: F32(y), radius, depth: F32(depth), opacity: 1.0 })
    squared = (x.clamp(left, right) - x).pow(2) + (y.clamp(20, 35) - y).pow(2)
    if F32(squared) < radius * radius and depth < limit { expected.push(F32(depth)) }
  }

  rng.shuffle(edit puffs)
  expect depths_found(puffs, width, u8(tile), F32(limit)) == expected
}

test "a disc whose rim is right on a tile's outermost pixel doesn't touch it" {
  // Tile 1 has the pixels from 26 to 41.
  (x, inward): (F32, F32) = each((22.0, 0.25), (45.0, -0.25))
  puff = Puff { x, y: 25.0, radius: 4.0, depth: 6.0, opacity: 0.5 }
  expect depths_found([puff], 64, 1, 7.0).is_empty()
  expect depths_found([Puff { ..puff, x: x + inward }], 64, 1, 7.0) == [6.0]
}
