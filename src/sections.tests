import random
import ./hits { Hits }
import ./input { Flake, Puff }
import ./tiles { Band }

// Returns the depths of the sprites that touch a tile, in a section that's `width` pixels wide.
fn depths_found(puffs: [Puff], width: Int, tile: u8, limit: F32) -> List<F32> {
  area = Area { left: 10.0, top: 20.0, right: F32(9 + width), bottom: 35.0 }
  section = Section.of(Cloud.of(puffs), area)
  var groups = section.new_groups(), depths = List<F32>()
  used = section.find(tile, limit, edit groups)
  found = Hits.of(section.lineup, groups[..used])
  _ = found.any(section.lineup.sprites.size, sprite => {
    depths.push(sprite.depth)
    false
  })

  expect found.count() == depths.size
  depths
}

test "a puff at the limit's own depth is left out" {
  puff = Puff { x: 11.0, y: 25.0, radius: 4.0, depth: 6.0, opacity: 0.5 }
  expect depths_found([puff, Puff { ..puff, depth: 7.0 }], 16, 0, 7.0) == [6.0]
}

test "a search finds just the discs that overlap the tile" (seed: u32, count: u8, limit: u8) {
  var rng = random.new(seed), puffs = List<Puff>(), expected = List<F32>()
  width = min(rng.between(1, 17 << rng.below(10)), 16 * most_tiles)
  tile = min(rng.below(width + width / 4) / 16, (width - 1) / 16)
  (left, right) = (10 + 16 * tile, 9 + min(16 * tile + 16, width))
  for depth in 0..Int(count) {
    x = left + rng.between(-30, 50)
    y = rng.between(-20, 60)

    // The half keeps the rim off the whole numbers, where rounding could go either way.
    radius = F32(rng.below(30)) + 0.5
    puffs.push(Puff { x: F32(x), y: F32(y), radius, depth: F32(depth), opacity: 1.0 })
    squared = (x.clamp(left, right) - x).pow(2) + (y.clamp(20, 35) - y).pow(2)
    if F32(squared) < radius * radius and depth < limit { expected.push(F32(depth)) }
  }

  rng.shuffle(edit puffs)
  expect depths_found(puffs, width, u8(tile), F32(limit)) == expected
}

test "a disc whose rim is right on a tile's outermost pixel doesn't touch it" {
  // Tile 1 has the pixels from 26 to 41.
  (x, inward): (F32, F32) = each((22.0, 0.25), (45.0, -0.25))
  puff = Puff { x, y: 25.0, radius: 4.0, depth: 6.0, opacity: 0.5 }
  expect depths_found([puff], 64, 1, 7.0).is_empty()
  expect depths_found([Puff { ..puff, x: x + inward }], 64, 1, 7.0) == [6.0]
}

// Searches the first tile of a wall at a depth of 10, which has a post at 4 in its first 6 columns.
fn nearest_at_post(puffs: [Puff], side: Int = 16) -> F32? {
  band = Band.of(
    List.filled_by(side * side, i => if i % side < 6 { F32(4) } else { 10.0 }),
    side,
    side,
    0,
  )
  depths = band.load(band.depths, 0)
  Section.of(Cloud.of(puffs, sharp_radius: 1.0), band.area(0, side))
    .nearest_small(0, Tile.of(band, 0, depths, 16, 0))
}

const speck = Puff { x: 8.5, y: 8.5, radius: 0.6, depth: 7.0, opacity: 0.5 }

test "a sprite that's over just one pixel reaches the tile, unless it's hidden there" {
  (x, y) = (each(0..16), each(0..16))
  puff = Puff { ..speck, x: F32(x) + 0.5, y: F32(y) + 0.5, depth: each(3.0, 4.0, 10.0) }
  is_hidden = puff.depth >= if x < 6 { 4.0 } else { 10.0 }
  expect nearest_at_post([puff]) == if is_hidden { none } else { some(puff.depth) }
}

test "the nearest small puff is found behind any that are large, hidden or between the pixels" {
  miss = each(
    Puff { ..speck, radius: 1.0, depth: 1.0 },
    Puff { ..speck, x: 3.5, depth: 5.0 },
    Puff { ..speck, x: 8.0, y: 8.0, depth: 1.0 },
  )
  misses = List.filled(each(1, 63, 64, 200), miss)
  expect nearest_at_post(misses) is none
  expect nearest_at_post([Puff { ..speck, depth: 8.0 }, speck] + misses) == 7.0
}

test "a pixel past the frame's edge isn't reached" {
  // Its disc overlaps the last column or row, between two of its pixels.
  (x, y): (F32, F32) = each((10.2, 8.0), (8.0, 10.2))
  puff = Puff { ..speck, x, y, radius: 0.8 }
  expect nearest_at_post([puff], 10) is none
  expect nearest_at_post([puff], 11) == 7.0
}

// Returns a flake's depth, its rows and the sprites in front of it, for each that's found at a tile
// of a wall that's 160 pixels square and at a depth of 10.
fn flakes_found(
  puffs: [Puff],
  flakes: [Flake],
  column: Int,
  row: Int,
) -> List<(F32, Int, Int, Int)> {
  depths = List.filled(160 * 160, F32(10))
  band = Band.of(depths, 160, 160, 16 * row)
  section = Section.of(Cloud.of(puffs, flakes), band.area(0, 160))
  tile = Tile.of(band, 16 * column, band.depths, 160, 16 * column)
  section.crossings(u8(column), tile)
    .map(it => (it.flake.given.depth, Int(it.top), Int(it.bottom), Int(it.behind)))
}

const dot = Flake { x: 8.5, y: 8.5, radius: 1.0, depth: 5.0, opacity: 1.0 }

test "flakes come nearest first, each in front of the puffs at its own depth" {
  puffs = List.filled_by(9, i => Puff { x: 8.0, y: 8.0, radius: 9.0, depth: F32(i), opacity: 0.5 })
  flakes = List.filled_by(130, i => Flake { ..dot, depth: F32(129 - i) / 16.0 })
  expect flakes_found(puffs, flakes, 0, 0)
    == List.filled_by(130, i => (F32(i) / 16.0, 7, 10, i.ceil_div(16)))
}

test "a flake with no size or no opacity is left out, and so is one behind the whole tile" {
  flakes = [
    Flake { ..dot, radius: 0.0 },
    Flake { ..dot, opacity: 0.0 },
    Flake { ..dot, depth: 10.0 },
  ]
  expect flakes_found([], flakes, 0, 0).is_empty()
}

test "a long diagonal streak is only found along its path" {
  streak = Flake { ..dot, x: 80.0, y: 80.0, streak_x: 9000.0, streak_y: 9000.0 }
  (column, row) = (each(0..10), each(0..10))
  expect flakes_found([], [streak], column, row) == match column - row {
    -1 => [(5.0, 0, 3, 0)]
    0 => [(5.0, 0, 16, 0)]
    1 => [(5.0, 13, 16, 0)]
    else => []
  }
}
