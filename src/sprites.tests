import random

const area = Area { left: 10.0, top: 20.0, right: 25.0, bottom: 35.0 }

fn found_in(cloud: Cloud) -> List<Sprite> { cloud.touching(area).0 }

fn puff_at(x: F32, depth: F32) -> Puff { Puff { x, y: 25.0, radius: 4.0, depth, opacity: 0.5 } }

test "sprites come nearest first, and a tie keeps the caller's order" {
  puffs = [puff_at(11.0, 7.0), puff_at(12.0, 0.0), puff_at(13.0, -0.0), puff_at(14.0, 0.5)]
  expect found_in(Cloud.of(puffs)).map(sprite => sprite.x) == [12.0, 13.0, 14.0, 11.0]
}

test "the small sprites are picked out, among those that touch the area" {
  puffs = List.filled_by(150, i => Puff {
    ..puff_at(if i % 2 == 0 { 11.0 } else { 90.0 }, F32(150 - i)),
    radius: F32(1 + i % 3),
  })

  (found, small) = Cloud.of(puffs, sharp_radius: 2.0).touching(area)
  expect small.map(at => found[at].depth) == List.filled_by(25, i => F32(6 + 6 * i))
}

test "a puff with no size or no opacity is left out" {
  puff = puff_at(11.0, 7.0)
  expect found_in(Cloud.of([Puff { ..puff, radius: 0.0 }, Puff { ..puff, opacity: 0.0 }]))
    .is_empty()
}

test "a search finds just the discs that overlap the area" (seed: u32, count: u8) {
  var rng = random.new(seed), puffs = List<Puff>(), expected = List<F32>()
  for depth in 0..Int(count) {
    x = rng.between(-20, 60)
    y = rng.between(-20, 60)

    // The half keeps the rim off the whole numbers, where rounding could go either way.
    radius = F32(rng.below(30)) + 0.5
    puffs.push(Puff { x: F32(x), y: F32(y), radius, depth: F32(depth), opacity: 1.0 })
    squared = (x.clamp(10, 25) - x).pow(2) + (y.clamp(20, 35) - y).pow(2)
    if F32(squared) < radius * radius { expected.push(F32(depth)) }
  }

  rng.shuffle(edit puffs)
  expect found_in(Cloud.of(puffs)).map(sprite => sprite.depth) == expected
}
