import random

test "puffs are in the order that a plain stable sort gives" (seed: u32) {
  var rng = random.new(seed)
  count = [0, 1, few - 1, few, 2 * few, 3000][rng.below(6)]

  // The mask makes ties, and depths that differ in just one digit.
  mask = 0x7f7f_ffff & [u32.max_value(), u32.wrap(rng.next() & rng.next())][rng.below(2)]
  puffs = List.filled_by(count, _ => Puff {
    x: 0.0,
    y: 0.0,
    radius: F32(rng.below(99)),
    depth: if rng.below(20) == 0 { -0.0 } else { F32.from_bits(u32.wrap(rng.next()) & mask) },
    opacity: F32(rng.below(99)) / 99.0,
  })

  expect nearest_first(puffs)
    == List
      .filled_by(count, i => Size(i))
      .filter(i => puffs[i].radius > 0.0 and puffs[i].opacity >= 1e-12)
      .sorted_by(i => F64(puffs[i].depth) + 0.0)
}
