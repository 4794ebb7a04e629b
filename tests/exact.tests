// The package gives the same frames and reports as plain.stet, bit for bit.
import random
import thicksnow { Flake, Options, Puff }
import ../demo/lift
import ./checks { expect_plain_answers }
import ./scenes {
  Scene, any_scene, crowded_scene, flaky_scene, mote_scene, sharp_scene, snowy_rough_scene, wall,
}

test "generated scenes match the plain version" (seed: u32) {
  expect_plain_answers(any_scene(seed))
}

test "crowded scenes match the plain version" (seed: u32) {
  expect_plain_answers(crowded_scene(seed))
}

test "rough scenes match the plain version" (seed: u32) {
  expect_plain_answers(snowy_rough_scene(seed))
}

test "scenes with flakes match the plain version" (seed: u32) {
  expect_plain_answers(flaky_scene(seed))
}

test "scenes with a sharp radius match the plain version" (seed: u32) {
  expect_plain_answers(sharp_scene(seed))
}

test "scenes with motes match the plain version" (seed: u32) {
  expect_plain_answers(mote_scene(seed))
}

test "hundreds of puffs match the plain version, from too faint to see to a whiteout" (seed: u32) {
  var scene = any_scene(seed), rng = random.new(seed)
  most_opacity = [0.01, 0.1, 0.2, 0.4, 1.0][rng.below(5)]
  scene.puffs = List.filled_by(rng.between(60, 300), _ => Puff {
    x: F32(100.0 * rng.float() - 30.0),
    y: F32(100.0 * rng.float() - 30.0),
    radius: F32(2.0 + 150.0 * rng.float().powi(2)),
    depth: F32(rng.below(1000)) / 64.0,
    opacity: F32(most_opacity * rng.float()),
    color: u32.wrap(rng.next()),
  })

  expect_plain_answers(scene)
}

test "snow matches the plain version among leaves, where every pixel has its own depth" (
  seed: u32,
) {
  var rng = random.new(seed)
  puffs = List.filled_by(rng.between(30, 400), _ => Puff {
    x: F32(rng.below(16)),
    y: F32(rng.below(8)),
    radius: 30.0,
    depth: F32(rng.below(400)) / 4.0,
    opacity: F32(0.1 * rng.float()),
    color: u32.wrap(rng.next()),
  })

  var scene = wall(16, 8, F32.infinity(), puffs)
  for _ in 0..1 << rng.below(9) { scene.depths[rng.below(128)] = F32(rng.below(400)) / 4.0 }
  expect_plain_answers(scene)
}

test "the widest puffs match the plain version, with their rims or centers anywhere" (seed: u32) {
  var scene = any_scene(seed), rng = random.new(seed)
  for edit puff in scene.puffs {
    puff.radius = F32(F64(F32.max_value()) * F64(0.5).pow(40.0 * rng.float().powi(3)))
    shares = [0.0, 1e-30, 1e-15, 0.6, 0.8, 0.9999999, 1.0, -1.0, rng.float()]
    puff.x += puff.radius * F32(shares[rng.below(shares.size)])
    puff.y += puff.radius * F32(shares[rng.below(shares.size)])
  }

  expect_plain_answers(scene)
}

test "a frame that's thousands of pixels wide matches the plain version" {
  width = each(2031, 2033, 4080, 4100)
  var rng = random.new(width)
  puffs = List.filled_by(150, _ => Puff {
    x: F32(rng.between(-50, width + 50)),
    y: F32(rng.between(-20, 20)),
    radius: F32(1.0 + 3000.0 * rng.float().powi(6)),
    depth: F32(rng.below(20)),
    opacity: 0.3,
    color: u32.wrap(rng.next()),
  })

  expect_plain_answers(wall(width, 2, 18.5, puffs))
}

test "a heap of flakes in among a haze matches the plain version" {
  puffs = List.filled_by(20, i => Puff { x: 3.0, y: 2.0, radius: 9.0, depth: F32(i), opacity: 0.1 })
  flakes = List.filled_by(200, i => Flake {
    x: F32(i % 5),
    y: F32(i % 3),
    radius: 3.0,
    depth: F32(i % 23),
    opacity: 0.9,
    color: u32.wrap(i * 0x9e_37_79),
  })

  expect_plain_answers(Scene { ..wall(6, 4, 19.5, puffs), flakes })
}

test "flakes match the plain version where a wide frame's sections meet" {
  flakes = List.filled_by(70, i => Flake {
    x: 4080.0 + 1.3 * F32(i - 35),
    y: F32(i % 3),
    radius: 2.0,
    depth: F32(i % 20),
    opacity: 0.8,
    streak_x: F32(i * i % 50),
    streak_y: F32(i % 5),
  })

  expect_plain_answers(Scene { ..wall(4120, 1, 18.5, []), flakes })
}

test "small puffs match the plain version where a wide frame's sections meet" {
  puffs = List.filled_by(9, i => Puff {
    x: 4080.0 + 11.3 * F32(i - 4),
    y: F32(i % 2),
    radius: F32(1 + 7 * i % 9),
    depth: F32(3 * i),
    opacity: 0.8,
  })

  expect_plain_answers(Scene {
    ..wall(4120, 1, 18.5, puffs),
    options: Options { sharp_radius: 5.0 },
  })
}

test "the demo's scene, made small, matches the plain version" {
  view = lift.scene(120, 68)
  lift.Scene { width, height, pixels, depths } = view
  expect_plain_answers(Scene { width, height, pixels, depths, puffs: lift.blizzard(view, 1500) })
}
