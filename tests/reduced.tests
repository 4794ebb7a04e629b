// How close the reduced path comes to the model.
import random
import thicksnow { Options, Puff }
import ./model
import ./scenes { Scene, any_scene, wall }

test "a puff is as close as bilinear interpolation allows" (x: u8, y: u8, size: u8) {
  radius = 4.0 + F32(size % 40)
  scene = wall(35, 21, 20.0, [
    Puff { x: F32(x) / 7.0, y: F32(y) / 11.0, radius, depth: 5.0, opacity: 1.0 },
  ])

  // Interpolating over a step h errs by at most h^2 / 8 times the sum of the two second
  // derivatives, and those of (1 - r^2)^2 are at most 8 each.
  bound = 255.0 * (15.0 / 7.0 / F64(radius)).powi(2) * 2.0
  expect model.worst_error(scene, scene.drawn()) <= bound + 0.76
}

test "snow that fades into a flat wall is enlarged as smoothly as snow that's clear of it" {
  puff = Puff { x: 13.0, y: 18.0, radius: 12.0, depth: 19.5, opacity: 1.0 }
  fading = wall(32, 32, 20.0, [puff]).drawn()
  clear = wall(32, 32, 20.0, [Puff { ..puff, depth: 5.0, opacity: 0.5 }]).drawn()
  for at, pixel in fading {
    expect (model.channel(pixel, 0) - model.channel(clear[at], 0)).abs() <= 1.0
  }
}

test "snow fades into sloping ground as it does in the model" {
  puffs = List.filled_by(12, i => Puff {
    x: F32(i * 7 % 32),
    y: F32(i * 13 % 32),
    radius: 60.0,
    depth: 18.0 + F32(i) / 3.0,
    opacity: 0.15,
    color: u32.wrap(i * 0x9e_37_79),
  })

  var scene = wall(32, 32, 20.0, puffs)
  (across, down): (F32, F32) = each((0.0, 0.02), (0.0, -0.02), (0.02, 0.0), (-0.01, 0.01))
  for at in 0..32 * 32 {
    scene.depths[at] += across * F32(at % 32) + down * F32(at / 32)
  }

  expect model.worst_error(scene, scene.drawn()) <= 3.0
}

test "a cable that's a meter in front of a wall has no dark halo" {
  fog = Puff { x: 8.0, y: 8.0, radius: 1e5, depth: 10.0, opacity: 0.9 }
  var scene = wall(16, 16, 11.0, [fog])
  column = each(2..14)
  for row in 0..16 { scene.depths[16 * row + column] = 10.0 }
  expect model.worst_error(scene, scene.drawn()) <= 0.76
}

test "even fog in front of everything matches the model, whatever the depths" (seed: u32) {
  var scene = any_scene(seed)
  for edit depth in scene.depths { depth += 30.0 }
  for edit puff in scene.puffs { puff.radius = 1e5 }
  expect model.worst_error(scene, scene.drawn()) <= 0.76
}

test "fog near a wall still shows through a veil that's almost opaque" (seed: u32) {
  var rng = random.new(seed)
  fog = Puff { x: 8.0, y: 8.0, radius: 1e5, depth: 5.0, opacity: 0.1 }
  veil = Puff { ..fog, opacity: F32(1.0 - F64(0.5).pow(11.0 * rng.float())), color: 0 }
  near_wall = List.filled_by(rng.below(200), _ => Puff { ..fog, depth: F32(19.0 + rng.float()) })
  scene = wall(16, 4, 20.0, near_wall + [veil])
  expect model.worst_error(scene, scene.drawn()) <= 0.76
}

// White fog on black, in sheets among the scene's surfaces. A pixel's level then says how deep into
// the fog it sees.
fn foggy_scene(seed: u32) -> Scene {
  var scene = any_scene(seed)
  scene.pixels.fill(0)
  for edit puff in scene.puffs {
    puff = Puff { ..puff, radius: 1e5, opacity: puff.opacity / 3.0, color: 0xff_ffff }
  }

  scene
}

test "a pixel shows just the fog that's in front of it, whatever is beside it" (seed: u32) {
  var scene = foggy_scene(seed), rng = random.new(seed)
  expect model.worst_error(scene, scene.drawn()) <= 0.76

  scene.options.edge_threshold = F32.infinity()
  for _ in 0..rng.below(200) {
    scene.depths[rng.below(scene.depths.size)] = F32(rng.below(20))
  }

  expect model.worst_error(scene, scene.drawn()) <= 0.76
}

test "an object leaves no halo on a flat wall, however close to it the object is" (seed: u32) {
  var rng = random.new(seed)
  fade_distance = [F32(0.25), 1.0, 3.0][rng.below(3)]
  depth = 20.0 - fade_distance * F32(1.2 * rng.float())
  var scene = wall(16, 16, 20.0, [Puff { x: 8.0, y: 8.0, radius: 1e5, depth, opacity: 1.0 }])
  scene.options = Options { fade_distance }
  (left, top) = (rng.below(16), rng.below(16))
  (right, bottom) = (rng.between(left + 1, 16), rng.between(top + 1, 16))
  box_depth = 20.0 - fade_distance * F32(1.2 * rng.float())
  for y in top..bottom { scene.depths[16 * y + left..16 * y + right].fill(box_depth) }
  expect model.worst_error(scene, scene.drawn()) <= 0.76
}

test "puffs among rolling ground look as they do in the model" (seed: u32) {
  var rng = random.new(seed)
  puffs = List.filled_by(rng.between(10, 80), _ => Puff {
    x: F32(50.0 * rng.float() - 10.0),
    y: F32(40.0 * rng.float() - 10.0),
    radius: F32(16.0 + 40.0 * rng.float()),
    depth: F32(17.0 + 5.0 * rng.float()),
    opacity: F32(0.2 * rng.float()),
    color: u32.wrap(rng.next()),
  })

  // No slope is over 0.04 for each pixel, which is a 25th of the fade distance.
  var scene = wall(32, 20, 20.0, puffs)
  (across, down, phase) = (0.08 * rng.float() - 0.04, 0.08 * rng.float() - 0.04, 6.3 * rng.float())
  for at in 0..scene.depths.size {
    scene.depths[at] += F32((across * F64(at % 32) + down * F64(at / 32) + phase).sin())
    scene.pixels[at] = u32.wrap(rng.next())
  }

  frame = scene.drawn()
  var total = 0.0
  for at, pixel in frame {
    for which, level in model.color_at(scene, at) {
      total += (model.channel(pixel, which) - level).abs()
    }
  }

  expect model.worst_error(scene, frame) <= 6.0
  expect total / F64(3 * frame.size) <= 1.0
}
