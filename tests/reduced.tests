// How close the reduced path comes to the model.
import thicksnow { Options, Puff }
import ./model
import ./scenes { Scene, any_scene, wall }

test "a puff is as close as bilinear interpolation allows" (x: u8, y: u8, size: u8) {
  radius = 4.0 + F32(size % 40)
  scene = wall(35, 21, 20.0, [
    Puff { x: F32(x) / 7.0, y: F32(y) / 11.0, radius, depth: 5.0, opacity: 1.0 },
  ])

  // Interpolating over a step h errs by at most h^2 / 8 times the sum of the two second
  // derivatives, and those of (1 - r^2)^2 are at most 8 each.
  bound = 255.0 * (15.0 / 7.0 / F64(radius)).powi(2) * 2.0
  expect model.worst_error(scene, scene.drawn()) <= bound + 0.76
}

test "snow that fades into a flat wall is enlarged as smoothly as snow that's clear of it" {
  puff = Puff { x: 13.0, y: 18.0, radius: 12.0, depth: 19.5, opacity: 1.0 }
  fading = wall(32, 32, 20.0, [puff]).drawn()
  clear = wall(32, 32, 20.0, [Puff { ..puff, depth: 5.0, opacity: 0.5 }]).drawn()
  for at, pixel in fading {
    expect (model.channel(pixel, 0) - model.channel(clear[at], 0)).abs() <= 1.0
  }
}

test "snow fades into sloping ground as it does in the model" {
  puffs = List.filled_by(12, i => Puff {
    x: F32(i * 7 % 32),
    y: F32(i * 13 % 32),
    radius: 60.0,
    depth: 18.0 + F32(i) / 3.0,
    opacity: 0.15,
    color: u32.wrap(i * 0x9e_37_79),
  })

  var scene = wall(32, 32, 20.0, puffs)
  (across, down): (F32, F32) = each((0.0, 0.02), (0.0, -0.02), (0.02, 0.0), (-0.01, 0.01))
  for at in 0..32 * 32 {
    scene.depths[at] += across * F32(at % 32) + down * F32(at / 32)
  }

  expect model.worst_error(scene, scene.drawn()) <= 3.0
}

test "even fog in front of everything matches the model, whatever the depths" (seed: u32) {
  var scene = any_scene(seed)
  for edit depth in scene.depths { depth += 30.0 }
  for edit puff in scene.puffs { puff.radius = 1e5 }
  expect model.worst_error(scene, scene.drawn()) <= 0.76
}
