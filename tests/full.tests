import thicksnow { Puff }
import ./model
import ./scenes { any_scene, flaky_scene, wall }

// Rounding costs half a level, and stopping at a whiteout a quarter.
const tolerance = 0.76

test "the full-resolution frame matches the model" (seed: u32) {
  scene = any_scene(seed)
  frame = scene.drawn_full()
  expect model.worst_error(scene, frame) <= tolerance
  for at, pixel in frame { expect pixel >> 24 == scene.pixels[at] >> 24 }
}

test "a full-resolution frame with flakes matches the model" (seed: u32) {
  scene = flaky_scene(seed)
  expect model.worst_error(scene, scene.drawn_full()) <= tolerance
}

test "hundreds of faint puffs add up as they do in the model" {
  count = each(300, 1500)
  puffs = List.filled_by(count, i => Puff {
    x: F32(i % 7),
    y: F32(i % 5),
    radius: 40.0,
    depth: F32(i % 97),
    opacity: 0.006,
    color: u32.wrap(i * 0x9e_37_79),
  })

  scene = wall(5, 3, 100.0, puffs)
  expect model.worst_error(scene, scene.drawn_full()) <= tolerance
}

test "a frame with no pixels is accepted" {
  (width, height) = each((0, 0), (0, 5), (5, 0))
  puff = Puff { x: 0.0, y: 0.0, radius: 9.0, depth: 1.0, opacity: 1.0 }
  expect wall(width, height, 5.0, [puff]).drawn_full().is_empty()
}

test "no puff is missed where a wide frame's sections meet" {
  start: F32 = each(0.0, 3780.0)
  puffs = List.filled_by(80, i => Puff {
    x: start + 5.0 * F32(i),
    y: 0.0,
    radius: 9.0,
    depth: 1.0,
    opacity: 0.3,
  })

  scene = wall(4200, 2, 100.0, puffs)
  expect model.worst_error(scene, scene.drawn_full()) <= tolerance
}
