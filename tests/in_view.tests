// A pixel shows the snow that's in front of it, whatever the depths around it.
import random
import thicksnow { Puff }
import ../demo/lift
import ./by_hand { expect_grays, scene_of, sheet }
import ./scenes { Scene, rough_scene }

// Even snow from `draw` may be out by this many levels.
const tolerance = 2

// Slats in the even columns, and a wall 3.5 meters behind them.
fn fence(puffs: [Puff]) -> Scene {
  scene_of(puffs).with_depths((x, _) => if x % 2 == 0 { 10.0 } else { 13.5 })
}

test "snow shows through every gap in a fine fence" {
  scene = fence([sheet(11.5, 0.9)])
  expect_grays(scene.drawn(), (x, _) => if x % 2 == 0 { 0 } else { 230 }, tolerance)
  expect scene.work().tiles_at(:reduced) == 4
}

test "a cable in front of a slope has no dark line along it" {
  scene = scene_of([sheet(11.5, 0.9)])
    .with_depths((_, y) => if y == 9 { 10.0 } else { 13.5 - 0.02 * F32(y) })
  expect_grays(scene.drawn(), (_, y) => if y == 9 { 0 } else { 230 }, tolerance)
}

test "an object that's 5 cm from a wall has no halo in thick snow" {
  scene = scene_of(List.filled(40, sheet(19.95, 0.5)))
    .with_depths((x, _) => if x == 5 { 19.95 } else { 20.0 })
  expect_grays(scene.drawn(), (x, _) => if x == 5 { 0 } else { 162 }, tolerance)
}

test "a whiteout that lies on steep ground has no stripes" {
  scene = scene_of(List.filled(40, sheet(17.75, 0.5))).with_depths((_, y) => 20.0 - F32(y) / 4.0)
  expect_grays(
    scene.drawn(),
    (_, y) => if y < 8 { 255 } else if y == 8 { 254 } else { 0 },
    tolerance,
  )
}

test "snow with a hard edge goes right up to where it meets a gentle slope" {
  var scene = scene_of([sheet(19.73, 0.9)]).with_depths((_, y) => 20.0 - F32(y) / 32.0)
  scene.options.fade_distance = 0.0
  expect_grays(scene.drawn(), (_, y) => if y <= 8 { 230 } else { 0 }, tolerance)
}

test "snow that's clear of a fence saves three quarters" {
  scene = fence([sheet(5.0, 0.8)])
  expect_grays(scene.drawn(), (_, _) => 204, tolerance)
  expect scene.work().saved() == 0.75
}

test "snow behind a fence's slats doesn't touch them, or cost the snow in front its saving" {
  scene = fence([sheet(5.0, 0.8), sheet(11.5, 0.5)])
  expect_grays(scene.drawn(), (x, _) => if x % 2 == 0 { 204 } else { 230 }, tolerance)
  (frame, without) = (scene.drawn(), fence([sheet(5.0, 0.8)]).drawn())
  for at in 0..frame.size by 2 { expect frame[at] == without[at] }
  expect scene.work().full_blends() == 2048 and scene.work().saved() == 0.375
}

test "snow that fades into a flat wall saves three quarters" {
  scene = scene_of([sheet(19.5, 0.8)])
  expect_grays(scene.drawn(), (_, _) => 102, tolerance)
  expect scene.work().saved() == 0.75
}

test "tiny puffs that white out every sample don't hide the snow between them" {
  specks = List.filled_by(64, i => Puff {
    x: 0.5 + F32(15 * (i % 8)) / 7.0,
    y: 0.5 + F32(15 * (i / 8)) / 7.0,
    radius: 0.1,
    depth: 5.0,
    opacity: 1.0,
  })

  expect fence(specks + [sheet(11.5, 0.8)]).drawn()[32 * 5 + 5] == 0xcc_cccc
}

// The most that a channel from `draw` differs from `draw_full`'s.
fn worst_difference(scene: Scene) -> Int { lift.difference(scene.drawn(), scene.drawn_full()).0 }

test "even snow is within 2 levels of the full frame, whatever the depths and options" (seed: u32) {
  var scene = rough_scene(seed), rng = random.new(seed + u64(1))
  most_opacity = [0.01, 0.1, 0.5, 1.0][rng.below(4)]
  scene.puffs = List.filled_by([1, 2, 40, 300][rng.below(4)], _ => Puff {
    x: F32(rng.between(-100, 140)),
    y: F32(rng.between(-100, 140)),
    radius: [F32(1e5), 1e9][rng.below(2)],
    depth: scene.any_snow_depth(edit rng),
    opacity: F32(most_opacity * rng.float()),
    color: u32.wrap(rng.next()),
  })

  expect worst_difference(scene) <= 2
  expect worst_difference(scene.with_flakes(seed)) <= 2
}

test "one large puff is within 10 levels of the full frame, with any depths and options" (
  seed: u32,
) {
  var scene = rough_scene(seed), rng = random.new(seed + u64(1))
  scene.pixels.fill(0)
  for radius in [F32(16), F32(16.0 + 50.0 * rng.float())] {
    (x, y) = (F32(60.0 * rng.float() - 10.0), F32(60.0 * rng.float() - 10.0))
    scene.puffs = [Puff { x, y, radius, depth: scene.any_snow_depth(edit rng), opacity: 1.0 }]
    expect worst_difference(scene) <= 10
    expect worst_difference(scene.with_flakes(seed)) <= 10
  }
}
