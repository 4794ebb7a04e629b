// Snow that has faded or shrunk to nothing, and the widest fog. test/faded.sh times them.
import thicksnow { Flake, Puff }
import ./by_hand { expect_grays, haze, resolutions, scene_of, sharp, sheet, totals }
import ./scenes { Scene }

fn with_puff(opacity: F32) -> Scene {
  scene_of([haze, Puff { x: 8.5, y: 8.5, radius: 2.0, depth: 5.0, opacity }], sharp)
}

fn with_flake(opacity: F32, radius: F32 = 2.0) -> Scene {
  scene_of([haze], sharp, [Flake { x: 8.5, y: 8.5, radius, depth: 5.0, opacity }])
}

fn expect_same_answers(scene: Scene, other: Scene) {
  expect scene.drawn() == other.drawn() and scene.work() == other.work()
  expect scene.drawn_full() == other.drawn_full() and scene.work_full() == other.work_full()
}

test "a puff or a flake with an opacity under 1e-12 counts for nothing" {
  opacity: F32 = each(F32(1e-12).nextafter(0.0), 1e-13, 1e-38)
  scene = each(with_puff(opacity), with_flake(opacity))
  expect_same_answers(scene, scene_of([haze], sharp))
  expect totals(scene) == (256, 1024)
}

test "a puff or a flake with an opacity of 1e-12 or more counts like any other" {
  opacity: F32 = each(1e-12, 1e-11)
  expect resolutions(with_puff(opacity))[0] == :full and totals(with_puff(opacity)) == (704, 1280)
  expect totals(with_flake(opacity)) == (265, 1033)
}

test "an opacity that's just under 0 is still refused, and so is faded snow behind the camera" {
  expect with_puff(-1e-38).drawn() fails :bad_puff(1)
  expect with_puff(-1e-38).drawn_full() fails :bad_puff(1)
  expect with_flake(-1e-38).drawn() fails :bad_flake(0)
  expect with_flake(-1e-38).drawn_full() fails :bad_flake(0)
  expect scene_of([sheet(-0.1, 1e-38)], sharp).drawn() fails :bad_puff(0)
}

test "a flake that has shrunk to nothing still counts its blends" {
  scene = with_flake(0.8, each(1e-19, 1e-21, 1e-45))
  expect scene.drawn() == scene_of([haze], sharp).drawn() and totals(scene) == (265, 1033)
}

test "snow that's too faint to see still adds up" {
  scene = scene_of(List.filled(100_000, Puff { ..haze, opacity: 1e-6 }), sharp)
  expect_grays(each(scene.drawn(), scene.drawn_full()), (_, _) => 24)
}

test "the widest fog keeps its shape" {
  (x, radius, opacity, level): (F32, F32, F32, Int) =
    each((16.0, F32.max_value(), 0.5, 128), (1e38, 2e38, 0.8, 115), (3e38, 1e38, 0.8, 0))
  scene = scene_of([Puff { x, y: 16.0, radius, depth: 5.0, opacity }], sharp)
  expect_grays(scene.drawn(), (_, _) => level)
  expect_grays(scene.drawn_full(), (_, _) => level)
}
