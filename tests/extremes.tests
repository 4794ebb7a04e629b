// Numbers at the ends of what an F32 can hold, which a projection gives for a puff at the camera.
import sim
import thicksnow { Flake, Options, Puff }
import ./checks { expect_no_tint, expect_no_trace_of_flakes, expect_plain_answers }
import ./model
import ./scenes { Scene, wall }

fn any_size() -> F32 {
  sim.one_of<F32>([0.0, -0.0, 1e-45, 1e-38, 1e-9, 0.5, 3.0, 20.0, 1e9, 1e20, F32.max_value()])
}

fn any_place() -> F32 {
  if Sim.below(3) == 0 { -any_size() } else { any_size() }
}

fn any_depth() -> F32 {
  if Sim.below(4) == 0 { F32.infinity() } else { any_size() }
}

test "the rules hold for any numbers that are accepted" (count: u8) {
  puffs = List.filled_by(1 + count % 6, _ => Puff {
    x: any_place(),
    y: any_place(),
    radius: any_size(),
    depth: any_size(),
    opacity: sim.one_of<F32>([1e-45, 1e-12, 0.5, 1.0]),
  })

  var scene = wall(18, 5, any_depth(), puffs)
  scene.pixels.fill(0x80_4020)
  scene.depths[Sim.below(90)] = any_depth()
  scene.options = Options { fade_distance: any_size(), edge_threshold: any_depth() }
  if Sim.below(2) == 0 { scene.options.sharp_radius = any_depth() }
  trace((scene.puffs, scene.options))
  expect_plain_answers(scene)
  expect_no_tint(scene, scene.depths[Sim.below(90)])
  frame = scene.drawn()
  full = scene.drawn_full()
  expect model.worst_error(scene, full) <= 0.76
  for tile in model.tiles(scene) {
    is_edge = model.exceeds_threshold(scene, tile)
    for at in tile {
      if is_edge { expect frame[at] == full[at] }
      if not puffs.any(puff => model.reaches(scene, puff, at)) {
        expect frame[at] == scene.pixels[at]
      }

      // White snow can't darken a pixel, as a NaN would.
      expect model.channel(frame[at], 2) >= 128.0
    }
  }
}

test "the rules for flakes hold for any numbers that are accepted" (count: u8) {
  flakes = List.filled_by(1 + count % 4, _ => Flake {
    x: any_place(),
    y: any_place(),
    radius: any_size(),
    depth: any_size(),
    opacity: sim.one_of<F32>([1e-45, 1e-12, 0.5, 1.0]),
    streak_x: any_place(),
    streak_y: any_place(),
  })

  haze = Puff { x: 9.0, y: 2.0, radius: 30.0, depth: any_size(), opacity: 0.5 }
  var scene = Scene { ..wall(18, 5, any_depth(), [haze]), flakes }
  scene.pixels.fill(0x80_4020)
  scene.depths[Sim.below(90)] = any_depth()
  trace((scene.flakes, haze))
  expect_no_tint(scene, scene.depths[Sim.below(90)])
  expect scene.drawn().all(pixel => model.channel(pixel, 2) >= 128.0)

  // Rounding may misplace a longer streak.
  scene.flakes.retain(flake => F64(flake.streak_x).hypot(F64(flake.streak_y)) <= 10_000.0)
  expect model.worst_error(scene, scene.drawn_full()) <= 0.76
  expect_no_trace_of_flakes(scene)
}

test "the smallest puff shows on the pixel that it's centered on" {
  puff = Puff { x: 0.5, y: 0.5, radius: 1e-45, depth: 0.0, opacity: 0.5 }
  expect wall(2, 1, 5.0, [puff]).drawn_full() == [0x80_8080, 0]
}
