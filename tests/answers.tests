// The pixels from both calls and the report from `draw`, worked out by hand for each kind of tile.
import thicksnow { Flake, Puff, TileWork }
import ./by_hand {
  blue, expect_color, expect_grays, expect_pixel, flake_blends, haze, red, resolutions, scene_of,
  sharp, sheet, totals,
}
import ./scenes { Scene, wall }

fn both_frames(scene: Scene) -> [List<u32>; 2] { [scene.drawn(), scene.drawn_full()] }

fn expect_even(scene: Scene, levels: [Int; 3]) {
  for frame in both_frames(scene) {
    for pixel in frame { expect_pixel(pixel, levels) }
  }
}

test "of two puffs at one depth, the earlier is in front, even at 0 and -0" {
  (red_depth, blue_depth): (F32, F32) = each((5.0, 5.0), (0.0, -0.0))
  (red_sheet, blue_sheet) = (sheet(red_depth, 0.5, red), sheet(blue_depth, 0.5, blue))
  (red_first, blue_first) = (scene_of([red_sheet, blue_sheet]), scene_of([blue_sheet, red_sheet]))
  expect_even(red_first, [128, 0, 64])
  expect_even(blue_first, [64, 0, 128])
  expect totals(red_first) == (512, 2048) and totals(blue_first) == (512, 2048)
}

test "a tile that hangs over the frame's edge counts a puff in full, and a flake by its pixels" {
  var scene = wall(17, 17, 20.0, [sheet(5.0, 0.8)])
  expect_even(scene, [204; 3])
  expect resolutions(scene) == [:reduced; 4] and totals(scene) == (256, 1024)

  scene.flakes = [Flake { x: 16.5, y: 16.5, radius: 1.5, depth: 4.0, opacity: 0.8 }]
  for frame in both_frames(scene) { expect_pixel(frame[17 * 16 + 16], [245; 3]) }
  expect flake_blends(scene) == [1, 1, 1, 1] and totals(scene) == (260, 1028)
}

test "a pixel keeps its top byte, whatever the snow's is" {
  flake = Flake { x: 8.5, y: 8.5, radius: 1.5, depth: 4.0, opacity: 0.8, color: 0x11ff_0000 }
  var scene = scene_of([sheet(5.0, 0.8, 0x7fff_ffff)], flakes: [flake])
  scene.pixels.fill(0xab00_0000)
  for frame in both_frames(scene) {
    expect frame.all(pixel => pixel >> 24 == 0xab)
    expect_color(frame, 8, 8, [245, 41, 41])
    expect_color(frame, 20, 20, [204; 3])
  }

  expect totals(scene) == (265, 1033)
}

test "a flake outside the frame streaks into it, whichever way it's blown" {
  flake = Flake { x: -4.5, y: 8.5, radius: 3.0, depth: 5.0, opacity: 1.0, streak_x: 20.0 }
  scene = scene_of([], flakes: [flake])
  for frame in both_frames(scene) {
    for x in 0..=5 { expect_color(frame, x, 8, [33; 3]) }
    expect_color(frame, 7, 8, [10; 3])
    expect_color(frame, 8, 8, [0; 3])
  }

  expect totals(scene) == (40, 40)

  reversed = scene_of([], flakes: [Flake { ..flake, streak_x: -20.0 }])
  expect both_frames(reversed) == both_frames(scene) and reversed.work() == scene.work()
}

test "snow against the sky saves nothing at the horizon, whether its tiles are full or reduced" {
  scene =
    scene_of([sheet(30.0, 0.8)]).with_depths((_, y) => if y < 8 { F32.infinity() } else { 20.0 })
  for frame in both_frames(scene) {
    expect_grays(frame, (_, y) => if y < 8 { 204 } else { 0 })
  }

  full = TileWork { resolution: :full, puffs: 1 }
  bare = TileWork { resolution: :reduced, puffs: 0 }
  expect scene.work().tiles == [full, full, bare, bare] and totals(scene) == (512, 512)

  var no_edges = copy scene
  no_edges.options.edge_threshold = F32.infinity()
  unreduced = TileWork { resolution: :reduced, puffs: 1, unreduced: 1 }
  expect both_frames(no_edges) == both_frames(scene)
  expect no_edges.work().tiles == [unreduced, unreduced, bare, bare]
  expect totals(no_edges) == (512, 512)
}

test "a small puff that's left out among a tile's surfaces is counted as unreduced" {
  mote = Puff { x: 6.93, y: 6.93, radius: 0.5, depth: 11.5, opacity: 0.8 }
  scene = scene_of([haze, mote], sharp).with_depths((x, _) => if x == 0 { 10.0 } else { 13.0 })
  expect_even(scene, [5; 3])
  expect resolutions(scene) == [:reduced; 4] and totals(scene) == (512, 1280)
  expect scene.work().tiles[0] == TileWork { resolution: :reduced, puffs: 2, unreduced: 1 }
}

test "a tile that's drawn both ways counts its flake's blends once" {
  speck = Puff { x: 8.5, y: 12.5, radius: 2.0, depth: 11.5, opacity: 0.8 }
  flake = Flake { x: 7.5, y: 4.5, radius: 1.5, depth: 11.0, opacity: 0.8 }
  scene = scene_of([haze, speck], sharp, [flake])
    .with_depths((x, _) => if x is 6 | 7 { 10.0 } else { 13.0 })
  for frame in both_frames(scene) {
    for y in 0..32 {
      for x in 6..=7 { expect_color(frame, x, y, [5; 3]) }
    }

    expect_color(frame, 8, 4, [67; 3])
    expect_color(frame, 9, 12, [118; 3])
  }

  expect resolutions(scene)[0] == :full and flake_blends(scene)[0] == 3
  expect totals(scene) == (707, 1283)
}
