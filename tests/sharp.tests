// Small puffs, on frames that are small enough to work out by hand.
import thicksnow { Flake, Options, Puff }
import ../demo/lift
import ./by_hand {
  expect_color, expect_grays, haze, red, resolutions, scene_of, sharp, sheet, totals,
}
import ./checks { expect_no_tint, expect_refused }
import ./scenes { Scene, wall }

const speck = Puff { x: 8.5, y: 8.5, radius: 2.0, depth: 5.0, opacity: 0.8 }
const red_sheet = sheet(4.0, 0.5, red)

fn is_in_first_tile(at: Int) -> Bool { at % 32 < 16 and at / 32 < 16 }

test "a speck is drawn pixel by pixel, and its tile saves nothing" {
  scene = scene_of([speck], sharp)
  expect_grays(scene.drawn(), (x, y) => {
    if 7 <= x <= 9 and 7 <= y <= 9 { [204, 115, 51][(x - 8).abs() + (y - 8).abs()] } else { 0 }
  })

  expect resolutions(scene) == [:full, :reduced, :reduced, :reduced] and totals(scene) == (256, 256)
  expect_color(scene_of([speck], Options { sharp_radius: 0.0 }).drawn(), 8, 8, [84; 3])
}

test "all the snow in a speck's tile is drawn in full, and the other tiles are as they were" {
  sharp_radius: F32 = each(8.0, 2.01, F32(2).nextafter(3.0))
  scene = scene_of([speck, red_sheet], Options { sharp_radius })
  (frame, full) = (scene.drawn(), scene.drawn_full())
  blurred = scene_of(scene.puffs).drawn()
  expect_color(frame, 8, 8, [229, 102, 102])
  expect_color(frame, 9, 8, [185, 57, 57])
  for at, pixel in frame {
    expect pixel == if is_in_first_tile(at) { full[at] } else { blurred[at] }
  }

  expect resolutions(scene) == [:full, :reduced, :reduced, :reduced]
  expect totals(scene) == (704, 1280)
}

test "a puff isn't small at the sharp radius itself, or by default" {
  by_default = scene_of([speck, red_sheet])
  scene = Scene {
    ..by_default,
    options: each(Options { sharp_radius: 2.0 }, Options { sharp_radius: 0.0 }, Options {}),
  }

  expect scene.work().tiles_at(:reduced) == 4 and scene.work().blends() == 320
  expect scene.drawn() == by_default.drawn()
  expect_color(scene.drawn(), 8, 8, [169, 42, 42])
}

test "with an infinite sharp radius, every puff is small" {
  scene = scene_of([red_sheet], Options { sharp_radius: F32.infinity() })
  expect scene.work().tiles_at(:full) == 4 and totals(scene) == (1024, 1024)
}

test "a speck has to be over a pixel's center to make its tile full" {
  expect resolutions(scene_of([Puff { ..speck, x: 14.25 }], sharp))
    == [:full, :reduced, :reduced, :reduced]

  across = scene_of([Puff { ..speck, x: 14.75 }], sharp)
  expect resolutions(across) == [:full, :full, :reduced, :reduced]
  expect_color(across.drawn(), 16, 8, [11; 3])

  middle = scene_of([Puff { ..speck, x: 16.0, y: 16.0 }], sharp)
  expect middle.work().tiles_at(:full) == 4
  expect_color(middle.drawn(), 15, 15, [156; 3])

  between = scene_of([Puff { ..speck, x: 8.0, y: 8.0, radius: 0.7 }], sharp)
  expect between.work().tiles_at(:full) == 0
}

test "a speck fades near a surface" {
  scene = scene_of([Puff { ..speck, depth: 19.5 }], sharp)
  expect resolutions(scene)[0] == :full
  expect_color(scene.drawn(), 8, 8, [102; 3])
  expect_color(scene.drawn(), 9, 8, [57; 3])
}

test "a speck that can't be seen costs nothing" {
  unseen = each(
    Puff { ..speck, opacity: 0.0 },
    Puff { ..speck, radius: 0.0 },
    Puff { ..speck, depth: 20.0 },
  )

  scene = scene_of([unseen, red_sheet], sharp)
  expect scene.work().tiles_at(:reduced) == 4 and scene.work().blends() == 256
  expect scene.drawn() == scene_of([red_sheet], sharp).drawn()
}

test "a flake is never a small puff" {
  flake = Flake { x: 8.5, y: 8.5, radius: 2.0, depth: 5.0, opacity: 0.8 }
  scene = scene_of([red_sheet], sharp, [flake])
  expect scene.work().tiles_at(:reduced) == 4 and totals(scene) == (265, 1033)
}

test "a speck behind a whiteout still makes its tile full" {
  expect resolutions(scene_of([speck, Puff { ..red_sheet, opacity: 1.0 }], sharp))[0] == :full
}

// A post at a depth of 17 in the first 8 columns, behind a puff that enlarging doesn't get exactly.
fn post_scene(small: Puff, sharp_radius: F32 = 8.0) -> Scene {
  scene_of([Puff { ..speck, radius: 8.0 }, small], Options { sharp_radius })
    .with_depths((x, _) => if x < 8 { 17.0 } else { 20.0 })
}

test "a speck that's hidden at every pixel that it's over leaves its tile reduced" {
  hidden = Puff { ..speck, x: 4.5, depth: each(17.0, 18.0) }
  expect post_scene(hidden).work() == post_scene(hidden, 0.0).work()
  expect post_scene(hidden).drawn() == post_scene(hidden, 0.0).drawn()
}

test "a speck that shows beside a post is sharp, and doesn't change the post" {
  small = Puff { ..speck, x: each(8.5, 12.5), depth: each(17.0, 18.0) }
  scene = post_scene(small)
  (frame, full, blurred) = (scene.drawn(), scene.drawn_full(), post_scene(small, 0.0).drawn())
  expect_no_tint(scene, 17.0)
  expect frame[32 * 8 + 7] != full[32 * 8 + 7]
  for at, pixel in frame {
    expect pixel == if is_in_first_tile(at) and at % 32 >= 8 { full[at] } else { blurred[at] }
  }

  expect resolutions(scene) == [:full, :reduced, :reduced, :reduced] and totals(scene) == (512, 512)
}

test "a speck doesn't change a slope that hides it, though its tile is reported as full" {
  larger = Puff { ..speck, y: 12.5, radius: 8.0 }
  scene = scene_of([Puff { ..speck, y: 2.5, depth: 19.0 }, larger], sharp)
    .with_depths((_, y) => 20.0 - F32(y) / 8.0)
  expect resolutions(scene)[0] == :full
  expect_no_tint(scene, 19.0)
  expect_color(scene.drawn(), 7, 12, [185; 3])
  expect_color(scene.drawn_full(), 7, 12, [198; 3])
}

test "a speck in front of a post makes the whole tile match the full-resolution frame" {
  scene = post_scene(Puff { ..speck, x: 12.5, depth: 16.99 })
  expect scene.drawn() == scene.drawn_full()
}

// It's between four pixels' centers, and right over one of the samples of a reduced tile.
const mote = Puff { x: 6.93, y: 6.93, radius: 0.5, depth: 5.0, opacity: 0.8 }

test "a mote that reaches no pixel changes none, and is still counted" {
  scene = scene_of([haze, Puff { ..mote, depth: each(5.0, 3.0, 19.5) }], sharp)
  expect_color(scene.drawn(), 6, 6, [5; 3])
  expect scene.drawn() == scene_of([haze], sharp).drawn()
  expect scene.work().tiles_at(:reduced) == 4 and totals(scene) == (320, 1280)
}

test "a mote that reaches no pixel changes none in a tile that has a flake" {
  flake = Flake { x: 10.5, y: 10.5, radius: 1.5, depth: 4.5, opacity: 0.8 }
  scene = scene_of([haze, mote], sharp, [flake])
  expect scene.drawn() == Scene { ..scene, puffs: [haze] }.drawn()
  expect_color(scene.drawn(), 10, 10, [205; 3])
  expect totals(scene) == (329, 1289)
}

test "a mote that isn't small is still enlarged, and one that's on a pixel is sharp" {
  options = Options { sharp_radius: each(0.0, 0.5) }
  expect_color(scene_of([haze, mote], options).drawn(), 6, 6, [133; 3])

  scene = scene_of([haze, Puff { ..mote, x: 6.5, y: 6.5 }], sharp)
  expect_color(scene.drawn(), 6, 6, [205; 3])
  expect resolutions(scene)[0] == :full and totals(scene) == (704, 1280)
}

test "a small puff that reaches one tile doesn't change the next, which it only touches" {
  small = Puff { x: 15.8, y: 7.0, radius: 0.85, depth: 5.0, opacity: 1.0 }
  scene = scene_of([haze, small], sharp)
  (frame, alone) = (scene.drawn(), scene_of([haze], sharp).drawn())
  expect_color(frame, 15, 6, [75; 3])
  expect_color(frame, 16, 6, [5; 3])
  for at, pixel in frame { expect is_in_first_tile(at) or pixel == alone[at] }
  expect resolutions(scene) == [:full, :reduced, :reduced, :reduced]
  expect totals(scene) == (768, 1536)
}

test "a mote doesn't change a post that hides the small puff that makes their tile full" {
  scene = scene_of([haze, mote, Puff { ..speck, y: 12.5, depth: 11.5 }], sharp)
    .with_depths((x, _) => if x is 6 | 7 { 10.0 } else { 13.0 })
  (frame, alone) = (scene.drawn(), Scene { ..scene, puffs: [haze] }.drawn())
  expect_color(frame, 9, 12, [118; 3])
  expect_color(frame, 6, 6, [5; 3])
  for at, pixel in frame { expect scene.depths[at] == 13.0 or pixel == alone[at] }
  expect resolutions(scene)[0] == :full and totals(scene) == (960, 1536)
}

test "a heap of larger puffs has a rough rim, unless the sharp radius is above theirs" {
  (count, radius, opacity, worst): (Int, F32, F32, Int) =
    each((40, 16.0, 0.5, 39), (200, 16.0, 1.0, 111), (40, 64.0, 0.5, 5))
  puff = Puff { x: 128.0, y: 128.0, radius, depth: 5.0, opacity }
  var scene = wall(256, 256, 20.0, List.filled(count, puff))
  full = scene.drawn_full()
  expect lift.difference(scene.drawn(), full).0 == worst

  scene.options.sharp_radius = radius + 1.0
  expect scene.drawn() == full
}

test "a bad sharp radius is refused, after a bad threshold and before a bad puff" {
  var scene = scene_of([speck], Options { sharp_radius: each(-1.0, F32.nan()) })
  expect_refused(scene, :bad_sharp_radius)

  scene.puffs.push(Puff { ..speck, opacity: 2.0 })
  expect_refused(scene, :bad_sharp_radius)

  scene.options.edge_threshold = -1.0
  expect_refused(scene, :bad_edge_threshold)
}
