// Flakes in among the puffs, on frames that are small enough to work out by hand.
import random
import thicksnow { Flake }
import ./by_hand { blue, expect_color, expect_grays, flake_blends, green, red, scene_of, sheet }
import ./checks { expect_refused }
import ./model
import ./scenes { Scene, wall }

const dot = Flake { x: 8.5, y: 8.5, radius: 1.5, depth: 5.0, opacity: 0.8 }

fn is_under_dot(x: Int, y: Int) -> Bool { 7 <= x <= 9 and 7 <= y <= 9 }

fn dot_level(x: Int, y: Int) -> Int {
  if is_under_dot(x, y) { [204, 63, 3][(x - 8).abs() + (y - 8).abs()] } else { 0 }
}

test "a dot is drawn pixel by pixel in a reduced tile" {
  scene = scene_of([], flakes: [dot])
  expect_grays(scene.drawn(), dot_level)
  work = scene.work()
  expect work.tiles_at(:reduced) == 4 and flake_blends(scene) == [9, 0, 0, 0]
  expect work.blends() == 9 and work.full_blends() == 9 and work.saved() == 0.0
}

test "a flake that's smaller than a pixel shows in each of the four tiles that it's between" {
  flake = Flake { x: 16.0, y: 16.0, radius: 0.5, depth: 5.0, opacity: 0.9 }
  scene = scene_of([], flakes: [flake])
  expect_grays(scene.drawn(), (x, y) => if 15 <= x <= 16 and 15 <= y <= 16 { 15 } else { 0 })
  expect flake_blends(scene) == [1, 1, 1, 1]
}

test "a streak spreads a flake's light along its path" {
  flake = Flake { ..dot, x: 16.5, opacity: 1.0, streak_x: 6.0 }
  scene = scene_of([], flakes: [flake])
  frame = scene.drawn()
  for x in 0..32 {
    expect_color(frame, x, 8, [if 13 <= x <= 19 { 51 } else if 12 <= x <= 20 { 16 } else { 0 }; 3])
  }

  expect flake_blends(scene) == [12, 15, 0, 0]

  rising = Flake { ..flake, y: 16.5, radius: 3.0, streak_x: 12.0, streak_y: -16.0 }
  diagonal = scene_of([], flakes: [rising]).drawn()
  for (x, y) in [(22, 8), (16, 16), (10, 24)] { expect_color(diagonal, x, y, [33; 3]) }
  for (x, y) in [(10, 8), (22, 24)] { expect_color(diagonal, x, y, [0; 3]) }
}

// Returns how many levels a flake adds in all to a gray of 180, which is a contrast of 75.
fn light_on_gray(flake: Flake) -> F64 {
  var scene = Scene { ..wall(64, 64, 20.0, []), flakes: [flake] }
  scene.pixels.fill(0xb4_b4b4)
  scene.drawn().sum(pixel => model.channel(pixel, 0) - 180.0)
}

test "a faint, fast flake is rounded away, and a wider one isn't" {
  faint = Flake { ..dot, x: 32.5, y: 32.5, radius: 0.5, opacity: 1.0 }
  expect light_on_gray(faint) == 20.0
  expect light_on_gray(Flake { ..faint, streak_x: 20.0 }) == 21.0
  expect light_on_gray(Flake { ..faint, y: 32.0, streak_x: 20.0 }) == 0.0
  expect light_on_gray(Flake { ..faint, streak_x: 40.0 }) == 0.0
  expect light_on_gray(Flake { ..faint, radius: 1.5, streak_x: each(0.0, 20.0) })
    .is_near(180.0, 20.0)
}

test "a flake's light holds if it changes its path by 5 levels or more" (seed: u32) {
  var rng = random.new(seed)
  radius = 0.4 + 2.6 * rng.float()
  reach = max(radius, 1.5)

  // Any streak and opacity that come to 5 levels or more. The opacity is often near the least.
  length = (75.0 * radius * radius / (5.0 * reach) - reach) * rng.float()
  least = 5.0 * reach * (reach + length) / (75.0 * radius * radius)
  opacity = least + (1.0 - least) * rng.float().powi(4)
  heading = [0.0, 45.0, 360.0 * rng.float()][rng.below(3)].to_radians()
  light = light_on_gray(Flake {
    x: F32(32.0 + rng.float()),
    y: F32(32.0 + rng.float()),
    radius: F32(radius),
    depth: 5.0,
    opacity: F32(opacity),
    streak_x: F32(length * heading.cos()),
    streak_y: F32(length * heading.sin()),
  })

  // A disc with a flake's profile has π / 3 times the square of its radius.
  expect (light / (75.0 * opacity * 1.047 * radius * radius)).is_near(1.0, 0.25)
}

test "a dot goes between two sheets, which are both still reduced" {
  sheets = [sheet(4.0, 0.5, red), sheet(6.0, 0.5, blue)]
  scene = scene_of(sheets, flakes: [dot])
  (frame, without) = (scene.drawn(), scene_of(sheets).drawn())
  expect_color(frame, 8, 8, [229, 102, 115])
  expect_color(frame, 9, 8, [159, 31, 79])
  for at, pixel in frame {
    if is_under_dot(at % 32, at / 32) { continue }
    expect_color(frame, at % 32, at / 32, [127, 0, 64])
    expect pixel == without[at]
  }

  expect scene.work().blends() == 521 and scene.work().full_blends() == 2057
}

test "at one depth, a flake is in front of a puff, and of a later flake" {
  sheets = [sheet(4.0, 0.5, red), sheet(6.0, 0.5, blue)]
  tied = scene_of(sheets, flakes: [Flake { ..dot, depth: 4.0 }])
  expect_color(tied.drawn(), 8, 8, [229, 204, 217])

  opaque = Flake { ..dot, opacity: 1.0 }
  flakes = [Flake { ..opaque, color: red }, Flake { ..opaque, color: green }]
  frame = scene_of([], flakes: flakes).drawn()
  expect_color(frame, 8, 8, [255, 0, 0])
  expect_color(frame, 9, 8, [79, 54, 0])
}

test "a post hides a dot at its own depth, and doesn't fade one that's just in front" {
  var scene = scene_of([], flakes: [dot])
  for y in 0..32 { scene.depths[32 * y + 8] = 5.0 }
  expect_grays(scene.drawn(), (x, y) => if x == 8 { 0 } else { dot_level(x, y) })
  expect scene.work().tiles[0].resolution == :full and flake_blends(scene)[0] == 6

  for y in 0..32 { scene.depths[32 * y + 8] = 5.01 }
  expect scene.drawn() == scene_of([], flakes: [dot]).drawn()
}

test "a dot shows through a fence, behind snow that's enlarged and snow that isn't" {
  (near, far) = (sheet(5.0, 0.5, red), sheet(11.0, 0.5, blue))
  scene = scene_of([near, far], flakes: [Flake { ..dot, x: 9.5, depth: 12.0 }])
    .with_depths((x, _) => if x % 2 == 0 { 10.0 } else { 13.5 })
  (frame, alone) = (scene.drawn(), Scene { ..scene, puffs: [near], flakes: [] }.drawn())
  expect_color(frame, 9, 8, [178, 51, 115])
  expect_color(frame, 9, 7, [143, 16, 79])
  for at in 0..32 * 32 by 2 {
    expect_color(frame, at % 32, at / 32, [127, 0, 0])
    expect frame[at] == alone[at]
  }

  work = scene.work()
  expect work.tiles_at(:reduced) == 4 and work.blends() == 1283 and work.full_blends() == 2051
}

test "a bad flake is refused, after any bad puff, and the frame is left as it was" {
  flakes = [dot, Flake { ..dot, streak_x: F32.infinity() }]
  expect_refused(scene_of([], flakes: flakes), :bad_flake(1))
  expect_refused(scene_of([sheet(4.0, 2.0, red)], flakes: flakes), :bad_puff(0))
}

test "a flake's blends count behind a whiteout, but not past the frame's edge" {
  whiteout = List.filled(40, sheet(each(4.0, 19.5), 0.5, red))
  scene = Scene { ..wall(9, 9, 20.0, whiteout), flakes: [Flake { ..dot, depth: 19.9 }] }
  expect flake_blends(scene) == [4]
  expect scene.drawn() == Scene { ..scene, flakes: [] }.drawn()
}
