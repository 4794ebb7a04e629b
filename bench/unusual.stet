// Times draw on tiny and unusual input, with a checksum of each frame for comparing two builds.
import random
import thicksnow { Flake, Puff }
import ../demo/lift { Scene }

fn main() {
  time("1 x 1, one puff", wall(1, 1), 1, 5.0, 0.5)
  time("32 x 32, ten puffs", wall(32, 32), 10, 20.0, 0.5)
  time("160 x 90, 500 puffs", lift.scene(160, 90), 500, 30.0, 0.1)
  scene = lift.scene(1920, 1080)
  time("no puffs", scene, 0, 0.0, 0.0)
  time("200 puffs", scene, 200, 100.0, 0.5)
  time("opaque puffs", scene, 30_000, 250.0, 1.0)
  time("puffs that fill the frame", scene, 3000, 5000.0, 0.01)
  time("300,000 tiny puffs", scene, 300_000, 4.0, 0.8)
  time("a depth for every pixel", leaves(1920, 1080), 10_000, 250.0, 0.05)
  time("500,000 x 2", wall(500_000, 2), 30_000, 250.0, 0.1)
  time("2 x 100,000", wall(2, 100_000), 30_000, 250.0, 0.1)
  time("7680 x 4320, a million puffs", wall(7680, 4320), 1_000_000, 60.0, 0.1)
  time_flakes("3,000 level streaks of 1,000 pixels", scene, 3000, 1000.0, 0.0)
  time_flakes("3,000 diagonal streaks of 1,000 pixels", scene, 3000, 707.0, 707.0)
  time_flakes("3,000 diagonal streaks of 100 pixels", scene, 3000, 70.7, 70.7)
  time_flakes("32 x 32, 100,000 flakes", wall(32, 32), 100_000, 1.0, 1.0)
  time_flakes("500,000 x 2, with flakes", wall(500_000, 2), 30_000, 30.0, 10.0)
  time_flakes("2 x 100,000, with flakes", wall(2, 100_000), 30_000, 30.0, 10.0)
  time_flakes("7680 x 4320, a million flakes", wall(7680, 4320), 1_000_000, 30.0, 10.0)
}

fn wall(width: Int, height: Int) -> Scene {
  count = width * height
  Scene { width, height, pixels: List.filled(count, u32(0)), depths: List.filled(count, F32(90)) }
}

fn leaves(width: Int, height: Int) -> Scene {
  var scene = wall(width, height), rng = random.new(3)
  for edit depth in scene.depths { depth = F32(100.0 * rng.float()) }
  scene
}

fn time(name: Str, scene: Scene, count: Int, most_radius: F64, most_opacity: F64) {
  var rng = random.new(count)
  puffs = List.filled_by(count, _ => Puff {
    x: F32(F64(scene.width) * rng.float()),
    y: F32(F64(scene.height) * rng.float()),
    radius: F32(most_radius * rng.float()),
    depth: F32(100.0 * rng.float()),
    opacity: F32(most_opacity * rng.float()),
    color: u32.wrap(rng.next()),
  })

  time_calls(name, scene, puffs, [])
}

fn time_flakes(name: Str, scene: Scene, count: Int, streak_x: F32, streak_y: F32) {
  var rng = random.new(count)
  flakes = List.filled_by(count, _ => Flake {
    x: F32(F64(scene.width) * rng.float()),
    y: F32(F64(scene.height) * rng.float()),
    radius: F32(3.0 * rng.float()),
    depth: F32(5.0 * rng.float()),
    opacity: 0.8,
    color: u32.wrap(rng.next()),
    streak_x,
    streak_y,
  })

  time_calls(name, scene, [], flakes)
}

fn time_calls(name: Str, scene: Scene, puffs: [Puff], flakes: [Flake]) {
  var frame = copy scene.pixels, times = List<Duration>()

  // A tiny call is timed a thousand at a time.
  calls = if frame.size + flakes.size < 2000 { 1000 } else { 1 }
  for _ in 0..9 {
    frame.copy_from(scene.pixels)
    start = Clock.monotonic()
    for _ in 0..calls {
      _ = thicksnow.draw(edit frame, scene.depths, scene.width, scene.height, puffs, flakes: flakes)
    }

    times.push(Clock.monotonic() - start)
  }

  var checksum: u32 = 0
  for pixel in frame { checksum = checksum *% 31 +% pixel }
  micros = 1e6 * times.sorted()[4].float_seconds() / F64(calls)
  Console.print("{checksum.hex(8)} {micros.to_fixed(1).pad_start(10)} us  {name}")
}
