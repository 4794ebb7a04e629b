// Times draw against draw_full on the demo's scene, and says how far apart their frames are.
import thicksnow { Options, Puff }
import ../demo/lift { Scene }

const rounds = 41

fn main() {
  scene = lift.scene(1920, 1080)
  compare("6,000 puffs", scene, lift.blizzard(scene, 6000))
  compare("30,000 puffs", scene, lift.blizzard(scene, 30_000))
  wisps = lift.blizzard(scene, 30_000).map(puff => Puff { ..puff, radius: puff.radius / 8.0 })
  compare("30,000 puffs, an eighth as wide", scene, wisps)
  sharp = Options { sharp_radius: 8.0 }
  compare("6,000 puffs, with a sharp radius of 8", scene, lift.blizzard(scene, 6000), sharp)
  compare("30,000 puffs, an eighth as wide, with a sharp radius of 8", scene, wisps, sharp)
}

fn compare(name: Str, scene: Scene, puffs: [Puff], options: Options = Options {}) {
  var cheap = copy scene.pixels, full = copy scene.pixels, saved = 0.0
  cheap_ms = median_ms(scene, edit cheap, (edit frame) => {
    saved =
      thicksnow.draw(edit frame, scene.depths, scene.width, scene.height, puffs, options).saved()
  })

  full_ms = median_ms(scene, edit full, (edit frame) => {
    _ = thicksnow.draw_full(edit frame, scene.depths, scene.width, scene.height, puffs)
  })

  (worst, mean) = lift.difference(cheap, full)
  Console.print("{name}: {cheap_ms.to_fixed(1)} ms against {full_ms.to_fixed(1)} ms")
  Console.print("  {puffs.count(puff => puff.radius < options.sharp_radius)} puffs were small")
  Console.print("  {(100.0 * saved).to_fixed(0)}% of the blends were saved")
  Console.print("  channels differ by {mean.to_fixed(3)} levels on average, and {worst} at most")
}

fn median_ms<E>(scene: Scene, edit frame: [u32], draw: fn(edit [u32]) fails E) -> F64 fails E {
  var times = List<Duration>()
  for _ in 0..rounds {
    frame.copy_from(scene.pixels)
    start = Clock.monotonic()
    draw(edit frame)
    times.push(Clock.monotonic() - start)
  }

  1000.0 * times.sorted()[rounds / 2].float_seconds()
}
