// Times both calls on the demo's scene under snow that has faded or shrunk to nothing, and under
// the widest fog. Those can lead to subnormal numbers, which a processor is slow with. Only a clock
// shows that, since the steps are the same. test/faded.sh runs this, and it fails if any is slower.
import thicksnow { Flake, Options, Puff, Resolution }
import ../demo/lift { Scene }

// Snow that's no slower keeps up in at least half of the rounds, however busy the machine is. So it
// falls short of this in under one run in a million.
const rounds_to_win = 5
const most_rounds = 40

// How much longer a call may take, and still have kept up.
const noise = 1.1

data Snow { puffs: List<Puff> = [], flakes: List<Flake> = [], options: Options = Options {} }

fn main() -> u8 {
  scene = lift.scene(1920, 1080)
  (puffs, flurry) = (lift.blizzard(scene, 30_000), Snow { flakes: lift.flakes(scene, 30_000) })
  var slow = List<Text>()
  for opacity in [F32(1e-6), 1e-12, 1e-20, 1e-34, 1e-38, 1e-45] {
    if is_slower(scene, gust(puffs, opacity), gust(puffs, 0.01)) {
      slow.push("puffs with an opacity of {opacity}")
    }
  }

  faded = Snow { flakes: flurry.flakes.map(it => Flake { ..it, opacity: 1e-38 }) }
  if is_slower(scene, faded, flurry) { slow.push("flakes with an opacity of 1e-38") }
  for radius in [F32(1e-19), 1e-21] {
    shrunk = Snow { flakes: flurry.flakes.map(it => Flake { ..it, radius }) }
    if is_slower(scene, shrunk, flurry) { slow.push("flakes with a radius of {radius}") }
  }

  for radius in [F32(1e38), F32.max_value()] {
    if is_slower(scene, fog(radius), fog(1e6)) { slow.push("fog with a radius of {radius}") }
  }

  // This is the limit in README.md.
  longest = Snow { ..gust(puffs, 1e-12), options: Options { fade_distance: 1e9 } }
  long = Snow { ..gust(puffs, 0.01), options: Options { fade_distance: 1000.0 } }
  if is_slower(scene, longest, long) { slow.push("a fade distance of a billion") }

  for name in slow { Log.line("too slow: {name}") }
  if slow.is_empty() { 0 } else { 1 }
}

fn gust(puffs: [Puff], opacity: F32) -> Snow {
  Snow { puffs: puffs.map(it => Puff { ..it, opacity }) }
}

fn fog(radius: F32) -> Snow {
  Snow { puffs: List.filled(100, Puff { x: 960.0, y: 540.0, radius, depth: 5.0, opacity: 0.01 }) }
}

fn is_slower(scene: Scene, snow: Snow, usual: Snow) -> Bool {
  not keeps_up(scene, snow, usual, :reduced) or not keeps_up(scene, snow, usual, :full)
}

fn keeps_up(scene: Scene, snow: Snow, usual: Snow, resolution: Resolution) -> Bool {
  var wins = 0
  for _ in 0..most_rounds {
    if seconds(scene, snow, resolution) <= noise * seconds(scene, usual, resolution) { wins += 1 }
    if wins == rounds_to_win { return true }
  }

  false
}

fn seconds(scene: Scene, snow: Snow, resolution: Resolution) -> F64 {
  Scene { width, height, depths, .. } = scene
  Snow { puffs, flakes, options } = snow
  var frame = copy scene.pixels
  start = Clock.monotonic()
  _ = match resolution {
    :reduced => thicksnow.draw(edit frame, depths, width, height, puffs, options, flakes)
    :full => thicksnow.draw_full(edit frame, depths, width, height, puffs, options, flakes)
  }

  (Clock.monotonic() - start).float_seconds()
}
