// Times 300 frames in a row of the chair lift at 1920 x 1080, under 30,000 puffs that drift.
//
// It prints a checksum of every frame and report, so that two builds can be compared. An argument
// scales the puffs' opacity.
import random
import thicksnow { Puff, Work }
import ../demo/lift { Scene }

const frame_count = 300
const puff_count = 30_000

// The puffs wrap around this many pixels outside the frame.
const margin: F32 = 100.0

// A puff, and how far it moves in a frame.
data Drifter { puff: Puff, across: F32, down: F32, away: F32 }

fn main() {
  thickness = Env.args().first().map(arg => arg.to_float() else panic("expected a number")) else 1.0
  scene = lift.scene(1920, 1080)
  var rng = random.new(5)
  var drifters = List.filled_by(puff_count, _ => any_drifter(edit rng, scene, thickness))
  var frame = copy scene.pixels, puffs = List<Puff>(), times = List<Duration>(), checksum: u64 = 0
  for _ in 0..frame_count {
    puffs.clear()
    for edit drifter in drifters {
      drifter.drift(scene)
      puffs.push(drifter.puff)
    }

    frame.copy_from(scene.pixels)
    start = Clock.monotonic()
    work = thicksnow.draw(edit frame, scene.depths, scene.width, scene.height, puffs)
    times.push(Clock.monotonic() - start)
    checksum = checksum *% 31 +% checksum_of(frame, work)
  }

  Console.print("checksum {checksum.hex(16)}")
  total = times.sum(time => time.float_seconds())
  median = 1000.0 * times.sorted()[frame_count / 2].float_seconds()
  Console.print("{total.to_fixed(2)} s in draw, and {median.to_fixed(2)} ms for the median frame")
}

fn any_drifter(edit rng: random.Rng, scene: Scene, thickness: F64) -> Drifter {
  x = between(edit rng, -margin, F32(scene.width) + margin)
  y = between(edit rng, -margin, F32(scene.height) + margin)
  at = y.to_int_clamped(0, scene.height - 1) * scene.width + x.to_int_clamped(0, scene.width - 1)
  surface = min(scene.depths[at], 120.0)

  // Three in five are in front of the surface, one is close against it and one is behind it.
  depth = match rng.below(5) {
    0 => surface - between(edit rng, 0.0, 1.0)
    1 => surface + between(edit rng, 0.0, 20.0)
    else => between(edit rng, 2.0, surface)
  }

  is_small = rng.below(5) == 0
  Drifter {
    puff: Puff {
      x,
      y,
      radius: if is_small { between(edit rng, 4.0, 25.0) } else { between(edit rng, 25.0, 250.0) },
      depth,
      opacity: F32(thickness) * between(edit rng, 0.005, 0.04),
      color: lift.mix(0xc4_d0_e2, 0xff_ff_ff, rng.float()),
    },
    across: between(edit rng, 1.0, 4.0),
    down: between(edit rng, -0.2, 0.4),
    away: between(edit rng, -0.003, 0.003),
  }
}

fn between(edit rng: random.Rng, low: F32, high: F32) -> F32 {
  low + (high - low) * F32(rng.float())
}

fn Drifter.drift(edit self, scene: Scene) {
  @puff.x = wrapped(@puff.x + @across, F32(scene.width))
  @puff.y = wrapped(@puff.y + @down, F32(scene.height))
  @puff.depth += @away
}

fn wrapped(place: F32, side: F32) -> F32 {
  span = side + 2.0 * margin
  if place > side + margin { place - span } else if place < -margin { place + span } else { place }
}

simd fn checksum_of(frame: [u32], work: Work) -> u64 {
  var sum: u32 = 0
  for at, pixel in frame { sum +%= pixel *% (2 *% u32.wrap(at) +% 1) }
  u64(sum) +% (u64(work.blends()) <<% 20) +% u64(work.full_blends())
}
