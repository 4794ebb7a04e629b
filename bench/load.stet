// Times 300 frames in a row of the chair lift at 1920 x 1080, under 30,000 puffs that drift.
//
// It prints a checksum of every frame and report, so that two builds can be compared. A number as
// an argument scales the puffs' opacity, --flakes adds 30,000 flakes, and --full times draw_full.
import random
import thicksnow { Flake, Puff, Work }
import ../demo/lift { Scene }

const frame_count = 300
const puff_count = 30_000
const flake_count = 30_000

// The puffs and flakes wrap around this many pixels outside the frame.
const margin: F32 = 100.0

// A puff, and how far it moves in a frame.
data Drifter { puff: Puff, across: F32, down: F32, away: F32 }

fn main() {
  var thickness = 1.0, has_flakes = false, is_full = false
  for arg in Env.args() {
    match arg {
      "--flakes" => has_flakes = true
      "--full" => is_full = true
      else => thickness = arg.to_float() else panic("expected a number, --flakes or --full")
    }
  }

  scene = lift.scene(1920, 1080)
  var rng = random.new(5)
  var drifters = List.filled_by(puff_count, _ => any_drifter(edit rng, scene, thickness))
  var flakes =
    List.filled_by(if has_flakes { flake_count } else { 0 }, _ => any_flake(edit rng, scene))
  var frame = copy scene.pixels, puffs = List<Puff>(), times = List<Duration>(), checksum: u64 = 0
  for _ in 0..frame_count {
    puffs.clear()
    for edit drifter in drifters {
      drifter.drift(scene)
      puffs.push(drifter.puff)
    }

    for edit flake in flakes {
      flake.x = wrapped(flake.x + flake.streak_x, F32(scene.width))
      flake.y = wrapped(flake.y + flake.streak_y, F32(scene.height))
    }

    frame.copy_from(scene.pixels)
    start = Clock.monotonic()
    work = if is_full {
      thicksnow.draw_full(
        edit frame,
        scene.depths,
        scene.width,
        scene.height,
        puffs,
        flakes: flakes,
      )
    } else {
      thicksnow.draw(edit frame, scene.depths, scene.width, scene.height, puffs, flakes: flakes)
    }

    times.push(Clock.monotonic() - start)
    checksum = checksum *% 31 +% checksum_of(frame, work)
  }

  Console.print("checksum {checksum.hex(16)}")
  total = times.sum(time => time.float_seconds())
  median = 1000.0 * times.sorted()[frame_count / 2].float_seconds()
  Console.print("{total.to_fixed(2)} s in draw, and {median.to_fixed(2)} ms for the median frame")
}

fn any_drifter(edit rng: random.Rng, scene: Scene, thickness: F64) -> Drifter {
  x = between(edit rng, -margin, F32(scene.width) + margin)
  y = between(edit rng, -margin, F32(scene.height) + margin)
  at = y.to_int_clamped(0, scene.height - 1) * scene.width + x.to_int_clamped(0, scene.width - 1)
  surface = min(scene.depths[at], 120.0)

  // Three in five are in front of the surface, one is close against it and one is behind it.
  depth = match rng.below(5) {
    0 => surface - between(edit rng, 0.0, 1.0)
    1 => surface + between(edit rng, 0.0, 20.0)
    else => between(edit rng, 2.0, surface)
  }

  is_small = rng.below(5) == 0
  Drifter {
    puff: Puff {
      x,
      y,
      radius: if is_small { between(edit rng, 4.0, 25.0) } else { between(edit rng, 25.0, 250.0) },
      depth,
      opacity: F32(thickness) * between(edit rng, 0.005, 0.04),
      color: lift.mix(0xc4_d0_e2, 0xff_ff_ff, rng.float()),
    },
    across: between(edit rng, 1.0, 4.0),
    down: between(edit rng, -0.2, 0.4),
    away: between(edit rng, -0.003, 0.003),
  }
}

// Flakes start where puffs do, at the same depths, and blow every way.
fn any_flake(edit rng: random.Rng, scene: Scene) -> Flake {
  Puff { x, y, depth, color, .. } = any_drifter(edit rng, scene, 1.0).puff
  (length, heading) = (between(edit rng, 0.0, 40.0), between(edit rng, 0.0, 360.0).to_radians())
  Flake {
    x,
    y,
    radius: between(edit rng, 0.3, 3.0),
    depth,
    opacity: between(edit rng, 0.5, 1.0),
    color,
    streak_x: length * heading.cos(),
    streak_y: length * heading.sin(),
  }
}

fn between(edit rng: random.Rng, low: F32, high: F32) -> F32 {
  low + (high - low) * F32(rng.float())
}

fn Drifter.drift(edit self, scene: Scene) {
  @puff.x = wrapped(@puff.x + @across, F32(scene.width))
  @puff.y = wrapped(@puff.y + @down, F32(scene.height))
  @puff.depth += @away
}

fn wrapped(place: F32, side: F32) -> F32 {
  span = side + 2.0 * margin
  if place > side + margin { place - span } else if place < -margin { place + span } else { place }
}

simd fn checksum_of(frame: [u32], work: Work) -> u64 {
  var sum: u32 = 0
  for at, pixel in frame { sum +%= pixel *% (2 *% u32.wrap(at) +% 1) }
  u64(sum) +% (u64(work.blends()) <<% 20) +% u64(work.full_blends())
}
