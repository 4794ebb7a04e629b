// Checks the rules on the demo's scene at its real size, on real threads.
import thicksnow { Flake, Options, Puff }
import ../demo/lift { Scene }
import ../tests/script_checks { check, check_against_plain, check_hidden_snow, drawn }

fn main() {
  // The second size leaves partial tiles on two sides.
  for (width, height) in [(1920, 1080), (1001, 563)] {
    scene = lift.scene(width, height)
    puffs = lift.blizzard(scene, 6000)
    check_against_plain(scene, lift.blizzard(scene, 30_000))
    check_against_full(scene, puffs)
    flakes = lift.flakes(scene, 8000)
    check_against_full(scene, puffs, flakes)
    for edge_threshold in [F32(4), F32.infinity()] {
      check_hidden_snow(scene, puffs, Options { edge_threshold })
      check_hidden_snow(scene, puffs, Options { edge_threshold }, flakes)
    }

    check_unreached(scene, puffs[..200])
  }

  // The plain version is slow with flakes, so it gets a smaller frame.
  small = lift.scene(641, 361)
  check_against_plain(small, lift.blizzard(small, 3000), lift.flakes(small, 3000))
  check_widest()
}

// At the far end of the widest frame, positions have no bits to spare.
fn check_widest() {
  width = 1 << 22
  puffs = List.filled_by(40, i => Puff {
    x: F32(width - 130 * i) + 0.5,
    y: F32(i % 3),
    radius: F32(1 + 5 * i),
    depth: F32(i % 11),
    opacity: 0.3,
  })

  flakes = puffs.map(puff => Flake {
    x: puff.x,
    y: puff.y,
    radius: puff.radius / 20.0,
    depth: puff.depth,
    opacity: 1.0,
    streak_x: puff.radius,
    streak_y: 3.0,
  })

  (pixels, depths) = (List.filled(width, u32(0)), List.filled(width, F32(9.5)))
  check_against_plain(Scene { width, height: 1, pixels, depths }, puffs)
  check_against_plain(Scene { width, height: 1, pixels, depths }, puffs, flakes)
  check_against_plain(Scene { width, height: 1, pixels, depths }, puffs, flakes, Options {
    sharp_radius: 20.0,
  })
}

fn check_against_full(scene: Scene, puffs: [Puff], flakes: [Flake] = []) {
  var frame = copy scene.pixels, full = copy scene.pixels
  work = thicksnow.draw(edit frame, scene.depths, scene.width, scene.height, puffs, flakes: flakes)
  _ = thicksnow.draw_full(edit full, scene.depths, scene.width, scene.height, puffs, flakes: flakes)

  var nears = List.filled(work.tiles.size, F32.infinity())
  var fars = List.filled(work.tiles.size, F32(0))
  var differs = List.filled(work.tiles.size, false)
  for at, depth in scene.depths {
    tile = at / scene.width / 16 * work.tiles_across + at % scene.width / 16
    nears[tile] = min(nears[tile], depth)
    fars[tile] = max(fars[tile], depth)
    if frame[at] != full[at] { differs[tile] = true }
  }

  for tile in 0..work.tiles.size {
    if fars[tile] - nears[tile] > 4.0 { check(not differs[tile], "edge tiles match exactly") }
  }

  (_, mean) = lift.difference(frame, full)
  check(frame != scene.pixels and mean < 0.1, "the frame looks like the full one")

  // A smaller frame has more edges and steeper ground in each tile.
  check(work.saved() >= if scene.width == 1920 { 0.48 } else { 0.39 }, "much of the work is saved")
}

fn check_unreached(scene: Scene, puffs: [Puff]) {
  for at, pixel in drawn(scene, puffs) {
    if pixel == scene.pixels[at] { continue }
    (x, y) = (F64(at % scene.width) + 0.5, F64(at / scene.width) + 0.5)
    is_reached = puffs.any(puff => {
      squared = (x - F64(puff.x)).powi(2) + (y - F64(puff.y)).powi(2)
      puff.depth < scene.depths[at] and squared < F64(puff.radius).powi(2)
    })

    check(is_reached, "pixels that no snow reaches are unchanged")
  }
}
