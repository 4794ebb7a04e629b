// The three promises in SPEC.md, those for flakes and small puffs, and that a refusal changes
// nothing.
import thicksnow { Options, Puff }
import ./checks { expect_no_tint, expect_no_trace_of_flakes, expect_refused }
import ./model
import ./scenes {
  Scene, any_scene, crowded_scene, flaky_scene, mote_scene, sharp_scene, snowy_rough_scene, wall,
}

const fog = Puff { x: 8.0, y: 8.0, radius: 500.0, depth: 10.0, opacity: 0.9 }

test "taking away the snow behind a pixel doesn't change it" (seed: u32, chosen: u16) {
  scene = any_scene(seed)
  expect_no_tint(scene, scene.depths[chosen % scene.depths.size])
}

test "hidden snow changes no pixel among slats, nets and leaves" (seed: u32, chosen: u16) {
  scene = snowy_rough_scene(seed)
  expect_no_tint(scene, scene.depths[chosen % scene.depths.size])
}

test "hidden snow changes no pixel with flakes among the puffs" (seed: u32, chosen: u16) {
  scene = flaky_scene(seed)
  expect_no_tint(scene, scene.depths[chosen % scene.depths.size])
}

test "hidden snow changes no pixel with a sharp radius" (seed: u32, chosen: u16) {
  for scene in [sharp_scene(seed), mote_scene(seed)] {
    expect_no_tint(scene, scene.depths[chosen % scene.depths.size])
    expect_no_tint(scene, scene.depths.min() else never)
  }
}

test "hidden puffs change no pixel, even if they're the most opaque of hundreds" (
  seed: u32,
  chosen: u16,
) {
  var scene = crowded_scene(seed)
  limit = scene.depths[chosen % scene.depths.size]
  for edit puff in scene.puffs {
    if puff.depth >= limit { puff.opacity = 1.0 }
  }

  expect_no_tint(scene, limit)
}

// The most opaque puff, hidden or not, decides how long the whiteout cutoff is left out. A mistake
// there is worth under a quarter of a level, so it takes many different pixels to show one.
test "an opaque puff behind a wall doesn't move the point where it's whited out" {
  opacity: F32 = each(0.03, 0.06, 0.12, 0.2, 0.3, 0.45)
  count = Int(9.0 / opacity)
  puffs = List.filled_by(count, i => Puff { ..fog, radius: 40.0, opacity, color: u32(i * 997) })
  var scene = wall(16, 16, 20.0, puffs + [Puff { ..fog, depth: 20.0, opacity: 1.0 }])
  scene.pixels.fill(0xff_ffff)
  expect_no_tint(scene, 20.0)
}

// One near pixel has the fog blended at every pixel, starting from the light that the veil leaves.
test "an opaque puff behind a wall doesn't move the whiteout of fog that's behind a veil" {
  // The veil is many faint puffs, since an opaque one would turn the shortcut off in both frames.
  faint = Puff { ..fog, radius: 60.0, opacity: 0.06 }
  veil = List.filled(each(12, 40, 75), Puff { ..faint, depth: 5.0, color: 0 })
  puffs = List.filled(200, Puff { ..faint, depth: 18.0 })
  var scene = wall(16, 16, 20.0, veil + puffs + [Puff { ..fog, depth: 20.0, opacity: 1.0 }])
  scene.depths[0] = 17.0
  expect_no_tint(scene, 20.0)
}

// Between a sample that's whited out and one that isn't, a pixel's light can be under the cutoff.
// Blending a hidden puff behind it mustn't cut it off.
test "a puff behind a wall doesn't change the rim of a whiteout that's enlarged" {
  veil = List.filled_by(each(20..40), i => Puff {
    ..fog,
    radius: 20.0,
    opacity: 0.3,
    color: u32(i * 99_991),
  })

  var scene = wall(16, 16, 20.0, veil + [Puff { ..fog, depth: 20.0 }])
  scene.pixels.fill(0xff_ffff)
  scene.depths[0] = 21.0
  expect_no_tint(scene, 20.0)
}

test "a cable stays black against the snow behind it, even in a reduced tile" {
  var scene = wall(16, 16, F32.infinity(), [fog])
  scene.options.edge_threshold = F32.infinity()
  offset = each(0..16)
  is_upright = each(true, false)
  for i in 0..16 {
    scene.depths[if is_upright { i * 16 + offset } else { offset * 16 + i }] = 5.0
  }

  for at, pixel in scene.drawn() {
    line = if is_upright { at % 16 } else { at / 16 }
    if line == offset {
      expect pixel == 0
    } else {
      // The sky beside it has no dark halo.
      expect pixel & 255 >= 228
    }
  }
}

fn expect_exact_edges(scene: Scene) {
  frame = scene.drawn()
  full = scene.drawn_full()
  for tile in model.tiles(scene) {
    if model.exceeds_threshold(scene, tile) { expect tile.all(at => frame[at] == full[at]) }
  }
}

test "a tile over the threshold matches the full-resolution frame exactly" (seed: u32) {
  expect_exact_edges(any_scene(seed))
}

test "a tile over the threshold is exact among hundreds of puffs" (seed: u32) {
  expect_exact_edges(crowded_scene(seed))
}

test "a tile over the threshold is exact with flakes" (seed: u32) {
  expect_exact_edges(flaky_scene(seed))
}

test "a tile over the threshold is exact with a sharp radius" (seed: u32) {
  expect_exact_edges(sharp_scene(seed))
}

test "with flakes alone, every tile matches the full-resolution frame" (seed: u32) {
  scene = Scene { ..flaky_scene(seed), puffs: [] }
  expect scene.drawn() == scene.drawn_full()
}

test "one pixel anywhere in a tile is enough to put it over the threshold" {
  var scene = wall(16, 16, 20.0, [Puff { ..fog, radius: 6.0 }])
  expect scene.drawn() != scene.drawn_full()
  scene.depths[each(0..16) * 17] = each(15.9, 24.1)
  expect scene.drawn() == scene.drawn_full()
}

fn expect_unreached_unchanged(scene: Scene) {
  for frame in [scene.drawn(), scene.drawn_full()] {
    for at, pixel in frame {
      if not scene.puffs.any(puff => model.reaches(scene, puff, at)) {
        expect pixel == scene.pixels[at]
      }
    }
  }
}

test "a pixel that no snow reaches is unchanged" (seed: u32) {
  expect_unreached_unchanged(snowy_rough_scene(seed))
  expect_unreached_unchanged(any_scene(seed))
  expect_unreached_unchanged(Scene { ..sharp_scene(seed), flakes: [] })
}

test "a pixel that hundreds of puffs just miss is unchanged" (seed: u32, chosen: u16) {
  var scene = crowded_scene(seed)
  at = chosen % scene.depths.size
  (x, y) = (F32(at % scene.width) + 0.5, F32(at / scene.width) + 0.5)
  for edit puff in scene.puffs {
    distance = ((puff.x - x).powi(2) + (puff.y - y).powi(2)).sqrt()
    if puff.depth < scene.depths[at] { puff.radius = min(puff.radius, 0.999 * distance) }
  }

  expect not scene.puffs.any(puff => model.reaches(scene, puff, at))
  expect_unreached_unchanged(scene)
}

test "a pixel right on a puff's rim is unchanged" {
  radius: F32 = each(5.0, 10.0, 13.0)
  scene = wall(32, 32, 20.0, [Puff { ..fog, x: 15.5, y: 15.5, radius }])
  for at, pixel in scene.drawn() {
    if not model.reaches(scene, scene.puffs[0], at) { expect pixel == 0 }
  }
}

test "a pixel that no flake reaches is what it would be with no flakes" (seed: u32) {
  expect_no_trace_of_flakes(flaky_scene(seed))
}

test "with a sharp radius, flakes leave no trace on a pixel that none reaches" (seed: u32) {
  expect_no_trace_of_flakes(sharp_scene(seed))
}

fn small_puffs_reaching(scene: Scene, tile: [Int], slack: F64) -> List<Puff> {
  scene.puffs.filter(puff => tile.any(at => model.small_puff_reaches(scene, puff, at, slack)))
}

test "a tile that a small puff reaches is full, and exact at each pixel that's beyond that puff" (
  seed: u32,
) {
  scene = sharp_scene(seed)
  (frame, full, work) = (scene.drawn(), scene.drawn_full(), scene.work())
  for i, tile in model.tiles(scene) {
    nearest = small_puffs_reaching(scene, tile, -1e-5).map(puff => puff.depth).min() else continue
    expect work.tiles[i].resolution == :full and work.tiles[i].unreduced == 0
    expect tile.all(at => scene.depths[at] <= nearest or frame[at] == full[at])
  }
}

fn without_small_puffs(scene: Scene, kept: [Puff] = []) -> Scene {
  Scene {
    ..scene,
    puffs: scene.puffs.filter(puff => puff.radius >= scene.options.sharp_radius or kept.has(puff)),
  }
}

test "a small puff changes no pixel in a tile where it reaches none" (seed: u32, chosen: u8) {
  scene = mote_scene(seed)
  tiles = model.tiles(scene)
  tile = tiles[chosen % tiles.size]
  without = without_small_puffs(scene, small_puffs_reaching(scene, tile, 1e-5))
  pairs = [(scene.drawn(), without.drawn()), (scene.drawn_full(), without.drawn_full())]
  for (frame, other) in pairs { expect tile.all(at => frame[at] == other[at]) }
}

fn expect_no_trace_of_small_puffs(scene: Scene) {
  (frame, other) = (scene.drawn(), without_small_puffs(scene).drawn())
  for tile in model.tiles(scene) {
    small = small_puffs_reaching(scene, tile, 1e-5)
    for at in tile {
      expect frame[at] == other[at] or small.any(puff => puff.depth < scene.depths[at])
    }
  }
}

test "a pixel that hides all of its tile's small puffs is what it would be with none" (seed: u32) {
  expect_no_trace_of_small_puffs(sharp_scene(seed))
  expect_no_trace_of_small_puffs(mote_scene(seed))
}

test "the sharp radius changes no full frame, and only the counts of tiles it makes full" (
  seed: u32,
) {
  for scene in [sharp_scene(seed), mote_scene(seed)] {
    without = Scene { ..scene, options: Options { ..scene.options, sharp_radius: 0.0 } }
    (work, other_work) = (scene.work(), without.work())
    for i, tile in model.tiles(scene) {
      if small_puffs_reaching(scene, tile, 1e-5).is_empty() {
        expect work.tiles[i] == other_work.tiles[i]
      }
    }

    expect work.full_blends() == other_work.full_blends()
    expect scene.drawn_full() == without.drawn_full()
  }
}

test "a refused call changes nothing" {
  var scene = wall(40, 40, 20.0, [fog])
  scene.pixels.fill(7)
  scene.depths[40 * 40 - 1] = F32.nan()
  expect_refused(scene, :bad_depth(1599))
}
