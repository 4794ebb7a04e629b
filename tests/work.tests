import thicksnow { Puff, TileWork, Work }
import ./model
import ./scenes { Scene, any_scene, flaky_scene, sharp_scene, snowy_rough_scene, wall }

const fog = Puff { x: 8.0, y: 8.0, radius: 500.0, depth: 1.0, opacity: 0.1 }

test "a frame with no edges saves three quarters" {
  work = wall(48, 32, each(20.0, F32.infinity()), [fog, fog]).work()
  expect work.tiles_across == 3 and work.tiles_at(:reduced) == 6
  expect work.blends() == 2 * 24 * 16 and work.full_blends() == 2 * 48 * 32
  expect work.saved() == 0.75
}

test "a tile with an edge saves nothing" {
  var scene = wall(32, 16, 20.0, [fog])
  scene.depths[20] = 5.0
  work = scene.work()
  expect work.tiles.map(tile => tile.resolution) == [:reduced, :full]
  expect work.saved() == 0.375
}

test "a puff that a reduced tile blended at every pixel counts as 256 blends" {
  tile = TileWork { resolution: :reduced, puffs: 3, unreduced: 1 }
  work = Work { tiles_across: 1, tiles: [tile] }
  expect work.blends() == 2 * 64 + 256 and work.full_blends() == 3 * 256
  expect work.saved() == 0.5
}

test "flake blends add equally to both totals" {
  tile = TileWork { resolution: :reduced, puffs: 1, flake_blends: 128 }
  work = Work { tiles_across: 1, tiles: [tile] }
  expect work.blends() == 64 + 128 and work.full_blends() == 256 + 128
  expect work.saved() == 0.5
}

test "hidden snow and an empty frame cost nothing and save nothing" {
  work = wall(each(0, 32), 16, 0.5, [fog]).work()
  expect work.blends() == 0 and work.saved() == 0.0
}

test "a range has to exceed the threshold, by however little" {
  var scene = wall(2, 1, 0.0, [])
  scene.depths[0] = scene.options.edge_threshold
  expect scene.work().tiles[0].resolution == :reduced

  // In F32, this range rounds down to the threshold.
  scene.depths[0] = scene.options.edge_threshold.nextafter(9.0)
  scene.depths[1] = 0.75 * (scene.depths[0] - scene.options.edge_threshold)
  expect scene.work().tiles[0].resolution == :full
}

test "snow that's clear of a reduced tile saves three quarters, and so does any in a flat one" (
  seed: u32,
) {
  var scene = snowy_rough_scene(seed)
  for edit puff in scene.puffs { (puff.radius, puff.opacity) = (1e5, 0.5) }
  work = scene.work()
  for i, tile in model.tiles(scene) {
    depths = tile.map(at => F64(scene.depths[at]))
    (near, far) = (depths.min() else never, depths.max() else never)
    in_view = scene.puffs.filter(puff => F64(puff.depth) < far)
    expect work.tiles[i].puffs == in_view.size

    gaps = in_view.map(puff => near - F64(puff.depth))
    fade_distance = F64(scene.options.fade_distance)
    if near == far or work.tiles[i].resolution == :full {
      expect work.tiles[i].unreduced == 0
    } else {
      expect work.tiles[i].unreduced == gaps.count(gap => gap <= 0.0 or gap < fade_distance)
    }
  }
}

test "the report agrees with the model and with a full-resolution call" (seed: u32) {
  scene = any_scene(seed)
  work = scene.work()
  tiles = model.tiles(scene)
  expect work.tiles.size == tiles.size
  for i, tile in tiles {
    expect (work.tiles[i].resolution == :full) == model.exceeds_threshold(scene, tile)
    expect work.tiles[i].puffs
      >= scene.puffs.count(puff => tile.any(at => model.reaches(scene, puff, at)))
  }

  var frame = copy scene.pixels
  full = thicksnow.draw_full(edit frame, scene.depths, scene.width, scene.height, scene.puffs)
  expect full.blends() == work.full_blends() and full.saved() == 0.0
}

test "flakes change nothing in the report but their own blends" (seed: u32) {
  for scene in [flaky_scene(seed), sharp_scene(seed)] {
    expect scene.work().tiles.map(tile => TileWork { ..tile, flake_blends: 0 })
      == Scene { ..scene, flakes: [] }.work().tiles
  }
}

fn modeled_flake_blends(scene: Scene, tile: [Int], slack: F64) -> Int {
  tile.sum(at => scene.flakes.count(flake => model.flake_reaches(scene, flake, at, slack)))
}

// The model's own rounding can put a pixel that's exactly on a rim to either side of it.
test "a tile has one flake blend for each flake at each pixel that it reaches" (seed: u32) {
  scene = flaky_scene(seed)
  work = scene.work()
  for i, tile in model.tiles(scene) {
    least = modeled_flake_blends(scene, tile, -1e-9)
    most = modeled_flake_blends(scene, tile, 1e-9)
    expect least <= work.tiles[i].flake_blends <= most
  }
}
