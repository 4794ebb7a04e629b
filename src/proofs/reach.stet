// What's proved of a tile's sprites, which are in F32, also holds of the caller's puffs.
part of frames

// The puffs that the proofs about colors cover.
spec fn are_covered(puffs: [Puff]) -> Bool {
  rules.are_ordinary(puffs) and every puff in puffs { puff.is_acceptable() }
}

proof fn sprites_are_ordinary(all: [Sprite], puffs: [Puff]) {
  require are_covered(puffs), every sprite in all { sprite.is_among(puffs) }
  claim sprites.are_ordinary(all)

  prove every puff in puffs {
    if puff.radius > 0.0 { sprite_of(puff).is_ordinary() }
  }
}

proof fn sprite_reaches_as_its_puff(puff: Puff, x: Side, y: Int, surface: F32) {
  require 0 <= y <= (1 << 22) + 16
  require -1e9 <= puff.x <= 1e9, -1e9 <= puff.y <= 1e9
  require puff.is_drawable(), sprite_of(puff).is_ordinary(), puff.radius >= 1e-9
  require puff.depth < surface, sprite_of(puff).shape_at(center(x), center(y)) > 0.0
  claim rules.reaches(puff, x, y, surface)

  // A puff that's this wide may have been shrunk, but it reaches every pixel.
  if puff.radius > 1e15 { return }
  scale = sprite_of(puff).per_radius
  prove identical(scale, 1.0 / puff.radius)
  (across, down) = ((puff.x - center(x)) * scale, (puff.y - center(y)) * scale)
  inside_is_in_the_circle(across, down)
  scaling_is_close(puff.x, center(x), puff.radius)
  scaling_is_close(puff.y, center(y), puff.radius)
  circle_is_close(
    (F64(puff.x) - F64(center(x))) / F64(puff.radius),
    (F64(puff.y) - F64(center(y))) / F64(puff.radius),
    F64(across),
    F64(down),
  )
}

proof fn inside_is_in_the_circle(across: F32, down: F32) {
  require -3e18 <= across <= 3e18, -3e18 <= down <= 3e18
  require (-down).mul_add(down, (-across).mul_add(across, 1.0)) > 0.0
  claim -1.001 <= across <= 1.001 and -1.001 <= down <= 1.001
  claim F64(across) * F64(across) + F64(down) * F64(down) <= 1.000001
}

proof fn scaling_is_close(middle: F32, point: F32, radius: F32) {
  spec rough = (middle - point) * (1.0 / radius)
  spec exact = (F64(middle) - F64(point)) / F64(radius)

  require -1e9 <= middle <= 1e9, 0.0 <= point <= 5e6, 1e-9 <= radius <= 1e15
  require -1.001 <= rough <= 1.001

  claim -1.01 <= exact <= 1.01 and exact * exact <= F64(rough) * F64(rough) + 5e-6

  (gap, wide_gap) = (middle - point, F64(middle) - F64(point))
  if middle >= point {} else { dividing_a_negative_gap(gap, wide_gap, radius) }

  squares_are_close(exact, F64(rough))
}

proof fn dividing_a_negative_gap(gap: F32, wide: F64, radius: F32) {
  require -1.1e9 <= gap <= 0.0, 1e-9 <= radius <= 1e15, 1.0000002 * F64(gap) - 1e-30 <= wide <= 0.0
  claim 1.000002 * F64(gap * (1.0 / radius)) - 1e-8 <= wide / F64(radius) <= 0.0
}

proof fn squares_are_close(exact: F64, rough: F64) {
  require -1.002 <= rough <= 1.002
  require 0.0 <= exact <= 1.000002 * rough + 1e-8 or 1.000002 * rough - 1e-8 <= exact <= 0.0
  claim exact * exact <= rough * rough + 5e-6
}

proof fn circle_is_close(across: F64, down: F64, rough_across: F64, rough_down: F64) {
  require -1.01 <= across <= 1.01, -1.01 <= rough_across <= 1.01
  require -1.01 <= down <= 1.01, -1.01 <= rough_down <= 1.01
  require across * across <= rough_across * rough_across + 5e-6
  require down * down <= rough_down * rough_down + 5e-6
  require rough_across * rough_across + rough_down * rough_down <= 1.000001
  claim across * across + down * down < 1.00002
}

spec fn may_become_in_band(
  before: u32,
  after: u32,
  all: [Sprite],
  flakes: [Flake],
  band: Band,
  x: Int,
  y: Lane16,
) -> Bool {
  require 0 <= x < band.width

  if sprites.are_ordinary(all) {
    mingled.may_become(
      before,
      after,
      all,
      flakes,
      x,
      band.top + y,
      depth_at(band.depths, band.width, x, y),
    )
  }
}

proof fn fair_to_the_puffs(
  before: u32,
  after: u32,
  all: [Sprite],
  band: Band,
  puffs: [Puff],
  flakes: [Flake],
  x: Int,
  y: Lane16,
) {
  require 0 <= x < band.width, may_become_in_band(before, after, all, flakes, band, x, y)
  require every sprite in all { sprite.is_among(puffs) }
  claim is_fair_in_band(before, after, band, puffs, flakes, x, y)

  if are_covered(puffs) {
    sprites_are_ordinary(all, puffs)
    (row, surface) = (band.top + y, depth_at(band.depths, band.width, x, y))
    prove every puff in puffs {
      if puff.is_drawable()
          and puff.depth < surface
          and sprite_of(puff).shape_at(center(x), center(row)) > 0.0 {
        rules.reaches(puff, x, row, surface)
      }
    } by {
      sprite_reaches_as_its_puff(puff, x, row, surface)
    }

    prove every puff in puffs {
      every c in 0..3 {
        if sprite_of(puff).color[c] > 0.0 { rules.channel(puff.color, c) > 0 }
      }
    }
  }
}

proof fn same_puffs_reach(tile: Tile, band: Band, puffs: [Puff]) {
  require tile.top == band.top,
    tile.height == band.height,
    tile.width == min(16, band.width - tile.left)
  require every y in 0..tile.height {
    every k in 0..tile.width {
      identical(tile.depth(k, y), depth_at(band.depths, band.width, tile.left + k, y))
    }
  }

  claim every depth: F32 {
    if tile.has_puff_from(puffs, depth) { band.has_puff_from(tile.left, puffs, depth) }
  }
}

proof fn small_puff_is_in_scene(scene: Scene, band: Band, small: [Puff], left: Size, depth: F32) {
  require scene.is_acceptable(), sprites.are_small(small, scene.puffs, scene.options.sharp_radius)
  require band.width == scene.width, band.height == min(16, scene.height - band.top)
  require every y in 0..band.height {
    every x in 0..band.width {
      identical(
        depth_at(band.depths, band.width, x, y),
        depth_at(scene.depths, band.width, x, band.top + y),
      )
    }
  }

  claim if band.has_puff_from(left, small, depth) { scene.has_small_puff(left, band.top, depth) }

  if rules.are_ordinary(scene.puffs) {
    prove every puff in small {
      puff.is_acceptable()
        and if puff.radius > 0.0 { puff.radius >= 1e-9 and sprite_of(puff).is_ordinary() }
    }

    prove every puff in small {
      every y in 0..band.height {
        every x in 0..band.width {
          if puff.is_drawable()
              and puff.depth < depth_at(band.depths, band.width, x, y)
              and sprite_of(puff).shape_at(center(x), center(band.top + y)) > 0.0 {
            rules.reaches(
              puff,
              x,
              band.top + y,
              depth_at(scene.depths, scene.width, x, band.top + y),
            )
          }
        }
      }
    } by {
      sprite_reaches_as_its_puff(puff, x, band.top + y, depth_at(band.depths, band.width, x, y))
    }
  }
}
