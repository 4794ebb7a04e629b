// Carries what's proved of one tile up to its band, and from there to the frame.
part of frames

spec fn is_reported_in_band(
  reported: Resolution,
  band: Band,
  small: [Puff],
  column: Int,
  options: Options,
  mode: Mode,
) -> Bool {
  reported == resolution_due(band.depths, band.width, band.height, 16 * column, 0, options, mode)
    or (reported == :full and band.has_puff_from(16 * column, small, 0.0))
}

spec fn is_exact_in_band(
  reported: Resolution,
  band: Band,
  small: [Puff],
  options: Options,
  mode: Mode,
  x: Int,
  y: Int,
) -> Bool {
  left = x - x % 16
  resolution_due(band.depths, band.width, band.height, left, 0, options, mode) == :full
    or (reported == :full
      and not band.has_puff_from(left, small, depth_at(band.depths, band.width, x, y)))
}

spec fn reports_up_to(
  end: Int,
  done: [TileWork],
  band: Band,
  cloud: Cloud,
  options: Options,
  mode: Mode,
) -> Bool {
  end <= done.size and every column in 0..end {
    is_reported_in_band(done[column].resolution, band, cloud.small_puffs, column, options, mode)
  }
}

proof fn padding_adds_no_edge(band: Band, left: Side, padded: [F32], threshold: F32) {
  require left < band.width, padded.size == 256
  require every i in 0..256 {
    identical(
      padded[i],
      band.depths[min(i / 16, band.height - 1) * band.width + min(left + i % 16, band.width - 1)],
    )
  }

  claim every depth in padded { 0.0 <= depth }
  claim every y in 0..band.height {
    every x in left..min(left + 16, band.width) {
      identical(depth_at(band.depths, band.width, x, y), depth_at(padded, 16, x - left, y))
    }
  }

  claim is_edge_tile(padded, 16, 16, 0, 0, threshold)
    == is_edge_tile(band.depths, band.width, band.height, left, 0, threshold)

  prove every y in 0..16 {
    every x in 0..16 {
      identical(
        depth_at(padded, 16, x, y),
        depth_at(band.depths, band.width, min(left + x, band.width - 1), min(y, band.height - 1)),
      )
    }
  }
}

proof fn band_has_same_edges(depths: [F32], height: Int, band: Band, left: Int, threshold: F32) {
  require 0 <= left, band.height == min(16, height - band.top)
  require every y in 0..band.height {
    every x in 0..band.width {
      identical(
        depth_at(band.depths, band.width, x, y),
        depth_at(depths, band.width, x, band.top + y),
      )
    }
  }

  claim is_edge_tile(band.depths, band.width, band.height, left, 0, threshold)
    == is_edge_tile(depths, band.width, height, left, band.top, threshold)

  prove every y in band.top..band.top + band.height {
    every x in 0..band.width {
      identical(
        depth_at(depths, band.width, x, y),
        depth_at(band.depths, band.width, x, y - band.top),
      )
    }
  }
}

// These carry `full_in_tile` up to the frame. Like it, none of them reads the mode, the threshold
// or any other pixel's color.
spec fn full_in_column(
  pixel: u32,
  band: Band,
  section: Section,
  fade: Fade,
  column: Int,
  k: Lane16,
  y: Lane16,
) -> u32? {
  opaque

  require 0 <= 16 * column < band.width

  left = 16 * column
  number = u8(column % sections.most_tiles)
  if band.has_whole_tile(left) {
    full_in_tile(
      pixel,
      Tile.of(band, left, band.depths, band.width, left),
      section,
      number,
      fade,
      k,
      y,
    )
  } else {
    depths = band.load(band.depths, left)
    full_in_tile(pixel, Tile.of(band, left, depths, 16, 0), section, number, fade, k, y)
  }
}

spec fn full_in_band(pixel: u32, band: Band, cloud: Cloud, fade: Fade, x: Int, y: Lane16) -> u32? {
  opaque

  require 0 <= x < band.width

  column = x / 16
  first = column - column % sections.most_tiles
  section = try section_of(cloud, band.area(first * 16, sections.most_tiles * 16))
  full_in_column(pixel, band, section, fade, column, x % 16, y)
}

pub spec fn full_in_frame(pixel: u32, scene: Scene, x: Int, y: Int) -> u32? {
  opaque

  require 0 <= x < scene.width, 0 <= y < scene.height, scene.is_acceptable()

  band = Band.of(scene.depths, scene.width, scene.height, y - y % 16)
  full_in_band(
    pixel,
    band,
    try cloud_of(scene.puffs, scene.flakes, scene.options.sharp_radius),
    Fade.over(scene.options.fade_distance),
    x,
    y % 16,
  )
}

// To a proof, these are none if memory runs out.
fn section_of(cloud: Cloud, area: Area) -> Section? { Section.of(cloud, area) }

fn cloud_of(puffs: [Puff], flakes: [Flake], sharp_radius: F32) -> Cloud? {
  proved require every puff in puffs { puff.is_acceptable() }
  proved require every flake in flakes { flake.is_acceptable() }

  Cloud.of(puffs, flakes, sharp_radius)
}

spec fn is_drawn_in_band(
  before: u32,
  after: u32,
  reported: Resolution,
  band: Band,
  cloud: Cloud,
  options: Options,
  mode: Mode,
  x: Int,
  y: Lane16,
) -> Bool {
  opaque

  require 0 <= x < band.width, options.is_acceptable()

  fade = Fade.over(options.fade_distance)
  is_exact = is_exact_in_band(reported, band, cloud.small_puffs, options, mode, x, y)
  (not is_exact or after == full_in_band(before, band, cloud, fade, x, y))
    and is_fair_in_band(before, after, band, cloud.puffs, cloud.flurry.given, x, y)
}

pub spec fn is_drawn(
  before: [u32],
  after: [u32],
  done: [TileWork],
  scene: Scene,
  mode: Mode,
  x: Int,
  y: Int,
) -> Bool {
  require 0 <= x < scene.width, 0 <= y < scene.height, scene.is_acceptable()

  is_drawn_in_frame(
    pixel_at(before, scene.width, x, y),
    pixel_at(after, scene.width, x, y),
    scene.is_due_exactly(done, x, y, mode),
    scene,
    x,
    y,
  )
}

spec fn is_drawn_in_frame(
  before: u32,
  after: u32,
  is_exact: Bool,
  scene: Scene,
  x: Int,
  y: Int,
) -> Bool {
  opaque

  require 0 <= x < scene.width, 0 <= y < scene.height, scene.is_acceptable()

  surface = depth_at(scene.depths, scene.width, x, y)
  (not is_exact or full_in_frame(before, scene, x, y) == after)
    and if are_covered(scene.puffs) {
      rules.is_fair(before, after, scene.puffs, scene.flakes, x, y, surface)
    }
}

spec fn is_fair_in_band(
  before: u32,
  after: u32,
  band: Band,
  puffs: [Puff],
  flakes: [Flake],
  x: Int,
  y: Int,
) -> Bool {
  surface = depth_at(band.depths, band.width, x, y)
  if are_covered(puffs) {
    rules.is_fair(before, after, puffs, flakes, x, band.top + y, surface)
  }
}

spec fn has_drawn_up_to(
  end: Int,
  before: [u32],
  after: [u32],
  done: [TileWork],
  band: Band,
  cloud: Cloud,
  options: Options,
  mode: Mode,
) -> Bool {
  require options.is_acceptable()

  every y in 0..band.height {
    every x in 0..band.width {
      (was, now) = (pixel_at(before, band.width, x, y), pixel_at(after, band.width, x, y))
      if x < 16 * end {
        x / 16 < done.size
          and is_drawn_in_band(was, now, done[x / 16].resolution, band, cloud, options, mode, x, y)
      } else {
        now == was
      }
    }
  }
}

proof fn band_is_replaced(
  before: [u32],
  after: [u32],
  band_before: [u32],
  band_after: [u32],
  width: Size,
  height: Size,
  top: Size,
  rows: Size,
) {
  require top + rows <= height, before.size == after.size == width * height
  require band_before == before[top * width..(top + rows) * width],
    band_after == after[top * width..(top + rows) * width]
  require every at in 0..before.size {
    top * width <= at < (top + rows) * width or after[at] == before[at]
  }

  claim every y in top..top + rows {
    every x in 0..width {
      pixel_at(before, width, x, y) == pixel_at(band_before, width, x, y - top)
        and pixel_at(after, width, x, y) == pixel_at(band_after, width, x, y - top)
    }
  }

  claim every y in 0..height {
    every x in 0..width {
      top <= y < top + rows or pixel_at(after, width, x, y) == pixel_at(before, width, x, y)
    }
  }
}

spec fn has_drawn_bands(
  count: Int,
  before: [u32],
  after: [u32],
  done: [TileWork],
  scene: Scene,
  mode: Mode,
) -> Bool {
  require scene.is_acceptable()

  every y in 0..scene.height {
    every x in 0..scene.width {
      if y < 16 * count {
        is_drawn(before, after, done, scene, mode, x, y)
      } else {
        pixel_at(after, scene.width, x, y) == pixel_at(before, scene.width, x, y)
      }
    }
  }
}

proof fn one_more_band(
  i: Size,
  start: [u32],
  before: [u32],
  after: [u32],
  done_before: [TileWork],
  done: [TileWork],
  scene: Scene,
  cloud: Cloud,
  mode: Mode,
) {
  spec (width, top, across) = (scene.width, 16 * i, scene.width.ceil_div(16))

  require scene.is_acceptable(), width > 0, top < scene.height
  require identical(cloud_of(scene.puffs, scene.flakes, scene.options.sharp_radius), some(cloud)),
    identical(cloud.puffs, scene.puffs)
  require identical(cloud.flurry.given, scene.flakes)
  require sprites.are_small(cloud.small_puffs, scene.puffs, scene.options.sharp_radius)
  require before.size == after.size == scene.depths.size
  require (i + 1) * across <= done_before.size == done.size
  require every at in 0..i * across { done[at] == done_before[at] }

  spec band = Band.of(scene.depths, width, scene.height, top)
  spec (first, end) = (top * width, (top + band.height) * width)
  spec band_done = done[i * across..(i + 1) * across]

  require has_drawn_bands(i, start, before, done_before, scene, mode)
  require has_drawn_up_to(
    (width + 15) / 16,
    before[first..end],
    after[first..end],
    band_done,
    band,
    cloud,
    scene.options,
    mode,
  )
  require every at in 0..before.size { first <= at < end or after[at] == before[at] }

  claim has_drawn_bands(i + 1, start, after, done, scene, mode)

  report_is_replaced(done_before, done, across, i)
  band_is_replaced(
    before,
    after,
    before[first..end],
    after[first..end],
    width,
    scene.height,
    top,
    band.height,
  )
  prove every y in top..top + band.height {
    every x in 0..width { is_drawn(before, after, done, scene, mode, x, y) }
  } by {
    (was, now) = (pixel_at(before, width, x, y), pixel_at(after, width, x, y))
    band_has_same_edges(scene.depths, scene.height, band, x - x % 16, scene.options.edge_threshold)
    small_puff_is_in_scene(
      scene,
      band,
      cloud.small_puffs,
      x - x % 16,
      depth_at(scene.depths, width, x, y),
    )
    prove is_drawn_in_band(
      was,
      now,
      band_done[x / 16].resolution,
      band,
      cloud,
      scene.options,
      mode,
      x,
      y - top,
    )
  }
}

spec fn has_reported_bands(count: Int, done: [TileWork], scene: Scene, mode: Mode) -> Bool {
  every row in 0..count {
    every column in 0..scene.width.ceil_div(16) { scene.reports_tile(done, column, row, mode) }
  }
}

proof fn one_more_report(
  i: Size,
  before: [TileWork],
  after: [TileWork],
  scene: Scene,
  cloud: Cloud,
  mode: Mode,
) {
  spec across = scene.width.ceil_div(16)

  require scene.is_acceptable(), scene.width > 0, 16 * i < scene.height
  require sprites.are_small(cloud.small_puffs, scene.puffs, scene.options.sharp_radius)
  require (i + 1) * across <= before.size == after.size

  spec band = Band.of(scene.depths, scene.width, scene.height, 16 * i)

  require has_reported_bands(i, before, scene, mode)
  require reports_up_to(
    across,
    after[i * across..(i + 1) * across],
    band,
    cloud,
    scene.options,
    mode,
  )
  require every at in 0..i * across { after[at] == before[at] }

  claim has_reported_bands(i + 1, after, scene, mode)

  prove every column in 0..across { scene.reports_tile(after, column, i, mode) } by {
    band_has_same_edges(scene.depths, scene.height, band, 16 * column, scene.options.edge_threshold)
    small_puff_is_in_scene(scene, band, cloud.small_puffs, 16 * column, 0.0)
  }
}

proof fn report_is_replaced(before: [TileWork], after: [TileWork], across: Size, i: Size) {
  require (i + 1) * across <= before.size == after.size
  require every at in 0..i * across { after[at] == before[at] }
  claim every row in 0..i {
    every column in 0..across {
      resolution_at(after, across, column, row) == resolution_at(before, across, column, row)
    }
  }

  claim every column in 0..across {
    resolution_at(after, across, column, i)
      == after[i * across..(i + 1) * across][column].resolution
  }
}
