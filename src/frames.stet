// Draws a whole frame, with its bands shared among the cores.
part proofs/frames, proofs/reach

import masks { Lane16 }
import parallel
import ./full
import ./hits { Group, Hits, are_groups }
import ./input { Flake, Mode, Options, Puff, Side, least_opacity }
import ./layers { Fade }
import ./mingled
import ./reduced
import ./rules { Scene, depth_at, is_edge_tile, pixel_at, resolution_at, resolution_due }
import ./sections { Crossing, Section, are_crossings }
import ./sprites { Area, Cloud, Sprite, sprite_of }
import ./tiles { Band, Tile, center }
import ./work { Resolution, TileWork, Work }

pub fn draw(
  edit frame: [u32],
  depths: [F32],
  width: Side,
  height: Side,
  puffs: [Puff],
  options: Options,
  flakes: [Flake],
  mode: Mode,
) -> Work {
  require frame.size == depths.size == width * height
  spec scene = Scene { depths, width, height, puffs, options, flakes }
  proved require scene.is_acceptable()
  claim scene.reports_every_tile(result, mode)
  claim every y in 0..height {
    every x in 0..width { is_drawn(old frame, frame, result.tiles, scene, mode, x, y) }
  }

  if frame.is_empty() { return Work { tiles_across: 0, tiles: [] } }
  cloud = Cloud.of(puffs, flakes, options.sharp_radius)
  tiles_across = width.ceil_div(tiles.size)
  band_count = height.ceil_div(tiles.size)
  band_size = tiles.size * width
  var done = List.filled(band_count * tiles_across, TileWork { resolution: :full, puffs: 0 })
  parallel.each_index(band_count, i => {
    // The bands above this one are finished, and the rest haven't been touched.
    invariant has_drawn_bands(i, old frame, frame, done, scene, mode)

    // Their tiles are in the report.
    invariant has_reported_bands(i, done, scene, mode)

    spec (before, done_before) = (frame, done)
    band = Band.of(depths, width, height, i * tiles.size)
    edit pixels = frame.chunk_up_to(i, band_size)
    draw_band(edit pixels, edit done.chunk(i, tiles_across), band, cloud, options, mode)
    proof one_more_band(i, old frame, before, frame, done_before, done, scene, cloud, mode)
    proof one_more_report(i, done_before, done, scene, cloud, mode)
  })

  Work { tiles_across, tiles: done }
}

simd fn draw_band(
  edit pixels: [u32],
  edit done: [TileWork],
  band: Band,
  cloud: Cloud,
  options: Options,
  mode: Mode,
) {
  require pixels.size == band.depths.size and done.size == (band.width + 15) / 16
  proved require options.is_acceptable()
  claim reports_up_to(done.size, done, band, cloud, options, mode)
  claim has_drawn_up_to(done.size, old pixels, pixels, done, band, cloud, options, mode)

  for first in 0..done.size by sections.most_tiles {
    invariant has_drawn_up_to(first, old pixels, pixels, done, band, cloud, options, mode)

    section = Section.of(cloud, band.area(first * tiles.size, sections.most_tiles * tiles.size))
    var groups = section.new_groups()
    for column in first..min(first + sections.most_tiles, done.size) {
      invariant reports_up_to(column, done, band, cloud, options, mode)
      invariant has_drawn_up_to(column, old pixels, pixels, done, band, cloud, options, mode)

      prove column - column % sections.most_tiles == first

      spec before = pixels
      done[column] = draw_column(edit pixels, band, column, section, edit groups, options, mode)
      prove every y in 0..band.height {
        every x in 16 * column..min(16 * column + 16, band.width) {
          is_fair_in_band(
            pixel_at(before, band.width, x, y),
            pixel_at(pixels, band.width, x, y),
            band,
            cloud.puffs,
            cloud.flurry.given,
            x,
            y,
          )
        }
      } by {
        fair_to_the_puffs(
          pixel_at(before, band.width, x, y),
          pixel_at(pixels, band.width, x, y),
          section.lineup.sprites,
          band,
          cloud.puffs,
          cloud.flurry.given,
          x,
          y,
        )
      }
    }
  }
}

// Draws one of a band's tiles. `groups` is scratch space.
inline fn draw_column(
  edit pixels: [u32],
  band: Band,
  column: Size,
  section: Section,
  edit groups: [Group],
  options: Options,
  mode: Mode,
) -> TileWork {
  require pixels.size == band.depths.size and column * tiles.size < band.width
  require groups.size == section.room()
  proved require options.is_acceptable()
  spec fade = Fade.over(options.fade_distance)
  claim is_reported_in_band(result.resolution, band, section.small_puffs, column, options, mode)
  claim every y in 0..band.height {
    every x in 0..band.width {
      before = pixel_at(old pixels, band.width, x, y)
      after = pixel_at(pixels, band.width, x, y)
      if x / 16 != column {
        after == before
      } else {
        (not is_exact_in_band(result.resolution, band, section.small_puffs, options, mode, x, y)
            or after == full_in_column(before, band, section, fade, column, x % 16, y))
          and may_become_in_band(before, after, section.lineup.sprites, section.flakes, band, x, y)
      }
    }
  }

  left = column * tiles.size
  number = u8(column % sections.most_tiles)
  if band.has_whole_tile(left) {
    tiles.prefetch(band.depths, band.width, left + 2 * tiles.size)
    tiles.prefetch(pixels, band.width, left + 2 * tiles.size)
    tile = Tile.of(band, left, band.depths, band.width, left)
    proof same_puffs_reach(tile, band, section.small_puffs)
    return draw_tile(edit pixels, tile, section, number, edit groups, options, mode)
  }

  depths = band.load(band.depths, left)
  proof padding_adds_no_edge(band, left, depths, options.edge_threshold)
  var padded = band.load(pixels, left)
  prove every y in 0..band.height {
    every x in left..min(left + 16, band.width) {
      pixel_at(padded, 16, x - left, y) == pixel_at(pixels, band.width, x, y)
    }
  }

  tile = Tile.of(band, left, depths, tiles.size, 0)
  proof same_puffs_reach(tile, band, section.small_puffs)
  work = draw_tile(edit padded, tile, section, number, edit groups, options, mode)
  band.store(edit pixels, left, padded)
  prove every y in 0..band.height {
    every x in left..min(left + 16, band.width) {
      may_become_in_band(
        pixel_at(old pixels, band.width, x, y),
        pixel_at(pixels, band.width, x, y),
        section.lineup.sprites,
        section.flakes,
        band,
        x,
        y,
      )
    }
  }

  work
}

// `number` is the tile's place in its section.
inline fn draw_tile(
  edit pixels: [u32],
  tile: Tile,
  section: Section,
  number: u8,
  edit groups: [Group],
  options: Options,
  mode: Mode,
) -> TileWork {
  require pixels.size == tile.depths.size and groups.size == section.room()
  proved require options.is_acceptable()
  spec due = resolution_due(tile.depths, tile.stride, 16, tile.start, 0, options, mode)
  claim result.resolution == due
    or (result.resolution == :full and tile.has_puff_from(section.small_puffs, 0.0))
  claim mingled.is_painted(old pixels, pixels, tile, section.lineup.sprites, section.flakes)
  claim if result.resolution == :full {
    every y in 0..16 {
      every x in tile.start..tile.start + 16 {
        pixel_at(pixels, tile.stride, x, y) == full_in_tile(
          pixel_at(old pixels, tile.stride, x, y),
          tile,
          section,
          number,
          Fade.over(options.fade_distance),
          x - tile.start,
          y,
        )
          or (due == :reduced
            and tile.has_puff_from(section.small_puffs, depth_at(tile.depths, tile.stride, x, y)))
      }
    }
  }

  fade = Fade.over(options.fade_distance)
  var resolution = resolution_for(tile, options, mode)
  used = section.find(number, tile.far, edit groups)
  found = groups[..used]
  hits = Hits.of(section.lineup, found)
  crossings = section.crossings(number, tile)
  if resolution == :reduced and section.has_small(found) {
    depth = section.nearest_small(number, tile) else {
      large = section.without_small(found)
      return draw_large(edit pixels, tile, hits, large, crossings, fade, section.flakes)
    }

    // If no pixel hides the small puff, or no puff would be enlarged, there's nothing to keep.
    if tile.near <= depth and hits.index < reduced.sampled_end(tile, hits, fade) {
      large = section.without_small(found)
      return draw_full_beyond(
        edit pixels,
        tile,
        hits,
        large,
        crossings,
        depth,
        fade,
        section.flakes,
      )
    }

    resolution = :full
  }

  draw_snow(edit pixels, tile, hits, crossings, resolution, fade, section.flakes)
}

// Draws a reduced tile with just its `large` hits, since a sample could catch a small one that's
// over none of the pixels. The report still counts them all.
simd fn draw_large(
  edit pixels: [u32],
  tile: Tile,
  hits: Hits,
  large: [Group],
  crossings: [Crossing],
  fade: Fade,
  flakes: ProofOnly<List<Flake>>,
) -> TileWork {
  require pixels.size == tile.depths.size
  proved require are_groups(large) and are_crossings(crossings, hits.lineup.sprites, flakes)
  claim result.resolution == :reduced
  claim mingled.is_painted(old pixels, pixels, tile, hits.lineup.sprites, flakes)

  work =
    draw_snow(edit pixels, tile, Hits.of(hits.lineup, large), crossings, :reduced, fade, flakes)
  unreduced = hits.from(reduced.sampled_end(tile, hits, fade)).count()
  TileWork { ..work, puffs: hits.count(), unreduced }
}

// Draws a tile whose nearest small puff is at `depth`. Hidden snow mustn't change a pixel, even by
// changing its resolution. So the pixels that hide that puff are drawn as in a reduced tile.
simd fn draw_full_beyond(
  edit pixels: [u32],
  tile: Tile,
  hits: Hits,
  large: [Group],
  crossings: [Crossing],
  depth: F32,
  fade: Fade,
  flakes: ProofOnly<List<Flake>>,
) -> TileWork {
  require pixels.size == tile.depths.size
  proved require are_groups(large) and are_crossings(crossings, hits.lineup.sprites, flakes)
  claim result.resolution == :full
  claim mingled.is_painted(old pixels, pixels, tile, hits.lineup.sprites, flakes)
  claim every y in 0..16 {
    every k in 0..16 {
      tile.depth(k, y) <= depth
        or tile.pixel(pixels, k, y)
          == full_snow(tile.pixel(old pixels, k, y), tile, hits, crossings, fade, flakes, k, y)
    }
  }

  bare = tile.save(pixels)
  _ = draw_large(edit pixels, tile, hits, large, crossings, fade, flakes)
  enlarged = tile.save(pixels)
  tile.restore(edit pixels, bare, tile.far)
  work = draw_snow(edit pixels, tile, hits, crossings, :full, fade, flakes)
  tile.restore(edit pixels, enlarged, depth)
  work
}

inline fn draw_snow(
  edit pixels: [u32],
  tile: Tile,
  hits: Hits,
  crossings: [Crossing],
  resolution: Resolution,
  fade: Fade,
  flakes: ProofOnly<List<Flake>>,
) -> TileWork {
  require pixels.size == tile.depths.size
  proved require are_crossings(crossings, hits.lineup.sprites, flakes)
  claim result.resolution == resolution
  claim mingled.is_painted(old pixels, pixels, tile, hits.lineup.sprites, flakes)
  claim if resolution == :full {
    every y in 0..16 {
      every k in 0..16 {
        tile.pixel(pixels, k, y)
          == full_snow(tile.pixel(old pixels, k, y), tile, hits, crossings, fade, flakes, k, y)
      }
    }
  }

  if not crossings.is_empty() {
    return mingled.draw(edit pixels, tile, hits, crossings, resolution, fade, flakes)
  }

  var unreduced = 0
  if not hits.is_empty() {
    match resolution {
      :full => full.draw(edit pixels, tile, hits, fade)
      :reduced => unreduced = reduced.draw(edit pixels, tile, hits, fade)
    }
  }

  proof mingled.flakes_only_allow_more(old pixels, pixels, tile, hits.lineup.sprites, flakes)
  TileWork { resolution, puffs: hits.count(), unreduced }
}

fn resolution_for(tile: Tile, options: Options, mode: Mode) -> Resolution {
  proved require options.is_acceptable()

  if mode == :always_full or tile.is_edge(options.edge_threshold) { :full } else { :reduced }
}
