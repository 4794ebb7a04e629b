// Draws a whole frame, with its bands shared among the cores.
part proofs/frames, proofs/reach

import masks { Lane16 }
import parallel
import ./hits { Group }
import ./input { Flake, Mode, Options, Puff, Side }
import ./layers { Fade }
import ./mingled
import ./plans { full_in_tile }
import ./rules { Scene, depth_at, is_edge_tile, pixel_at, resolution_at, resolution_due }
import ./sections { Section }
import ./sprites { Area, Cloud, Sprite, sprite_of }
import ./tiles { Band, Tile, center }
import ./work { Resolution, TileWork, Work }

pub fn draw(
  edit frame: [u32],
  depths: [F32],
  width: Side,
  height: Side,
  puffs: [Puff],
  options: Options,
  flakes: [Flake],
  mode: Mode,
) -> Work {
  require frame.size == depths.size == width * height
  spec scene = Scene { depths, width, height, puffs, options, flakes }
  proved require scene.is_acceptable()
  claim scene.reports_every_tile(result, mode)
  claim every y in 0..height {
    every x in 0..width { is_drawn(old frame, frame, result.tiles, scene, mode, x, y) }
  }

  if frame.is_empty() { return Work { tiles_across: 0, tiles: [] } }
  cloud = Cloud.of(puffs, flakes, options.sharp_radius)
  tiles_across = width.ceil_div(tiles.size)
  band_count = height.ceil_div(tiles.size)
  band_size = tiles.size * width
  var done = List.filled(band_count * tiles_across, TileWork { resolution: :full, puffs: 0 })
  parallel.each_index(band_count, i => {
    // The bands above this one are finished, and the rest haven't been touched.
    invariant has_drawn_bands(i, old frame, frame, done, scene, mode)

    // Their tiles are in the report.
    invariant has_reported_bands(i, done, scene, mode)

    spec (before, done_before) = (frame, done)
    band = Band.of(depths, width, height, i * tiles.size)
    edit pixels = frame.chunk_up_to(i, band_size)
    draw_band(edit pixels, edit done.chunk(i, tiles_across), band, cloud, options, mode)
    proof one_more_band(i, old frame, before, frame, done_before, done, scene, cloud, mode)
    proof one_more_report(i, done_before, done, scene, cloud, mode)
  })

  Work { tiles_across, tiles: done }
}

simd fn draw_band(
  edit pixels: [u32],
  edit done: [TileWork],
  band: Band,
  cloud: Cloud,
  options: Options,
  mode: Mode,
) {
  require pixels.size == band.depths.size and done.size == (band.width + 15) / 16
  proved require options.is_acceptable()
  claim reports_up_to(done.size, done, band, cloud, options, mode)
  claim has_drawn_up_to(done.size, old pixels, pixels, done, band, cloud, options, mode)

  for first in 0..done.size by sections.most_tiles {
    invariant has_drawn_up_to(first, old pixels, pixels, done, band, cloud, options, mode)

    section = Section.of(cloud, band.area(first * tiles.size, sections.most_tiles * tiles.size))
    var groups = section.new_groups()
    for column in first..min(first + sections.most_tiles, done.size) {
      invariant reports_up_to(column, done, band, cloud, options, mode)
      invariant has_drawn_up_to(column, old pixels, pixels, done, band, cloud, options, mode)

      prove column - column % sections.most_tiles == first

      spec before = pixels
      done[column] = draw_column(edit pixels, band, column, section, edit groups, options, mode)
      prove every y in 0..band.height {
        every x in 16 * column..min(16 * column + 16, band.width) {
          is_fair_in_band(
            pixel_at(before, band.width, x, y),
            pixel_at(pixels, band.width, x, y),
            band,
            cloud.puffs,
            cloud.flurry.given,
            x,
            y,
          )
        }
      } by {
        fair_to_the_puffs(
          pixel_at(before, band.width, x, y),
          pixel_at(pixels, band.width, x, y),
          section.lineup.sprites,
          band,
          cloud.puffs,
          cloud.flurry.given,
          x,
          y,
        )
      }
    }
  }
}

// Draws one of a band's tiles. `groups` is scratch space.
inline fn draw_column(
  edit pixels: [u32],
  band: Band,
  column: Size,
  section: Section,
  edit groups: [Group],
  options: Options,
  mode: Mode,
) -> TileWork {
  require pixels.size == band.depths.size and column * tiles.size < band.width
  require groups.size == section.room()
  proved require options.is_acceptable()
  spec fade = Fade.over(options.fade_distance)
  claim is_reported_in_band(result.resolution, band, section.small_puffs, column, options, mode)
  claim every y in 0..band.height {
    every x in 0..band.width {
      before = pixel_at(old pixels, band.width, x, y)
      after = pixel_at(pixels, band.width, x, y)
      if x / 16 != column {
        after == before
      } else {
        (not is_exact_in_band(result.resolution, band, section.small_puffs, options, mode, x, y)
            or after == full_in_column(before, band, section, fade, column, x % 16, y))
          and may_become_in_band(before, after, section.lineup.sprites, section.flakes, band, x, y)
      }
    }
  }

  left = column * tiles.size
  number = u8(column % sections.most_tiles)
  if band.has_whole_tile(left) {
    tiles.prefetch(band.depths, band.width, left + 2 * tiles.size)
    tiles.prefetch(pixels, band.width, left + 2 * tiles.size)
    tile = Tile.of(band, left, band.depths, band.width, left)
    proof same_puffs_reach(tile, band, section.small_puffs)
    return plans.draw_tile(edit pixels, tile, section, number, edit groups, options, mode)
  }

  depths = band.load(band.depths, left)
  proof padding_adds_no_edge(band, left, depths, options.edge_threshold)
  var padded = band.load(pixels, left)
  prove every y in 0..band.height {
    every x in left..min(left + 16, band.width) {
      pixel_at(padded, 16, x - left, y) == pixel_at(pixels, band.width, x, y)
    }
  }

  tile = Tile.of(band, left, depths, tiles.size, 0)
  proof same_puffs_reach(tile, band, section.small_puffs)
  work = plans.draw_tile(edit padded, tile, section, number, edit groups, options, mode)
  band.store(edit pixels, left, padded)
  prove every y in 0..band.height {
    every x in left..min(left + 16, band.width) {
      may_become_in_band(
        pixel_at(old pixels, band.width, x, y),
        pixel_at(pixels, band.width, x, y),
        section.lineup.sprites,
        section.flakes,
        band,
        x,
        y,
      )
    }
  }

  work
}
