// Draws a whole frame, with its bands shared among the cores.
import parallel
import ./full
import ./hits { Group, Hits }
import ./input { Puff, Side }
import ./layers { Fade }
import ./reduced
import ./sections { Section }
import ./sprites { Cloud }
import ./tiles { Band, Tile }
import ./work { Resolution, TileWork, Work }

// Returns the resolution that a tile needs. With no threshold, every tile gets the full one.
fn resolution_for(tile: Tile, edge_threshold: F32?) -> Resolution {
  threshold = edge_threshold else return :full

  // In F32, a range just over the threshold could round down to it. A tile of sky has no range,
  // although infinity minus infinity is NaN.
  if F64(tile.far) - F64(tile.near) > F64(threshold) { :full } else { :reduced }
}

pub fn draw(
  edit frame: [u32],
  depths: [F32],
  width: Side,
  height: Side,
  puffs: [Puff],
  fade: Fade,
  edge_threshold: F32?,
) -> Work {
  require frame.size == depths.size == width * height
  proved require every puff in puffs { puff.is_acceptable() }

  if frame.is_empty() { return Work { tiles_across: 0, tiles: [] } }
  cloud = Cloud.of(puffs)
  tiles_across = width.ceil_div(tiles.size)
  band_count = height.ceil_div(tiles.size)
  band_size = tiles.size * width
  var done = List.filled(band_count * tiles_across, TileWork { resolution: :full, puffs: 0 })
  parallel.each_index(band_count, i => {
    band = Band.of(depths, width, height, i * tiles.size)
    edit pixels = frame.chunk_up_to(i, band_size)
    draw_band(edit pixels, edit done.chunk(i, tiles_across), band, cloud, fade, edge_threshold)
  })

  Work { tiles_across, tiles: done }
}

simd fn draw_band(
  edit pixels: [u32],
  edit done: [TileWork],
  band: Band,
  cloud: Cloud,
  fade: Fade,
  edge_threshold: F32?,
) {
  require pixels.size == band.depths.size and done.size == (band.width + 15) / 16

  for first in 0..done.size by sections.most_tiles {
    section = Section.of(cloud, band.area(first * tiles.size, sections.most_tiles * tiles.size))
    var groups = section.new_groups()
    for column in first..min(first + sections.most_tiles, done.size) {
      left = column * tiles.size
      area = band.area(left, tiles.size)
      number = u8(column - first)
      if band.has_whole_tile(left) {
        tiles.prefetch(band.depths, band.width, left + 2 * tiles.size)
        tiles.prefetch(pixels, band.width, left + 2 * tiles.size)
        tile = Tile.of(area, band.depths, band.width, left)
        done[column] =
          draw_tile(edit pixels, tile, section, number, edit groups, fade, edge_threshold)
      } else {
        depths = band.load(band.depths, left)
        var padded = band.load(pixels, left)
        tile = Tile.of(area, depths, tiles.size, 0)
        done[column] =
          draw_tile(edit padded, tile, section, number, edit groups, fade, edge_threshold)
        band.store(edit pixels, left, padded)
      }
    }
  }
}

// `number` is the tile's place in its section, and `groups` is scratch space.
simd fn draw_tile(
  edit pixels: [u32],
  tile: Tile,
  section: Section,
  number: u8,
  edit groups: [Group],
  fade: Fade,
  edge_threshold: F32?,
) -> TileWork {
  require pixels.size == tile.depths.size and groups.size == section.room()

  resolution = resolution_for(tile, edge_threshold)
  found = section.find(number, tile.far, edit groups)
  if found.sprites > 0 {
    hits = Hits.of(section.lineup, groups[..found.groups])
    match resolution {
      :full => full.draw(edit pixels, tile, hits, fade)
      :reduced => reduced.draw(edit pixels, tile, hits, fade)
    }
  }

  TileWork { resolution, puffs: found.sprites }
}
