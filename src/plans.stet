// Chooses how one tile is drawn, draws it that way, and reports it.
part proofs/plans

import masks { Lane16 }
import ./full
import ./hits { Group, Hits, are_groups }
import ./input { Flake, Mode, Options }
import ./layers { Fade }
import ./mingled
import ./reduced
import ./rules { depth_at, pixel_at, resolution_due }
import ./sections { Crossing, Section, are_crossings }
import ./tiles { Tile }
import ./work { Resolution, TileWork }

// The ways in which a tile can be drawn.
type Plan =
  // Every puff is blended at every pixel.
  | full
  // The puffs that can be are blended at the samples, and enlarged.
  | reduced
  // The same, less the small puffs, which touch the tile but reach none of its pixels. A sample
  // could catch one all the same.
  | without_small
  // The pixels beyond the nearest small puff are drawn in full, and those that hide it are drawn
  // without the small puffs. Hidden snow mustn't change a pixel, even by changing its resolution.
  | both_ways(small_depth: F32)

// `number` is the tile's place in its section.
pub inline fn draw_tile(
  edit pixels: [u32],
  tile: Tile,
  section: Section,
  number: u8,
  edit groups: [Group],
  options: Options,
  mode: Mode,
) -> TileWork {
  require pixels.size == tile.depths.size and groups.size == section.room()
  proved require options.is_acceptable()
  spec due = resolution_due(tile.depths, tile.stride, 16, tile.start, 0, options, mode)
  claim result.resolution == due
    or (result.resolution == :full and tile.has_puff_from(section.small_puffs, 0.0))
  claim mingled.is_painted(old pixels, pixels, tile, section.lineup.sprites, section.flakes)
  claim if result.resolution == :full {
    every y in 0..16 {
      every x in tile.start..tile.start + 16 {
        pixel_at(pixels, tile.stride, x, y) == full_in_tile(
          pixel_at(old pixels, tile.stride, x, y),
          tile,
          section,
          number,
          Fade.over(options.fade_distance),
          x - tile.start,
          y,
        )
          or (due == :reduced
            and tile.has_puff_from(section.small_puffs, depth_at(tile.depths, tile.stride, x, y)))
      }
    }
  }

  fade = Fade.over(options.fade_distance)
  used = section.find(number, tile.far, edit groups)
  found = groups[..used]
  hits = Hits.of(section.lineup, found)
  crossings = section.crossings(number, tile)
  flakes = section.flakes
  match Plan.of(tile, section, number, found, options, mode) {
    :full => draw_snow(edit pixels, tile, hits, crossings, :full, fade, flakes)
    :reduced => draw_snow(edit pixels, tile, hits, crossings, :reduced, fade, flakes)
    :without_small => {
      large = section.without_small(found)
      draw_without_small(edit pixels, tile, hits, large, crossings, fade, flakes)
    }
    :both_ways(small_depth) => {
      large = section.without_small(found)
      draw_both_ways(edit pixels, tile, hits, large, crossings, small_depth, fade, flakes)
    }
  }
}

// `found` lists the section's sprites that touch the tile.
inline fn Plan.of(
  tile: Tile,
  section: Section,
  number: u8,
  found: [Group],
  options: Options,
  mode: Mode,
) -> Plan {
  proved require are_groups(found) and options.is_acceptable()

  if mode == :always_full or tile.is_edge(options.edge_threshold) { return :full }
  if not section.has_small(found) { return :reduced }
  small_depth = section.nearest_small(number, tile) else return :without_small

  // Drawing it twice makes no difference if no pixel hides that puff, or no puff would be enlarged.
  if small_depth < tile.near { return :full }
  hits = Hits.of(section.lineup, found)
  end = reduced.sampled_end(tile, hits, Fade.over(options.fade_distance))
  if hits.index < end { :both_ways(small_depth) } else { :full }
}

// Draws just the `large` hits. The report still counts them all.
simd fn draw_without_small(
  edit pixels: [u32],
  tile: Tile,
  hits: Hits,
  large: [Group],
  crossings: [Crossing],
  fade: Fade,
  flakes: ProofOnly<List<Flake>>,
) -> TileWork {
  require pixels.size == tile.depths.size
  proved require are_groups(large) and are_crossings(crossings, hits.lineup.sprites, flakes)
  claim result.resolution == :reduced
  claim mingled.is_painted(old pixels, pixels, tile, hits.lineup.sprites, flakes)

  work =
    draw_snow(edit pixels, tile, Hits.of(hits.lineup, large), crossings, :reduced, fade, flakes)
  unreduced = hits.from(reduced.sampled_end(tile, hits, fade)).count()
  TileWork { ..work, puffs: hits.count(), unreduced }
}

// Leaves the full resolution on the pixels that are beyond `depth`.
simd fn draw_both_ways(
  edit pixels: [u32],
  tile: Tile,
  hits: Hits,
  large: [Group],
  crossings: [Crossing],
  depth: F32,
  fade: Fade,
  flakes: ProofOnly<List<Flake>>,
) -> TileWork {
  require pixels.size == tile.depths.size
  proved require are_groups(large) and are_crossings(crossings, hits.lineup.sprites, flakes)
  claim result.resolution == :full
  claim mingled.is_painted(old pixels, pixels, tile, hits.lineup.sprites, flakes)
  claim every y in 0..16 {
    every k in 0..16 {
      tile.depth(k, y) <= depth
        or tile.pixel(pixels, k, y)
          == full_snow(tile.pixel(old pixels, k, y), tile, hits, crossings, fade, flakes, k, y)
    }
  }

  bare = tile.save(pixels)
  _ = draw_without_small(edit pixels, tile, hits, large, crossings, fade, flakes)
  enlarged = tile.save(pixels)
  tile.restore(edit pixels, bare)
  work = draw_snow(edit pixels, tile, hits, crossings, :full, fade, flakes)
  tile.restore_up_to(edit pixels, enlarged, depth)
  work
}

inline fn draw_snow(
  edit pixels: [u32],
  tile: Tile,
  hits: Hits,
  crossings: [Crossing],
  resolution: Resolution,
  fade: Fade,
  flakes: ProofOnly<List<Flake>>,
) -> TileWork {
  require pixels.size == tile.depths.size
  proved require are_crossings(crossings, hits.lineup.sprites, flakes)
  claim result.resolution == resolution
  claim mingled.is_painted(old pixels, pixels, tile, hits.lineup.sprites, flakes)
  claim if resolution == :full {
    every y in 0..16 {
      every k in 0..16 {
        tile.pixel(pixels, k, y)
          == full_snow(tile.pixel(old pixels, k, y), tile, hits, crossings, fade, flakes, k, y)
      }
    }
  }

  if not crossings.is_empty() {
    return mingled.draw(edit pixels, tile, hits, crossings, resolution, fade, flakes)
  }

  var unreduced = 0
  if not hits.is_empty() {
    match resolution {
      :full => full.draw(edit pixels, tile, hits, fade)
      :reduced => unreduced = reduced.draw(edit pixels, tile, hits, fade)
    }
  }

  proof mingled.flakes_only_allow_more(old pixels, pixels, tile, hits.lineup.sprites, flakes)
  TileWork { resolution, puffs: hits.count(), unreduced }
}
