// Chooses how one tile is drawn, draws it that way, and reports it.
part proofs/plans

import masks { Lane16 }
import ./full
import ./hits { Group, Hits, are_groups }
import ./input { Flake, Mode, Options }
import ./layers { Fade }
import ./mingled
import ./reduced
import ./rules { depth_at, pixel_at, resolution_due }
import ./sections { Crossing, Section, are_crossings }
import ./tiles { Tile }
import ./work { Resolution, TileWork }

// `number` is the tile's place in its section.
pub inline fn draw_tile(
  edit pixels: [u32],
  tile: Tile,
  section: Section,
  number: u8,
  edit groups: [Group],
  options: Options,
  mode: Mode,
) -> TileWork {
  require pixels.size == tile.depths.size and groups.size == section.room()
  proved require options.is_acceptable()
  spec due = resolution_due(tile.depths, tile.stride, 16, tile.start, 0, options, mode)
  claim result.resolution == due
    or (result.resolution == :full and tile.has_puff_from(section.small_puffs, 0.0))
  claim mingled.is_painted(old pixels, pixels, tile, section.lineup.sprites, section.flakes)
  claim if result.resolution == :full {
    every y in 0..16 {
      every x in tile.start..tile.start + 16 {
        pixel_at(pixels, tile.stride, x, y) == full_in_tile(
          pixel_at(old pixels, tile.stride, x, y),
          tile,
          section,
          number,
          Fade.over(options.fade_distance),
          x - tile.start,
          y,
        )
          or (due == :reduced
            and tile.has_puff_from(section.small_puffs, depth_at(tile.depths, tile.stride, x, y)))
      }
    }
  }

  fade = Fade.over(options.fade_distance)
  var resolution = resolution_for(tile, options, mode)
  used = section.find(number, tile.far, edit groups)
  found = groups[..used]
  hits = Hits.of(section.lineup, found)
  crossings = section.crossings(number, tile)
  if resolution == :reduced and section.has_small(found) {
    depth = section.nearest_small(number, tile) else {
      large = section.without_small(found)
      return draw_large(edit pixels, tile, hits, large, crossings, fade, section.flakes)
    }

    // If no pixel hides the small puff, or no puff would be enlarged, there's nothing to keep.
    if tile.near <= depth and hits.index < reduced.sampled_end(tile, hits, fade) {
      large = section.without_small(found)
      return draw_full_beyond(
        edit pixels,
        tile,
        hits,
        large,
        crossings,
        depth,
        fade,
        section.flakes,
      )
    }

    resolution = :full
  }

  draw_snow(edit pixels, tile, hits, crossings, resolution, fade, section.flakes)
}

// Draws a reduced tile with just its `large` hits, since a sample could catch a small one that's
// over none of the pixels. The report still counts them all.
simd fn draw_large(
  edit pixels: [u32],
  tile: Tile,
  hits: Hits,
  large: [Group],
  crossings: [Crossing],
  fade: Fade,
  flakes: ProofOnly<List<Flake>>,
) -> TileWork {
  require pixels.size == tile.depths.size
  proved require are_groups(large) and are_crossings(crossings, hits.lineup.sprites, flakes)
  claim result.resolution == :reduced
  claim mingled.is_painted(old pixels, pixels, tile, hits.lineup.sprites, flakes)

  work =
    draw_snow(edit pixels, tile, Hits.of(hits.lineup, large), crossings, :reduced, fade, flakes)
  unreduced = hits.from(reduced.sampled_end(tile, hits, fade)).count()
  TileWork { ..work, puffs: hits.count(), unreduced }
}

// Draws a tile whose nearest small puff is at `depth`. Hidden snow mustn't change a pixel, even by
// changing its resolution. So the pixels that hide that puff are drawn as in a reduced tile.
simd fn draw_full_beyond(
  edit pixels: [u32],
  tile: Tile,
  hits: Hits,
  large: [Group],
  crossings: [Crossing],
  depth: F32,
  fade: Fade,
  flakes: ProofOnly<List<Flake>>,
) -> TileWork {
  require pixels.size == tile.depths.size
  proved require are_groups(large) and are_crossings(crossings, hits.lineup.sprites, flakes)
  claim result.resolution == :full
  claim mingled.is_painted(old pixels, pixels, tile, hits.lineup.sprites, flakes)
  claim every y in 0..16 {
    every k in 0..16 {
      tile.depth(k, y) <= depth
        or tile.pixel(pixels, k, y)
          == full_snow(tile.pixel(old pixels, k, y), tile, hits, crossings, fade, flakes, k, y)
    }
  }

  bare = tile.save(pixels)
  _ = draw_large(edit pixels, tile, hits, large, crossings, fade, flakes)
  enlarged = tile.save(pixels)
  tile.restore(edit pixels, bare, tile.far)
  work = draw_snow(edit pixels, tile, hits, crossings, :full, fade, flakes)
  tile.restore(edit pixels, enlarged, depth)
  work
}

inline fn draw_snow(
  edit pixels: [u32],
  tile: Tile,
  hits: Hits,
  crossings: [Crossing],
  resolution: Resolution,
  fade: Fade,
  flakes: ProofOnly<List<Flake>>,
) -> TileWork {
  require pixels.size == tile.depths.size
  proved require are_crossings(crossings, hits.lineup.sprites, flakes)
  claim result.resolution == resolution
  claim mingled.is_painted(old pixels, pixels, tile, hits.lineup.sprites, flakes)
  claim if resolution == :full {
    every y in 0..16 {
      every k in 0..16 {
        tile.pixel(pixels, k, y)
          == full_snow(tile.pixel(old pixels, k, y), tile, hits, crossings, fade, flakes, k, y)
      }
    }
  }

  if not crossings.is_empty() {
    return mingled.draw(edit pixels, tile, hits, crossings, resolution, fade, flakes)
  }

  var unreduced = 0
  if not hits.is_empty() {
    match resolution {
      :full => full.draw(edit pixels, tile, hits, fade)
      :reduced => unreduced = reduced.draw(edit pixels, tile, hits, fade)
    }
  }

  proof mingled.flakes_only_allow_more(old pixels, pixels, tile, hits.lineup.sprites, flakes)
  TileWork { resolution, puffs: hits.count(), unreduced }
}

fn resolution_for(tile: Tile, options: Options, mode: Mode) -> Resolution {
  proved require options.is_acceptable()

  if mode == :always_full or tile.is_edge(options.edge_threshold) { :full } else { :reduced }
}
