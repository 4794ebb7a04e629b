// Chooses how one tile is drawn, draws it that way, and reports it.
part proofs/plans

import masks { Lane16 }
import ./full
import ./hits { Group, Hits, are_groups }
import ./input { Flake, Mode, Options }
import ./layers { Fade }
import ./mingled
import ./reduced { Split }
import ./rules { depth_at, pixel_at, resolution_due }
import ./sections { Crossing, Section, are_crossings }
import ./tiles { Tile }
import ./work { TileWork }

// The ways in which a tile can be drawn.
type Plan =
  // Every puff is blended at every pixel.
  | full
  // The tile is reported as reduced, but it has no puffs to enlarge. It may have flakes.
  | no_puffs
  // The puffs that can be are blended at the samples, and enlarged.
  | reduced(Split)
  // The same, less the small puffs, which touch the tile but reach none of its pixels. A sample
  // could catch one all the same. The split still has them, since the report counts them.
  | without_small(Split)
  // The pixels beyond the nearest small puff are drawn in full, and those that hide it are drawn
  // without the small puffs. Hidden snow mustn't change a pixel, even by changing its resolution.
  | both_ways(small_depth: F32)

// `number` is the tile's place in its section.
pub inline fn draw_tile(
  edit pixels: [u32],
  tile: Tile,
  section: Section,
  number: u8,
  edit groups: [Group],
  options: Options,
  mode: Mode,
) -> TileWork {
  require pixels.size == tile.depths.size and groups.size == section.room()
  proved require options.is_acceptable()
  spec due = resolution_due(tile.depths, tile.stride, 16, tile.start, 0, options, mode)
  claim result.resolution == due
    or (result.resolution == :full and tile.has_puff_from(section.small_puffs, 0.0))
  claim mingled.is_painted(old pixels, pixels, tile, section.lineup.sprites, section.flakes)
  claim if result.resolution == :full {
    every y in 0..16 {
      every x in tile.start..tile.start + 16 {
        pixel_at(pixels, tile.stride, x, y) == full_in_tile(
          pixel_at(old pixels, tile.stride, x, y),
          tile,
          section,
          number,
          Fade.over(options.fade_distance),
          x - tile.start,
          y,
        )
          or (due == :reduced
            and tile.has_puff_from(section.small_puffs, depth_at(tile.depths, tile.stride, x, y)))
      }
    }
  }

  fade = Fade.over(options.fade_distance)
  used = section.find(number, tile.far, edit groups)
  found = groups[..used]
  hits = Hits.of(section.lineup, found)
  crossings = section.crossings(number, tile)
  plan = Plan.of(tile, section, number, found, options, mode)
  flake_blends = match plan {
    :full | :no_puffs => draw_full(edit pixels, tile, hits, crossings, fade, section.flakes)
    :reduced(split) => draw_reduced(edit pixels, tile, split, crossings, fade, section.flakes)
    :without_small(_) => draw_without_small(edit pixels, tile, section, found, crossings, fade)
    :both_ways(depth) => draw_both_ways(edit pixels, tile, section, found, crossings, depth, fade)
  }

  match plan {
    :full | :both_ways(_) => TileWork { resolution: :full, puffs: hits.count(), flake_blends }
    :reduced(split) | :without_small(split) => TileWork {
      resolution: :reduced,
      puffs: split.hits.count(),
      unreduced: split.rest.count(),
      flake_blends,
    }
    :no_puffs => TileWork { resolution: :reduced, puffs: 0, flake_blends }
  }
}

// `found` lists the section's sprites that touch the tile.
inline fn Plan.of(
  tile: Tile,
  section: Section,
  number: u8,
  found: [Group],
  options: Options,
  mode: Mode,
) -> Plan {
  proved require are_groups(found) and options.is_acceptable()

  if mode == :always_full or tile.is_edge(options.edge_threshold) { return :full }
  (hits, fade) = (Hits.of(section.lineup, found), Fade.over(options.fade_distance))
  if hits.is_empty() { return :no_puffs }
  if not section.has_small(found) { return :reduced(Split.of(tile, hits, fade)) }
  depth = section.nearest_small(number, tile) else return :without_small(Split.of(tile, hits, fade))

  // The two ways only differ if some pixel hides that puff, and some puff would be enlarged.
  ways_differ = tile.near <= depth and Split.of(tile, hits, fade).has_sampled()
  if ways_differ { :both_ways(depth) } else { :full }
}

// These four carry out the plans, and return the flake blends that they did.
inline fn draw_full(
  edit pixels: [u32],
  tile: Tile,
  hits: Hits,
  crossings: [Crossing],
  fade: Fade,
  flakes: ProofOnly<List<Flake>>,
) -> Size {
  require pixels.size == tile.depths.size
  proved require are_crossings(crossings, hits.lineup.sprites, flakes)
  claim mingled.is_painted(old pixels, pixels, tile, hits.lineup.sprites, flakes)
  claim every y in 0..16 {
    every k in 0..16 {
      tile.pixel(pixels, k, y)
        == full_snow(tile.pixel(old pixels, k, y), tile, hits, crossings, fade, flakes, k, y)
    }
  }

  if not crossings.is_empty() {
    return mingled.draw_full(edit pixels, tile, hits, crossings, fade, flakes)
  }

  if not hits.is_empty() { full.draw(edit pixels, tile, hits, fade) }
  proof mingled.flakes_only_allow_more(old pixels, pixels, tile, hits.lineup.sprites, flakes)
  0
}

inline fn draw_reduced(
  edit pixels: [u32],
  tile: Tile,
  split: Split,
  crossings: [Crossing],
  fade: Fade,
  flakes: ProofOnly<List<Flake>>,
) -> Size {
  spec all = split.hits.lineup.sprites
  require pixels.size == tile.depths.size
  proved require are_crossings(crossings, all, flakes) and split.is_for(tile, fade)
  claim mingled.is_painted(old pixels, pixels, tile, all, flakes)

  if not split.has_sampled() {
    return draw_full(edit pixels, tile, split.hits, crossings, fade, flakes)
  }

  if not crossings.is_empty() {
    return mingled.draw_reduced(edit pixels, tile, split, crossings, fade, flakes)
  }

  reduced.draw(edit pixels, tile, split, fade)
  proof mingled.flakes_only_allow_more(old pixels, pixels, tile, all, flakes)
  0
}

simd fn draw_without_small(
  edit pixels: [u32],
  tile: Tile,
  section: Section,
  found: [Group],
  crossings: [Crossing],
  fade: Fade,
) -> Size {
  spec all = section.lineup.sprites
  require pixels.size == tile.depths.size
  proved require are_groups(found) and are_crossings(crossings, all, section.flakes)
  claim mingled.is_painted(old pixels, pixels, tile, all, section.flakes)

  large = section.without_small(found)
  split = Split.of(tile, Hits.of(section.lineup, large), fade)
  draw_reduced(edit pixels, tile, split, crossings, fade, section.flakes)
}

simd fn draw_both_ways(
  edit pixels: [u32],
  tile: Tile,
  section: Section,
  found: [Group],
  crossings: [Crossing],
  small_depth: F32,
  fade: Fade,
) -> Size {
  spec all = section.lineup.sprites
  spec flakes = section.flakes
  require pixels.size == tile.depths.size
  proved require are_groups(found) and are_crossings(crossings, all, flakes)
  claim mingled.is_painted(old pixels, pixels, tile, all, flakes)
  claim every y in 0..16 {
    every k in 0..16 {
      (was, hits) = (tile.pixel(old pixels, k, y), Hits.of(section.lineup, found))
      tile.depth(k, y) <= small_depth
        or tile.pixel(pixels, k, y) == full_snow(was, tile, hits, crossings, fade, flakes, k, y)
    }
  }

  bare = tile.save(pixels)
  _ = draw_without_small(edit pixels, tile, section, found, crossings, fade)
  enlarged = tile.save(pixels)
  tile.restore(edit pixels, bare)

  hits = Hits.of(section.lineup, found)
  flake_blends = draw_full(edit pixels, tile, hits, crossings, fade, section.flakes)
  tile.restore_up_to(edit pixels, enlarged, small_depth)
  flake_blends
}
