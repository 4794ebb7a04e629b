// Finds the sprites that touch each tile. A band is searched once, for the span of tiles that each
// sprite touches. After that, one vector tests 64 sprites against a tile, and none is copied again.
// Flakes are found in the same way.
part proofs/sections

import masks
import ./hits { Group, are_groups }
import ./input { Flake, Puff }
import ./lineups { Lineup }
import ./sprites { Area, Cloud, Discs, Sprite, at_least, at_most, inside, limited }
import ./ready_flakes { ReadyFlake }
import ./tiles { Extent, Tile, center }

// A tile's number in its section has to fit in a byte, so a wider band has several sections.
pub const most_tiles = 255

// Each of 64 sprites or flakes touches the tiles from its `first` up to, but not including, its
// `end`.
type Spans { first: [u8; 64], end: [u8; 64] }

// The sprites that touch a row of tiles, and the flakes that may. Both are nearest first.
// `small` has a bit for each sprite, or is empty if none is small.
pub type Section {
  pub readonly lineup: Lineup,
  spans: List<Spans>,
  small: List<u64>,
  ready_flakes: List<ReadyFlake>,
  flake_spans: List<Spans>,
  pub readonly flakes: ProofOnly<List<Flake>>,
  pub readonly small_puffs: ProofOnly<List<Puff>>,
} where spans.size == (lineup.sprites.size + 63) / 64 and small.size <= spans.size
  claim every flake in @ready_flakes { flake.is_among(@flakes) }
  claim are_marks(@small, @lineup.sprites, @small_puffs)

// The area is one tile high, and up to `most_tiles` wide.
pub fn Section.of(cloud: Cloud, area: Area) -> Section {
  claim every sprite in result.lineup.sprites { sprite.is_among(cloud.puffs) }
  claim identical(result.flakes, cloud.flurry.given)
  claim identical(result.small_puffs, cloud.small_puffs)

  (sprites, small_indexes) = cloud.touching(area)
  spans = sprites.chunks(64).map(block => Spans.of(Discs.of(block), area))
  var small = List.filled(if small_indexes.is_empty() { 0 } else { spans.size }, u64(0))
  for at in small_indexes {
    invariant are_marks(small, sprites, cloud.small_puffs)

    small[at / 64] |= u64(1) << (at % 64)
  }

  ready_flakes = cloud.flurry.near(area)
  flake_spans = ready_flakes.chunks(64).map(block => Spans.along(block, area))
  Section {
    lineup: Lineup.of(sprites),
    spans,
    small,
    ready_flakes,
    flake_spans,
    flakes: cloud.flurry.given,
    small_puffs: cloud.small_puffs,
  }
}

// Finds both ends of each span by a binary search. That uses the very test that blending does,
// which can only go from true to false as a point moves away from the center. A square root would
// round differently.
simd fn Spans.of(discs: Discs, area: Area) -> Spans {
  side = F32(tiles.size)
  var nearest = [F32(0); 64], dy = [F32(0); 64]
  for k in 0..64 {
    nearest[k] = limited(discs.x[k], area.left, area.right)
    dy[k] = limited(discs.y[k], area.top, area.bottom) - discs.y[k]
  }

  // The right edge of the last tile that's known to be left of the disc, and the left edge of the
  // last one that's known not to be right of it.
  var missed = [area.left - 1.0; 64], reached = [area.left - side; 64]
  tile_count = ((area.right - area.left) / side).to_int_clamped(0, most_tiles - 1) + 1
  for bit in reverse 0..tile_count.bit_width() {
    step = F32(tiles.size << bit)
    for k in 0..64 {
      (right, left) = (missed[k] + step, reached[k] + step)
      before = inside(at_most(right, nearest[k]) - discs.x[k], dy[k], discs.per_radius[k])
      after = inside(at_least(left, nearest[k]) - discs.x[k], dy[k], discs.per_radius[k])
      missed[k] = if before > 0.0 { missed[k] } else { right }
      reached[k] = if after > 0.0 { left } else { reached[k] }
    }
  }

  var spans = Spans { first: [0; 64], end: [0; 64] }
  for k in 0..64 {
    spans.first[k] = u8(((missed[k] + 1.0 - area.left) / side).to_int_clamped(0, most_tiles))
    spans.end[k] = u8(((reached[k] + side - area.left) / side).to_int_clamped(0, most_tiles))
  }

  spans
}

// A flake's span is only for the part of it that's in the area, so a long diagonal streak isn't
// found all over the rectangle around it. Any spans past the last flake's are empty.
fn Spans.along(flakes: [ReadyFlake], area: Area) -> Spans {
  side = F64(tiles.size)
  var spans = Spans { first: [0; 64], end: [0; 64] }
  for k, flake in flakes.first_items(64) {
    (left, right) = flake.xs_between(area.top, area.bottom)
    spans.first[k] = u8(((left + 1.0 - F64(area.left)) / side).to_int_clamped(0, most_tiles))
    spans.end[k] = u8(((right + side - F64(area.left)) / side).to_int_clamped(0, most_tiles))
  }

  spans
}

// Returns a bit for each span, which is set if the tile is in it.
inline fn Spans.holding(self, tile: u8) -> u64 {
  masks.bitmask_x64(k => (@first[k] <= tile) & (tile < @end[k]))
}

// Returns room for `find` to keep its answer in.
pub fn Section.new_groups(self) -> List<Group> {
  claim result.size == @room()

  List.filled(@room(), hits.last_group)
}

// How many groups `find` may need.
pub fn Section.room(self) -> Int { @spans.size + 1 }

// Lists the sprites that touch a tile and are nearer than `depth`, at the start of `groups`.
// Returns how many groups they take up, counting `last_group`.
pub simd fn Section.find(self, tile: u8, depth: F32, edit groups: [Group]) -> Size {
  require groups.size == @room()
  claim result <= groups.size
  claim are_groups(groups[..result])
  claim groups[..result] == @groups_for(tile, depth)

  end = @lineup.count(it => it < depth)
  var used = 0
  for i, spans in @spans[..end / 64] {
    invariant 0 <= used <= i
    invariant groups[..used] == @whole_groups(tile, i)

    bits = spans.holding(tile)
    groups[used] = Group { first: 64 * i, bits }
    used += Int(bits != 0)
  }

  if end % 64 != 0 {
    bits = @spans[end / 64].holding(tile) & ((u64(1) << (end % 64)) - 1)
    groups[used] = Group { first: end - end % 64, bits }
    used += Int(bits != 0)
  }

  groups[used] = hits.last_group
  used + 1
}

// Whether any of the sprites that `find` listed is small.
pub inline fn Section.has_small(self, groups: [Group]) -> Bool {
  not @small.is_empty() and groups.any(group => @small_in(group) != 0)
}

// Returns the groups that `find` listed, less their small sprites.
pub fn Section.without_small(self, groups: [Group]) -> List<Group> {
  proved require are_groups(groups)
  claim are_groups(result)

  var large = List<Group>()
  large.reserve(groups.size)
  for i, group in groups[..groups.size - 1] {
    invariant are_below(large, groups[i].first)

    bits = group.bits & ~@small_in(group)
    if bits != 0 { large.push(Group { ..group, bits }) }
  }

  large.push(hits.last_group)
  large
}

// `last_group` is past the end of the marks, and has none.
inline fn Section.small_in(self, group: Group) -> u64 {
  group.bits & (@small.get(group.first / 64) else 0)
}

// Returns the depth of the nearest small sprite that reaches one of a tile's pixels. Touching the
// tile isn't enough, since a sprite may fall between its pixels, or be hidden at each one that it's
// over.
pub simd fn Section.nearest_small(self, number: u8, tile: Tile) -> F32? {
  claim if result is some(depth) { 0.0 <= depth and tile.has_puff_from(@small_puffs, depth) }

  if @small.is_empty() { return none }
  sprites = @lineup.sprites
  var open = tile.in_frame()
  for i, small in @small {
    invariant tile.are_in_frame(open)

    var word = @spans[i].holding(number) & small
    while word != 0 {
      invariant tile.are_in_frame(open)
      invariant every k in 0..64 {
        if has_bit(word, k) { has_bit(small, k) }
      }

      at = 64 * i + masks.first_set_bit(word)
      if sprites[at].depth >= tile.far { return none }
      if tile.is_reached_by(sprites[at], edit open) { return sprites[at].depth }
      word = masks.clear_first_set_bit(word)
    }
  }

  none
}

// A flake that may reach a tile's rows from `top` up to, but not including, `bottom`. The section's
// sprites before index `behind` are in front of it.
pub data Crossing { flake: read ReadyFlake, top: Extent, bottom: Extent, behind: Size }

pub spec fn are_crossings(crossings: [Crossing], sprites: [Sprite], flakes: [Flake]) -> Bool {
  every crossing in crossings {
    crossing.flake.is_among(flakes) and crossing.behind <= sprites.size
  }
}

// Lists the flakes that may reach a tile, nearest first. `number` is its place in the section.
pub simd fn Section.crossings(self, number: u8, tile: Tile) -> List<Crossing> {
  claim are_crossings(result, @lineup.sprites, @flakes)

  var found = List<Crossing>()
  for i, spans in @flake_spans {
    var word = spans.holding(number)
    while word != 0 {
      at = 64 * i + masks.first_set_bit(word)
      if at >= @ready_flakes.size or @ready_flakes[at].given.depth >= tile.far { return found }
      flake = @ready_flakes[at]
      (top, bottom) = flake.ys_between(center(tile.left), center(tile.left + tile.width - 1))
      found.push(Crossing {
        flake,
        top: (top + 1.0 - F64(center(tile.top))).to_int_clamped(0, tile.height),
        bottom: (bottom + 1.0 - F64(center(tile.top))).to_int_clamped(0, tile.height),
        behind: @lineup.count(depth => depth < flake.given.depth),
      })

      word = masks.clear_first_set_bit(word)
    }
  }

  found
}
