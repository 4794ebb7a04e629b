// The sprites that touch a tile, as bits that pick them out of a longer list.
import masks
import ./lineups { Lineup }
import ./sprites { Sprite }

// Bit k stands for sprite `first + k`. At least one is set.
pub data Group { first: Size, bits: u64 }

// Ends a list of groups. Its one bit is past the end of any list of sprites.
pub const last_group = Group { first: 1 << 56, bits: 1 }

// The groups are in order, and end with `last_group`.
pub spec fn are_groups(groups: [Group]) -> Bool {
  groups.last() == last_group
    and (every group in groups { group.bits != 0 })
    and (every i in 1..groups.size { groups[i - 1].first + 64 <= groups[i].first })
}

// A queue of sprites, nearest first. `bits` is what's left of `groups[at]`, and `index` is the
// sprite that its lowest bit stands for.
pub type Hits {
  pub readonly lineup: read Lineup,
  groups: [Group],
  at: Size,
  bits: u64,
  pub readonly index: Int where it >= 0,
} where at < groups.size
  claim are_groups(@groups) and @bits != 0
  claim @index == @groups[@at].first + masks.first_set_bit(@bits)

pub inline fn Hits.of(lineup: Lineup, groups: [Group]) -> Hits {
  proved require are_groups(groups)
  claim identical(result.lineup, lineup)

  Group { first, bits } = groups[0]
  Hits { lineup, groups, at: 0, bits, index: first + masks.first_set_bit(bits) }
}

pub inline fn Hits.is_empty(self) -> Bool { @index >= @lineup.sprites.size }

pub inline fn Hits.first(self) -> read Sprite {
  require not @is_empty()

  @lineup.sprites[@index]
}

// The one bit of `last_group` isn't counted.
pub inline fn Hits.count(self) -> Size { @bits.count_ones() + bits_after(@groups, @at) - 1 }

inline fn bits_after(groups: [Group], at: Size) -> Int {
  require at < groups.size

  groups[at + 1..].sum(group => group.bits.count_ones())
}

// Returns the hits from index `start` on. It passes up to 64 sprites at a time.
pub inline fn Hits.from(self, start: Int) -> Hits {
  require start <= @lineup.sprites.size
  claim result.index >= start and identical(result.lineup, @lineup)
  claim result.count() <= @count()

  var at = @at, bits = bits_from(start, @groups[@at].first, @bits)
  while bits == 0 {
    invariant bits.count_ones() + bits_after(@groups, at) <= @count() + 1
    decreases @groups.size - at

    at += 1
    bits = bits_from(start, @groups[at].first, @groups[at].bits)
  }

  Hits { ..self, at, bits, index: @groups[at].first + masks.first_set_bit(bits) }
}

// Clears those of a group's bits that stand for sprites before index `start`.
inline fn bits_from(start: Int, first: Size, bits: u64) -> u64 {
  claim result.count_ones() <= bits.count_ones()
  claim if result != 0 { first + masks.first_set_bit(result) >= start }
  claim if start <= first { result == bits }

  if start <= first { return bits }
  if start - first >= 64 { 0 } else { bits & (u64.max_value() <<% (start - first)) }
}

// Drops the first sprite. Where a group runs out is too random to predict, so this has no branch.
pub inline fn Hits.advance(edit self) {
  proved require not @is_empty()
  claim @index > old @index and identical(@lineup, old @lineup)

  @bits = masks.clear_first_set_bit(@bits)
  is_spent = @bits == 0
  @at += Int(is_spent)
  group = @groups[@at]
  @bits = if is_spent { group.bits } else { @bits }
  @index = group.first + masks.first_set_bit(@bits)
}

// Tests the sprites before index `end` in order, and stops at the first that passes.
pub inline fn Hits.any(self, end: Int, test: fn(Sprite) -> Bool) -> Bool {
  require 0 <= end <= @lineup.sprites.size

  sprites = @lineup.sprites[..end]
  var rest = self
  for taken in 0..sprites.size {
    // So the passes can't run out before the sprites do.
    invariant rest.index >= taken

    if rest.index >= sprites.size { break }
    if test(sprites[rest.index]) { return true }
    rest.advance()
  }

  false
}
