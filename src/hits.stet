// The sprites that touch a tile, as bits that pick them out of a longer list.
import ./lineups { Lineup }
import ./sprites { Sprite }

// Bit k stands for sprite `first + k`. At least one is set.
pub data Group { first: Size, bits: u64 }

// Ends a list of groups. Its one bit is past the end of any list of sprites.
pub const last_group = Group { first: 1 << 56, bits: 1 }

// A queue of sprites, nearest first. `bits` is what's left of `groups[at]`, and `index` is the
// sprite that its lowest bit stands for.
pub type Hits {
  pub readonly lineup: read Lineup,
  groups: [Group],
  at: Int,
  bits: u64,
  pub readonly index: Int,
}

// The groups are in order, and anything after a `last_group` is ignored.
pub inline fn Hits.of(lineup: Lineup, groups: [Group]) -> Hits {
  Group { first, bits } = groups[0]
  Hits { lineup, groups, at: 0, bits, index: first + bits.trailing_zeros() }
}

pub inline fn Hits.is_empty(self) -> Bool { @index >= @lineup.sprites.size }

pub inline fn Hits.first(self) -> read Sprite { @lineup.sprites[@index] }

// Drops the first sprite. Where a group runs out is too random to predict, so this has no branch.
pub inline fn Hits.advance(edit self) {
  @bits &= @bits -% 1
  is_spent = @bits == 0
  @at += Int(is_spent)
  group = @groups[@at]
  @bits = if is_spent { group.bits } else { @bits }
  @index = group.first + @bits.trailing_zeros()
}

// Tests the sprites before index `end` in order, and stops at the first that passes.
pub inline fn Hits.any(self, end: Int, test: fn(Sprite) -> Bool) -> Bool {
  sprites = @lineup.sprites[..end]
  var rest = self
  while rest.index < sprites.size {
    if test(sprites[rest.index]) { return true }
    rest.advance()
  }

  false
}
