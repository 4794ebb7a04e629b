// The sprites that touch a tile, as bits that pick them out of a longer list.
import ./sprites { Sprite }

// Bit k stands for sprite `first + k`. At least one is set.
pub data Group { first: Size, bits: u64 }

// Ends a list of groups. Its one bit is past the end of any list of sprites.
pub const last_group = Group { first: 1 << 56, bits: 1 }

// A queue of sprites, nearest first. `bits` is what's left of `groups[at]`, and `index` is the
// sprite that its lowest bit stands for. The queue stops short of sprite `end`.
pub type Hits {
  pub readonly sprites: [Sprite],
  groups: [Group],
  at: Size,
  bits: u64,
  pub readonly index: Int,
  end: Size,
}

// The groups are in order, and anything after a `last_group` is ignored.
pub inline fn Hits.of(sprites: [Sprite], groups: [Group]) -> Hits {
  Group { first, bits } = groups[0]
  Hits { sprites, groups, at: 0, bits, index: first + bits.trailing_zeros(), end: sprites.size }
}

pub inline fn Hits.is_empty(self) -> Bool { @index >= @end }

// Drops the first sprite. Where a group runs out is too random to predict, so this has no branch.
pub inline fn Hits.advance(edit self) {
  @bits &= @bits -% 1
  is_spent = @bits == 0
  @at += Int(is_spent)
  group = @groups[@at]
  @bits = if is_spent { group.bits } else { @bits }
  @index = group.first + @bits.trailing_zeros()
}

// Splits the queue where `is_nearer` stops being true.
pub inline fn Hits.split(self, is_nearer: fn(Sprite) -> Bool) -> (Hits, Hits) {
  var rest = self
  if @is_empty() { return (self, rest) }
  middle = @index + @sprites[@index..@end].partition_point(is_nearer)
  while rest.groups[rest.at].first + 64 <= middle {
    rest.bits = 0
    rest.advance()
  }

  while rest.index < middle { rest.advance() }
  (Hits { ..self, end: middle }, rest)
}

// Tests the sprites in order, and stops at the first that passes.
pub inline fn Hits.any(self, test: fn(Sprite) -> Bool) -> Bool {
  var rest = self
  while not rest.is_empty() {
    if test(@sprites[rest.index]) { return true }
    rest.advance()
  }

  false
}
