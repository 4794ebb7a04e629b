// What a search for a tile's sprites lists.
part of sections

// What `find` lists, whatever was in the scratch space.
pub spec fn Section.groups_for(self, tile: u8, depth: F32) -> [Group] {
  opaque

  claim result.size <= @room() and are_groups(result)

  end = @lineup.count(it => it < depth)
  bits = if end % 64 == 0 {
    0
  } else {
    @spans[end / 64].holding(tile) & ((u64(1) << (end % 64)) - 1)
  }

  @whole_groups(tile, end / 64) + group_if_any(end - end % 64, bits) + [hits.last_group]
}

spec fn Section.whole_groups(self, tile: u8, count: Int) -> [Group] {
  require 0 <= count <= @spans.size
  claim result.size <= count and are_below(result, 64 * count)

  if count == 0 { return [] }
  @whole_groups(tile, count - 1) + group_if_any(64 * (count - 1), @spans[count - 1].holding(tile))
}

// Each bit that's set stands for a sprite that's one of the puffs.
spec fn are_marks(marks: [u64], sprites: [Sprite], puffs: [Puff]) -> Bool {
  every i in 0..marks.size {
    every k in 0..64 {
      if has_bit(marks[i], k) {
        64 * i + k < sprites.size and sprites[64 * i + k].is_among(puffs)
      }
    }
  }
}

spec fn group_if_any(first: Size, bits: u64) -> [Group] {
  if bits == 0 { [] } else { [Group { first, bits }] }
}

spec fn are_below(groups: [Group], end: Int) -> Bool {
  (every group in groups { group.bits != 0 and group.first + 64 <= end })
    and (every i in 1..groups.size { groups[i - 1].first + 64 <= groups[i].first })
}
