fn depths_of(hits: Hits, end: Int) -> List<F32> {
  var depths = List<F32>()
  _ = hits.any(end, sprite => {
    depths.push(sprite.depth)
    false
  })

  depths
}

test "the queue gives every sprite in order, up to or from the index that's asked for" (
  chosen: List<u8>,
  limit: u8,
) {
  sprite = Sprite { x: 0.0, y: 0.0, per_radius: 1.0, depth: 0.0, opacity: 1.0, color: [0.0; 3] }
  sprites = List.filled_by(256, i => Sprite { ..sprite, depth: F32(i) })
  var groups = List.filled_by(4, i => Group { first: 64 * i, bits: 0 })
  for i in chosen { groups[i / 64].bits |= u64(1) << (i % 64) }
  groups.retain(group => group.bits != 0)
  groups.push(last_group)

  depths = Set.of(chosen).keys().sorted().map(i => F32(i))
  lineup = Lineup.of(sprites)
  hits = Hits.of(lineup, groups)
  expect depths_of(hits, sprites.size) == depths
  expect depths_of(hits, limit) == depths.filter(depth => depth < F32(limit))
  expect hits.count() == depths.size

  later = depths.filter(depth => depth >= F32(limit))
  expect depths_of(hits.from(limit), sprites.size) == later
  expect hits.from(limit).count() == later.size
  expect hits.from(sprites.size).is_empty() and hits.from(sprites.size).count() == 0
}
