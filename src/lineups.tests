test "a depth is found at either side of every block's border" {
  size = each(0, 1, 63, 64, 65, 4095, 4096, 4097)
  sprite = Sprite { x: 0.0, y: 0.0, per_radius: 1.0, depth: 0.0, opacity: 1.0, color: [0.0; 3] }
  lineup = Lineup.of(List.filled_by(size, i => Sprite { ..sprite, depth: F32(i) }))
  for limit in 0..size + 3 {
    expect lineup.count(depth => depth < F32(limit)) == min(limit, size)
  }

  expect lineup.count(depth => depth < F32.infinity()) == size
}
