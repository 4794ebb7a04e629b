import ./hits { Group, last_group }
import ./lineups { Lineup }
import ./surfaces

// Point k of row r is at (k, r), in front of a wall at a depth of 10.
fn wall() -> Points {
  var points = Points { xs: [0.0; 16], ys: [[0.0; 16]; 4], depths: [[10.0; 16]; 4] }
  for k in 0..16 { points.xs[k] = F32(k) }
  for r in 0..4 { points.ys[r] = [F32(r); 16] }
  points
}

const white = Sprite {
  x: 0.0,
  y: 0.0,
  per_radius: 0.125,
  depth: 1.0,
  opacity: 0.5,
  color: [255.0; 3],
}

// Takes up to 128 sprites.
fn all_of(lineup: Lineup) -> Hits { Hits.of(lineup, every_bit) }

const every_bit = [
  Group { first: 0, bits: u64.max_value() },
  Group { first: 64, bits: u64.max_value() },
  last_group,
]

fn blended(sprites: [Sprite], fade_distance: F32 = 2.0) -> Layer {
  lineup = Lineup.of(sprites)
  var layer = [no_snow; 4], hits = all_of(lineup)
  blend_fading(edit layer, wall(), edit hits, sprites.size, sprites.size, Fade.over(fade_distance))
  layer
}

test "a puff thins from its center to nothing at its rim" {
  light = blended([white])[0].light
  expect light[0] == 0.5
  expect light[4] == 1.0 - 0.5 * 0.75 * 0.75
  expect light[8] == 1.0
  expect light[15] == 1.0
}

test "a puff fades as it nears the wall, and is gone from there on" {
  expect blended([Sprite { ..white, depth: 8.0 }])[0].light[0] == 0.5
  expect blended([Sprite { ..white, depth: 9.0 }])[0].light[0] == 0.75
  expect blended([Sprite { ..white, depth: each(10.0, 11.0) }]) == [no_snow; 4]
}

test "with no fade distance, the wall cuts a puff off" {
  distance: F32 = each(0.0, -0.0)
  expect blended([Sprite { ..white, depth: 9.999 }], distance)[0].light[0] == 0.5
  expect blended([Sprite { ..white, depth: 10.0 }], distance) == [no_snow; 4]
}

test "the clear sprites blend alike with and without fading" {
  sprites =
    List.filled_by(40, i => Sprite { ..white, x: F32(i % 16), depth: F32(i) / 4.0, opacity: 0.1 })
  lineup = Lineup.of(sprites)
  var layer = [no_snow; 4], hits = all_of(lineup)
  expect Fade.over(2.0).clear_end(hits, 10.0) == 33
  blend_clear(edit layer, wall(), edit hits, 33, proof_only(Fade.over(2.0)))
  expect hits.index == 33
  expect layer == blended(sprites[..33])
}

test "light is cut off at the same sprite, however fast it falls" {
  // Every sprite takes the most that it can at the first point, and a little less at the next.
  sprite = Sprite { ..white, per_radius: 0.02, opacity: F32(each(5..=100)) / 100.0 }
  sprites = List.filled(each(16, 17, 32, 48, 128), sprite)
  lineup = Lineup.of(sprites)
  var layer = [no_snow; 4], hits = all_of(lineup)
  blend_clear(edit layer, wall(), edit hits, sprites.size, proof_only(Fade.over(2.0)))
  expect layer == blended(sprites)
}

test "blending can pause at any sprite, and still gives the same bits" (pause: u8) {
  opacity: F32 = each(0.02, 0.3)
  sprites =
    List.filled_by(128, i => Sprite { ..white, x: F32(i % 16), depth: F32(i) / 10.0, opacity })
  lineup = Lineup.of(sprites)
  (hits, end) = (all_of(lineup), Int(pause) % 129)
  var layer = [no_snow; 4]
  surfaces.blend_all(edit layer, wall(), hits, end, Fade.over(2.0))
  expect layer == blended(sprites[..end])
  if end < 128 {
    surfaces.blend_all(edit layer, wall(), hits.from(end), 128, Fade.over(2.0))
  }

  expect layer == blended(sprites)
}

test "a nearer puff covers a farther one, and the pixel's top byte is kept" {
  layer = blended([
    Sprite { ..white, color: [200.0, 0.0, 0.0] },
    Sprite { ..white, color: [0.0, 200.0, 0.0] },
  ])
  var pixels = [u32(0x7f_c8_00_00); 16]
  paint(edit pixels, layer[0])
  expect pixels[0] == 0x7f_32_32_64
  expect pixels[15] == 0x7f_c8_00_00
}

test "a whiteout is pure white, whatever is behind it" {
  layer = blended(List.filled(100, Sprite { ..white, per_radius: 0.001 }))
  expect is_whited_out(layer)
  var pixels = [u32(0); 16]
  paint(edit pixels, layer[3])
  expect pixels == [0xff_ffff; 16]
}
