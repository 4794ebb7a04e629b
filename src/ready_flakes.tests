import random
import ./tiles { Band }

const dot = Flake { x: 8.5, y: 8.5, radius: 1.5, depth: 5.0, opacity: 1.0 }

// Returns a flake's opacities on a tile that's flat at a depth of 10, and the pixels it reaches.
fn on_tile(flake: Flake) -> (List<Row>, List<(Int, Int)>) {
  depths = List.filled(256, F32(10))
  tile = Tile.of(Band.of(depths, 16, 16, 0), 0, depths, 16, 0)
  var rows = List<Row>(), pixels = List<(Int, Int)>()
  for y in 0..16 {
    (alphas, reached) = ReadyFlake.of(flake).on_row(tile, y)
    rows.push(alphas)
    for x in 0..16 {
      if (reached >> x) & 1 == 1 { pixels.push((x, y)) } else { expect alphas[x] == 0.0 }
    }
  }

  (rows, pixels)
}

test "a flake thins from its path to nothing at its rim" {
  (rows, _) = on_tile(Flake { ..dot, radius: 2.0, streak_y: 6.0 })
  expect rows[5][8] == 0.25 and rows[11][8] == 0.25
  expect rows[12][8] == 0.25 * 0.75 * 0.75 and rows[8][7] == rows[12][8]
  expect rows[13][8] == 0.0 and rows[8][6] == 0.0
}

test "a pixel that's exactly on the rim isn't reached" {
  // This is the streak's direction, and (4, 3) is 5 pixels to one side.
  (_, pixels) = on_tile(Flake { ..dot, radius: 5.0, streak_x: 3.0, streak_y: -4.0 })
  expect pixels.has((11, 11)) and not pixels.has((12, 11)) and not pixels.has((4, 5))
}

test "a flake doesn't fade near a surface, and is hidden from there on" {
  expect on_tile(Flake { ..dot, depth: 9.999 }) == on_tile(dot)
  expect on_tile(Flake { ..dot, depth: each(10.0, 11.0) }).1.is_empty()
}

fn any_flake(edit rng: random.Rng, most_streak: F64) -> Flake {
  Flake {
    ..dot,
    x: F32(7.5 + rng.float()),
    y: F32(7.5 + rng.float()),
    radius: F32(0.3 + 2.7 * rng.float()),
    streak_x: F32(most_streak * F64(rng.between(-1, 1)) * rng.float()),
    streak_y: F32(most_streak * F64(rng.between(-1, 1)) * rng.float()),
  }
}

test "before rounding, a flake's total light hardly changes with its place or speed" (seed: u32) {
  var rng = random.new(seed)
  flake = any_flake(edit rng, 8.0)
  light = on_tile(flake).0.sum(row => row.sum(alpha => F64(alpha)))

  // A disc with this profile has π / 3 times the square of its radius.
  expect (light / F64(flake.radius).powi(2)).is_near(1.047, 0.12)
}

test "the searches leave out no pixel that's reached, and little else" (seed: u32) {
  var rng = random.new(seed)
  flake = any_flake(edit rng, [3.0, 40.0, 7000.0][rng.below(3)])
  bounds = bounds_of(flake)
  for (column, row) in on_tile(flake).1 {
    (x, y) = (center(column), center(row))
    (left, right) = ReadyFlake.of(flake).xs_between(y, y)
    (top, bottom) = ReadyFlake.of(flake).ys_between(x, x)
    expect left < F64(x) < right and top < F64(y) < bottom
    expect bounds.left <= x <= bounds.right and bounds.top <= y <= bounds.bottom
  }

  (left, right) =
    ReadyFlake.of(Flake { ..flake, streak_x: 900.0, streak_y: 900.0 }).xs_between(0.5, 15.5)
  expect right - left < 29.0
}
