const puff = Puff { x: 1.0, y: 1.0, radius: 4.0, depth: 2.0, opacity: 0.5 }

fn check_puff(second: Puff) { check(1, [5.0], 1, 1, [puff, second], Options {}) }

const flake = Flake { x: 1.0, y: 1.0, radius: 1.0, depth: 2.0, opacity: 0.5 }

fn check_flake(second: Flake) { check(1, [5.0], 1, 1, [], Options {}, [flake, second]) }

fn check_options(options: Options) { check(1, [5.0], 1, 1, [], options) }

test "the extremes of good input are accepted" {
  check(0, [], 0, 7, [puff], Options {})
  check(3, [0.0, -0.0, F32.infinity()], 3, 1, [], Options {})
  check_puff(Puff { x: -1e30, y: 1e30, radius: 0.0, depth: 0.0, opacity: each(0.0, 1.0) })
  check_flake(Flake { x: -1e30, y: 1e30, radius: 0.0, depth: 0.0, opacity: each(0.0, 1.0) })
  check_flake(Flake { ..flake, streak_x: -F32.max_value(), streak_y: F32.max_value() })
  check_options(Options { fade_distance: 0.0, edge_threshold: each(0.0, F32.infinity()) })
  check_options(Options { sharp_radius: each(0.0, -0.0, F32.infinity()) })
}

expect check(3, [1.0, 1.0], 2, 1, [], Options {}) fails :wrong_frame_size
expect check(2, [1.0], 2, 1, [], Options {}) fails :wrong_depths_size

test "a bad option is named" {
  bad: F32 = each(-1.0, F32.nan())
  expect check_options(Options { fade_distance: bad }) fails :bad_fade_distance
  expect check_options(Options { fade_distance: F32.infinity() }) fails :bad_fade_distance
  expect check_options(Options { edge_threshold: bad }) fails :bad_edge_threshold
  expect check_options(Options { sharp_radius: bad }) fails :bad_sharp_radius
}

test "a bad puff is named" {
  bad = each(F32.nan(), F32.infinity(), -F32.infinity())
  expect check_puff(Puff { ..puff, x: bad }) fails :bad_puff(1)
  expect check_puff(Puff { ..puff, y: bad }) fails :bad_puff(1)
  expect check_puff(Puff { ..puff, radius: each(bad, -1.0) }) fails :bad_puff(1)
  expect check_puff(Puff { ..puff, depth: each(bad, -1.0) }) fails :bad_puff(1)
  expect check_puff(Puff { ..puff, opacity: each(bad, -0.1, 1.1) }) fails :bad_puff(1)
}

test "a bad flake is named" {
  bad = each(F32.nan(), F32.infinity(), -F32.infinity())
  expect check_flake(Flake { ..flake, x: bad }) fails :bad_flake(1)
  expect check_flake(Flake { ..flake, y: bad }) fails :bad_flake(1)
  expect check_flake(Flake { ..flake, streak_x: bad }) fails :bad_flake(1)
  expect check_flake(Flake { ..flake, streak_y: bad }) fails :bad_flake(1)
  expect check_flake(Flake { ..flake, radius: each(bad, -1.0) }) fails :bad_flake(1)
  expect check_flake(Flake { ..flake, depth: each(bad, -1.0) }) fails :bad_flake(1)
  expect check_flake(Flake { ..flake, opacity: each(bad, -0.1, 1.1) }) fails :bad_flake(1)
}

test "a bad depth is reported ahead of a bad flake" {
  expect check(1, [-1.0], 1, 1, [], Options {}, [Flake { ..flake, opacity: 2.0 }]) fails :bad_depth(
    0
  )
}

test "a bad depth is found in any piece of a large frame" {
  var depths = List.filled(70_000, F32(5))
  at = each(0, 65_535, 65_536, 69_999)
  depths[at] = each(-1.0, F32.nan())
  expect check(70_000, depths, 700, 100, [], Options {}) fails :bad_depth(at)
}
