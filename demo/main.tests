import system { FakeDisk, FakeStdout }

with Console = FakeStdout.new(), Fs, Disk, FileInfo, FileControl = FakeDisk.new()

test "the demo saves both pictures" {
  run(96, 54, 40, 40)
  for file in [io.read("snow.bmp"), io.read("tiles.bmp")] {
    expect file.starts_with("BM") and file.size == 54 + 4 * 96 * 54
    expect file.le32(2) == u32(file.size)
  }
}

test "the flakes blow one way, and some pass in front of the chairs and some behind" {
  scene = lift.scene(240, 135)
  flakes = lift.flakes(scene, 2000)
  expect flakes.all(flake => flake.streak_x > flake.streak_y.abs())

  gaps = flakes.filter_map(flake => {
    at = flake.y.to_int_clamped() * scene.width + flake.x.to_int_clamped()
    if scene.pixels[at] == lift.chair_red { scene.depths[at] - flake.depth } else { none }
  })

  expect gaps.any(gap => gap > 0.0) and gaps.any(gap => gap < 0.0)
}
