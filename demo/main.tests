import system { FakeDisk, FakeStdout }

with Console = FakeStdout.new(), Fs, Disk, FileInfo, FileControl = FakeDisk.new()

test "the demo saves both pictures" {
  run(96, 54, 40)
  for file in [io.read("snow.bmp"), io.read("tiles.bmp")] {
    expect file.starts_with("BM") and file.size == 54 + 4 * 96 * 54
    expect file.le32(2) == u32(file.size)
  }
}
