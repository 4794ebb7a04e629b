// Helpers for frames that are small enough to work out by hand.
import thicksnow { Flake, Options, Puff, Resolution }
import ./model
import ./scenes { Scene, wall }

pub const white: u32 = 0xff_ffff
pub const red: u32 = 0xff_0000
pub const green: u32 = 0x00_ff00
pub const blue: u32 = 0x00_00ff

// A puff that's so large that it's even all over the frame.
pub fn sheet(depth: F32, opacity: F32, color: u32 = white) -> Puff {
  Puff { x: 16.0, y: 16.0, radius: 1e5, depth, opacity, color }
}

pub const haze = sheet(4.0, 0.02)

pub const sharp = Options { sharp_radius: 8.0 }

// A black frame of 32 x 32 pixels, at a depth of 20.
pub fn scene_of(puffs: [Puff], options: Options = Options {}, flakes: [Flake] = []) -> Scene {
  Scene { ..wall(32, 32, 20.0, puffs), options, flakes }
}

// The levels are red, green and blue. One of 0 is exact, and any other may be out by `tolerance`.
pub fn expect_pixel(pixel: u32, levels: [Int; 3], tolerance: Int = 1) {
  for i, level in levels {
    error = model.channel(pixel, 2 - i) - F64(level)
    expect error.abs() <= if level == 0 { 0.0 } else { F64(tolerance) }
  }
}

// These two take a frame of 32 x 32 pixels. `level_at` is given a column and a row.
pub fn expect_color(frame: [u32], x: Int, y: Int, levels: [Int; 3]) {
  expect_pixel(frame[32 * y + x], levels)
}

pub fn expect_grays(frame: [u32], level_at: fn(Int, Int) -> Int, tolerance: Int = 1) {
  for y in 0..32 {
    for x in 0..32 {
      expect_pixel(frame[32 * y + x], [level_at(x, y); 3], tolerance)
    }
  }
}

// These three read the report from `draw`.
pub fn resolutions(scene: Scene) -> List<Resolution> {
  scene.work().tiles.map(tile => tile.resolution)
}

pub fn flake_blends(scene: Scene) -> List<Int> {
  scene.work().tiles.map(tile => Int(tile.flake_blends))
}

pub fn totals(scene: Scene) -> (Int, Int) { (scene.work().blends(), scene.work().full_blends()) }
