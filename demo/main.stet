// Draws a blizzard over a chair lift, and saves two pictures in the current folder: snow.bmp is the
// frame, and tiles.bmp marks the tiles that were drawn at full resolution.
import io
import thicksnow { Work, tile_size }
import ./lift

fn main() { run(1920, 1080, 6000, 8000) }

fn run(width: Int, height: Int, puff_count: Int, flake_count: Int) {
  scene = lift.scene(width, height)
  puffs = lift.blizzard(scene, puff_count)
  flakes = lift.flakes(scene, flake_count)

  var frame = copy scene.pixels
  work = thicksnow.draw(edit frame, scene.depths, width, height, puffs, flakes: flakes)

  Console.print("{work.tiles_at(:full)} of {work.tiles.size} tiles were drawn at full resolution")
  Console.print(
    "{(100.0 * work.saved()).to_fixed(0)}% of {work.full_blends().with_commas()} blends were saved"
  )
  io.save("snow.bmp", bitmap(frame, width, height))
  mark_full_tiles(edit frame, width, work)
  io.save("tiles.bmp", bitmap(frame, width, height))
  Console.print("Saved snow.bmp and tiles.bmp")
}

fn mark_full_tiles(edit frame: [u32], width: Int, work: Work) {
  for at in 0..frame.size {
    tile = work.tiles[at / width / tile_size * work.tiles_across + at % width / tile_size]
    if tile.resolution is :full { frame[at] = lift.mix(frame[at], 0xff_90_00, 0.4) }
  }
}

// Returns a BMP file of 0xRRGGBB pixels.
fn bitmap(pixels: [u32], width: Int, height: Int) -> List<u8> {
  var file = copy "BM".bytes

  // The file's size and where its pixels start, and then a header of 40 bytes. Its negative height
  // means that the top row comes first, and 0x20_0001 means one plane of 32 bits.
  for field in [54 + 4 * pixels.size, 0, 54, 40, width, -height, 0x20_0001, 0, 0, 0, 0, 0, 0] {
    file.put_le32(u32.wrap(field))
  }

  for pixel in pixels { file.put_le32(pixel) }
  file
}
