// Draws a whole frame, with its bands shared among the cores.
import ./full
import ./input { Options, Puff, Side }
import ./layers { Fade }
import ./sprites { Cloud, Sprite }
import ./tiles { Band }

// The input has to have passed input.check.
pub fn draw(edit frame: [u32], depths: [F32], width: Side, puffs: [Puff], options: Options) {
  if frame.is_empty() { return }
  cloud = Cloud.of(puffs)
  frame.parallel_chunks(tiles.size * width, (start, edit pixels) => {
    band = Band { top: start / width, width, depths: depths[start..start + pixels.size] }
    draw_band(edit pixels, band, cloud.within(band.area()), options)
  })
}

simd fn draw_band(edit pixels: [u32], band: Band, cloud: Cloud, options: Options) {
  fade = Fade.over(options.fade_distance)
  var sprites = List<Sprite>()
  for left in 0..band.width by tiles.size {
    tile = band.tile(left)
    cloud.find(tile.area, tile.far, edit sprites)
    if sprites.is_empty() { continue }
    var rows = tiles.load(pixels, band.width, left)
    full.draw(edit rows, tile, sprites, fade)
    tiles.store(edit pixels, band.width, left, rows)
  }
}
