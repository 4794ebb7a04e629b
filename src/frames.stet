// Draws a whole frame, with its bands shared among the cores.
import ./full
import ./input { Puff, Side }
import ./layers { Fade }
import ./reduced
import ./sprites { Cloud, Sprite }
import ./tiles { Band, Tile }

pub type Resolution = reduced | full

// Returns the resolution that a tile needs. With no threshold, every tile gets the full one.
fn resolution_for(tile: Tile, edge_threshold: F32?) -> Resolution {
  threshold = edge_threshold else return :full

  // In F32, a range just over the threshold could round down to it. A tile of sky has no range,
  // although infinity minus infinity is NaN.
  if F64(tile.far) - F64(tile.near) > F64(threshold) { :full } else { :reduced }
}

// The input has to have passed input.check.
pub fn draw(
  edit frame: [u32],
  depths: [F32],
  width: Side,
  puffs: [Puff],
  fade: Fade,
  edge_threshold: F32?,
) {
  if frame.is_empty() { return }
  cloud = Cloud.of(puffs)
  frame.parallel_chunks(tiles.size * width, (start, edit pixels) => {
    band = Band { top: start / width, width, depths: depths[start..start + pixels.size] }
    draw_band(edit pixels, band, cloud.within(band.area()), fade, edge_threshold)
  })
}

simd fn draw_band(edit pixels: [u32], band: Band, cloud: Cloud, fade: Fade, edge_threshold: F32?) {
  var sprites = List<Sprite>()
  for left in 0..band.width by tiles.size {
    tile = band.tile(left)
    cloud.find(tile.area, tile.far, edit sprites)
    if sprites.is_empty() { continue }
    var rows = tiles.load(pixels, band.width, left)
    match resolution_for(tile, edge_threshold) {
      :full => full.draw(edit rows, tile, sprites, fade)
      :reduced => reduced.draw(edit rows, tile, sprites, fade)
    }

    tiles.store(edit pixels, band.width, left, rows)
  }
}
