// Scenes for test/cost.sh, which compares the work that `draw` and `draw_full` do on each.
import thicksnow { Puff, Resolution }

// A whiteout between a post and the wall behind it.
pub fn post(resolution: Resolution) {
  depths = List.filled_by(256, i => if i % 16 < 4 { F32(10) } else { F32(13.5) })
  puffs = List.filled(1000, Puff { x: 8.0, y: 8.0, radius: 100.0, depth: 11.0, opacity: 0.5 })
  draw_tile(depths, puffs, resolution)
}

fn draw_tile(depths: [F32], puffs: [Puff], resolution: Resolution) {
  var frame = List.filled(256, u32(0))
  work = match resolution {
    :reduced => thicksnow.draw(edit frame, depths, 16, 16, puffs)
    :full => thicksnow.draw_full(edit frame, depths, 16, 16, puffs)
  }

  if work.tiles_at(resolution) != 1 { panic("the tile has the wrong resolution") }
}
