// Promises that compare two calls.
import ./src/rules { Scene, pixel_at }
import ./thicksnow { Problem }

// A tile whose depth range exceeds the threshold matches the full-resolution frame exactly. So does
// any other that's reported as full, apart from the pixels that hide one of its small puffs.
pub fn full_tiles_match(frame: [u32], scene: Scene) -> ProofOnly<Bool> fails Problem {
  claim if succeeds { result }

  Scene { depths, width, height, puffs, options, flakes } = scene
  var cheap = copy frame, full = copy frame
  work = thicksnow.draw(edit cheap, depths, width, height, puffs, options, flakes)
  _ = thicksnow.draw_full(edit full, depths, width, height, puffs, options, flakes)
  proof_only(
    every y in 0..height {
      every x in 0..width {
        if scene.is_due_exactly(work.tiles, x, y, :adaptive) {
          pixel_at(cheap, width, x, y) == pixel_at(full, width, x, y)
        }
      }
    }
  )
}
