// Promises that compare two calls.
import ./src/rules { Scene, pixel_at }
import ./thicksnow { Options, Problem }

// A tile whose depth range exceeds the threshold matches the full-resolution frame exactly.
pub fn edge_tiles_match(frame: [u32], scene: Scene, options: Options) -> ProofOnly<Bool>
    fails Problem {
  claim if succeeds { result }

  Scene { depths, width, height, puffs, flakes } = scene
  var cheap = copy frame, full = copy frame
  _ = thicksnow.draw(edit cheap, depths, width, height, puffs, options, flakes)
  _ = thicksnow.draw_full(edit full, depths, width, height, puffs, options, flakes)
  proof_only(
    every y in 0..height {
      every x in 0..width {
        if scene.resolution(x, y, options.edge_threshold) == :full {
          pixel_at(cheap, width, x, y) == pixel_at(full, width, x, y)
        }
      }
    }
  )
}
