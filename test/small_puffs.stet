// Checks the rules with a sharp radius on the demo's scene at its real size, on real threads.
import thicksnow { Options, Puff }
import ../demo/lift
import ../tests/script_checks { check_against_plain, check_hidden_snow }

fn main() {
  for (width, height) in [(1920, 1080), (1001, 563)] {
    scene = lift.scene(width, height)
    flakes = lift.flakes(scene, 8000)

    // Every tenth puff is shrunk, and many of those are then small.
    var puffs = lift.blizzard(scene, 6000)
    for i in 0..puffs.size by 10 { puffs[i].radius /= 16.0 }
    for edge_threshold in [F32(4), F32.infinity()] {
      options = Options { edge_threshold, sharp_radius: 8.0 }
      check_against_plain(scene, puffs, options: options)
      check_hidden_snow(scene, puffs, options, flakes)
    }
  }
}
