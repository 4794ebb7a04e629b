// The checks that the scripts in test/ share.
import thicksnow { Flake, Options, Puff }
import ../demo/lift { Scene }
import ./plain

pub data Broken { rule: Text }

pub fn check(holds: Bool, rule: Str) {
  if not holds { fail Broken { rule } }
}

pub fn drawn(
  scene: Scene,
  puffs: [Puff],
  options: Options = Options {},
  flakes: [Flake] = [],
) -> List<u32> {
  var frame = copy scene.pixels
  _ = thicksnow.draw(edit frame, scene.depths, scene.width, scene.height, puffs, options, flakes)
  frame
}

pub fn check_against_plain(
  scene: Scene,
  puffs: [Puff],
  flakes: [Flake] = [],
  options: Options = Options {},
) {
  Scene { width, height, depths, .. } = scene
  var frame = copy scene.pixels, expected = copy scene.pixels
  work = thicksnow.draw(edit frame, depths, width, height, puffs, options, flakes)
  expected_work = plain.draw(edit expected, depths, width, height, puffs, options, flakes)
  check(frame == expected and work == expected_work, "the answers are the plain version's")
}

pub fn check_hidden_snow(scene: Scene, puffs: [Puff], options: Options, flakes: [Flake] = []) {
  frame = drawn(scene, puffs, options, flakes)
  for limit in [F32(10), 15.0, 24.0, 40.0] {
    nearer = flakes.filter(flake => flake.depth < limit)
    without = drawn(scene, puffs.filter(puff => puff.depth < limit), options, nearer)
    for at, depth in scene.depths {
      check(depth > limit or frame[at] == without[at], "hidden snow tints nothing")
    }
  }
}
