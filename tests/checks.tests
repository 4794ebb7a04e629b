// Checks of a scene's answers that several files of tests share.
import thicksnow { Options, Problem }
import ./model
import ./plain
import ./scenes { Scene }

// Taking away the snow from `limit` on changes no pixel that's at that depth or nearer.
pub fn expect_no_tint(scene: Scene, limit: F32) {
  without = Scene {
    ..scene,
    puffs: scene.puffs.filter(puff => puff.depth < limit),
    flakes: scene.flakes.filter(flake => flake.depth < limit),
  }

  expect_same_up_to(limit, scene.depths, scene.drawn(), without.drawn())
  expect_same_up_to(limit, scene.depths, scene.drawn_full(), without.drawn_full())
}

fn expect_same_up_to(limit: F32, depths: [F32], frame: [u32], other: [u32]) {
  for at, depth in depths {
    if depth <= limit { expect frame[at] == other[at] }
  }
}

// A pixel that no flake reaches is what it would be with no flakes.
pub fn expect_no_trace_of_flakes(scene: Scene) {
  without = Scene { ..scene, flakes: [] }
  pairs = [(scene.drawn(), without.drawn()), (scene.drawn_full(), without.drawn_full())]
  for (frame, other) in pairs {
    for at, pixel in frame {
      expect pixel == other[at] or scene.flakes.any(flake => model.flake_reaches(scene, flake, at))
    }
  }
}

// Both calls give the frame and the report that plain.stet does, bit for bit.
pub fn expect_plain_answers(scene: Scene) {
  Scene { width, height, depths, puffs, flakes, options, .. } = scene
  var frame = copy scene.pixels, expected = copy scene.pixels
  expect thicksnow.draw(edit frame, depths, width, height, puffs, options, flakes)
    == plain.draw(edit expected, depths, width, height, puffs, options, flakes)
  expect frame == expected

  everywhere = Options { ..options, edge_threshold: -1.0 }
  expect thicksnow.draw_full(edit frame, depths, width, height, puffs, options, flakes)
    == plain.draw(edit expected, depths, width, height, puffs, everywhere, flakes)
  expect frame == expected
}

// Both calls fail with this problem, and leave the frame as it was.
pub fn expect_refused(scene: Scene, problem: Problem) {
  Scene { width, height, depths, puffs, flakes, options, .. } = scene
  var frame = copy scene.pixels, problems = List<Problem>()
  _ = thicksnow.draw(edit frame, depths, width, height, puffs, options, flakes) catch e {
    problems.push(e)
  }

  _ = thicksnow.draw_full(edit frame, depths, width, height, puffs, options, flakes) catch e {
    problems.push(e)
  }

  expect problems == [problem, problem]
  expect frame == scene.pixels
}
