// Small puffs, on frames that are small enough to work out by hand.
import thicksnow { Options, Problem, Puff }

const speck = Puff { x: 8.5, y: 8.5, radius: 2.0, depth: 5.0, opacity: 0.8 }

fn expect_refused(puffs: [Puff], options: Options, problem: Problem) {
  depths = List.filled(32 * 32, F32(20))
  var frame = List.filled(32 * 32, u32(0)), problems = List<Problem>()
  _ = thicksnow.draw(edit frame, depths, 32, 32, puffs, options) catch e { problems.push(e) }
  _ = thicksnow.draw_full(edit frame, depths, 32, 32, puffs, options) catch e { problems.push(e) }
  expect problems == [problem, problem]
  expect frame.all(pixel => pixel == 0)
}

test "a bad sharp radius is refused, after a bad threshold and before a bad puff" {
  options = Options { sharp_radius: each(-1.0, F32.nan()) }
  bad_puffs = [speck, Puff { ..speck, opacity: 2.0 }]
  expect_refused([speck], options, :bad_sharp_radius)
  expect_refused(bad_puffs, options, :bad_sharp_radius)
  expect_refused(bad_puffs, Options { ..options, edge_threshold: -1.0 }, :bad_edge_threshold)
}
