// Draws heavy clouds of soft particles over a finished scene, at about a quarter of the usual cost.

pub module

must only panic explicitly
must terminate

import ./src/frames
import ./src/input
import ./src/rules { Scene }
import ./src/tiles
import ./src/work

pub type Side = input.Side
pub type Puff = input.Puff
pub type Flake = input.Flake
pub type Options = input.Options
pub type Problem = input.Problem
pub type Resolution = work.Resolution
pub type TileWork = work.TileWork
pub type Work = work.Work

// The side of a tile, in pixels.
pub const tile_size = tiles.size

// Blends the puffs into the frame at reduced resolution, apart from the tiles that have a sharp
// edge or a small puff. Snow that's in among a tile's surfaces is blended at every pixel, so that
// none is lost. So are the flakes, which go in among the puffs in order of depth.
//
// `frame` and `depths` have width * height items, row by row from the top left. A pixel's low three
// bytes are its channels, and its top byte is kept. The puffs and flakes may be in any order.
pub fn draw(
  edit frame: [u32],
  depths: [F32],
  width: Side,
  height: Side,
  puffs: [Puff],
  options: Options = Options {},
  flakes: [Flake] = [],
) -> Work fails Problem {
  spec scene = Scene { depths, width, height, puffs, options, flakes }
  claim never panics

  // Only bad input is refused, and then nothing is drawn.
  claim succeeds == input.is_acceptable(frame.size, depths, width, height, puffs, options, flakes)
  claim if fails { frame == old frame }

  // A tile gets the full resolution if its depths span more than the threshold, and otherwise only
  // if a small puff reaches it. proved.stet says that it then matches `draw_full`.
  claim if succeeds { scene.reports_every_tile(result, :adaptive) }

  // A pixel that no puff or flake reaches is unchanged, and none gains a channel that only hidden
  // snow has. That the snow in view does get drawn is only tested.
  claim if succeeds and rules.are_ordinary(puffs) { scene.is_drawn_fairly(old frame, frame) }

  input.check(frame.size, depths, width, height, puffs, options, flakes)
  frames.draw(edit frame, depths, width, height, puffs, options, flakes, :adaptive)
}

// Does the same at full resolution everywhere, whatever the threshold and the sharp radius are.
pub fn draw_full(
  edit frame: [u32],
  depths: [F32],
  width: Side,
  height: Side,
  puffs: [Puff],
  options: Options = Options {},
  flakes: [Flake] = [],
) -> Work fails Problem {
  spec scene = Scene { depths, width, height, puffs, options, flakes }
  claim never panics
  claim succeeds == input.is_acceptable(frame.size, depths, width, height, puffs, options, flakes)
  claim if fails { frame == old frame }
  claim if succeeds { scene.reports_every_tile(result, :always_full) }
  claim if succeeds and rules.are_ordinary(puffs) { scene.is_drawn_fairly(old frame, frame) }

  input.check(frame.size, depths, width, height, puffs, options, flakes)
  frames.draw(edit frame, depths, width, height, puffs, options, flakes, :always_full)
}
