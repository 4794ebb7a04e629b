// What a caller passes in, and the checks that it has to pass before anything is drawn.
import parallel

// The width or height of a frame. Positions are F32s, which can't place a sample between two pixels
// beyond this limit.
pub type Side = Int where 0 <= it <= 1 << 22

// An opacity under this counts as 0. Such snow can't be seen, and as it went on fading it would
// lead to subnormal numbers, which a processor is slow with.
pub const least_opacity: F32 = 1e-12

// A disc of snow that faces the camera. It's thickest at its center, and thins to nothing at its
// rim.
pub data Puff {
  // The center, in pixels from the frame's top left corner. It may be outside the frame.
  x: F32,
  y: F32,
  radius: F32,             // in pixels
  depth: F32,              // the distance from the camera, in the unit of the scene's depths
  opacity: F32,            // at the center, from 0 to 1. Under 1e-12, it counts as 0.
  color: u32 = 0xff_ffff,  // The low three bytes are channels, in the same order as the frame's.
}

// A sharp speck of snow, which is smeared along its path and always drawn pixel by pixel. It has a
// puff's fields, and a streak.
pub data Flake {
  // The middle of its path.
  x: F32,
  y: F32,
  radius: F32,  // One under 1.5 pixels is spread that wide, and is fainter for it.
  depth: F32,
  opacity: F32,
  color: u32 = 0xff_ffff,
  // How many pixels it moves across and down during the frame.
  streak_x: F32 = 0.0,
  streak_y: F32 = 0.0,
}

// A flake is checked and put in order as this puff would be.
pub fn as_puff(flake: Flake) -> Puff {
  Flake { x, y, radius, depth, opacity, color, .. } = flake
  Puff { x, y, radius, depth, opacity, color }
}

// The first two are in the unit of the scene's depths. The defaults suit meters.
pub data Options {
  // A puff fades out over this distance as it nears the surface behind it. 0 gives a hard edge.
  // One over a billion may slow a frame.
  fade_distance: F32 = 1.0,
  // A tile is drawn at full resolution if its depths span more than this. It may be infinite.
  edge_threshold: F32 = 4.0,
  // A puff is small if its radius is less than this many pixels, and a tile that a small puff
  // reaches is drawn at full resolution. It may be infinite.
  sharp_radius: F32 = 0.0,
}

// Whether a call is `draw`, which reduces the tiles that it can, or `draw_full`.
pub type Mode = adaptive | always_full

pub type Problem =
  | wrong_frame_size
  | wrong_depths_size
  | bad_fade_distance
  | bad_edge_threshold
  | bad_sharp_radius
  | bad_puff(index: Int)
  | bad_depth(index: Int)
  | bad_flake(index: Int)

Problem is Shown {
  fn text(self) -> Text {
    match self {
      :wrong_frame_size => "the frame doesn't have width * height pixels"
      :wrong_depths_size => "there aren't width * height depths"
      :bad_fade_distance => "fade_distance has to be finite, and 0 or more"
      :bad_edge_threshold => "edge_threshold has to be 0 or more"
      :bad_sharp_radius => "sharp_radius has to be 0 or more"
      :bad_puff(index) => "puff {index} needs finite numbers, a radius and a depth of 0 or more, "
        + "and an opacity from 0 to 1"
      :bad_depth(index) => "depth {index} is negative or NaN"
      :bad_flake(index) => "flake {index} needs finite numbers, a radius and a depth of 0 or more, "
        + "and an opacity from 0 to 1"
    }
  }
}

// The input that a call accepts, stated apart from the code that checks it.
pub spec fn is_acceptable(
  pixel_count: Int,
  depths: [F32],
  width: Int,
  height: Int,
  puffs: [Puff],
  options: Options,
  flakes: [Flake],
) -> Bool {
  pixel_count == depths.size == width * height
    and options.is_acceptable()
    and (every puff in puffs { puff.is_acceptable() })
    and (every depth in depths { 0.0 <= depth })
    and (every flake in flakes { flake.is_acceptable() })
}

pub spec fn Options.is_acceptable(self) -> Bool {
  0.0 <= @fade_distance < F32.infinity() and 0.0 <= @edge_threshold and 0.0 <= @sharp_radius
}

pub spec fn Puff.is_acceptable(self) -> Bool {
  -F32.infinity() < @x < F32.infinity()
    and -F32.infinity() < @y < F32.infinity()
    and 0.0 <= @radius < F32.infinity()
    and 0.0 <= @depth < F32.infinity()
    and 0.0 <= @opacity <= 1.0
}

pub spec fn Flake.is_acceptable(self) -> Bool {
  Puff { x: @x, y: @y, radius: @radius, depth: @depth, opacity: @opacity }.is_acceptable()
    and -F32.infinity() < @streak_x < F32.infinity()
    and -F32.infinity() < @streak_y < F32.infinity()
}

// Snow that's accepted but isn't drawable is left out, and counts for nothing.
pub spec fn Puff.is_drawable(self) -> Bool {
  @is_acceptable() and @radius > 0.0 and @opacity >= least_opacity
}

pub spec fn Flake.is_drawable(self) -> Bool {
  @is_acceptable() and @radius > 0.0 and @opacity >= least_opacity
}

// Negative depths are refused because they usually mean that the camera looks down -z, and then all
// the snow that should be hidden would show.
pub fn check(
  pixel_count: Size,
  depths: [F32],
  width: Side,
  height: Side,
  puffs: [Puff],
  options: Options,
  flakes: [Flake] = [],
) fails Problem {
  claim succeeds == is_acceptable(pixel_count, depths, width, height, puffs, options, flakes)
  claim if fails :bad_puff(index) { 0 <= index < puffs.size and not puffs[index].is_acceptable() }
  claim if fails :bad_depth(index) { 0 <= index < depths.size and not (0.0 <= depths[index]) }

  // A flake is only named if nothing else is wrong.
  claim if fails :bad_flake(index) {
    0 <= index < flakes.size
      and not flakes[index].is_acceptable()
      and is_acceptable(pixel_count, depths, width, height, puffs, options, [])
  }

  if pixel_count != width * height { fail :wrong_frame_size }
  if depths.size != width * height { fail :wrong_depths_size }
  if not is_distance(options.fade_distance) { fail :bad_fade_distance }
  if not is_zero_or_more(options.edge_threshold) { fail :bad_edge_threshold }
  if not is_zero_or_more(options.sharp_radius) { fail :bad_sharp_radius }
  if puffs.find_where(puff => not puff.is_valid()) is some(index) { fail :bad_puff(index) }
  if find_bad_depth(depths) is some(index) { fail :bad_depth(index) }
  if flakes.find_where(flake => not flake.is_valid()) is some(index) { fail :bad_flake(index) }
}

fn Puff.is_valid(self) -> Bool {
  @x.is_finite()
    and @y.is_finite()
    and is_distance(@radius)
    and is_distance(@depth)
    and 0.0 <= @opacity <= 1.0
}

fn Flake.is_valid(self) -> Bool {
  as_puff(self).is_valid() and @streak_x.is_finite() and @streak_y.is_finite()
}

// Infinity passes, as the sky's depth, the threshold and the sharp radius may be. NaN doesn't.
fn is_zero_or_more(value: F32) -> Bool { value >= 0.0 }

fn is_distance(value: F32) -> Bool { is_zero_or_more(value) and value.is_finite() }

// A frame has millions of depths, so they're first screened in large pieces, on all cores.
fn find_bad_depth(depths: [F32]) -> Int? {
  claim (result is none) == every depth in depths { 0.0 <= depth }
  claim if result is some(index) { 0 <= index < depths.size and not (0.0 <= depths[index]) }

  if parallel.map(depths.chunks(1 << 16).list(), are_depths).all(is_good => is_good) { return none }
  depths.find_where(depth => not is_zero_or_more(depth))
}

simd fn are_depths(values: [F32]) -> Bool {
  claim result == every value in values { 0.0 <= value }

  var bad: u32 = 0
  for value in values {
    bad |= if is_zero_or_more(value) { 0 } else { 1 }
  }

  bad == 0
}
