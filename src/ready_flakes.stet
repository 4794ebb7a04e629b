// A flake that's ready to draw: the pixels that it reaches, and how opaque it is at each.
//
// Distances are in F64, where no flake's can overflow. They're compared as squares, with no root or
// division, so that round numbers put a pixel exactly on the rim.
import masks { Lane16 }
import ./input { Flake, least_opacity }
import ./layers { Row, alpha_of }
import ./rules
import ./sprites { Area, at_least }
import ./tiles { Tile, center }

// A smaller flake is spread this wide, so that its light doesn't change as it drifts among pixels.
const least_reach: F32 = 1.5

// A flake in the form that drawing uses. Its axis points along its path, and isn't normalized. So
// `half_length` and the root of `limit`, which is the flake's reach, are scaled by the axis's
// length.
pub type ReadyFlake {
  pub readonly given: Flake,
  axis: (F64, F64),
  half_length: F64,
  limit: F64,
  per_limit: F64,
  opacity: F32,  // on its path
}
  claim @given.is_drawable() and 0.0 <= @opacity <= 1.0 and identical(@per_limit, 1.0 / @limit)
  claim identical(@axis, rules.axis_of(@given)) and identical(@limit, rules.limit_of(@given))
  claim identical(@half_length, 0.5 * rules.length_squared(@given))
  // Blending a fainter one would lead to subnormal numbers, which a processor is slow with.
  claim @opacity == 0.0 or @opacity >= 1e-12

pub spec fn ReadyFlake.is_among(self, flakes: [Flake]) -> Bool {
  any flake in flakes { identical(flake, @given) }
}

// The flake only has any opacity at the pixels that it reaches.
pub spec fn ReadyFlake.are_alphas(self, alphas: Row, tile: Tile, y: Lane16) -> Bool {
  every k in 0..16 {
    0.0 <= alphas[k] <= 1.0
      and (alphas[k] == 0.0
        or rules.flake_reaches(@given, tile.left + k, tile.top + y, tile.depth(k, y)))
  }
}

pub inline fn ReadyFlake.of(flake: Flake) -> ReadyFlake {
  proved require flake.is_drawable()
  claim identical(result.given, flake)

  (across, down) = (F64(flake.streak_x), F64(flake.streak_y))
  (radius, reach) = (F64(flake.radius), reach_of(flake))
  length_squared = across * across + down * down

  // Any axis will do for a flake that doesn't move.
  (axis, axis_squared) = if length_squared > 0.0 {
    ((across, down), length_squared)
  } else {
    ((1.0, 0.0), 1.0)
  }

  limit = reach * reach * axis_squared
  thinning = radius / reach * (radius / (reach + length_squared.sqrt()))

  // A flake that's thinned to nothing adds no light, but still counts its blends. The floor only
  // keeps this step itself clear of subnormal numbers.
  opacity = flake.opacity * F32(max(thinning, 1e-20))
  ReadyFlake {
    given: flake,
    axis,
    half_length: 0.5 * length_squared,
    limit,
    per_limit: 1.0 / limit,
    opacity: if opacity < least_opacity { 0.0 } else { opacity },
  }
}

inline fn reach_of(flake: Flake) -> F64 { F64(at_least(flake.radius, least_reach)) }

// Returns the square of a point's distance from the path, on the scale of `limit`.
inline fn ReadyFlake.spread(self, x: F32, y: F32) -> F64 {
  claim not (result < 0.0)

  (dx, dy) = (F64(x) - F64(@given.x), F64(y) - F64(@given.y))
  aside = dx * @axis.1 - dy * @axis.0
  past_end = (dx * @axis.0 + dy * @axis.1).abs() - @half_length
  beyond = if past_end > 0.0 { past_end } else { 0.0 }
  aside * aside + beyond * beyond
}

inline fn ReadyFlake.alpha_at(self, spread: F64) -> F32 {
  claim if 0.0 <= spread < @limit { 0.0 <= result <= 1.0 }

  alpha_of(F32(1.0 - spread * @per_limit), @opacity)
}

// Returns the flake's opacity at each pixel in a row of a tile, and a bit for each that it reaches.
pub inline fn ReadyFlake.on_row(self, tile: Tile, y: Lane16) -> (Row, u16) {
  claim @are_alphas(result.0, tile, y)

  (xs, surfaces) = (tile.xs(), tile.row(y))
  var spreads = [0.0; 16], alphas = [F32(0); 16]
  for k in 0..16 { spreads[k] = @spread(xs[k], center(tile.top + y)) }
  reached = masks.bitmask_x16(k => (spreads[k] < @limit) & (@given.depth < surfaces[k]))
  for k in 0..16 {
    alpha = @alpha_at(spreads[k])
    alphas[k] = if reached & (u16(1) << k) != 0 { alpha } else { 0.0 }
  }

  prove every k in 0..16 {
    if has_bit(reached, k) {
      0.0 <= spreads[k] < @limit
        and rules.flake_reaches(@given, tile.left + k, tile.top + y, tile.depth(k, y))
    }
  }

  (alphas, reached)
}

// Returns a rectangle around all that a flake reaches. Its sides may be infinite.
pub inline fn bounds_of(flake: Flake) -> Area {
  (left, right) = swept(flake.x, flake.streak_x, whole_path, reach_of(flake))
  (top, bottom) = swept(flake.y, flake.streak_y, whole_path, reach_of(flake))
  Area { left: F32(left), top: F32(top), right: F32(right), bottom: F32(bottom) }
}

// Returns the least and the most x that the flake may reach from y = `top` to y = `bottom`.
pub inline fn ReadyFlake.xs_between(self, top: F32, bottom: F32) -> (F64, F64) {
  part = part_between(@given.y, @given.streak_y, top, bottom, reach_of(@given))
  swept(@given.x, @given.streak_x, part, reach_of(@given))
}

// Returns the least and the most y that it may reach from x = `left` to x = `right`.
pub inline fn ReadyFlake.ys_between(self, left: F32, right: F32) -> (F64, F64) {
  part = part_between(@given.x, @given.streak_x, left, right, reach_of(@given))
  swept(@given.y, @given.streak_y, part, reach_of(@given))
}

// The two ends of a part of a path, in either order, as shares of the streak from its middle.
type Part = (F64, F64)

const whole_path: Part = (-0.5, 0.5)

// The searches allow this many pixels for rounding, which leaves the last word to `on_row`.
const margin = 0.25

// These two work along either axis. This one returns the part that can reach from `low` to `high`.
inline fn part_between(middle: F32, streak: F32, low: F32, high: F32, reach: F64) -> Part {
  if streak == 0.0 { return whole_path }
  from = (F64(low) - F64(middle) - (reach + margin)) / F64(streak)
  to = (F64(high) - F64(middle) + (reach + margin)) / F64(streak)
  (from.clamp(-0.5, 0.5), to.clamp(-0.5, 0.5))
}

// Returns the least and the most place that a part of a path can reach.
inline fn swept(middle: F32, streak: F32, part: Part, reach: F64) -> (F64, F64) {
  (from, to) = (F64(middle) + part.0 * F64(streak), F64(middle) + part.1 * F64(streak))
  (min(from, to) - (reach + margin), max(from, to) + (reach + margin))
}
