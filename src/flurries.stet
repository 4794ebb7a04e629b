// A frame's flakes in order of depth, and the search for those that may touch an area.
import masks
import ./input { Flake, as_puff }
import ./order
import ./sprites { Area }
import ./ready_flakes { ReadyFlake, bounds_of }

// The rectangles around 64 flakes, laid out so that one vector tests many of them.
data Bounds { left: [F32; 64], top: [F32; 64], right: [F32; 64], bottom: [F32; 64] }

// Any rectangles past the last flake's mean nothing.
fn Bounds.of(flakes: [Flake]) -> Bounds {
  zeros = [F32(0); 64]
  var bounds = Bounds { left: zeros, top: zeros, right: zeros, bottom: zeros }
  for k, flake in flakes.first_items(64) {
    Area { left, top, right, bottom } = bounds_of(flake)
    (bounds.left[k], bounds.top[k], bounds.right[k], bounds.bottom[k]) = (left, top, right, bottom)
  }

  bounds
}

// Returns a bit for each rectangle, which is set if it overlaps the area.
inline fn Bounds.overlapping(self, area: Area) -> u64 {
  masks.bitmask_x64(k => {
    (@left[k] <= area.right)
      & (area.left <= @right[k])
      & (@top[k] <= area.bottom)
      & (area.top <= @bottom[k])
  })
}

// Flakes from the nearest to the farthest. `given` is the list that they came from.
pub type Flurry {
  flakes: List<Flake>,
  bounds: List<Bounds>,
  pub readonly given: ProofOnly<List<Flake>>,
}
  claim every flake in @flakes {
    flake.is_drawable() and any other in @given { identical(other, flake) }
  }

// Leaves out the flakes that aren't drawable. Flakes at the same depth keep their order.
pub fn Flurry.of(flakes: [Flake]) -> Flurry {
  proved require every flake in flakes { flake.is_acceptable() }
  claim identical(result.given, flakes)

  in_order = order.nearest_first(flakes.map(as_puff)).map(i => flakes[i])
  bounds = in_order.chunks(64).map(block => Bounds.of(block))
  Flurry { flakes: in_order, bounds, given: proof_only(flakes) }
}

// Returns the flakes whose rectangles overlap an area, nearest first.
pub simd fn Flurry.near(self, area: Area) -> List<ReadyFlake> {
  claim every flake in result { flake.is_among(@given) }

  var found = List<ReadyFlake>()
  for i, bounds in @bounds {
    var word = bounds.overlapping(area)
    while word != 0 {
      at = 64 * i + masks.first_set_bit(word)
      if at < @flakes.size { found.push(ReadyFlake.of(@flakes[at])) }
      word = masks.clear_first_set_bit(word)
    }
  }

  found
}
