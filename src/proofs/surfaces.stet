// Why setting a point's light aside, and giving it back later, loses none and adds none.
part of surfaces

// Each point's light is in the layer or set aside, and never both.
spec fn is_split_fairly(
  start: Layer,
  layer: Layer,
  aside: [Row; 4],
  points: Points,
  sprites: [Sprite],
) -> Bool {
  if cannot_overflow(points, sprites) {
    is_fair(layer, points, sprites) and every r in 0..4 {
      every k in 0..16 {
        (first, light) = (start[r].light[k], layer[r].light[k])
        0.0 <= aside[r][k] <= 1.0
          and (light == 0.0 or aside[r][k] == 0.0)
          and if first == 0.0 or (first == 1.0 and not points.is_reached(sprites, r, k)) {
            (light == first and aside[r][k] == 0.0) or (light == 0.0 and aside[r][k] == first)
          }
      }
    }
  }
}

spec fn has_set_aside(
  before: Layer,
  aside_before: [Row; 4],
  after: Layer,
  aside: [Row; 4],
  points: Points,
  depth: F32,
) -> Bool {
  every r in 0..4 {
    identical(after[r].color, before[r].color) and every k in 0..16 {
      (kept, taken) = if points.depths[r][k] > depth {
        (before[r].light[k], F32(0))
      } else {
        (F32(0), before[r].light[k])
      }

      identical(after[r].light[k], kept) and identical(aside[r][k], aside_before[r][k] + taken)
    }
  }
}

proof fn setting_aside_is_fair(
  start: Layer,
  before: Layer,
  aside_before: [Row; 4],
  after: Layer,
  aside: [Row; 4],
  points: Points,
  sprites: [Sprite],
  depth: F32,
) {
  require is_split_fairly(start, before, aside_before, points, sprites)
  require has_set_aside(before, aside_before, after, aside, points, depth)
  claim is_split_fairly(start, after, aside, points, sprites)

  prove if cannot_overflow(points, sprites) {
    every r in 0..4 {
      every k in 0..16 {
        (light, was) = (before[r].light[k], aside_before[r][k])
        aside[r][k] == if points.depths[r][k] > depth or light == 0.0 { was } else { light }
      }
    }
  }
}

proof fn giving_back_is_fair(
  start: Layer,
  before: Layer,
  aside: [Row; 4],
  after: Layer,
  points: Points,
  sprites: [Sprite],
) {
  require is_split_fairly(start, before, aside, points, sprites)
  require every r in 0..4 {
    identical(after[r].color, before[r].color) and every k in 0..16 {
      identical(after[r].light[k], before[r].light[k] + aside[r][k])
    }
  }

  claim blends_fairly(start, after, points, sprites)
}
