# Notes

## Open questions about the spec
- When has snow "faded to nothing" in rule 14? It's taken to be under an opacity of 1e-12. Faint snow
  above that still has to add up, so it takes as long as any thin snow. That's longer than a whiteout
  of the same puffs, which stops blending early.

## Rules that must always hold
1. Snow behind a solid object never tints it. Take away every puff and flake that's behind a pixel,
   and that pixel is exactly the same. That holds in a tile that's reported as full, and on sloping
   ground too.
2. A tile whose depth range exceeds the threshold is always drawn at full resolution, and matches a
   full-resolution frame exactly.
3. A pixel that no snow reaches is unchanged.
4. Snow in view is never lost because of the depths of the pixels around it, with any options.
   - Under even snow, however many puffs there are, each channel from `draw` is within 2 levels of
     `draw_full`'s. Snow is even if every puff has a radius of 100,000 or more, and its center
     within 200 pixels of the tile.
   - Under one puff with a radius of 16 or more, each channel is within 10 levels.
   - Both bounds hold with any flakes added. With flakes alone, the two calls match exactly.
   - A puff under about 4 pixels in radius may look rough or be missed, unless it's small (rule 12).
     The rim of a heap of larger ones may look rough too, unless they're small.
5. The report never claims a saving that wasn't made. A puff counts as 256 blends in a tile where
   it's blended at every pixel. Like a full tile, a reduced one stops blending once the rest of its
   snow can't be seen.
6. A call is only refused for bad input, and then leaves the frame as it was.
7. No call panics or hangs on input that it accepts.
8. Snow that's more than the fade distance in front of a whole reduced tile saves three quarters of
   its blends, and so does all the snow in a reduced tile whose depths are all equal.
9. A reduced tile that reports no saving never takes over a quarter more work than a full one. One
   that reports a small saving needn't take less time. The search for small puffs doesn't count as a
   tile's work.
10. A pixel that no flake reaches is exactly what it would be with no flakes.
11. Flakes never cost the puffs their saving. They change neither a tile's resolution nor which of
    its puffs are reduced, and their blends add equally to both of `Work`'s totals.
12. A puff is small if its radius is less than the sharp radius, and a flake never is. A small puff
    is blended at every pixel that it reaches, and is never enlarged there.
    - A tile in which one reaches any pixel is reported as full, saves nothing, and matches
      `draw_full` exactly.
    - The exception is a pixel that hides every small puff that reaches its tile. By rule 1, it's
      exactly what it would be with the small puffs taken away.
13. A small puff never changes a pixel in a tile where it reaches none. So a tile that no small puff
    reaches has exactly the pixels that it would have with them taken away. Its resolution and
    counts are those that it has with a sharp radius of 0.
14. Snow that has faded or shrunk to nothing takes no longer to draw than it did when it showed. A
    fade distance over a billion is outside this rule, and may slow a frame.

## Other rules
- A pixel's center is at (x + 0.5, y + 0.5). At a distance d from its center, a puff's opacity is
  scaled by (1 - (d / radius)²)², and its fade near a surface is linear in depth.
- A flake's path runs from its center minus half its streak to its center plus half. Let r be its
  radius, R the larger of r and 1.5, L the path's length, and d the distance from a pixel's center to
  the path. It reaches the pixel if d < R and it's nearer than the scene there. Its opacity is then
  scaled by (1 - (d / R)²)² × r² / (R × (R + L)), and it doesn't fade near a surface.
- A puff or a flake at exactly a surface's depth is hidden. At one depth, a flake is in front of a
  puff, and otherwise the earlier is in front.
- Puffs and flakes are blended together in order of depth. Channels are blended as they're stored,
  with no gamma, and rounded once.
- Choosing by depth which puffs to enlarge is what the brief's "matching depths" means.
- Puffs that let through less than 1/1024 of the light count as opaque. For flakes, it's a billionth.
- The work saved counts the blends that were called for. Those that are skipped behind a whiteout, or
  behind a surface in part of a tile, still count in both of `Work`'s totals. So do those of a small
  puff that touches a tile but reaches none of its pixels.
- Only the threshold and the small puffs decide whether a tile is reported at full resolution, even
  if it has no snow, or if all of its snow was blended at every pixel. The threshold is a distance:
  the tile's farthest depth minus its nearest.
- A small puff makes a tile full even behind a whiteout. One whose rim is within rounding of a
  pixel's center may go either way.
- Both calls refuse a sharp radius that's negative or NaN. That's reported after a bad threshold, and
  before a bad puff.
- A puff is clear of a tile if it doesn't fade at all against the tile's nearest pixel. That's worked
  out in F32, so one that's within rounding of `fade_distance` may go either way.
- The reduction is fixed at a quarter: half the width and half the height.
- A tile that hangs over the frame's edge counts as a whole tile's work for each puff. A flake counts
  one blend at each of the frame's pixels that it reaches, even behind a whiteout.
- A puff reaches a pixel only if the pixel's center is inside its disc, and the puff is nearer than
  the scene there. Enlarging doesn't spread snow to a pixel that none reaches.
- One bad puff or flake refuses the frame, even one that has only drifted behind the camera. A flake
  is bad for a puff's reasons, or if its streak isn't finite. Any other problem is reported first.
- A puff or a flake with no radius, or with an opacity under 1e-12, is accepted. It draws nothing,
  counts no blends and makes no tile full. A negative opacity is refused, however small it is.
- A flake that its radius and streak thin to an opacity under 1e-12 adds no light, but still counts
  its blends.
