# Notes

## Rules that must always hold
1. Snow behind a solid object never tints it. Take away every puff and flake that's behind a pixel,
   and that pixel is exactly the same, however its tile is reported.
2. A tile whose depth range exceeds the threshold is always drawn at full resolution, and matches a
   full-resolution frame exactly. The range is the tile's farthest depth minus its nearest.
3. A pixel that no snow reaches is unchanged. Enlarging doesn't spread snow to it.
4. Snow in view is never lost because of the depths of the pixels around it, with any options.
   - Under even snow, however many puffs there are, each channel from `draw` is within 2 levels of
     `draw_full`'s. Snow is even if every puff has a radius of 100,000 or more, and its center
     within 200 pixels of the tile.
   - Under one puff with a radius of 16 or more, each channel is within 10 levels.
   - Both bounds hold with any flakes added. With flakes alone, the two calls match exactly.
5. A puff is small if its radius is less than the sharp radius, and a flake never is. A small puff
   is blended at every pixel that it reaches, and is never enlarged there.
   - A tile in which one reaches any pixel, even behind a whiteout, is reported as full and saves
     nothing. It matches `draw_full` exactly, except at a pixel that hides every small puff that
     reaches the tile. By rule 1, that pixel is what it would be with the small puffs taken away.
   - A small puff never changes a pixel in a tile where it reaches none. A tile that none reaches
     has the resolution and the counts that it has with a sharp radius of 0.
   - One whose rim is within rounding of a pixel's center may or may not reach that pixel.
6. Flakes leave the puffs alone. A pixel that no flake reaches is exactly what it would be with no
   flakes, and they change neither a tile's resolution nor which of its puffs are reduced.
7. The report counts the blends that were called for, and never claims a saving that wasn't made.
   - Only rules 2 and 5 make `draw` report a tile as full. It makes no difference whether the tile
     has any snow, or whether all of its snow was blended at every pixel.
   - A puff counts as 64 blends in a reduced tile that it's clear of, or whose depths are all equal.
     In any other tile it counts as 256. A tile that hangs over the frame's edge counts as a whole.
   - A flake counts one blend at each of the frame's pixels that it reaches, in both of `Work`'s
     totals. So does one that its radius and streak thin to under 1e-12, though it adds no light.
   - Blends that are skipped still count in both totals. They're those behind a whiteout, those
     behind a surface in part of a tile, and those of a small puff that touches a tile but reaches
     none of its pixels.
8. A reduced tile that reports no saving never takes over a quarter more work than a full one. Like
   a full one, it stops blending once the rest of its snow can't be seen. One that reports a small
   saving needn't take less time. The search for small puffs doesn't count as a tile's work.
9. Snow that has faded or shrunk to nothing takes no longer to draw than it did when it showed. It
   has faded to nothing under an opacity of 1e-12, and any snow above that adds up, however faint.
   A fade distance over a billion is outside this rule.
10. A call is only refused for bad input, and then leaves the frame as it was.
11. No call panics or hangs on input that it accepts.

## Other rules
- A pixel's center is at (x + 0.5, y + 0.5). A puff reaches the pixel if that's inside its disc, and
  the puff is nearer than the scene there. At a distance d from its center, a puff's opacity is
  scaled by (1 - (d / radius)²)², and its fade near a surface is linear in depth.
- A flake's path runs from its center minus half its streak to its center plus half. Let r be its
  radius, R the larger of r and 1.5, L the path's length, and d the distance from a pixel's center to
  the path. It reaches the pixel if d < R and it's nearer than the scene there. Its opacity is then
  scaled by (1 - (d / R)²)² × r² / (R × (R + L)).
- A puff or a flake at exactly a surface's depth is hidden.
- A puff is clear of a tile if it doesn't fade at all against the tile's nearest pixel. That's worked
  out in F32, so one that's within rounding of `fade_distance` may go either way.
- Choosing by depth which puffs to enlarge is what the brief's "matching depths" means.
- Channels are blended as they're stored, with no gamma, and rounded once.
- Puffs that let through less than 1/1024 of the light count as opaque. For flakes, it's a billionth.
- A flake is bad for a puff's reasons, or if its streak isn't finite, and any other problem is
  reported first. A bad sharp radius is reported after a bad threshold, and before a bad puff.
- A puff or a flake with no radius is treated like one that has faded to nothing.
