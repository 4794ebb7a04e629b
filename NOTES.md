# Notes

## Open questions about the spec
- **Must a cable or chair edge be redrawn even if it's within the threshold of its background?** It's
  taken that only the threshold decides, and its default is 4. So with thick snow between a cable and
  a slope 3 meters behind it, a line of pixels beside the cable can lack all of that snow (0 levels
  for 229). So can the gaps in a fence of one-pixel slats. Filling them from a farther sample would
  break rule 1. A default of 1 would narrow this, and cut the demo's saving from 55% to 41%. Redrawing
  every tile that has a step in depth would end it, at the cost of more full tiles.
- **How close must the cheap frame be on steep ground?** It's taken that the threshold decides this
  too. A sample has the depth of the nearest of its four pixels. At 0.2 meters a pixel, the worst pixel
  is 31 levels out under a haze, and 232 under a whiteout that lies on the ground.
- **Should `draw` keep small flakes?** It's taken that the puffs are large. A flake with a radius of
  one pixel can come out at 17 levels for 255, or vanish, so it would flicker as it moves. The
  alternative is to blend such flakes at full resolution.
- **Is "the work saved" the blends that were really done?** It's taken as the blends that were called
  for. Those skipped behind a whiteout count in both totals, which can be far above what either call
  does. Counting the real ones would mean running the full path to learn where it stops.
- **Should one bad puff refuse the frame?** It does, even for a puff that has only drifted behind the
  camera. The alternative is to skip a negative depth, which would hide a caller's wrong sign.
- **Is the depth threshold a distance, or a share of the depth?** It's taken as a distance: a tile's
  farthest depth minus its nearest. So far ground that's seen at a low angle is redrawn too.
- **How far does snow "reach"?** It's taken strictly: a puff reaches a pixel only if the pixel's center
  is inside its disc and the puff is nearer than the scene there. Enlarging may not spread it further.
- **How reduced is the buffer?** The title's quarter is taken as fixed: half the width and half the height.

## Rules that must always hold
1. Snow behind a solid object never tints it. Take away every puff that's behind a pixel, and that
   pixel comes out the same.
2. A tile whose depth range exceeds the threshold is always drawn at full resolution, and matches a
   full-resolution frame exactly.
3. A pixel that no snow reaches is unchanged.
4. Snow that's in view isn't lost: away from sharp edges, the cheap frame looks like the full one.
   The exceptions are a flake under about 4 pixels in radius, which may look rough or be missed, and
   snow that's fading into a steep slope.
5. The work that's reported as saved was saved. Like a full tile, a reduced one stops blending once
   the rest of its snow can't be seen.
6. A call is only refused for bad input, and then leaves the frame as it was.
7. No call panics or hangs on input that it accepts.

## Other rules
- A pixel's center is at (x + 0.5, y + 0.5). At a distance d from its center, a puff's opacity is
  scaled by (1 - (d / radius)²)², and its fade near a surface is linear in depth.
- A puff at exactly a surface's depth is hidden. Of two puffs at one depth, the earlier is in front.
- Channels are blended as they're stored, with no gamma, and rounded once.
- Snow that lets through less than 1/1024 of the light counts as opaque. The blends that are skipped
  behind it, or behind a surface in part of a tile, still count in both of `Work`'s totals.
- When a tile is enlarged, two depths match if they're within a sixteenth of `fade_distance`. So an
  object that close to its background can take up to 16 levels of a puff from the pixels beside it.
- A tile that hangs over the frame's edge counts as a whole tile's work.
- A tile's resolution depends on its depths alone, and is reported even if it has no snow.
- In a reduced tile, a pixel of background right beside an object may have no sample at its own
  depth. That happens in a thin sliver, or where the background slopes away from the object. The pixel
  then lacks the snow between it and the object, which is at most `edge_threshold` deep.
- A puff with no radius or no opacity is accepted, and draws nothing.
