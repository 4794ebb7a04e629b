# Notes

## Open questions about the spec
- **Is the depth threshold a distance, or a share of the depth?** It's taken as a distance: a tile's
  farthest depth minus its nearest. So far ground that's seen at a low angle is redrawn too.
- **How far does snow "reach"?** It's taken strictly: a puff reaches a pixel only if the pixel's center
  is inside its disc and the puff is nearer than the scene there. Enlarging may not spread it further.
- **How reduced is the buffer?** The title's quarter is taken as fixed: half the width and half the height.

## Rules that must always hold
1. Snow behind a solid object never tints it. Take away every puff that's behind a pixel, and that
   pixel comes out the same.
2. A tile whose depth range exceeds the threshold is always drawn at full resolution, and matches a
   full-resolution frame exactly.
3. A pixel that no snow reaches is unchanged.
4. Snow that's in view isn't lost: away from sharp edges, the cheap frame looks like the full one.
   The exception is a flake under about 4 pixels in radius, which may look rough or be missed.
5. The work that's reported as saved was saved.
6. A call is only refused for bad input, and then leaves the frame as it was.
7. No call panics or hangs on input that it accepts.

## Other rules
- A pixel's center is at (x + 0.5, y + 0.5). At a distance d from its center, a puff's opacity is
  scaled by (1 - (d / radius)²)², and its fade near a surface is linear in depth.
- A puff at exactly a surface's depth is hidden. Of two puffs at one depth, the earlier is in front.
- Channels are blended as they're stored, with no gamma, and rounded once.
- Snow that lets through less than 1/1024 of the light counts as opaque. The blends that are skipped
  behind it, or behind a surface in part of a tile, still count in both of `Work`'s totals.
- A tile that hangs over the frame's edge counts as a whole tile's work.
- A tile's resolution depends on its depths alone, and is reported even if it has no snow.
- In a reduced tile, a pixel of background right beside an object may have no sample at its own
  depth. That happens in a thin sliver, or where the background slopes away from the object. The pixel
  then lacks the snow between it and the object, which is at most `edge_threshold` deep.
- One bad puff refuses the whole call, so leave out those that are behind the camera. A puff with no
  radius or no opacity is accepted, and draws nothing.
