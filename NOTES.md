# Notes

## Open questions about the spec
- **Is the depth threshold a distance, or a share of the depth?** It's taken as a distance: a tile's
  farthest depth minus its nearest. So far ground that's seen at a low angle is redrawn too.
- **How far does snow "reach"?** It's taken strictly: a puff reaches a pixel only if the pixel's center
  is inside its disc and the puff is nearer than the scene there. Enlarging may not spread it further.
- **How reduced is the buffer?** The title's quarter is taken as fixed: half the width and half the height.

## Rules that must always hold
1. Snow behind a solid object never tints it. Take away every puff that's behind a pixel, and that
   pixel comes out the same.
2. A tile whose depth range exceeds the threshold is always drawn at full resolution, and matches a
   full-resolution frame exactly.
3. A pixel that no snow reaches is unchanged.
4. Snow that's in view isn't lost: away from sharp edges, the cheap frame looks like the full one.
5. The work that's reported as saved was saved.
6. A call that's refused leaves the frame as it was.
