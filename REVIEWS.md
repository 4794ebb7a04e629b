# Reviews

## 2027-01-09, at de4e19b
One bug was found, and it's in speed. No frame or report broke a rule of SPEC.md or NOTES.md, apart
from the clash in question 1.

### Bug: puffs that have faded to almost nothing make each frame about 40 times slower
- **Input.** The demo's `lift.scene(1920, 1080)` and `lift.blizzard(scene, 30_000)`, with the default
  options. The gust dies down: after each frame, every puff's opacity is multiplied by 0.9, and no
  puff is removed. For one call that shows it, set every opacity to 1e-38.
- **Right answer.** About 15 ms a frame throughout, as it is at opacities from 0.1 down to 1e-30.
  The input is valid, the puffs are the same in number and size, and they no longer change a pixel.
  The package is there to stop snow from slowing a simulator to a crawl.
- **What it did.** The first 300 frames took 4.6 s, and frames 801 to 1,100 took 195 s. The slowdown
  starts after about 700 frames, or 12 seconds at 60 a second. It doesn't end, since those opacities
  stick at 6e-45 and never reach 0. The pixels are right.
- **Also seen.** One call takes 0.24 s at an opacity of 1e-36 and 0.9 s at 1e-38, where `draw_full`
  takes 1.8 s. With only every tenth puff at 1e-42, `draw` takes 83 ms. A `fade_distance` of 3e38
  makes it take 1.6 s. All times are on four cores of an Intel Xeon with AVX-512.

### For the owner to decide
1. **Should a small puff that falls between the pixels' centers still flash?** Take a black frame of
   32 × 32 at depth 20, with a sharp radius of 8 and a white haze (at (16, 16), radius 100,000, depth
   4, opacity 0.02). Add a puff at (6.93, 6.93) with radius 0.5, depth 5 and opacity 0.8. It reaches no
   pixel, so its tile stays reduced, and pixel (6, 6) is 133 where `draw_full` gives 5. A puff of that
   size is out by over 10 levels at 2% of random places, so a distant plume in fog still shimmers.
   Radii up to 0.7 do it, by up to 173 levels. The ticket asks for this, since a tile that no small
   puff reaches must stay as it was. But it's what the ticket set out to stop, and rule 4 in NOTES.md
   says that a small puff doesn't look rough.
2. **May a tile that's reported as full differ from `draw_full`?** This is the first open question in
   NOTES.md, and it needs no post: sloping ground is enough. Take a black frame of 16 × 16 at depth
   20 - row / 8, with a sharp radius of 8. Put a puff at (8.5, 2.5) with radius 2 and depth 19, and
   one at (8.5, 12.5) with radius 8 and depth 5, both with opacity 0.8. The tile is reported as full,
   but pixel (7, 12) is 185 where `draw_full` gives 198. With 40 of the larger puff, pixel (1, 12) is
   119 against 213. The small puff is nowhere near either pixel. The ticket asks for an exact match,
   and rule 1 forbids it.
3. **Is a rough rim acceptable on a heap of larger puffs?** Put 40 puffs at (128, 128), with radius 16,
   depth 5 and opacity 0.5, on a black frame at depth 20, as at a snow gun's nozzle. Pixel (122, 113)
   is 57 where `draw_full` gives 18. With 200 opaque ones, a pixel is out by 111. No rule bounds this,
   a sharp radius of 8 doesn't help, and README.md only warns that puffs under 4 pixels look rough.

### What was tried
All of it went through a separate program that added the package with `stet add`.
- 59,000 generated scenes, against a new model in F64 that was written from NOTES.md. They had up to
  9,000 puffs and 450 flakes, tied depths, depths of -0 and infinity, rims on pixels' centers, partial
  tiles, frames up to 8,300 wide, and each option from 0 up. They checked `draw_full`'s pixels, the
  tiles' resolutions and flake blends, rules 1 to 3 and 10 to 13, and the two bounds in rule 4.
- Empty frames, frames 4,194,304 wide and tall, three million faint puffs on one tile, and a million
  puffs with a million flakes at 1920 × 1080, which took half a second.
- The gaps that the proofs and README.md name: centers out to 3e38, radii from 1e-44 to 3.4e38, and
  streaks up to 3e38 long. None panicked or hung.
- The second open question in NOTES.md, with 1,000 hidden small puffs in each of 256 tiles behind a
  whiteout. Both calls took 7 ms, so it shouldn't hurt a user.
- Changing one option or field at a time on the demo's scene, and comparing frames and times.
- README.md's example, the demo and bench/main.stet. The savings and differences are as it says.

## 2027-01-09, a second review, at 2e7c96b
No new bug was found. The code hasn't changed since the review above, so its bug and its three
questions are still open.

### Two more inputs for the slow frames above
Both are on `lift.scene(1920, 1080)`, with four cores. Whoever fixes that bug should try them too.
- **Fog with the largest radius.** An infinite radius is refused, so a caller may well use
  `F32.max_value()`. Take 100 such puffs at (960, 540), with depth 5 and opacity 0.01. `draw` takes
  90 ms, and so it does at a radius of 1e38. At 1e6 or 1e37, it takes under 5 ms.
- **Faded flakes.** `lift.flakes(scene, 30_000)` takes 7 ms, and 31 ms with every opacity at 1e-38.

### For the owner to decide
4. **Should a puff that drifts behind the camera cost the frame all of its snow?** Take the demo's
   6,000 puffs, and bring each 0.1 nearer after every frame, as a headwind would. The first 71 frames
   are drawn. The next is refused with `bad_puff(1765)`, because 7 puffs now have a negative depth. A
   caller that passes the failure up, as README.md's example does, then stops. README.md says to leave
   such puffs out, but a caller who forgets won't find out until the wind turns.
5. **Does the package have to be fast in a browser?** With the demo's 6,000 puffs at 1920 × 1080,
   `draw` took 23 ms on one native core, 0.9 s as Wasm and 6.8 s as JavaScript, both under Node 22.
   Building with `--wasm-features relaxed-simd,fused-mul-add` brought Wasm down to 80 ms. It took
   0.45 s under `stet run`, where `stet build` gave 7 ms. The pixels were the same every time.
   README.md only gives native times, and doesn't mention that flag.
6. **May a small, fast flake vanish?** Put a white, opaque flake of radius 0.5 on a gray of 180. When
   it's still, it adds about 20 levels in all. With a streak of 20 it adds from 0 to 21, depending on
   its place, and with one of 40 it adds none. No pixel loses more than half a level, which is just
   the rounding in NOTES.md. But README.md says that a flake's total light hardly changes with its
   place or speed, and that it doesn't blink. At a radius of 2, that holds for streaks of up to 40.

### What was tried
All of it went through callers that aren't committed.
- **Older versions.** 20,000 generated scenes were compared with the package before the sharp radius
  (1e99718), and those with no flakes also with the one before flakes (6f7e9fe). Every tile that kept
  its resolution had the same pixels and counts. With the default options, frames take no longer.
- **Other builds.** 300 generated scenes and the demo's had the same checksums with AVX-512, AVX2,
  `--dev`, `stet run`, Wasm and JavaScript, and on one, three and four cores.
- **A caller's side.** README.md's example was released under `must only panic explicitly`, and
  `stet prove deps` passed there. 32 views drawn in parallel matched the same views drawn in turn. A
  frame that's a slice of a longer list left its neighbors alone. Memory stayed level over 300 frames
  of bench/load.stet.
- **Rule 4 where rounding is worst.** A puff of radius 16 was within 5 levels at the far end of the
  widest frame. Up to a million even puffs, each with an opacity near 3e-8, matched `draw_full`.
- **Known answers.** Up to 30,000 gray puffs left a frame of the same gray unchanged. A million faint
  ones on one tile moved it by up to 6 levels, which no real scene should meet. A diagonal streak
  reached the same number of pixels at lengths from 1,000 to 1e30.
- **`draw` against `draw_full` in time,** on whiteouts, dense plumes, large flakes, slopes and fences.
  Tiles that are drawn both ways took up to 1.8 times as long, and other frames up to 1.1 times.

## Since then
The ticket "Faded snow slows the frame, and tiny puffs still flash in fog" dealt with the bug and
settled all six questions. NOTES.md and README.md have the answers.
