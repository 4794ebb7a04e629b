# thicksnow
Draws thousands of soft, translucent puffs over a finished scene, at as little as a quarter of the
usual blending. It's for blowing snow, fog, smoke or dust that fills the view. Sharp, wind-blown
flakes can go in among the puffs.

The frame is drawn in tiles of 16 × 16 pixels. Most tiles blend their puffs into a buffer of 8 × 8
samples, which is then enlarged. Snow that's in among a tile's surfaces is blended at every pixel, so
it shows through a fence and meets a slope cleanly. A tile with a sharp edge, such as a cable against
the sky, is drawn at full resolution, and so is one with a small puff if you ask. Puffs fade out as
they near a solid surface.

## Using it
Add it to your program with `stet add PATH/TO/thicksnow local/thicksnow`.

```stet
import local/thicksnow { Flake, Options, Puff }

fn main() {
  // A blue sky, with a black cable across it that's 5 meters away.
  (width, height) = (640, 360)
  var frame = List.filled(width * height, u32(0x30_5080))
  var depths = List.filled(width * height, F32.infinity())
  frame[100 * width..102 * width].fill(0)
  depths[100 * width..102 * width].fill(5.0)

  puffs = [Puff { x: 320.0, y: 120.0, radius: 90.0, depth: 12.0, opacity: 0.6 }]

  // A flake that's blown down and to the right, behind the cable and in front of the puff.
  flake = Flake { x: 320.0, y: 101.0, radius: 2.0, depth: 8.0, opacity: 1.0 }
  flakes = [Flake { ..flake, streak_x: 12.0, streak_y: 9.0 }]

  options = Options { fade_distance: 0.5 }
  work = thicksnow.draw(edit frame, depths, width, height, puffs, options, flakes)

  Console.print("the cable is still {frame[100 * width + 320].hex(6)}")
  Console.print("{(100.0 * work.saved()).to_fixed(0)}% of the blends were saved")
}
```

| Name | What it is |
|-|-|
| `draw` | Blends the puffs and any flakes into the frame, in place, and returns a `Work`. Bad input fails with a `Problem`. One bad puff or flake is enough, so leave out those behind the camera. |
| `draw_full` | The same at full resolution everywhere. |
| `frame` | One u32 for each pixel, row by row. The low three bytes are channels, in any order, and the top byte is kept. |
| `depths` | Each pixel's distance from the camera: linear, 0 or more, and infinite for the sky if you like. |
| `Puff` | A disc with a center and a radius in pixels, a depth, an opacity and a color. The order only matters between puffs at the same depth, where the earlier is in front. Puffs under about 4 pixels in radius look rough in a reduced tile, or fall between its samples, so set `sharp_radius` if you have any ([Small puffs](#small-puffs)). The rim of a heap of larger ones is rough too ([Heaps of puffs](#heaps-of-puffs)). |
| `Flake` | The same fields, and a streak: `streak_x` and `streak_y` are how many pixels it moves across and down during the frame, by default none. |
| `Options.fade_distance` | How far from a surface a puff starts to fade. The default is 1. Keep it to a billion or less ([Faded snow](#faded-snow)). |
| `Options.edge_threshold` | A tile whose depths span more than this is drawn at full resolution. The default is 4. |
| `Options.sharp_radius` | A puff with a radius under this many pixels is small, and a tile that it reaches is drawn at full resolution. It may be infinite. The default is 0, so no puff is small. `draw_full` only checks that it's 0 or more. |
| `Work` | Each tile's resolution and number of puffs, with `blends()`, `full_blends()`, `saved()` and `tiles_at(:full)`. A reduced tile's `unreduced` counts the puffs that it blended at every pixel. `flake_blends` has one for each flake at each pixel that it reaches. |

### Flakes
Both calls take the flakes last. To keep the default options, write `flakes: flakes`.

A flake is smeared along its streak, with its center in the middle. One under 1.5 pixels in radius
is spread that wide. Both make it fainter, so that the same light is spread over more pixels. Flakes
are always drawn pixel by pixel, and don't fade near a surface. They're blended with the puffs in
order of depth. At the same depth, a flake is in front of a puff, and of a later flake.

Each pixel is rounded to a whole level, so a faint, fast flake can blink or vanish. On its path, a
flake changes a pixel by this many levels:

    contrast × opacity × radius² / (reach × (reach + length))

The contrast is how many levels its color is from what's behind it. The reach is its radius or 1.5,
whichever is larger, and the length is its streak's. At 5 levels or more its light holds: the total
stays within a quarter of the right amount, whatever its place and speed. Near 1 level it flickers,
and under half a level it vanishes. To keep a fast flake visible, give it a larger radius, more
opacity or a shorter streak, until it comes to 5.

| An opaque white flake, on a gray of 180 | Levels on its path | Levels that it adds in all |
|-|-|-|
| Radius 0.5, still | 8 | about 20 |
| Radius 0.5, with a streak of 20 | 0.6 | 0 to about 30, by its place and heading |
| Radius 0.5, with a streak of 40 | 0.3 | none |
| Radius 1.5, with a streak of 20 | 5 | about 180, as when it's still |

Rounding may misplace a streak that's over 10,000 pixels long, though never onto a pixel that hides
it.

### Small puffs
Distant puffs, such as a snow gun's plume, shimmer in a reduced tile as they drift. With
`Options { sharp_radius: 8.0 }`, each puff with a radius under 8 is blended at every pixel that it
reaches, and is never enlarged there. A tile in which one reaches any pixel is reported as full, saves
nothing, and matches `draw_full` exactly. A flake never counts as a small puff.

A small puff never changes a pixel in a tile where it reaches none, as when it falls between the
pixels' centers. So other tiles have the pixels that they'd have with the small puffs taken away,
and the report that they'd have without the option.

There's one exception to the exact match, since hidden snow never changes a pixel. If a post hides
all of a tile's small puffs, and they show beside it, the post's own pixels stay as they'd be with
the small puffs taken away. The same goes for any pixel that's no farther than they are, as on
sloping ground. Such a tile is still reported as full. It's drawn both ways, which takes up to about
twice as long as `draw_full` does.

A sharp radius of 8 costs nothing on the demo's puffs, since the smallest has a radius of 26. On
30,000 of them that are an eighth as wide, it gives up most of the saving, and `draw` takes about as
long as `draw_full`, or a tenth longer.

| Puffs | Under 8 in radius | Blends saved, at a sharp radius of 0 and of 8 | Worst pixel, at 0 and at 8 |
|-|-|-|-|
| The demo's 6,000 | none | 51% and 51% | 1 and 1 |
| 30,000, an eighth as wide | 9,105 | 50% and 13% | 8 and 2 |

### Heaps of puffs
One puff with a radius of 16 or more is within 10 levels of `draw_full`, but a heap of them needn't
be. Many puffs in one place, as at a snow gun's nozzle, add up to a steep rim, which looks rough in
a reduced tile. A `sharp_radius` above their radius cures it, and gives up the saving in their
tiles.

| White puffs in one place, on black | Worst pixel | With a sharp radius above theirs |
|-|-|-|
| 40 with a radius of 16 and an opacity of 0.5 | 39 levels out | exact |
| 200 with a radius of 16, opaque | 111 | exact |
| 40 with a radius of 64 and an opacity of 0.5 | 5 | exact |

### Faded snow
An opacity under 1e-12 counts as 0. Such a puff or flake is accepted, draws nothing, counts no
blends and makes no tile full. So you can let a gust die away without removing its puffs. Until
then, they take as long as any thin snow. Snow that shrinks to nothing doesn't slow a frame either,
and nor does fog with the largest finite radius.

A `fade_distance` over a billion can slow one. It's drawn correctly, but it may fade the puffs to
numbers so small that the processor is slow with them. At 3e38, a frame may take 100 times as long on
an Intel processor. With depths in an unusual unit, the limit is a billion times the usual gap between
a puff and the surface behind it.

### What's saved
In a reduced tile, a puff saves three quarters of its blends if it's more than `fade_distance` in
front of the whole tile, or if the tile's depths are all equal. Any other puff saves nothing, and the
report counts it in full. Flakes don't change which puffs save, and their own blends add equally to
both totals.

A pixel shows the snow that's in front of it at any `edge_threshold`. A lower one makes more tiles
match `draw_full` exactly, and a higher one saves more.

| `edge_threshold` | Blends saved on the demo's puffs | Worst pixel, in levels of 255 |
|-|-|-|
| infinite | 67% | 1 |
| 4 | 51% | 1 |
| 1 | 39% | 1 |

## The demo
`stet build demo/main.stet -o tmp/demo && tmp/demo` draws a blizzard over a chair lift, with flakes
in a crosswind. It saves the frame as snow.bmp, and marks the full-resolution tiles in tiles.bmp.

## Speed
The build matters most. This is how long `draw` takes on the demo's 6,000 puffs at 1920 × 1080, on a
machine with four cores and AVX-512. The pixels are the same in each.

| Build | How to get it | Time |
|-|-|-|
| Optimized native | `stet build` or `stet release` | 3 ms |
| Development | `stet run` | 190 ms |
| JavaScript | `--lib js`, or a page's own code | 3 to 7 s |
| Wasm, by default | `--lib wasm` | about 1 s |
| Wasm, with newer instructions | `--lib wasm --wasm-features relaxed-simd,fused-mul-add` | 50 to 80 ms |

So time and ship an optimized native build. For a browser, the last row is the fastest: put your
call in an `export fn`, and build its file with those flags. An engine that lacks those instructions
refuses the whole module. The last three rows were timed in Node 22.

Every other time on this page is for an optimized native build. bench/main.stet times the demo's
scene at 1920 × 1080, where 17% of the tiles need full resolution. The times below are for one core
with AVX-512, and AVX2 takes about twice as long. The package uses all the cores that it's given.

| Puffs | Blends saved | `draw` | `draw_full` | Mean difference, in levels of 255 |
|-|-|-|-|-|
| 6,000 | 51% | 11 ms | 18 ms | 0.004 |
| 30,000 | 54% | 38 ms | 74 ms | 0.001 |
| 30,000, an eighth as wide | 50% | 8 ms | 9 ms | 0.1 |

`saved()` counts blends, and not time. Finding a tile's puffs and enlarging it aren't free, so thin
snow gains little. Small puffs, the rims of dense clouds and a few puffs with many flakes among them
may gain nothing, or take longer.

bench/load.stet draws 300 frames of that scene under 30,000 faint, drifting puffs of up to 250 pixels
in radius. A frame takes 67 ms on one core and 23 ms on four. About 85% of that is blending, which
keeps the processor's multipliers busy, so only fewer or smaller puffs will make it much faster.

With `--flakes`, it adds 30,000 flakes with streaks of up to 40 pixels, and takes about a third as
long again. `draw_full`, which `--full` times, then takes about 1.8 times as long as `draw`. A streak
costs by its length, and a diagonal one about twice as much as a level one. bench/unusual.stet times
those, and tiny and odd input.

## What's proved and what's tested
The promises are claims in thicksnow.stet and proved.stet, and their terms are defined in
src/rules.stet. The lemmas are in src/proofs/.

Proved of `draw` and `draw_full`, for all input, with or without flakes:
- A call never panics or hangs, unless memory runs out or the width or height is outside 0 to
  4,194,304.
- A call is refused exactly when a list's size, an option, a puff, a depth or a flake is bad. It then
  leaves the frame as it was.
- `draw` reports a tile as full if its depths span more than the threshold. That tile's pixels then
  match `draw_full`'s exactly, given the same options.
- If no puff is small, `draw` reports no other tile as full.
- A puff is only picked for enlarging if it's in front of the whole tile, and fades by the same amount
  at each of its pixels. The fade is only skipped where it would change nothing.
- Once the snow is made ready for blending, no puff or flake has an opacity between 0 and 1e-12, and
  no puff has a radius over about 1e30, since a wider one is scaled down. That this keeps a frame
  quick, and that the scaling changes no pixel, are only tested.

The next four are proved if every puff's x and y are within ±1,000,000,000, and its radius is 0 or at
least 0.000000001. If any puff is outside those limits, they're only tested.
- A pixel that no puff or flake reaches is unchanged, and so is one that has all its snow behind it.
  A puff's rim may be out by a hundred-thousandth of its radius. Snow with an opacity under 1e-12
  reaches no pixel.
- A pixel's channel only gets brighter if a flake that reaches it has that channel, or some puff
  that's nearer than the pixel does. The puff may be anywhere in the frame, so this says little about
  white snow.
- A pixel's top byte is kept.
- A tile within the threshold is only reported as full if a small puff reaches it. It then matches
  `draw_full` at each pixel that's farther away than all the small puffs that reach the tile. Nearer
  pixels may differ, even where no small puff overlaps them, as on sloping ground.

Of the report, it's proved that `blends()` is between a quarter of `full_blends()` and all of it.

Those proofs say where snow can't go, and code that drew no snow would pass them. They also take the
code's own formulas for the fade and for a flake's shape on trust. These are only tested:
- **Hidden snow doesn't tint a pixel that also has snow in front of it.** In a blizzard, that's most
  pixels. The tests take away the snow behind a pixel, and expect it to stay exactly the same. Their
  scenes have up to 500 puffs with the hidden ones the most opaque, flakes among the puffs, small
  puffs among the surfaces, extreme numbers, or the demo's at full size.
- **A tile that a small puff reaches is reported as full,** and matches `draw_full` at each pixel
  that's farther away than that puff. So a small puff is never enlarged at a pixel that it reaches.
- **Puffs fade over `fade_distance`, and flakes have the right shape,** as NOTES.md gives them.
- **A flake's total light holds to within a quarter,** if it changes its path by 5 levels or more.
- **A small puff never changes a pixel in a tile where it reaches none.** A pixel that hides all of
  its tile's small puffs is exactly what it would be with none.
- **The sharp radius changes no other tile's counts,** and nothing that `draw_full` draws.
- **Snow with an opacity under 1e-12 counts no blends,** and leaves the other snow's pixels alone.
- **Faded or shrunk snow, and the widest fog, take no longer to draw.** test/faded.sh times both
  calls on the demo's scene.
- **A pixel that no flake reaches is exactly what it would be with no flakes.** With flakes alone,
  the two calls match exactly.
- **Flakes never cost the puffs their saving.** They change nothing in the report but `flake_blends`.
- **Snow in view is drawn, and looks right.** On small scenes, `draw_full` is within one level of a
  model in F64 (tests/model.tests), with or without flakes. `draw` is compared with that model for
  single puffs, for fog among boxes and cables, and for many large, faint puffs over rolling ground.
  At full size, it's compared with `draw_full`.
- **The depths around a pixel don't cost it any snow.** Over generated slopes, slats, nets and leaves,
  with any options, `draw` is within 2 levels of `draw_full` under even snow, and within 10 under one
  puff with a radius of 16 or more (tests/in_view.tests). Both hold with flakes added.
- **Each tile's counts of puffs and flake blends are right.** The puffs that are reported as reduced
  were enlarged, and all the others were blended at every pixel. A small puff that touches a reduced
  tile is counted like any other, though it's left out there.
- **Which problem is reported,** if the input has several.
- **The work follows the report,** on 1,000 generated tiles from a haze to a whiteout, and 300 with
  flakes (test/cost.sh). A reduced tile that reports 75% saved takes less work than a full one, and one
  that reports none takes at most a quarter more. That's also tested on three tiles that hide 1,000
  small puffs. The search for small puffs doesn't count as a tile's work, and with so many behind a
  whiteout, `draw` takes about a third longer than `draw_full`.
- **The frame and the report match a plain version** (tests/plain.stet) bit for bit: both calls on
  generated scenes, and `draw` at full size too. With flakes, that size is 641 × 361.

Three things are checked at run time, and panic:
- A width or height outside 0 to 4,194,304, as it's passed in.
- A `TileWork` of your own that has more `unreduced` than `puffs`, as you make it.
- A `Work` whose total of blends doesn't fit in an Int, which is the one `panic` that `stet add`
  reports.
