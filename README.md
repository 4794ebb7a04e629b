# thicksnow
This package draws thousands of soft, translucent puffs over a finished scene, with as little as a
quarter of the usual blending. It's for blowing snow, fog, smoke or dust that fills the view. Sharp,
wind-blown flakes can go in among the puffs.

It works in tiles of 16 × 16 pixels. Most tiles are *reduced*: their puffs are blended at 8 × 8
samples, which are then enlarged. A tile with a sharp edge, such as a cable against the sky, is
*full*: it's drawn at every pixel, so that no snow bleeds over the edge.

## Drawing a frame
Add the package to your program with `stet add PATH/TO/thicksnow local/thicksnow`. Then give `draw`
your frame, its depths and your snow.

```stet
import local/thicksnow { Flake, Options, Puff }

fn main() {
  // A blue sky, with a black cable across it that's 5 meters away.
  (width, height) = (640, 360)
  var frame = List.filled(width * height, u32(0x30_5080))
  var depths = List.filled(width * height, F32.infinity())
  frame[100 * width..102 * width].fill(0)
  depths[100 * width..102 * width].fill(5.0)

  puffs = [Puff { x: 320.0, y: 120.0, radius: 90.0, depth: 12.0, opacity: 0.6 }]

  // A flake that's blown down and to the right, behind the cable and in front of the puff.
  flake = Flake { x: 320.0, y: 101.0, radius: 2.0, depth: 8.0, opacity: 1.0 }
  flakes = [Flake { ..flake, streak_x: 12.0, streak_y: 9.0 }]

  options = Options { fade_distance: 0.5 }
  work = thicksnow.draw(edit frame, depths, width, height, puffs, options, flakes)

  Console.print("the sky under the puff is now {frame[120 * width + 320].hex(6)}")
  Console.print("the cable is still {frame[100 * width + 320].hex(6)}")
  Console.print("{(100.0 * work.saved()).to_fixed(0)}% of the blends were saved")
}
```

It prints:

```text
the sky under the puff is now acb9cc
the cable is still 000000
67% of the blends were saved
```

The options and the flakes can be left out. To pass flakes with the default options, write
`flakes: flakes`. `draw_full` takes the same arguments, and draws every tile at full resolution.

### The frame and the snow
`frame` has one u32 for each pixel, row by row, and is changed in place. The low three bytes are
channels, in any order, and the top byte is kept. `depths` has each pixel's distance from the camera.
Depths are linear and 0 or more, and the sky's may be infinite.

A `Puff` is a disc that thins toward its rim. Its center and radius are in pixels, its opacity is
from 0 to 1, and it's white unless you give it a `color`.

A `Flake` has the same fields, and a streak. `streak_x` and `streak_y` say how many pixels it moves
across and down during the frame, and its center is the middle of that path. A streak spreads its
light over more pixels, and so does a radius under 1.5, which is widened to that. Flakes are always
drawn pixel by pixel, and don't fade near a surface.

You can list the snow in any order, since it's blended in order of depth. At the same depth, a flake
is in front of a puff, and otherwise the earlier one is in front.

Bad input fails with a `Problem`, and leaves the frame as it was. One bad puff or flake is enough,
and a negative depth is bad, so **leave out any snow that's behind the camera.**

### The options
- `fade_distance` is how far from a surface a puff starts to fade out. The default is 1.
- `edge_threshold` makes a tile full if its depths span more than this. The default is 4. A higher
  one saves more, and a pixel shows the snow that's in front of it at any threshold.
- `sharp_radius` makes a puff *small* if its radius is under this many pixels, and a tile that a
  small puff reaches is full. The default is 0, so no puff is small. Set it to about 8 if you have
  puffs under 4 pixels in radius.

The last two may be infinite. `draw_full` only checks that they're 0 or more.

### The report
Both calls return a `Work`. Its `saved()` is the share of the blends that were saved, which compares
`blends()` with `full_blends()`. `tiles_at(:full)` counts the full tiles, and `tiles` has each one's
resolution and counts.

In a reduced tile, a puff saves three quarters of its blends if it's more than `fade_distance` in
front of the whole tile, or if the tile's depths are all equal. Any other puff is counted as
`unreduced`, and saves nothing. That's because snow in among a tile's surfaces is blended at every
pixel, to show through a fence and meet a slope cleanly. Flakes save nothing, and don't change which
puffs do.

### The demo
`stet build demo/main.stet -o tmp/demo && tmp/demo` draws a blizzard over a chair lift. It saves the
frame as snow.bmp, and marks the full tiles in tiles.bmp. On its puffs, a threshold of 1 saves 39% of
the blends, 4 saves 51% and infinity saves 67%. Each is within one level in 255 of `draw_full`.

## Speed
The build matters most, so time and ship an optimized native one. This is how long `draw` takes on
the demo's 6,000 puffs at 1920 × 1080, with four cores and AVX-512. The last three rows were timed in
Node 22, and the pixels are the same in all five.

| Build | How to get it | Time |
|-|-|-|
| Optimized native | `stet build` or `stet release` | 3 ms |
| Development | `stet run` | 190 ms |
| JavaScript | `--lib js`, or a page's own code | 3 to 7 s |
| Wasm, by default | `--lib wasm` | about 1 s |
| Wasm, with newer instructions | `--lib wasm --wasm-features relaxed-simd,fused-mul-add` | 50 to 80 ms |

For a browser, put your call in an `export fn`, and build its file with the last row's flags. An
engine that lacks those instructions refuses the whole module.

Every other time on this page is for an optimized native build. The package uses all the cores that
it's given, but these times, from bench/main.stet, are for one core with AVX-512. AVX2 takes about
twice as long.

| The demo's puffs | Blends saved | `draw` | `draw_full` |
|-|-|-|-|
| 6,000 | 51% | 11 ms | 18 ms |
| 30,000 | 54% | 38 ms | 74 ms |
| 30,000, an eighth as wide | 50% | 8 ms | 9 ms |

`saved()` counts blends, and not time. Finding a tile's puffs and enlarging them aren't free. So thin
snow, small puffs, the rims of dense clouds and a few puffs among many flakes may gain nothing, or
take longer. In thick snow most of the time is blending, so only fewer or smaller puffs help much.

In bench/load.stet, 30,000 flakes make a frame of 30,000 puffs take about a third as long again. A
streak costs by its length, and a diagonal one about twice as much as a level one.

## Limits, and their cures
### Small puffs shimmer
A puff under about 4 pixels in radius looks rough in a reduced tile, or falls between its samples, so
a distant plume shimmers as it drifts. The cure is a `sharp_radius`, which gives up the saving in
the tiles that small puffs reach. On the 30,000 narrow puffs above, a sharp radius of 8 cuts the
worst error from 8 levels to 2, and the saving from 50% to 13%. `draw` then takes up to a tenth
longer than `draw_full`.

Those tiles match `draw_full` exactly, with one exception, since hidden snow never changes a pixel.
If a post or sloping ground hides all of a tile's small puffs from a pixel, that pixel is drawn as if
they weren't there. Such a tile is drawn both ways, which takes up to about twice as long as a full
one.

### A heap of puffs has a rough rim
One puff with a radius of 16 or more is within 10 levels of `draw_full`, but many in one place add up
to a steep rim, as at a snow gun's nozzle. On black, 40 half-opaque white puffs with a radius of 16
are up to 39 levels out, and 200 opaque ones are up to 111. The cure is a `sharp_radius` above their
radius, which makes them exact.

### A faint, fast flake can vanish
Each pixel is rounded to a whole level. On its path, a flake changes a pixel by this many:

    contrast × opacity × radius² / (reach × (reach + length))

The contrast is how many levels its color is from what's behind it. The reach is the larger of its
radius and 1.5, and the length is its streak's. At 5 levels or more, its total light stays within a
quarter of the right amount. Near 1 level it flickers, and under half a level it vanishes.

The cure is a larger radius, more opacity or a shorter streak. On a gray of 180, an opaque white
flake with a streak of 20 comes to 0.6 levels with a radius of 0.5, and to 5 with a radius of 1.5.

### Extreme numbers
- An opacity under 1e-12 counts as 0, though a negative one is refused. Such snow draws nothing,
  counts no blends and makes no tile full, so you can let a gust die away without removing its puffs.
  Until then, they take as long as any thin snow.
- Keep `fade_distance` to a billion or less, or in an unusual unit, a billion times the usual gap
  between a puff and the surface behind it. A larger one is drawn correctly, but at 3e38 a frame may
  take 100 times as long on an Intel processor.
- Keep a streak to 10,000 pixels or less. Rounding may misplace a longer one, though never onto a
  pixel that hides it.
- A width or height outside 0 to 4,194,304 panics. So does a `TileWork` of your own with more
  `unreduced` than `puffs`, and adding up a `Work` of your own whose blends don't fit in an Int. That
  last one is the `panic` that `stet add` reports.

## What's proved
The proofs say where snow can't go. They don't say that it gets drawn, or that it looks right, and
they take the formulas for the fade and for a flake's shape on trust. The main claims are in
thicksnow.stet and proved.stet.

These are proved for all input:
- Neither call panics or hangs, unless memory runs out or the width or height is out of range.
- A call is refused exactly when its input is bad, and it then leaves the frame as it was.
- A tile whose depths span more than the threshold is reported as full, and its pixels are
  exactly what `draw_full` gives for the same input. If no puff is small, `draw` reports no other
  tile as full.
- A puff is only picked for enlarging if it's in front of the whole tile, and fades by the same
  amount at each of its pixels. The fade is only skipped where it would change nothing.
- The snow that's made ready for blending has no opacity between 0 and 1e-12, and no puff wider than
  about 1e30 in radius. Those numbers would slow the processor.
- `blends()` is between a quarter of `full_blends()` and all of it.

These are proved for ordinary puffs, and only tested if any puff isn't. An ordinary puff has an x and
a y within a billion of 0, and a radius that's 0 or at least a billionth.
- A pixel that no snow reaches is unchanged, and so is one that has all its snow behind it. A puff's
  rim may be out by a hundred-thousandth of its radius.
- A pixel's top byte is kept.
- A channel only gets brighter if a flake that reaches the pixel has that channel, or some nearer
  puff does. That puff may be anywhere in the frame, so this says little about white snow.
- `draw` only reports a tile within the threshold as full if a small puff reaches it. It then matches
  `draw_full` at each pixel that's farther away than all the small puffs that reach the tile.

## What's only tested
- **Hidden snow doesn't tint a pixel that also has snow in front of it.** In a blizzard, that's most
  pixels. The tests take away the snow behind a pixel, and expect it to stay exactly the same.
- **Snow in view is drawn, and looks right.** On small scenes, `draw_full` is within one level of a
  slow model of the shapes and the fade. Over slopes, fences and leaves, `draw` is within 2 levels of
  `draw_full` under even snow, and within 10 under one puff with a radius of 16 or more.
- **Small puffs are sharp.** A tile that one reaches is full, and exact at each pixel beyond that
  puff. One changes no pixel in a tile where it reaches none, and a pixel that hides all of its
  tile's small puffs is as it would be with none.
- **Flakes leave the puffs alone.** They change no pixel that they don't reach, and nothing in the
  report but their own blends. Their light holds as described above.
- **The report is right.** Its counts and the frame match a plain version of the package bit for bit,
  on generated scenes and on the demo's. Which problem is named, if the input has several, is also
  only tested.
- **The work follows the report.** On 1,300 generated tiles, a reduced one that reports 75% saved
  takes less work than a full one, and one that reports none takes at most a quarter more. That
  leaves out the search for small puffs. With 1,000 hidden ones in a tile behind a whiteout, `draw`
  takes about a third longer than `draw_full`.
- **Extreme snow is no slower.** That goes for snow that has faded or shrunk to nothing, and for the
  widest fog. Faded snow counts no blends, and scaling down the widest puffs changes no pixel.

NOTES.md has the exact rules, and src/README.md has a map of the code.
