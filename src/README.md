# A map of src/
This is how the caller's snow gets to a pixel. thicksnow.stet checks the input (input.stet), and
then the snow is narrowed down, from the frame to a row of tiles to one tile. At each step it's in
order of depth, nearest first.

| For | The puffs are | The flakes are |
|-|-|-|
| The caller | a list of `Puff` | a list of `Flake` |
| The frame | a `Cloud` (sprites.stet) | the cloud's `Flurry` (flurries.stet) |
| A row of tiles | a `Lineup` of `Sprite`s (lineups.stet) | a list of `ReadyFlake` (ready_flakes.stet) |
| One tile | `Hits` (hits.stet) | a list of `Crossing` (sections.stet) |

1. **The frame.** frames.stet builds the `Cloud`, which drops the snow that isn't drawable and sorts
   the rest (order.stet). It then shares the `Band`s, or rows of tiles, among the cores.
2. **A row of tiles.** A `Section` (sections.stet) holds the snow that touches a band, or up to 255
   tiles of a wider one, and knows which tiles each puff and flake spans. A `Sprite` is a puff that's
   ready to draw, as a `ReadyFlake` is a flake.
3. **One tile.** The section finds the snow for each `Tile` (tiles.stet). `Hits` is a queue that
   picks the tile's sprites out of the lineup. A `Crossing` is a flake, with the rows that it may
   reach and its place among those sprites.
4. **The plan.** plans.stet chooses one of five ways to draw the tile, and works out its `TileWork`
   (work.stet). For a reduced tile, a `Split` says which hits are sampled.
5. **Blending.** full.stet blends the hits at every pixel, and reduced.stet blends them at 8 × 8
   samples and enlarges those. mingled.stet does either with flakes among the hits. They all fill a
   `Layer` of 64 points (layers.stet), and surfaces.stet does that where the points' depths differ.
6. **The pixel.** `Tile.paint_row` lays the finished snow over the frame, and rounds it.

## The proofs
The promises are the claims in ../thicksnow.stet and ../proved.stet. rules.stet defines their terms,
and stays apart from the code that it judges. proofs/ has each module's own terms and lemmas.
