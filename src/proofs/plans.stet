// What a tile that's drawn at full resolution makes of a pixel. This only follows the code's steps.
// What matters is that it isn't given the mode, the threshold or any other pixel's color.
part of plans

pub spec fn full_in_tile(
  pixel: u32,
  tile: Tile,
  section: Section,
  number: u8,
  fade: Fade,
  k: Lane16,
  y: Lane16,
) -> u32? {
  opaque

  hits = Hits.of(section.lineup, section.groups_for(number, tile.far))
  crossings = try crossings_of(section, number, tile)
  full_snow(pixel, tile, hits, crossings, fade, section.flakes, k, y)
}

spec fn full_snow(
  pixel: u32,
  tile: Tile,
  hits: Hits,
  crossings: [Crossing],
  fade: Fade,
  flakes: ProofOnly<List<Flake>>,
  k: Lane16,
  y: Lane16,
) -> u32? {
  opaque

  require are_crossings(crossings, hits.lineup.sprites, flakes)

  if not crossings.is_empty() {
    mingled.drawn(pixel, tile, hits, crossings, fade, flakes, k, y)
  } else if hits.is_empty() {
    pixel
  } else {
    full.drawn(pixel, tile, hits, fade, k, y)
  }
}

// To a proof, this is none if memory runs out.
fn crossings_of(section: Section, number: u8, tile: Tile) -> List<Crossing>? {
  claim if result is some(crossings) {
    are_crossings(crossings, section.lineup.sprites, section.flakes)
  }

  section.crossings(number, tile)
}
