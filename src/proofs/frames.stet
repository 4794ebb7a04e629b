// Carries what's proved of one tile up to its band, and from there to the frame.
part of frames

spec fn is_threshold(edge_threshold: F32?) -> Bool { 0.0 <= (edge_threshold else 0.0) }

spec fn reports_up_to(end: Int, done: [TileWork], band: Band, edge_threshold: F32?) -> Bool {
  end <= done.size and every column in 0..end {
    done[column].resolution
      == resolution_due(band.depths, band.width, band.height, 16 * column, 0, edge_threshold)
  }
}

proof fn padding_adds_no_edge(band: Band, left: Side, padded: [F32], threshold: F32) {
  require left < band.width, padded.size == 256
  require every i in 0..256 {
    identical(
      padded[i],
      band.depths[min(i / 16, band.height - 1) * band.width + min(left + i % 16, band.width - 1)],
    )
  }

  claim every depth in padded { 0.0 <= depth }
  claim is_edge_tile(padded, 16, 16, 0, 0, threshold)
    == is_edge_tile(band.depths, band.width, band.height, left, 0, threshold)

  prove every y in 0..16 {
    every x in 0..16 {
      identical(
        depth_at(padded, 16, x, y),
        depth_at(band.depths, band.width, min(left + x, band.width - 1), min(y, band.height - 1)),
      )
    }
  }

  prove every y in 0..band.height {
    every x in left..min(left + 16, band.width) {
      identical(depth_at(band.depths, band.width, x, y), depth_at(padded, 16, x - left, y))
    }
  }
}

proof fn band_has_same_edges(depths: [F32], height: Int, band: Band, left: Int, threshold: F32) {
  require 0 <= left, band.height == min(16, height - band.top)
  require every y in 0..band.height {
    every x in 0..band.width {
      identical(
        depth_at(band.depths, band.width, x, y),
        depth_at(depths, band.width, x, band.top + y),
      )
    }
  }

  claim is_edge_tile(band.depths, band.width, band.height, left, 0, threshold)
    == is_edge_tile(depths, band.width, height, left, band.top, threshold)

  prove every y in band.top..band.top + band.height {
    every x in 0..band.width {
      identical(
        depth_at(depths, band.width, x, y),
        depth_at(band.depths, band.width, x, y - band.top),
      )
    }
  }
}
