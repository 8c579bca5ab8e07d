// Which panels a survey's pictures cover.
import ./ground { Quad }
import ./tiles { Tile }

// Higher is sharper. The scale is whichever one the pilots use.
pub type Score = Decimal(3)
pub type Sharpness = Score where it >= 0

// What coverage needs to know of a picture.
pub data Shot { footprint: Quad, sharpness: Sharpness }

pub fn Shot.is_sharp_enough(self, min_sharpness: Sharpness) -> Bool { @sharpness >= min_sharpness }

// The spec's rule: one sufficiently sharp picture contains all four of the panel's corners.
pub spec fn is_covered(panel: Quad, shots: [Shot], min_sharpness: Sharpness) -> Bool {
  any shot in shots {
    shot.sharpness >= min_sharpness
      and every corner in panel.corners() { shot.footprint.has(corner) }
  }
}

// The footprints of the pictures that are sharp enough, indexed by tile.
pub type Coverage { by_tile: Map<Tile, List<Quad>> }

spec fn Coverage.lists(self, tile: Tile, footprint: Quad) -> Bool {
  @by_tile.get(tile) is some(footprints) and footprints.has(footprint)
}

// It lists each sharp footprint under its tiles, and nothing else.
spec fn Coverage.indexes(self, shots: [Shot], min_sharpness: Sharpness) -> Bool {
  every tile: Tile, footprint: Quad {
    @lists(tile, footprint) == any shot in shots {
      shot.footprint == footprint
        and shot.sharpness >= min_sharpness
        and tiles.under(footprint).has(tile)
    }
  }
}

pub fn Coverage.new(shots: [Shot], min_sharpness: Sharpness) -> Coverage {
  claim every panel: Quad {
    result.covers(panel) == is_covered(panel, shots, min_sharpness)
  }

  var coverage = Coverage { by_tile: Map() }
  for at, shot in shots {
    invariant coverage.indexes(shots[..at], min_sharpness)

    if shot.is_sharp_enough(min_sharpness) { coverage.add(shot.footprint) }
  }

  prove every panel: Quad {
    coverage.covers(panel) == is_covered(panel, shots, min_sharpness)
  } by {
    index_agrees(coverage, shots, min_sharpness, panel)
  }

  coverage
}

fn Coverage.add(edit self, footprint: Quad) {
  claim every tile: Tile, quad: Quad {
    @lists(tile, quad)
      == ((old self).lists(tile, quad) or (quad == footprint and tiles.under(footprint).has(tile)))
  }

  under = tiles.under(footprint)
  for at, tile in under {
    invariant every other: Tile, quad: Quad {
      @lists(other, quad)
        == ((old self).lists(other, quad) or (quad == footprint and under[..at].has(other)))
    }

    edit listed = @by_tile.get_or_insert(tile, [])
    if listed.last() != footprint { listed.push(footprint) }
  }
}

pub fn Coverage.covers(self, panel: Quad) -> Bool {
  tiles.around(panel.a).any(tile => @covers_from(tile, panel))
}

fn Coverage.covers_from(self, tile: Tile, panel: Quad) -> Bool {
  claim result == any footprint: Quad { @lists(tile, footprint) and footprint.contains(panel) }

  footprints = @by_tile.get(tile) else return false
  footprints.any(footprint => footprint.contains(panel))
}

proof fn index_agrees(coverage: Coverage, shots: [Shot], min_sharpness: Sharpness, panel: Quad) {
  require coverage.indexes(shots, min_sharpness)
  claim coverage.covers(panel) == is_covered(panel, shots, min_sharpness)

  prove if coverage.covers(panel) { is_covered(panel, shots, min_sharpness) }
  prove every shot in shots {
    if shot.sharpness >= min_sharpness and shot.footprint.contains(panel) { coverage.covers(panel) }
  } by {
    if shot.footprint.contains(panel) { tiles.no_picture_is_missed(shot.footprint, panel.a) }
  }
}
