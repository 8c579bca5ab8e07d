// An outline around a group of pictures. A panel that's not wholly inside it is in none of them.
import ./ground { Point, Quad }

// A line that's parallel to the one from `start` to `end`. `offset` says how far to its left it is,
// in the terms of `Quad.clearance`.
data Fence { start: Point, end: Point, offset: i128 }

// The fence in that direction that just has all of the footprints on its left.
fn Fence.new(start: Point, end: Point, footprints: [Quad]) -> Fence {
  require not footprints.is_empty()
  claim every footprint in footprints { result.has_on_left(footprint) }

  offset = footprints.map(footprint => footprint.clearance(start, end)).min()
    else panic("there are footprints")
  Fence { start, end, offset }
}

fn Fence.has_on_left(self, shape: Quad) -> Bool { shape.clearance(@start, @end) >= @offset }

pub type Enclosure { fences: [Fence; 4] }

// It's one of the footprints, with each side pushed out to take in the rest. So if they're alike it
// fits them closely, at any angle, as a rectangle along the axes wouldn't.
pub fn Enclosure.new(footprints: [Quad]) -> Enclosure {
  require not footprints.is_empty()
  claim every footprint in footprints { result.contains(footprint) }

  Quad { a, b, c, d } = footprints[footprints.size / 2]
  Enclosure {
    fences: [
      Fence(a, b, footprints),
      Fence(b, c, footprints),
      Fence(c, d, footprints),
      Fence(d, a, footprints),
    ],
  }
}

pub fn Enclosure.contains(self, shape: Quad) -> Bool {
  @fences.all(fence => fence.has_on_left(shape))
}

pub proof fn contains_what_a_picture_does(enclosure: Enclosure, footprint: Quad) {
  require enclosure.contains(footprint)
  claim every panel: Quad {
    if footprint.contains(panel) { enclosure.contains(panel) }
  }

  prove every fence in enclosure.fences {
    every panel: Quad {
      if footprint.contains(panel) { fence.has_on_left(panel) }
    }
  } by {
    ground.nothing_inside_reaches_further(footprint, fence.start, fence.end)
  }
}
