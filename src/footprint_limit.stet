// The 500 m limit on a new picture's corners. It catches a slip such as an extra digit.
import ./coverage { Shot }
import ./ground { Point, Quad }

// In millimetres.
const max_footprint_span = 500_000

// The limit isn't on `Shot` itself, since larger pictures from before there was one still count.
pub type NewShot = Shot where fits_one_picture(it.footprint.corners())

// Corners that are further apart than this are taken for a slip in typing them.
pub fn fits_one_picture(corners: [Point; 4]) -> Bool {
  claim result == every one in corners, other in corners { is_within_500_m(one, other) }

  corners.all(one => {
    corners.all(other => {
      ground.squared_distance(one, other) <= max_footprint_span * max_footprint_span
    })
  })
}

spec fn is_within_500_m(one: Point, other: Point) -> Bool {
  (east, north) = (other.x.units - one.x.units, other.y.units - one.y.units)
  east * east + north * north <= 500_000 * 500_000
}

// Whatever slip is made in its corners, a new picture never covers places that are far apart.
pub proof fn shows_nothing_far_away(footprint: Quad, one: Point, other: Point) {
  require fits_one_picture(footprint.corners()), footprint.has(one), footprint.has(other)
  claim other.x.units - one.x.units <= 500_000 and other.y.units - one.y.units <= 500_000

  // Both points are within the picture's bounds, and each of those is set by a corner.
  prove every from in footprint.corners(), to in footprint.corners() {
    to.x.units - from.x.units <= 500_000 and to.y.units - from.y.units <= 500_000
  } by {
    is_near_both_ways(to.x.units - from.x.units, to.y.units - from.y.units)
  }

  ground.has_nothing_out_of_bounds(footprint, one)
  ground.has_nothing_out_of_bounds(footprint, other)
}

proof fn is_near_both_ways(east: Int, north: Int) {
  require east * east + north * north <= 500_000 * 500_000
  claim east <= 500_000 and north <= 500_000
}
