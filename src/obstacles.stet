// A row's covered panels, which the line of a repeat run mustn't pass through.
import ./ground { Coordinate, Metres, Point, Quad }

// They're in stretches along the row, so that a line is only tried against those that it comes
// near.
pub type Obstacles { stretches: List<Stretch> }

data Stretch { panels: List<Quad>, around: Quad? }

// This is near the square root of the longest row, which keeps both the stretches and their panels
// few.
const stretch_size = 32

// Only the speed depends on the panels being in the row's order.
pub fn Obstacles.new(panels: [Quad]) -> Obstacles {
  claim every from: Point, to: Point {
    result.block(from, to) == any panel in panels { panel.is_crossed(from, to) }
  }

  var obstacles = Obstacles { stretches: [] }, start = 0
  while start < panels.size {
    end = min(start + stretch_size, panels.size)
    obstacles.stretches.push(Stretch(panels[start..end]))
    start = end
  }

  obstacles
}

pub fn Obstacles.block(self, from: Point, to: Point) -> Bool {
  @stretches.any(stretch => stretch.blocks(from, to))
}

fn Stretch.new(panels: [Quad]) -> Stretch {
  require not panels.is_empty()
  claim every from: Point, to: Point {
    result.blocks(from, to) == any panel in panels { panel.is_crossed(from, to) }
  }

  if rectangle_along(panels) is some(around) and panels.all(panel => around.contains(panel)) {
    prove every panel in panels {
      every from: Point, to: Point {
        if panel.is_crossed(from, to) { around.is_crossed(from, to) }
      }
    } by {
      ground.crosses_what_is_around(around, panel, from, to)
    }

    return Stretch { panels: copy panels, around }
  }

  Stretch { panels: copy panels, around: none }
}

fn Stretch.blocks(self, from: Point, to: Point) -> Bool {
  if @around is some(around) and not around.is_crossed(from, to) { return false }
  @panels.any(panel => panel.is_crossed(from, to))
}

// In millimetres. It makes up for rounding a rectangle's corners.
const margin = 2.0

// Proposes a rectangle around the panels. It's turned to lie along them, so it leaves out the tier
// beside them at any angle. Its arithmetic isn't exact, so the caller checks it. Returns none if it
// would reach off the grid.
fn rectangle_along(panels: [Quad]) -> Quad? {
  require not panels.is_empty()

  (first, last) = (panels[0].centre(), panels[panels.size - 1].centre())
  angle = F64(last.y.units - first.y.units).atan2(F64(last.x.units - first.x.units))
  (cos, sin) = (angle.cos(), angle.sin())
  (back, front) = extent(panels, cos, sin)
  (right, left) = extent(panels, -sin, cos)
  [a, b, c, d] = [(back, right), (front, right), (front, left), (back, left)].filter_map(
    ((along, across)) => {
      point_near(along * cos - across * sin, along * sin + across * cos)
    }
  ) else return none
  Quad.through(a, b, c, d)
}

// The least and the greatest distance that the panels reach in a direction, with the margin.
fn extent(panels: [Quad], east: F64, north: F64) -> (F64, F64) {
  var least = F64.infinity(), greatest = -F64.infinity()
  for panel in panels {
    for corner in panel.corners() {
      distance = F64(corner.x.units) * east + F64(corner.y.units) * north
      least = min(least, distance)
      greatest = max(greatest, distance)
    }
  }

  (least - margin, greatest + margin)
}

fn point_near(x: F64, y: F64) -> Point? {
  Point {
    x: try Coordinate.of(Metres.units(try x.round().to_int())),
    y: try Coordinate.of(Metres.units(try y.round().to_int())),
  }
}
