// Shapes on the ground. The arithmetic is exact, so no rounding decides whether a corner is in a
// picture.
import json { Json }

pub type Metres = Decimal(3)

// The range is wide enough for UTM.
pub type Coordinate = Metres where -10_000_000 <= it <= 10_000_000

// `x` grows to the east, and `y` to the north.
pub data Point is Json { x: Coordinate, y: Coordinate }

// Reads four points that are written as "x,y,x,y,x,y,x,y".
pub fn read_corners(text: Str) -> [Point; 4]? {
  [ax, ay, bx, by, cx, cy, dx, dy] = text.split(',').list() else return none
  [try read_point(ax, ay), try read_point(bx, by), try read_point(cx, cy), try read_point(dx, dy)]
}

fn read_point(x: Str, y: Str) -> Point? {
  Point { x: try Coordinate.of(try Metres.read(x)), y: try Coordinate.of(try Metres.read(y)) }
}

// Twice the area of the triangle, in square millimetres. It's positive if `point` is to the left of
// the line from `start` to `end`, negative if it's to the right, and 0 if it's on the line.
fn side(start: Point, end: Point, point: Point) -> i128 {
  i128(end.x.units - start.x.units) * (point.y.units - start.y.units)
    - i128(end.y.units - start.y.units) * (point.x.units - start.x.units)
}

fn turns_left(a: Point, b: Point, c: Point, d: Point) -> Bool {
  side(a, b, c) > 0 and side(b, c, d) > 0 and side(c, d, a) > 0 and side(d, a, b) > 0
}

// The outline of a panel, or of the ground in a picture. It's convex, and its corners go
// anticlockwise.
pub data Quad { a: Point, b: Point, c: Point, d: Point } where turns_left(a, b, c, d)

// The corners may go around in either direction. Returns none if the outline crosses itself, has a
// dent, or has three corners in a line.
pub fn Quad.through(a: Point, b: Point, c: Point, d: Point) -> Quad? {
  claim if result is some(quad) {
    quad.corners() == [a, b, c, d] or quad.corners() == [a, d, c, b]
  }

  if turns_left(a, b, c, d) { return Quad { a, b, c, d } }
  if turns_left(a, d, c, b) { return Quad { a, b: d, c, d: b } }
  none
}

pub fn Quad.corners(self) -> [Point; 4] { [@a, @b, @c, @d] }

// The average of the corners, to within a millimetre.
pub fn Quad.centre(self) -> Point {
  Point {
    x: Metres.units((@a.x.units + @b.x.units + @c.x.units + @d.x.units) / 4),
    y: Metres.units((@a.y.units + @b.y.units + @c.y.units + @d.y.units) / 4),
  }
}

// A point on the outline counts as inside.
pub fn Quad.has(self, point: Point) -> Bool {
  side(@a, @b, point) >= 0
    and side(@b, @c, point) >= 0
    and side(@c, @d, point) >= 0
    and side(@d, @a, point) >= 0
}

pub fn Quad.contains(self, inner: Quad) -> Bool {
  claim result == every corner in inner.corners() { @has(corner) }

  @has(inner.a) and @has(inner.b) and @has(inner.c) and @has(inner.d)
}

// The smallest rectangle along the axes that holds a shape, in millimetres.
pub data Bounds { west: Int, east: Int, south: Int, north: Int }

pub fn Quad.bounds(self) -> Bounds {
  Bounds {
    west: min(min(@a.x, @b.x), min(@c.x, @d.x)).units,
    east: max(max(@a.x, @b.x), max(@c.x, @d.x)).units,
    south: min(min(@a.y, @b.y), min(@c.y, @d.y)).units,
    north: max(max(@a.y, @b.y), max(@c.y, @d.y)).units,
  }
}

pub fn Bounds.has(self, point: Point) -> Bool {
  @west <= point.x.units <= @east and @south <= point.y.units <= @north
}

// ## What `has` means, said without its formula

pub proof fn has_its_own_corners(quad: Quad) { claim quad.contains(quad) }

// Nothing that lies beyond all of a shape's corners is counted as inside it.
pub proof fn has_nothing_out_of_bounds(quad: Quad, point: Point) {
  claim if quad.has(point) { quad.bounds().has(point) }

  // A diagonal cuts the shape into two triangles, and the point is in one of them.
  if quad.has(point) {
    if side(quad.a, quad.c, point) >= 0 {
      triangle_is_within(quad.a, quad.c, quad.d, point, quad.bounds())
    } else {
      triangle_is_within(quad.a, quad.b, quad.c, point, quad.bounds())
    }
  }
}

proof fn triangle_is_within(a: Point, b: Point, c: Point, point: Point, bounds: Bounds) {
  require side(a, b, c) > 0
  require side(a, b, point) >= 0, side(b, c, point) >= 0, side(c, a, point) >= 0
  require bounds.has(a), bounds.has(b), bounds.has(c)
  claim bounds.has(point)

  // The point is an average of the corners, each weighted by the area that's opposite to it.
  spec wa = side(b, c, point)
  spec wb = side(c, a, point)
  spec wc = side(a, b, point)
  average_is_between(
    wa, wb, wc, a.x.units, b.x.units, c.x.units, point.x.units, bounds.west, bounds.east,
  )
  average_is_between(
    wa, wb, wc, a.y.units, b.y.units, c.y.units, point.y.units, bounds.south, bounds.north,
  )
}

proof fn average_is_between(
  wa: Int,
  wb: Int,
  wc: Int,
  a: Int,
  b: Int,
  c: Int,
  average: Int,
  low: Int,
  high: Int,
) {
  require wa >= 0, wb >= 0, wc >= 0, wa + wb + wc > 0
  require (wa + wb + wc) * average == wa * a + wb * b + wc * c
  require low <= a <= high, low <= b <= high, low <= c <= high
  claim low <= average <= high
}
