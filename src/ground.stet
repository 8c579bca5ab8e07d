// Shapes on the ground. The arithmetic is exact, so no rounding decides whether a corner is in a
// picture.
import json { Json }

part proofs/ground, proofs/crossing

pub type Metres = Decimal(3)

// The range is wide enough for UTM.
pub type Coordinate = Metres where -10_000_000 <= it <= 10_000_000

// `x` grows to the east, and `y` to the north.
pub data Point is Json { x: Coordinate, y: Coordinate }

// Reads four points that are written as "x,y,x,y,x,y,x,y".
pub fn read_corners(text: Str) -> [Point; 4]? {
  [ax, ay, bx, by, cx, cy, dx, dy] = text.split(',').list() else return none
  [try read_point(ax, ay), try read_point(bx, by), try read_point(cx, cy), try read_point(dx, dy)]
}

fn read_point(x: Str, y: Str) -> Point? {
  Point { x: try Coordinate.of(try Metres.read(x)), y: try Coordinate.of(try Metres.read(y)) }
}

// In square millimetres. It's exact, so it's what decides which point is nearest.
pub fn squared_distance(from: Point, to: Point) -> i128 {
  (east, north) = (i128(to.x.units - from.x.units), i128(to.y.units - from.y.units))
  east * east + north * north
}

// In millimetres, rounded up.
pub fn distance(from: Point, to: Point) -> Int {
  claim 0 <= result <= 1 << 35 and result * result >= squared_distance(from, to)
  claim result == 0 or (result - 1) * (result - 1) < squared_distance(from, to)
  claim never panics
  claim terminates

  squared = squared_distance(from, to)

  // A float's root is only a first guess, which the loops make exact.
  (east, north) = (F64(to.x.units - from.x.units), F64(to.y.units - from.y.units))
  var root = (east * east + north * north).sqrt().to_int_clamped(0, 1 << 35)
  while i128(root) * root < squared { root += 1 }
  while root > 0 and i128(root - 1) * (root - 1) >= squared { root -= 1 }
  root
}

// Rounding up never makes the nearer of two points the further.
pub proof fn nearer_is_no_further(from: Point, to: Point, other_from: Point, other_to: Point) {
  require squared_distance(from, to) <= squared_distance(other_from, other_to)
  claim distance(from, to) <= distance(other_from, other_to)
}

pub proof fn is_as_far_both_ways(one: Point, other: Point) {
  claim distance(one, other) == distance(other, one)
}

// Twice the area of the triangle, in square millimetres. It's positive if `point` is to the left of
// the line from `start` to `end`, negative if it's to the right, and 0 if it's on the line.
fn side(start: Point, end: Point, point: Point) -> i128 {
  i128(end.x.units - start.x.units) * (point.y.units - start.y.units)
    - i128(end.y.units - start.y.units) * (point.x.units - start.x.units)
}

fn turns_left(a: Point, b: Point, c: Point, d: Point) -> Bool {
  side(a, b, c) > 0 and side(b, c, d) > 0 and side(c, d, a) > 0 and side(d, a, b) > 0
}

// The outline of a panel, or of the ground in a picture. It's convex, and its corners go
// anticlockwise.
pub data Quad { a: Point, b: Point, c: Point, d: Point } where turns_left(a, b, c, d)

// How a refusal words what `Quad.through` asks of corners.
pub const convex_rule: Literal = "must go in order around a convex shape"

// The corners may go around in either direction. Returns none if the outline crosses itself, has a
// dent, or has three corners in a line.
pub fn Quad.through(a: Point, b: Point, c: Point, d: Point) -> Quad? {
  claim if result is some(quad) {
    quad.corners() == [a, b, c, d] or quad.corners() == [a, d, c, b]
  }

  // No convex shape is refused. Those are the ones whose diagonals cross.
  claim (result is not none) == (separates(a, c, b, d) and separates(b, d, a, c))

  if turns_left(a, b, c, d) { return Quad { a, b, c, d } }
  if turns_left(a, d, c, b) { return Quad { a, b: d, c, d: b } }
  none
}

// The line from `start` to `end` has `one` on one side of it, and `other` on the other.
spec fn separates(start: Point, end: Point, one: Point, other: Point) -> Bool {
  (side(start, end, one) < 0 < side(start, end, other))
    or (side(start, end, other) < 0 < side(start, end, one))
}

pub fn Quad.corners(self) -> [Point; 4] { [@a, @b, @c, @d] }

// The average of the corners, to within a millimetre.
pub fn Quad.centre(self) -> Point {
  claim -4 < 4 * result.x.units - @corners().sum(corner => corner.x.units) < 4
  claim -4 < 4 * result.y.units - @corners().sum(corner => corner.y.units) < 4

  Point {
    x: Metres.units((@a.x.units + @b.x.units + @c.x.units + @d.x.units) / 4),
    y: Metres.units((@a.y.units + @b.y.units + @c.y.units + @d.y.units) / 4),
  }
}

// A point on the outline counts as inside.
pub fn Quad.has(self, point: Point) -> Bool {
  side(@a, @b, point) >= 0
    and side(@b, @c, point) >= 0
    and side(@c, @d, point) >= 0
    and side(@d, @a, point) >= 0
}

pub fn Quad.contains(self, inner: Quad) -> Bool {
  claim result == every corner in inner.corners() { @has(corner) }

  @has(inner.a) and @has(inner.b) and @has(inner.c) and @has(inner.d)
}

// Whether the straight line between two points passes through the inside of the shape. It doesn't
// if it only touches an edge or a corner.
pub fn Quad.is_crossed(self, from: Point, to: Point) -> Bool {
  (from == to or @straddles(from, to))
    and (side(@a, @b, from) > 0 or side(@a, @b, to) > 0)
    and (side(@b, @c, from) > 0 or side(@b, @c, to) > 0)
    and (side(@c, @d, from) > 0 or side(@c, @d, to) > 0)
    and (side(@d, @a, from) > 0 or side(@d, @a, to) > 0)
}

// It has a corner on each side of the endless line through the two points. A large plan spends most
// of its time here, and this takes half as long as four calls of `side`.
fn Quad.straddles(self, from: Point, to: Point) -> Bool {
  claim result == (@clearance(from, to) < 0 and @clearance(to, from) < 0)

  (east, north) = (i128(to.x.units - from.x.units), i128(to.y.units - from.y.units))
  line = east * from.y.units - north * from.x.units
  var is_left = false, is_right = false
  for corner in @corners() {
    level = east * corner.y.units - north * corner.x.units
    if level > line { is_left = true } else if level < line { is_right = true }
  }

  is_left and is_right
}

// How far the shape is to the left of the line from `start` to `end`, times the distance between
// those. It's negative if any of the shape is to the right.
pub fn Quad.clearance(self, start: Point, end: Point) -> i128 {
  min(
    min(side(start, end, @a), side(start, end, @b)),
    min(side(start, end, @c), side(start, end, @d)),
  )
}

// The smallest rectangle along the axes that holds a shape, in millimetres.
pub data Bounds { west: Int, east: Int, south: Int, north: Int }

pub fn Quad.bounds(self) -> Bounds {
  Bounds {
    west: min(min(@a.x, @b.x), min(@c.x, @d.x)).units,
    east: max(max(@a.x, @b.x), max(@c.x, @d.x)).units,
    south: min(min(@a.y, @b.y), min(@c.y, @d.y)).units,
    north: max(max(@a.y, @b.y), max(@c.y, @d.y)).units,
  }
}

pub fn Bounds.has(self, point: Point) -> Bool {
  @west <= point.x.units <= @east and @south <= point.y.units <= @north
}

// The distance between the least and the greatest.
pub fn spread(values: [Int]) -> Int {
  require not values.is_empty()
  claim any low in values, high in values { high - low == result }
  claim every low in values, high in values { high - low <= result }

  (values.max() else panic("there are values")) - (values.min() else panic("there are values"))
}

// ## What `has` means, said without its formula

spec data Weights { a: Int, b: Int, c: Int, d: Int }

// The point is the average of the shape's corners, when they're given these weights.
spec fn is_average(point: Point, quad: Quad, weights: Weights) -> Bool {
  Weights { a, b, c, d } = weights
  a >= 0
    and b >= 0
    and c >= 0
    and d >= 0
    and a + b + c + d > 0
    and (a + b + c + d) * point.x.units
      == a * quad.a.x.units + b * quad.b.x.units + c * quad.c.x.units + d * quad.d.x.units
    and (a + b + c + d) * point.y.units
      == a * quad.a.y.units + b * quad.b.y.units + c * quad.c.y.units + d * quad.d.y.units
}

// A convex shape is made of the weighted averages of its corners. So this leaves `has` no choice
// about any point, however the shape is turned or skewed.
pub proof fn has_just_the_averages_of_its_corners(quad: Quad, point: Point) {
  claim quad.has(point) == any weights: Weights { is_average(point, quad, weights) }

  if quad.has(point) { weights_fit(quad, point) }
  prove every weights: Weights {
    if is_average(point, quad, weights) { quad.has(point) }
  } by {
    has_average(quad, point, quad, weights)
  }
}

// A picture that has a panel's four corners has all the rest of it too.
pub proof fn contains_every_point(outer: Quad, inner: Quad, point: Point) {
  require outer.contains(inner), inner.has(point)
  claim outer.has(point)

  // The point is an average of the panel's corners, and the picture has every such average.
  weights_fit(inner, point)
  has_average(outer, point, inner, weights_for(inner, point))
}

// Nothing in a picture reaches further in any direction than the picture does.
pub proof fn nothing_inside_reaches_further(outer: Quad, start: Point, end: Point) {
  claim every inner: Quad {
    if outer.contains(inner) { inner.clearance(start, end) >= outer.clearance(start, end) }
  }

  prove every point: Point {
    if outer.has(point) { side(start, end, point) >= outer.clearance(start, end) }
  } by {
    // The point is an average of the picture's corners.
    weights_fit(outer, point)
    average_is_as_far_left(start, end, point, outer, weights_for(outer, point))
  }
}

// Nothing that lies beyond all of a shape's corners is counted as inside it.
pub proof fn has_nothing_out_of_bounds(quad: Quad, point: Point) {
  claim if quad.has(point) { quad.bounds().has(point) }

  // The point is an average of the corners, so it's between them in both x and y.
  if quad.has(point) {
    weights_fit(quad, point)
    spec weights = weights_for(quad, point)
    spec bounds = quad.bounds()
    average_is_between(
      weights, quad.a.x.units, quad.b.x.units, quad.c.x.units, quad.d.x.units, point.x.units,
      bounds.west, bounds.east,
    )
    average_is_between(
      weights, quad.a.y.units, quad.b.y.units, quad.c.y.units, quad.d.y.units, point.y.units,
      bounds.south, bounds.north,
    )
  }
}

// ## What `is_crossed` means, said without its formula

// A place on the line between two points, as the weight that each has in their average. It needn't
// be on a whole millimetre.
spec data Blend { from: Int, to: Int }

// That place is strictly on the inner side of all four edges.
spec fn is_inside(quad: Quad, from: Point, to: Point, blend: Blend) -> Bool {
  blend.from >= 0
    and blend.to >= 0
    and side_of_blend(quad.a, quad.b, from, to, blend) > 0
    and side_of_blend(quad.b, quad.c, from, to, blend) > 0
    and side_of_blend(quad.c, quad.d, from, to, blend) > 0
    and side_of_blend(quad.d, quad.a, from, to, blend) > 0
}

// The `side` of that place, times the sum of the weights.
spec fn side_of_blend(start: Point, end: Point, from: Point, to: Point, blend: Blend) -> Int {
  blend.from * side(start, end, from) + blend.to * side(start, end, to)
}

// A line crosses a shape exactly when some place on it is inside the shape, and not on its outline.
pub proof fn is_crossed_just_where_the_line_is_inside(quad: Quad, from: Point, to: Point) {
  claim quad.is_crossed(from, to) == any blend: Blend { is_inside(quad, from, to, blend) }

  if quad.is_crossed(from, to) { crossing_has_a_place_inside(quad, from, to) }
  prove every blend: Blend {
    if is_inside(quad, from, to, blend) { quad.is_crossed(from, to) }
  } by {
    place_inside_is_a_crossing(quad, from, to, blend)
  }
}

// A line that passes through the inside of a shape passes through that of any shape around it.
pub proof fn crosses_what_is_around(outer: Quad, inner: Quad, from: Point, to: Point) {
  require outer.contains(inner)
  claim if inner.is_crossed(from, to) { outer.is_crossed(from, to) }

  is_crossed_just_where_the_line_is_inside(inner, from, to)
  prove every blend: Blend {
    if is_inside(inner, from, to, blend) { outer.is_crossed(from, to) }
  } by {
    place_inside_is_left(outer.a, outer.b, inner, from, to, blend)
    place_inside_is_left(outer.b, outer.c, inner, from, to, blend)
    place_inside_is_left(outer.c, outer.d, inner, from, to, blend)
    place_inside_is_left(outer.d, outer.a, inner, from, to, blend)
    place_inside_is_a_crossing(outer, from, to, blend)
  }
}

pub proof fn is_crossed_alike_both_ways(quad: Quad, from: Point, to: Point) {
  claim quad.is_crossed(from, to) == quad.is_crossed(to, from)
}
