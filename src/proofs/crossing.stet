// The algebra behind the claims about `Quad.is_crossed`.
part of ground

// How far the point is along the line from `from` to `to`, times the distance between those.
spec fn progress(from: Point, to: Point, point: Point) -> Int {
  (to.x.units - from.x.units) * (point.x.units - from.x.units)
    + (to.y.units - from.y.units) * (point.y.units - from.y.units)
}

// A number for each corner.
spec data Values { a: Int, b: Int, c: Int, d: Int }

spec fn Values.least(self) -> Int { min(min(@a, @b), min(@c, @d)) }
spec fn Values.greatest(self) -> Int { max(max(@a, @b), max(@c, @d)) }

spec fn sides(start: Point, end: Point, quad: Quad) -> Values {
  Values {
    a: side(start, end, quad.a),
    b: side(start, end, quad.b),
    c: side(start, end, quad.c),
    d: side(start, end, quad.d),
  }
}

spec fn progresses(from: Point, to: Point, quad: Quad) -> Values {
  Values {
    a: progress(from, to, quad.a),
    b: progress(from, to, quad.b),
    c: progress(from, to, quad.c),
    d: progress(from, to, quad.d),
  }
}

spec fn Weights.total(self, values: Values) -> Int {
  @a * values.a + @b * values.b + @c * values.c + @d * values.d
}

spec fn Weights.are_positive(self) -> Bool { @a > 0 and @b > 0 and @c > 0 and @d > 0 }

// ## From a place inside to a crossing

proof fn place_inside_is_a_crossing(quad: Quad, from: Point, to: Point, blend: Blend) {
  require is_inside(quad, from, to, blend)
  claim quad.is_crossed(from, to)

  Quad { a, b, c, d } = quad
  an_end_is_left(blend, side(a, b, from), side(a, b, to))
  an_end_is_left(blend, side(b, c, from), side(b, c, to))
  an_end_is_left(blend, side(c, d, from), side(c, d, to))
  an_end_is_left(blend, side(d, a, from), side(d, a, to))

  // The place is on the line itself, so the shape can't be wholly on either side of that.
  if from != to {
    if quad.clearance(from, to) >= 0 { place_inside_is_left(from, to, quad, from, to, blend) }
    if quad.clearance(to, from) >= 0 { place_inside_is_left(to, from, quad, from, to, blend) }
  }
}

proof fn an_end_is_left(blend: Blend, from: Int, to: Int) {
  require blend.from >= 0, blend.to >= 0, blend.from * from + blend.to * to > 0
  claim from > 0 or to > 0
}

// If none of a shape is to the right of an edge, then a place inside it is strictly to the left.
proof fn place_inside_is_left(
  start: Point,
  end: Point,
  quad: Quad,
  from: Point,
  to: Point,
  blend: Blend,
) {
  require start != end, quad.clearance(start, end) >= 0, is_inside(quad, from, to, blend)
  claim side_of_blend(start, end, from, to, blend) > 0

  Quad { a, b, c, d } = quad
  if side_of_blend(c, a, from, to, blend) >= 0 {
    place_in_triangle_is_left(start, end, quad, from, to, blend)
  } else {
    place_in_triangle_is_left(start, end, Quad { a: c, b: d, c: a, d: b }, from, to, blend)
  }
}

// The place is in the triangle of the first three corners, so it's an average of them.
proof fn place_in_triangle_is_left(
  start: Point,
  end: Point,
  quad: Quad,
  from: Point,
  to: Point,
  blend: Blend,
) {
  require start != end, quad.clearance(start, end) >= 0, is_inside(quad, from, to, blend)
  require side_of_blend(quad.c, quad.a, from, to, blend) >= 0
  claim side_of_blend(start, end, from, to, blend) > 0

  Quad { a, b, c, d } = quad
  spec place = Weights {
    a: side_of_blend(b, c, from, to, blend),
    b: side_of_blend(c, a, from, to, blend),
    c: side_of_blend(a, b, from, to, blend),
    d: 0,
  }

  prove place.total(sides(start, end, quad))
    == side(a, b, c) * side_of_blend(start, end, from, to, blend)

  // The diagonals meet at a point that's an average of a and c, and also one of b and d.
  prove Int(side(b, c, d)) * side(start, end, a) + Int(side(d, a, b)) * side(start, end, c)
    == Int(side(c, d, a)) * side(start, end, b) + Int(side(a, b, c)) * side(start, end, d)

  triangle_is_not_on_a_line(a, b, c, start, end)
  total_is_positive(
    place,
    Weights { a: side(b, c, d), b: side(c, d, a), c: side(d, a, b), d: side(a, b, c) },
    sides(start, end, quad),
  )
}

proof fn triangle_is_not_on_a_line(a: Point, b: Point, c: Point, from: Point, to: Point) {
  require from != to, side(a, b, c) > 0
  claim side(from, to, a) != 0 or side(from, to, b) != 0 or side(from, to, c) != 0

  // Measured along the line and beside it, a triangle that's on the line would have no area.
  prove progress(from, to, to) * side(a, b, c)
    == (progress(from, to, b) - progress(from, to, a)) * (side(from, to, c) - side(from, to, a))
      - (progress(from, to, c) - progress(from, to, a)) * (side(from, to, b) - side(from, to, a))
}

proof fn total_is_positive(place: Weights, meeting: Weights, left: Values) {
  require place.a > 0, place.b >= 0, place.c > 0, place.d == 0, meeting.are_positive()
  require meeting.a * left.a + meeting.c * left.c == meeting.b * left.b + meeting.d * left.d
  require left.least() >= 0, left.a != 0 or left.b != 0 or left.c != 0
  claim place.total(left) > 0
}

// ## From a crossing to a place inside

proof fn crossing_has_a_place_inside(quad: Quad, from: Point, to: Point) {
  require quad.is_crossed(from, to)
  claim any blend: Blend { is_inside(quad, from, to, blend) }

  if from == to {
    prove is_inside(quad, from, to, Blend { from: 1, to: 0 })
  } else {
    // An average of all four corners is inside, and this one is on the endless line.
    Quad { a, b, c, d } = quad
    spec weights = balancing(sides(from, to, quad))
    spec blend = blend_at(weights, progresses(from, to, quad), progress(from, to, to))
    average_is_left_of_edge(a, b, quad, weights, from, to)
    average_is_left_of_edge(b, c, quad, weights, from, to)
    average_is_left_of_edge(c, d, quad, weights, from, to)
    average_is_left_of_edge(d, a, quad, weights, from, to)

    // If it's past one end of the line, then that end is inside.
    nearest_is_left(blend, side(a, b, from), side(a, b, to))
    nearest_is_left(blend, side(b, c, from), side(b, c, to))
    nearest_is_left(blend, side(c, d, from), side(c, d, to))
    nearest_is_left(blend, side(d, a, from), side(d, a, to))
    prove is_inside(quad, from, to, nearest(blend))
  }
}

// Weights under which the positive values cancel the negative ones.
spec fn balancing(values: Values) -> Weights {
  opaque

  claim result.total(values) == 0
  claim if values.least() < 0 < values.greatest() { result.are_positive() }

  Values { a, b, c, d } = values
  above = max(a, 0) + max(b, 0) + max(c, 0) + max(d, 0)
  below = above - (a + b + c + d)
  Weights {
    a: if a > 0 { below } else { above },
    b: if b > 0 { below } else { above },
    c: if c > 0 { below } else { above },
    d: if d > 0 { below } else { above },
  }
}

// The place on the endless line that's level with an average of the corners. `along` has their
// progress, and `length` is that of the line's end.
spec fn blend_at(weights: Weights, along: Values, length: Int) -> Blend {
  Blend {
    from: (weights.a + weights.b + weights.c + weights.d) * length - weights.total(along),
    to: weights.total(along),
  }
}

proof fn average_is_left_of_edge(
  start: Point,
  end: Point,
  quad: Quad,
  weights: Weights,
  from: Point,
  to: Point,
) {
  require from != to, weights.are_positive(), weights.total(sides(from, to, quad)) == 0
  require sides(start, end, quad).least() >= 0, sides(start, end, quad).greatest() > 0

  spec blend = blend_at(weights, progresses(from, to, quad), progress(from, to, to))
  claim blend.from + blend.to > 0 and side_of_blend(start, end, from, to, blend) > 0

  prove progress(from, to, to) > 0
  side_by_progress(start, end, from, to, quad.a)
  side_by_progress(start, end, from, to, quad.b)
  side_by_progress(start, end, from, to, quad.c)
  side_by_progress(start, end, from, to, quad.d)
  blend_is_the_average(
    weights,
    sides(start, end, quad),
    progresses(from, to, quad),
    sides(from, to, quad),
    progress(from, to, to),
    side(start, end, from),
    side(start, end, to),
    progress(from, to, end) - progress(from, to, start),
  )
}

// A point's distance from an edge follows from how far it is along the line, and how far beside it.
proof fn side_by_progress(start: Point, end: Point, from: Point, to: Point, point: Point) {
  claim progress(from, to, to) * side(start, end, point)
    == (progress(from, to, to) - progress(from, to, point)) * side(start, end, from)
      + progress(from, to, point) * side(start, end, to)
      + side(from, to, point) * (progress(from, to, end) - progress(from, to, start))
}

proof fn blend_is_the_average(
  weights: Weights,
  left: Values,
  along: Values,
  beside: Values,
  length: Int,
  from: Int,
  to: Int,
  slant: Int,
) {
  require length > 0, weights.are_positive(), weights.total(beside) == 0
  require left.least() >= 0, left.greatest() > 0
  require length * left.a == (length - along.a) * from + along.a * to + beside.a * slant
  require length * left.b == (length - along.b) * from + along.b * to + beside.b * slant
  require length * left.c == (length - along.c) * from + along.c * to + beside.c * slant
  require length * left.d == (length - along.d) * from + along.d * to + beside.d * slant

  spec blend = blend_at(weights, along, length)
  claim blend.from + blend.to > 0 and blend.from * from + blend.to * to > 0

  prove blend.from * from + blend.to * to == length * weights.total(left)
}

spec fn nearest(blend: Blend) -> Blend { Blend { from: max(blend.from, 0), to: max(blend.to, 0) } }

proof fn nearest_is_left(blend: Blend, from: Int, to: Int) {
  require blend.from + blend.to > 0, blend.from * from + blend.to * to > 0, from > 0 or to > 0
  claim nearest(blend).from * from + nearest(blend).to * to > 0
}
