// The algebra behind the claims about `Quad.has`.
part of ground

// A diagonal cuts the shape into two triangles, and the point is in one of them. Each corner of
// that one is weighted by the area that's opposite to it.
spec fn weights_for(quad: Quad, point: Point) -> Weights {
  Quad { a, b, c, d } = quad
  if side(a, c, point) >= 0 {
    Weights { a: side(c, d, point), b: 0, c: side(d, a, point), d: side(a, c, point) }
  } else {
    Weights { a: side(b, c, point), b: side(c, a, point), c: side(a, b, point), d: 0 }
  }
}

proof fn weights_fit(quad: Quad, point: Point) {
  require quad.has(point)
  claim is_average(point, quad, weights_for(quad, point))
}

// A shape that has another's corners has any average of them.
proof fn has_average(outer: Quad, point: Point, inner: Quad, weights: Weights) {
  require outer.contains(inner), is_average(point, inner, weights)
  claim outer.has(point)

  average_is_as_far_left(outer.a, outer.b, point, inner, weights)
  average_is_as_far_left(outer.b, outer.c, point, inner, weights)
  average_is_as_far_left(outer.c, outer.d, point, inner, weights)
  average_is_as_far_left(outer.d, outer.a, point, inner, weights)
}

// An average of a shape's corners is at least as far to the left of any line as the shape is.
proof fn average_is_as_far_left(
  start: Point,
  end: Point,
  point: Point,
  quad: Quad,
  weights: Weights,
) {
  require is_average(point, quad, weights)
  claim side(start, end, point) >= quad.clearance(start, end)

  // The point's distance from the line is the same average of the corners' distances.
  prove (weights.a + weights.b + weights.c + weights.d) * side(start, end, point)
    == weights.a * side(start, end, quad.a)
      + weights.b * side(start, end, quad.b)
      + weights.c * side(start, end, quad.c)
      + weights.d * side(start, end, quad.d)

  average_is_at_least(
    weights,
    side(start, end, quad.a),
    side(start, end, quad.b),
    side(start, end, quad.c),
    side(start, end, quad.d),
    side(start, end, point),
    quad.clearance(start, end),
  )
}

proof fn average_is_at_least(
  weights: Weights,
  a: Int,
  b: Int,
  c: Int,
  d: Int,
  average: Int,
  low: Int,
) {
  require weights.a >= 0, weights.b >= 0, weights.c >= 0, weights.d >= 0
  require weights.a + weights.b + weights.c + weights.d > 0
  require (weights.a + weights.b + weights.c + weights.d) * average
    == weights.a * a + weights.b * b + weights.c * c + weights.d * d
  require a >= low, b >= low, c >= low, d >= low
  claim average >= low
}

proof fn average_is_between(
  weights: Weights,
  a: Int,
  b: Int,
  c: Int,
  d: Int,
  average: Int,
  low: Int,
  high: Int,
) {
  require weights.a >= 0, weights.b >= 0, weights.c >= 0, weights.d >= 0
  require weights.a + weights.b + weights.c + weights.d > 0
  require (weights.a + weights.b + weights.c + weights.d) * average
    == weights.a * a + weights.b * b + weights.c * c + weights.d * d
  require low <= a <= high, low <= b <= high, low <= c <= high, low <= d <= high
  claim low <= average <= high
}
