// The algebra behind the claims about `Quad.has`.
part of ground

// A diagonal cuts the shape into two triangles, and the point is in one of them. Each corner of
// that one is weighted by the area that's opposite to it.
spec fn weights_for(quad: Quad, point: Point) -> Weights {
  Quad { a, b, c, d } = quad
  if side(a, c, point) >= 0 {
    Weights { a: side(c, d, point), b: 0, c: side(d, a, point), d: side(a, c, point) }
  } else {
    Weights { a: side(b, c, point), b: side(c, a, point), c: side(a, b, point), d: 0 }
  }
}

proof fn weights_fit(quad: Quad, point: Point) {
  require quad.has(point)
  claim is_average(point, quad, weights_for(quad, point))
}

// A shape that has another's corners has any average of them.
proof fn has_average(outer: Quad, point: Point, inner: Quad, weights: Weights) {
  require outer.contains(inner), is_average(point, inner, weights)
  claim outer.has(point)

  average_is_on_left(outer.a, outer.b, point, inner, weights)
  average_is_on_left(outer.b, outer.c, point, inner, weights)
  average_is_on_left(outer.c, outer.d, point, inner, weights)
  average_is_on_left(outer.d, outer.a, point, inner, weights)
}

proof fn average_is_on_left(start: Point, end: Point, point: Point, quad: Quad, weights: Weights) {
  require is_average(point, quad, weights)
  require side(start, end, quad.a) >= 0, side(start, end, quad.b) >= 0
  require side(start, end, quad.c) >= 0, side(start, end, quad.d) >= 0
  claim side(start, end, point) >= 0

  // The point's distance from the line is the same average of the corners' distances.
  prove (weights.a + weights.b + weights.c + weights.d) * side(start, end, point)
    == weights.a * side(start, end, quad.a)
      + weights.b * side(start, end, quad.b)
      + weights.c * side(start, end, quad.c)
      + weights.d * side(start, end, quad.d)

  average_is_not_negative(
    weights,
    side(start, end, quad.a),
    side(start, end, quad.b),
    side(start, end, quad.c),
    side(start, end, quad.d),
    side(start, end, point),
  )
}

proof fn average_is_not_negative(weights: Weights, a: Int, b: Int, c: Int, d: Int, average: Int) {
  require weights.a >= 0, weights.b >= 0, weights.c >= 0, weights.d >= 0
  require weights.a + weights.b + weights.c + weights.d > 0
  require (weights.a + weights.b + weights.c + weights.d) * average
    == weights.a * a + weights.b * b + weights.c * c + weights.d * d
  require a >= 0, b >= 0, c >= 0, d >= 0
  claim average >= 0
}

proof fn average_is_between(
  weights: Weights,
  a: Int,
  b: Int,
  c: Int,
  d: Int,
  average: Int,
  low: Int,
  high: Int,
) {
  require weights.a >= 0, weights.b >= 0, weights.c >= 0, weights.d >= 0
  require weights.a + weights.b + weights.c + weights.d > 0
  require (weights.a + weights.b + weights.c + weights.d) * average
    == weights.a * a + weights.b * b + weights.c * c + weights.d * d
  require low <= a <= high, low <= b <= high, low <= c <= high, low <= d <= high
  claim low <= average <= high
}
