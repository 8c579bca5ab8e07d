import ./shapes { point, quad, rectangle }

test "corners may go around in either direction, but have to make a convex shape" {
  (a, b, c, d) = (point(0, 0), point(4, 0), point(4, 4), point(0, 4))
  expect Quad.through(a, b, c, d) == Quad { a, b, c, d }
  expect Quad.through(a, d, c, b) == Quad { a, b, c, d }
  expect Quad.through(a, b, d, c) is none            // It crosses itself.
  expect Quad.through(a, b, point(1, 1), d) is none  // It has a dent.
  expect Quad.through(a, b, point(2, 2), d) is none  // It's a triangle.
  expect Quad.through(a, a, a, a) is none
}

test "a corner on the edge is inside, and one a millimetre past it isn't" {
  picture = rectangle(0, 0, 10, 10)
  expect picture.has(Point { x: 10, y: 5 })
  expect not picture.has(Point { x: 10.001, y: 5 })
}

test "a turned picture has just the ground within its outline" {
  diamond = quad((5, 0), (10, 5), (5, 10), (0, 5))
  (x, y) = (each(-1..=11), each(-1..=11))
  expect diamond.has(point(x, y)) == ((x - 5).abs() + (y - 5).abs() <= 5)
}

test "three corners of four aren't enough" {
  diamond = quad((5, 0), (10, 5), (5, 10), (0, 5))
  expect diamond.contains(rectangle(3, 3, 7, 7))
  (x, y) = (each(2, 5), each(2, 5))
  expect not diamond.contains(rectangle(x, y, x + 3, y + 3))
}

test "the answer is exact at the ends of the grid" {
  far = 10_000_000
  picture = quad((-far, -far), (far, far), (0, far), (-far, 0))
  expect picture.has(Point { x: 9_999_999.999, y: 9_999_999.999 })
  expect not picture.has(Point { x: 9_999_999.999, y: 9_999_999.998 })
}

test "corners are read as eight numbers, none of which is rounded" {
  expect read_corners("0,1,2,3,-4,5,6,7.0") == [point(0, 1), point(2, 3), point(-4, 5), point(6, 7)]
  last = each("", ",", ",7,8", ",north", ",7.0001", ",10000000.001", ",1e999")
  expect read_corners("0,1,2,3,4,5,6{last}") is none
}

test "a line crosses a shape if it goes inside, and not if it only touches or stops short" {
  square = rectangle(0, 0, 4, 4)
  lines = [
    (point(-1, 2), point(5, 2), true),
    (point(-1, -1), point(5, 5), true),  // through two corners
    (point(2, 2), point(9, 3), true),
    (point(2, 2), point(2, 2), true),
    (point(-2, 2), Point { x: 2, y: 5.999 }, true),  // It cuts off a tiny piece of a corner.
    (point(-2, 2), point(2, 6), false),
    (point(-1, 4), point(5, 4), false),  // along an edge
    (point(-3, 2), point(0, 2), false),
    (point(0, 2), point(0, 2), false),
  ]

  for (from, to, crosses) in lines {
    expect square.is_crossed(from, to) == crosses and square.is_crossed(to, from) == crosses
  }
}

// ## Distances

expect distance(point(7, 7), point(7, 7)) == 0
expect distance(point(0, 0), point(-40, 30)) == 50_000
expect distance(point(0, 0), point(40, 60)) == 72_112
expect distance(point(-10_000_000, -10_000_000), point(10_000_000, 10_000_000)) == 28_284_271_248

// It's longer than 20,000 km by less than a float can tell.
expect distance(point(-10_000_000, 0), Point { x: 10_000_000, y: 0.001 }) == 20_000_000_001
