import ./shapes { quad, rectangle }

const target = rectangle(10, 10, 12, 14)

fn covers_target(shots: [Shot]) -> Bool { Coverage(shots, 50).covers(target) }

test "a score that equals the minimum is sharp enough" {
  expect covers_target([Shot { footprint: target, sharpness: 50 }])
  expect not covers_target([Shot { footprint: target, sharpness: 49.999 }])
  expect not covers_target([])
}

test "two halves don't make a whole" {
  south = Shot { footprint: rectangle(0, 0, 20, 13), sharpness: 90 }
  north = Shot { footprint: rectangle(0, 11, 20, 20), sharpness: 90 }
  expect not covers_target([south, north])

  // Nor does a sharp part lend its sharpness to a blurred whole.
  expect not covers_target([south, Shot { footprint: target, sharpness: 10 }])
}

test "a picture of any size is found, on either side of a tile's edge" {
  reach = each(1, 7, 8, 9, 31, 32, 33, 5_000, 9_999_000)
  (x, y) = (each(-64, -1, 0, 15, 16), each(-17, 0, 64))
  footprint = rectangle(x - reach, y - reach, x + reach, y + reach)
  coverage = Coverage([Shot { footprint, sharpness: 1 }], 1)
  (west, south) = (each(x - reach, x + reach - 1), each(y - reach, y + reach - 1))
  expect coverage.covers(rectangle(west, south, west + 1, south + 1))
  expect not coverage.covers(rectangle(x + reach - 1, y, x + reach + 1, y + 1))
}
