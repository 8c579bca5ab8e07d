import ./shapes { rectangle }

test "a picture of any size is listed around each of its corners, on either side of a tile's edge" {
  reach = each(1, 7, 8, 9, 31, 32, 33, 5_000, 9_999_000)
  (x, y) = (each(-64, -1, 0, 15, 16), each(-17, 0, 64))
  footprint = rectangle(x - reach, y - reach, x + reach, y + reach)
  for corner in footprint.corners() {
    expect around(corner).any(tile => under(footprint).has(tile))
  }
}
