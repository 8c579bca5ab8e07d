// Squares of ground, by which pictures are indexed. A survey has thousands of pictures, and tiles
// narrow them to the few that may show a panel.
//
// Tiles come in several sizes. A picture is listed under the smallest that's at least as large as
// it is, so it touches at most four of them, however much ground it takes in.
import ./ground { Bounds, Point, Quad }

// In millimetres. They start at 16 m, and the largest is wider than the whole grid.
const sizes: [Int; 12] = [
  16_000, 64_000, 256_000, 1_024_000, 4_096_000, 16_384_000, 65_536_000, 262_144_000, 1_048_576_000,
  4_194_304_000, 16_777_216_000, 67_108_864_000,
]

pub data Tile { size: Int, column: Int, line: Int }
pub Tile is Ordered

fn tile_at(x: Int, y: Int, size: Int) -> Tile {
  require size > 0

  Tile { size, column: x.floor_div(size), line: y.floor_div(size) }
}

// The tiles to look in for pictures of this point: one of each size.
pub fn around(point: Point) -> List<Tile> {
  sizes.map(size => tile_at(point.x.units, point.y.units, size))
}

// The tiles to list a picture under. Some of them may be the same.
pub fn under(footprint: Quad) -> [Tile; 4] {
  Bounds { west, east, south, north } = footprint.bounds()
  size = size_for(max(east - west, north - south))
  [
    tile_at(west, south, size),
    tile_at(east, south, size),
    tile_at(west, north, size),
    tile_at(east, north, size),
  ]
}

fn size_for(width: Int) -> Int {
  require width <= 20_000_000_000
  claim sizes.has(result) and result >= width and result > 0

  sizes.first_where(size => size >= width) else panic("the largest tile is wider than the grid")
}

// Looking around a point finds every picture that has it.
pub proof fn no_picture_is_missed(footprint: Quad, point: Point) {
  require footprint.has(point)
  claim any tile in around(point) { under(footprint).has(tile) }

  // The point is within the picture's bounds, which are no more than one tile wide or high.
  ground.has_nothing_out_of_bounds(footprint, point)
  spec bounds = footprint.bounds()
  spec size = under(footprint)[0].size
  is_in_an_end_tile(bounds.west, point.x.units, bounds.east, size)
  is_in_an_end_tile(bounds.south, point.y.units, bounds.north, size)
  prove under(footprint).has(tile_at(point.x.units, point.y.units, size))
  prove around(point).has(tile_at(point.x.units, point.y.units, size))
}

proof fn is_in_an_end_tile(low: Int, at: Int, high: Int, size: Int) {
  require low <= at <= high, high - low <= size, size > 0
  claim at.floor_div(size) == low.floor_div(size) or at.floor_div(size) == high.floor_div(size)
}
