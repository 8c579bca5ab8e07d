// Shapes for tests. Whole numbers are metres.
import ./ground { Coordinate, Metres, Point, Quad }
import ./layout { Panel }

pub fn point(x: Int, y: Int) -> Point { Point { x: Metres(x), y: Metres(y) } }

pub fn quad(a: (Int, Int), b: (Int, Int), c: (Int, Int), d: (Int, Int)) -> Quad {
  Quad.through(point(a.0, a.1), point(b.0, b.1), point(c.0, c.1), point(d.0, d.1))
    else panic("the test's shape isn't convex")
}

pub fn rectangle(west: Int, south: Int, east: Int, north: Int) -> Quad {
  quad((west, south), (east, south), (east, north), (west, north))
}

// A panel that's 1 m by 2 m, with its south-west corner here.
pub fn panel(name: Str, x: Int, y: Int) -> Panel {
  Panel { name: name, outline: rectangle(x, y, x + 1, y + 2) }
}

pub fn rectangle_around(centre: Point, width: Int, height: Int) -> Quad {
  moved(rectangle(-width, -height, width, height), corner => Point {
    x: Metres.units(centre.x.units + corner.x.units / 2),
    y: Metres.units(centre.y.units + corner.y.units / 2),
  })
}

pub type Degrees = Int where 0 <= it < 360

// Turns a shape anticlockwise about (0, 0), and then moves that point to `pivot`.
pub fn turned(shape: Quad, degrees: F64, pivot: Point = Point { x: 0, y: 0 }) -> Quad {
  moved(shape, corner => turned_point(corner, degrees, pivot))
}

// The same for a point. It's rounded to millimetres.
pub fn turned_point(place: Point, degrees: F64, pivot: Point = Point { x: 0, y: 0 }) -> Point {
  (x, y, angle) = (F64(place.x.units), F64(place.y.units), degrees.to_radians())
  Point {
    x: rounded(F64(pivot.x.units) + x * angle.cos() - y * angle.sin()),
    y: rounded(F64(pivot.y.units) + x * angle.sin() + y * angle.cos()),
  }
}

fn rounded(millimetres: F64) -> Coordinate {
  Metres.units(millimetres.round().to_int() else panic("it's on the grid"))
}

fn moved(shape: Quad, move: fn(Point) -> Point) -> Quad {
  Quad { a: move(shape.a), b: move(shape.b), c: move(shape.c), d: move(shape.d) }
}
