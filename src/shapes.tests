// Shapes for tests, in whole metres.
import ./ground { Coordinate, Metres, Point, Quad }
import ./layout { Panel }

pub fn point(x: Int, y: Int) -> Point { Point { x: Metres(x), y: Metres(y) } }

pub fn quad(a: (Int, Int), b: (Int, Int), c: (Int, Int), d: (Int, Int)) -> Quad {
  Quad.through(point(a.0, a.1), point(b.0, b.1), point(c.0, c.1), point(d.0, d.1))
    else panic("the test's shape isn't convex")
}

pub fn rectangle(west: Int, south: Int, east: Int, north: Int) -> Quad {
  quad((west, south), (east, south), (east, north), (west, north))
}

// A panel that's 1 m by 2 m, with its south-west corner here.
pub fn panel(name: Str, x: Int, y: Int) -> Panel {
  Panel { name: name, outline: rectangle(x, y, x + 1, y + 2) }
}
