import tasks
import ./ground { Metres, Point }
import ./shapes { Degrees, panel, point, rectangle, rectangle_around, turned }

const target = rectangle(10, 10, 12, 14)

fn covers_target(shots: [Shot]) -> Bool { Coverage(shots, 50).covers(target) }

test "a score that equals the minimum is sharp enough" {
  expect covers_target([Shot { footprint: target, sharpness: 50 }])
  expect not covers_target([Shot { footprint: target, sharpness: 49.999 }])
  expect not covers_target([])
}

test "two halves don't make a whole" {
  south = Shot { footprint: rectangle(0, 0, 20, 13), sharpness: 90 }
  north = Shot { footprint: rectangle(0, 11, 20, 20), sharpness: 90 }
  expect not covers_target([south, north])

  // Nor does a sharp part lend its sharpness to a blurred whole.
  expect not covers_target([south, Shot { footprint: target, sharpness: 10 }])
}

test "a picture of any size covers the panels in its corners, and none that crosses its edge" {
  reach = each(1, 7, 8, 9, 31, 32, 33, 5_000, 9_999_000)
  (x, y) = (each(-64, -1, 0, 15, 16), each(-17, 0, 64))
  footprint = rectangle(x - reach, y - reach, x + reach, y + reach)
  coverage = Coverage([Shot { footprint, sharpness: 1 }], 1)
  (west, south) = (each(x - reach, x + reach - 1), each(y - reach, y + reach - 1))
  expect coverage.covers(rectangle(west, south, west + 1, south + 1))
  expect not coverage.covers(rectangle(x + reach - 1, y, x + reach + 1, y + 1))
}

// ## The work that a plan takes

type Side = Int where 1 <= it <= 2_000     // in metres
type Spacing = Int where 1 <= it <= 5_000  // in millimetres

// A grid of pictures that's flown to and fro, with the camera turned by `turn`.
data Flight { width: Side, height: Side, turn: Degrees, spacing: Spacing }

fn Flight.shot(self, column: Int, line: Int) -> Shot {
  place = Point { x: Metres.units(column * @spacing), y: Metres.units(line * @spacing) }
  upright = rectangle_around(point(0, 0), @width, @height)
  Shot { footprint: turned(upright, F64(@turn + 180 * (line % 2)), place), sharpness: 1 }
}

// A test measures CPU time in steps, so the limit means the same on any machine.
test "a panel is tried against few pictures, whatever their size, angle and overlap" (
  flight: Flight,
) {
  shots = List.filled_by(128 * 128, i => flight.shot(i % 128, i / 128))

  // The panels reach past the flight, so many are near a picture but not in one.
  reach = max(flight.width, flight.height) + 128 * flight.spacing / 1_000
  panels = List.filled_by(200 * 200, i => {
    panel("any", (i % 200 - 100) * reach / 100, (i / 200 - 100) * reach / 100).outline
  })

  answers = tasks.isolated(limits: tasks.Limits { cpu: :total(5s) }, () => {
    coverage = Coverage(shots, 1)
    panels.map(outline => coverage.covers(outline))
  })

  for i in 0..panels.size by 997 {
    expect answers[i] == shots.any(shot => shot.footprint.contains(panels[i]))
  }
}
