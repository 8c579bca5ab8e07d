import tasks
import ./ground { Point }
import ./passes { Range, Turn }
import ./shapes { point, turned_point }

// Each pass is given by its ends, and the base is at (0, 0). The first pass has the panels "0a" and
// "0b", and so on. A flight is its length, and then each pass's panels.
fn flights_for(lines: [(Point, Point)], range: Range, turn: Turn = 0) -> List<Text> {
  passes = List.filled_by(lines.size, i => {
    Line { row: "A", panels: ["{i}a", "{i}b"], from: lines[i].0, to: lines[i].1 }
  })

  from(Base { name: "Gate", place: point(0, 0), passes }, Battery { range, turn }).map(flight => {
    "{flight.length} {flight.passes.map(pass => pass.panels.join("")).join(" ")}"
  })
}

expect flights_for([], 100) == []

test "a flight may be exactly as long as the range" {
  lines = [(point(0, 60), point(40, 60)), (point(0, 30), point(40, 30))]
  expect flights_for(lines, 200) == ["200.000 1a1b 0b0a"]
  expect flights_for(lines, 199.999) == ["120.000 1a1b", "172.112 0a0b"]
}

test "each pass costs a turn, and going home costs none" {
  lines = [1, 2, 3].map(x => (point(x, 0), point(x, 0)))
  expect flights_for(lines, 36, turn: 10) == ["36.000 0a0b 1a1b 2a2b"]
  expect flights_for(lines, 35.999, turn: 10) == ["24.000 0a0b 1a1b", "16.000 2a2b"]
  expect flights_for(lines, 16, turn: 10) == ["12.000 0a0b", "14.000 1a1b", "16.000 2a2b"]
}

test "a tie goes to the earlier pass, and then to its first end" {
  expect flights_for([(point(9, 0), point(5, 0)), (point(-5, 0), point(-9, 0))], 99)
    == ["36.000 0b0a 1a1b"]
  expect flights_for([(point(3, 4), point(-3, 4))], 99) == ["16.000 0a0b"]
  expect flights_for([(point(3, 4), point(3, 4))], 99) == ["10.000 0a0b"]
}

test "a flight goes home if the nearest pass doesn't fit, even though another would" {
  lines = [(point(0, 1), point(0, 8)), (point(3, 4), point(3, 4)), (point(0, 2), point(0, 2))]
  expect flights_for([lines[0], lines[2]], 17) == ["16.000 0a0b 1a1b"]
  expect flights_for(lines, 17) == ["16.000 0a0b", "10.606 2a2b 1a1b"]
}

// ## Many passes

const many = 4_000

type Crowd = grid | line | ring | heap

fn Crowd.place(self, i: Int) -> Point {
  match self {
    :grid => point(i % 64, i / 64)
    :line => point(i - many / 2, many / 2 - i)
    :ring => turned_point(point(5_000, 0), F64(i) * 360.0 / F64(many))
    :heap => point(3, 4)
  }
}

// A test measures CPU time in steps, so the limit means the same on any machine. With the shorter
// range, each pass in the ring is a flight by itself.
test "each pick tries few ends, however the passes are crowded" {
  (crowd, range) = (each(Crowd.all), each(Range(10_000.01), Range(100_000)))
  passes = List.filled_by(many, i => {
    Line { row: "A", panels: ["{i}"], from: crowd.place(i), to: crowd.place(i) }
  })

  base = Base { name: "Gate", place: point(0, 0), passes }
  battery = Battery { range }
  flights = tasks.isolated(limits: tasks.Limits { cpu: :total(25ms) }, () => from(base, battery))
  expect flights.sum(flight => flight.passes.size) == many
}
