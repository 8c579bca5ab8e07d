import tasks
import ./shapes { Degrees, panel, point, turned }

// In the pattern, "#" is a covered panel, and "." is a missed one. The runs are given by their
// positions in the pattern.
fn runs_for(pattern: Str) -> List<(Int, Int)> {
  positions = List.filled_by(pattern.size, at => at)
  missed = positions.filter(at => pattern[at] == '.')
  covered = positions.filter(at => pattern[at] == '#').map(at => panel("{at}", at, 0).outline)
  along(missed.map(at => panel("{at}", at, 0)), covered)
    .map(span => (missed[span.start], missed[span.end - 1] + 1))
}

expect runs_for("####") == []
expect runs_for("....") == [(0, 4)]
expect runs_for(".") == [(0, 1)]
expect runs_for("#..#") == [(1, 3)]
expect runs_for("..#.##...") == [(0, 2), (3, 4), (6, 9)]

// ## Long rows, at any angle

// A panel of 1 m by 2 m, in a row that's turned about a point in UTM. Its corners are rounded to
// millimetres, as a surveyor's are, so the tiers aren't quite straight.
fn turned_panel(column: Int, tier: Int, turn: Degrees) -> Panel {
  upright = panel("any", column, 2 * tier)
  Panel { ..upright, outline: turned(upright.outline, F64(turn), point(500_000, 4_649_776)) }
}

type StretchLength = Int where 1 <= it <= 70

test "a straight row that's one panel high has a run for each gap" (
  gaps: List<(StretchLength, StretchLength)>,
  turn: Degrees,
) {
  var missed = List<Panel>(), covered = List<Quad>(), expected = List<Span>()
  for (missed_count, covered_count) in gaps {
    first = missed.size + covered.size
    expected.push(Span { start: missed.size, end: missed.size + missed_count })
    for i in 0..missed_count { missed.push(turned_panel(first + i, 0, turn)) }
    for i in 0..covered_count {
      covered.push(turned_panel(first + missed_count + i, 0, turn).outline)
    }
  }

  expect along(missed, covered) == expected
}

// A test measures CPU time in steps, so the limit means the same on any machine. Trying every
// covered panel takes over three times as much.
test "a missed tier is one run, and its line is tried against few covered panels" (turn: Degrees) {
  missed = List.filled_by(1_000, column => turned_panel(column, 1, turn))
  covered = List.filled_by(1_000, column => turned_panel(column, 0, turn).outline)
  found = tasks.isolated(limits: tasks.Limits { cpu: :total(10ms) }, () => along(missed, covered))
  expect found == [Span { start: 0, end: 1_000 }]
}

test "a covered panel at the very edge of the grid still ends a run" {
  (x, y) = (each(-10_000_000, 9_999_997), each(-10_000_000, 9_999_998))
  spans = along([panel("1", x, y), panel("3", x + 2, y)], [panel("2", x + 1, y).outline])
  expect spans == [Span { start: 0, end: 1 }, Span { start: 1, end: 2 }]
}
