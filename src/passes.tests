import ./shapes { panel, point }

// The row is level with the launch points, which are at these x's. In the pattern, "#" is a covered
// panel and "." is a missed one, and each is named by its position. The answer has each base's
// passes, and last the panels that are out of range.
fn passes_for(pattern: Str, places: [Metres], range: Range, turn: Turn = 0) -> Text {
  var bases = places.map(x => Base { name: "any", place: Point { x, y: 1 } })
  positions = List.filled_by(pattern.size, at => at)
  missed = positions.filter(at => pattern[at] == '.').map(at => panel("{at}", at, 0))
  covered = positions.filter(at => pattern[at] == '#').map(at => panel("{at}", at, 0).outline)
  out_of_range = add_row(edit bases, "A", missed, covered, Battery { range, turn })
  in_brief(bases, out_of_range)
}

// Groups a row and hands its passes out, as a plan does. Returns the panels that are out of range.
fn add_row(
  edit bases: [Base],
  row: Str,
  missed: [Panel],
  covered: [Quad],
  battery: Battery,
) -> List<Label> {
  grouping = group_row(bases, row, missed, covered, battery)
  hand_out(grouping.assignments, edit bases)
  grouping.out_of_range
}

fn in_brief(bases: [Base], out_of_range: [Label]) -> Text {
  by_base = bases.map(base => base.passes.map(pass => pass.panels.join("")).join(" "))
  "{by_base.join("|")}|{out_of_range.join("")}"
}

expect passes_for("####", [0], 100) == "|"
expect passes_for("..#.##...", [0], 100) == "01 3 678|"

// Panel 2 is as near to one as to the other, until one moves by a millimetre.
expect passes_for(".....", [0, 5], 100) == "012|34|"
expect passes_for(".....", [5, 0], 100) == "234|01|"
expect passes_for(".....", [0, 4.999], 100) == "01|234|"
expect passes_for(".....", [0, 0], 100) == "01234||"

// A trip may be exactly as long as the range.
expect passes_for(".....", [0], 7) == "0123|4"
expect passes_for(".....", [0], 6.999) == "012|34"
expect passes_for(".....", [2.5], 8) == "01234|"
expect passes_for(".....", [2.5], 7.999) == "0123 4|"
expect passes_for(".....", [2.5], 0.001) == "2|0134"
expect passes_for("..", [-10_000_000], 100_000) == "|01"

// A pass that its turn would make too long ends sooner, or its panel is out of range.
expect passes_for(".....", [2.5], 10, turn: 2) == "01234|"
expect passes_for(".....", [2.5], 10, turn: 2.001) == "0123 4|"
expect passes_for(".....", [0], 10, turn: 1) == "01234|"
expect passes_for(".....", [0], 10, turn: 1.001) == "0123|4"
expect passes_for(".....", [0, 5], 6, turn: 1.001) == "01|34|2"
expect passes_for(".....", [2.5], 10, turn: 10) == "2|0134"
expect passes_for(".....", [2.5], 10, turn: 10.001) == "|01234"

test "a bent row keeps a pass that fits with its turn, though part of it wouldn't" {
  // The trip is 18 m over the first two panels, and 16 m over all three.
  bent = [panel("0", -3, 4), panel("1", 0, 8), panel("2", 3, 4)]
  (turn, expected) = each((Turn(2), "012|"), (Turn(2.001), "0 2|1"))
  var bases = [Base { name: "Gate", place: Point { x: 0.5, y: 1 } }]
  out_of_range = add_row(edit bases, "A", bent, [], Battery { range: 18, turn })
  expect in_brief(bases, out_of_range) == expected
}

test "grouping a row again leaves the other rows' passes alone" {
  var bases = [Base { name: "Gate", place: point(0, 1) }]
  battery = Battery { range: 10, turn: 2 }
  expect add_row(edit bases, "A", [panel("a", 0, 0), panel("b", 1, 0)], [], battery) == []
  out_of_range = add_row(edit bases, "B", [panel("c", 3, 0), panel("d", 4, 0)], [], battery)
  expect in_brief(bases, out_of_range) == "ab c|d"
}

test "the nearest base is judged exactly, and not by the rounded distance" {
  places = [Point { x: 100, y: 0.002 }, Point { x: 100, y: 0.001 }]
  expect places.all(place => distance(point(0, 0), place) == 100_001)
  expect nearest(places.map(place => Base { name: "any", place }), point(0, 0)) == 1
}

test "a pass stays in one row" {
  var bases = [Base { name: "Gate", place: point(0, 0) }]
  battery = Battery { range: 100 }
  expect add_row(edit bases, "A", [panel("1", 0, 0), panel("2", 1, 0)], [], battery) == []
  expect add_row(edit bases, "B", [panel("1", 2, 0)], [], battery) == []
  expect bases[0].passes == [
    Line { row: "A", panels: ["1", "2"], from: Point { x: 0.5, y: 1 }, to: Point { x: 1.5, y: 1 } },
    Line { row: "B", panels: ["1"], from: Point { x: 2.5, y: 1 }, to: Point { x: 2.5, y: 1 } },
  ]
}
