// The repeat plans that the server sends.
import tasks
import server/scenarios { TestClient }
import ./ground { Point }
import ./layout { Panel }
import ./shapes { rectangle, turned }
import ./steps { Farm, add_site, add_survey, area, cover, hire, put_row, upload, with_server }

// The survey's runs, as in "A:1,2 B:4".
fn runs_of(client: TestClient, survey: Str) -> Text {
  plan = json.decode<RepeatPlan>(client.get("{survey}/repeat-plan").body)
  plan.runs.map(run => "{run.row}:{run.panels.join(",")}").join(" ")
}

test "missed panels are grouped into runs along their rows" with scenarios {
  with_server(() => {
    Farm { ann, site, survey } = Farm()
    expect ann.get("{survey}/repeat-plan").body == `{"covered_count":0,"missed_count":0,"runs":[]}`
    put_row(ann, site, "A", 6)
    put_row(ann, site, "B", 3, y: 5)
    expect runs_of(ann, survey) == "A:1,2,3,4,5,6 B:1,2,3"

    _ = upload(ann, survey, area(2, 0, 4, 6), 50)  // It cuts through row B.
    _ = upload(ann, survey, area(0, 0, 9, 9), 49)  // It's blurred.
    expect runs_of(ann, survey) == "A:1,2 A:5,6 B:1,2,3"
    plan = ann.get("{survey}/repeat-plan")
    expect plan.int_at("covered_count") == 2 and plan.int_at("missed_count") == 7
    expect plan.json_at("runs.1.from") == `{"x":4.500,"y":1.000}`
    expect plan.json_at("runs.1.to") == `{"x":5.500,"y":1.000}`

    _ = upload(ann, survey, area(0, 0, 9, 9), 50)
    expect runs_of(ann, survey) == ""
  })
}

test "pictures from another survey, or another site, never fill a gap" with scenarios {
  with_server(() => {
    Farm { ann, site, survey: april } = Farm()
    other_site = add_site(ann)
    put_row(ann, site, "A", 2)
    (may, june) = (add_survey(ann, site), add_survey(ann, site))
    for other in [april, june, add_survey(ann, other_site)] {
      expect upload(ann, other, area(0, 0, 9, 9), 99).status() == 201
    }

    expect runs_of(ann, may) == "A:1,2" and runs_of(ann, june) == ""
    expect ann.get("{may.replace(site, other_site)}/repeat-plan").status() == 404
  })
}

test "a plan that's read while two pilots upload shows each picture wholly or not at all"
    with scenarios {
  with_server(() => {
    Farm { ann, site, survey } = Farm()
    pat = hire(ann, site, "pat", "pilot")
    put_row(ann, site, "A", 5)
    (west, east, runs) = simulate(
      only: [],
      () => tasks.all(
        () => upload(ann, survey, area(0, 0, 2, 2), 80).status(),
        () => upload(pat, survey, area(3, 0, 5, 2), 80).status(),
        () => runs_of(pat, survey),
      ),
    )

    expect west == 201 and east == 201
    expect runs is "A:1,2,3,4,5" | "A:3,4,5" | "A:1,2,3" | "A:3"
    expect runs_of(ann, survey) == "A:3"
  })
}

// ## Rows of different shapes

// Each panel that isn't missed gets a sharp picture with exactly its corners.
fn expect_plan(rows: [(Str, List<Panel>)], missed: [Text], expected: [Line]) {
  with_server(() => {
    Farm { ann, survey, .. } = Farm(rows)
    for (_, panels) in rows {
      for panel in panels.filter(it => not missed.has(it.name)) { cover(ann, survey, panel) }
    }

    plan = json.decode<RepeatPlan>(ann.get("{survey}/repeat-plan").body)
    expect plan.runs == expected
    expect plan.missed_count == missed.size
    expect plan.covered_count == rows.sum(((_, panels)) => panels.size) - missed.size
  })
}

fn run_in_a(panels: [Text], from: Point, to: Point) -> Line {
  Line { row: "A", panels: panels.map(name => Label(name)), from, to }
}

fn lower(k: Int) -> Panel { Panel { name: "L{k}", outline: rectangle(k - 1, 0, k, 2) } }
fn upper(k: Int) -> Panel { Panel { name: "U{k}", outline: rectangle(k - 1, 2, k, 4) } }

fn two_high(length: Int) -> List<Panel> {
  List.filled_by(length, i => lower(i + 1)) + List.filled_by(length, i => upper(i + 1))
}

test "a run doesn't cross the covered panels of a turned row that's two high" with scenarios {
  degrees = F64(0.6).atan2(0.8).to_degrees()  // It takes (1, 0) to (0.8, 0.6).
  row = two_high(4).map(it => Panel { ..it, outline: turned(it.outline, degrees) })
  (l1, u3) = (Point { x: -0.2, y: 1.1 }, Point { x: 0.2, y: 3.9 })
  expect_plan([("A", row)], ["L1", "U3"], [run_in_a(["L1"], l1, l1), run_in_a(["U3"], u3, u3)])
}

test "a missed upper tier is one run" with scenarios {
  tier = List.filled_by(20, i => "U{i + 1}")
  expect_plan([("A", two_high(20))], tier, [
    run_in_a(tier, Point { x: 0.5, y: 3 }, Point { x: 19.5, y: 3 }),
  ])
}

test "a run may touch the corners of covered panels" with scenarios {
  expect_plan(
    [("A", two_high(4))],
    ["U1", "L2"],
    [run_in_a(["U1", "L2"], Point { x: 0.5, y: 3 }, Point { x: 1.5, y: 1 })],
  )
}

test "the line that counts is the one from the run's start" with scenarios {
  expect_plan(
    [("A", two_high(4))],
    ["U1", "U2", "U3", "L4", "U4"],
    [
      run_in_a(["U1", "U2", "U3"], Point { x: 0.5, y: 3 }, Point { x: 2.5, y: 3 }),
      run_in_a(["L4", "U4"], Point { x: 3.5, y: 1 }, Point { x: 3.5, y: 3 }),
    ],
  )
}

test "a row that's one panel high is split at a covered panel" with scenarios {
  expect_plan(
    [("A", List.filled_by(5, i => lower(i + 1)))],
    ["L1", "L2", "L4", "L5"],
    [
      run_in_a(["L1", "L2"], Point { x: 0.5, y: 1 }, Point { x: 1.5, y: 1 }),
      run_in_a(["L4", "L5"], Point { x: 3.5, y: 1 }, Point { x: 4.5, y: 1 }),
    ],
  )
}

test "another row's panels don't split a run" with scenarios {
  expect_plan(
    [("A", [lower(1), lower(5)]), ("B", [lower(3)])],
    ["L1", "L5"],
    [run_in_a(["L1", "L5"], Point { x: 0.5, y: 1 }, Point { x: 4.5, y: 1 })],
  )
}
