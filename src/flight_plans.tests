// The flights that the server sends.
import tasks
import server/scenarios { anonymous, kill, start }
import ./ground { Point }
import ./layout { Panel }
import ./shapes { panel, point, rectangle, rectangle_around }
import ./steps { Farm, add_site, add_survey, cover, hire, put_launch_point, sign_up, with_server }
import ./plans

// The plan in brief, as in "3 missed, 20.000 m; West 20.000 A:1,2; out B:1".
fn Farm.plan(self, range: Str, turn: Str? = none) -> Text {
  var path = "{@survey}/flights?range={range}"
  if turn is some(metres) { path.add("&turn={metres}") }
  plan = json.decode<FlightPlan>(@ann.get(path).body)
  var parts: List<Text> = ["{plan.missed_count} missed, {plan.length} m"]
  for flight in plan.flights {
    named = flight.passes.map(pass => "{pass.row}:{pass.panels.join(",")}")
    parts.push("{flight.launch_point} {flight.length} {named.join(" ")}")
  }

  for group in plan.out_of_range { parts.push("out {group.row}:{group.panels.join(",")}") }
  parts.join("; ")
}

// A panel that's 1 m square, with its centre here.
fn square(name: Str, x: Int, y: Int) -> Panel {
  Panel { name, outline: rectangle_around(point(x, y), 1, 1) }
}

fn two_rows() -> Farm {
  Farm(
    [
      ("A", [square("a1", 0, 60), square("a2", 40, 60)]),
      ("B", [square("b1", 0, 30), square("b2", 40, 30)]),
    ],
    [("Gate", point(0, 0))],
  )
}

test "a flight goes along one row and back along the next, if the battery lasts" with scenarios {
  with_server(() => {
    farm = two_rows()
    expect farm.ann.get("{farm.survey}/flights?range=200").body
      == `{"missed_count":4,"length":200.000,"flights":[{"launch_point":"Gate","length":200.000,`
        + `"passes":[{"row":"B","panels":["b1","b2"],`
        + `"from":{"x":0.000,"y":30.000},"to":{"x":40.000,"y":30.000}},`
        + `{"row":"A","panels":["a2","a1"],`
        + `"from":{"x":40.000,"y":60.000},"to":{"x":0.000,"y":60.000}}]}],"out_of_range":[]}`
    expect farm.plan("199.999") == "4 missed, 292.112 m; Gate 120.000 B:b1,b2; Gate 172.112 A:a1,a2"
  })
}

test "a short range splits passes and leaves panels out, but not in the repeat plan"
    with scenarios {
  with_server(() => {
    farm = two_rows()
    expect farm.plan("120")
      == "4 missed, 240.000 m; Gate 120.000 B:b1,b2; Gate 120.000 A:a1; out A:a2"
    expect farm.plan("100")
      == "4 missed, 160.000 m; Gate 60.000 B:b1; Gate 100.000 B:b2; out A:a1,a2"
    expect farm.plan("0.001") == "4 missed, 0.000 m; out A:a1,a2; out B:b1,b2"

    repeat_plan = json.decode<plans.RepeatPlan>(farm.ann.get("{farm.survey}/repeat-plan").body)
    expect repeat_plan.runs.map(run => run.panels.join(",")) == ["a1,a2", "b1,b2"]
  })
}

fn three_panels() -> List<Panel> {
  [square("p1", 10, 0), square("p2", 20, 0), square("p3", 30, 0)]
}

const from_both_ends = "3 missed, 60.000 m; East 40.000 A:p3,p2; West 20.000 A:p1"
const from_the_west = "3 missed, 60.000 m; West 60.000 A:p1,p2,p3"

test "a panel goes to the nearest launch point that the site still has" with scenarios {
  with_server(() => {
    farm = Farm([("A", three_panels())], [("West", point(0, 0)), ("East", point(40, 0))])
    expect farm.plan("100") == from_both_ends
    expect farm.ann.delete("{farm.site}/launch-points/East").status() == 204

    kill()
    start([])
    expect farm.ann.get("{farm.site}/launch-points").json_at("items")
      == `[{"name":"West","x":0.000,"y":0.000}]`
    expect farm.plan("100") == from_the_west
  })
}

test "flights that are read while the site changes describe one moment" with scenarios {
  with_server(() => {
    farm = Farm([("A", three_panels())], [("West", point(0, 0)), ("East", point(40, 0))])
    (_, plan) = simulate(
      only: [],
      () => tasks.all(
        () => {
          expect farm.ann.delete("{farm.site}/launch-points/East").status() == 204
          cover(farm.ann, farm.survey, three_panels()[2])
        },
        () => farm.plan("100"),
      ),
    )

    expect [from_both_ends, from_the_west, "2 missed, 40.000 m; West 40.000 A:p1,p2"].has(plan)
  })
}

test "a covered panel splits a pass, but only in its own survey" with scenarios {
  with_server(() => {
    panels = three_panels()
    farm = Farm([("A", panels)], [("Mid", point(20, 0))])
    cover(farm.ann, farm.survey, panels[1])
    expect farm.plan("100") == "2 missed, 40.000 m; Mid 40.000 A:p1 A:p3"

    unflown = Farm { ..farm, survey: add_survey(farm.ann, farm.site) }
    expect unflown.plan("100") == "3 missed, 40.000 m; Mid 40.000 A:p1,p2,p3"

    for at in [0, 2] { cover(farm.ann, farm.survey, panels[at]) }
    expect farm.ann.get("{farm.survey}/flights?range=100").body
      == `{"missed_count":0,"length":0.000,"flights":[],"out_of_range":[]}`
  })
}

test "part of a run is split again if its own line would cross a covered panel" with scenarios {
  with_server(() => {
    lower = List.filled_by(4, i => Panel { name: "L{i + 1}", outline: rectangle(i, 0, i + 1, 2) })
    upper = List.filled_by(4, i => Panel { name: "U{i + 1}", outline: rectangle(i, 2, i + 1, 4) })
    farm = Farm(
      [("A", lower + upper)],
      [("West", Point { x: 0.5, y: -3 }), ("East", Point { x: 4.5, y: 4 })],
    )
    for at in [0, 2, 3] { cover(farm.ann, farm.survey, upper[at]) }

    repeat_plan = json.decode<plans.RepeatPlan>(farm.ann.get("{farm.survey}/repeat-plan").body)
    expect repeat_plan.runs.map(run => run.panels.join(",")) == ["L1,L2,U2,L3,L4"]
    expect farm.plan("100") == "5 missed, 18.687 m; East 9.563 A:U2,L3 A:L4; West 9.124 A:L1,L2"
  })
}

test "a panel whose centre is inside a covered one is a run and a pass by itself" with scenarios {
  with_server(() => {
    big = Panel { name: "big", outline: rectangle(0, 0, 4, 2) }
    m1 = Panel { name: "m1", outline: rectangle_around(Point { x: 3.5, y: 1 }, 2, 2) }
    Farm { ann, survey, .. } =
      Farm([("A", [big, m1, panel("m2", 5, 0), panel("m3", 6, 0)])], [("Gate", point(0, 1))])
    cover(ann, survey, big)

    lines = `[{"row":"A","panels":["m1"],"from":{"x":3.500,"y":1.000},"to":{"x":3.500,"y":1.000}},`
      + `{"row":"A","panels":["m2","m3"],"from":{"x":5.500,"y":1.000},"to":{"x":6.500,"y":1.000}}]`
    expect ann.get("{survey}/repeat-plan").json_at("runs") == lines
    plan = ann.get("{survey}/flights?range=100")
    expect plan.int_at("flights.size") == 1 and plan.json_at("flights.0.length") == "13.000"
    expect plan.json_at("flights.0.passes") == lines
  })
}

test "a tie between rows goes to the first name as text" with scenarios {
  with_server(() => {
    farm = Farm([("2", [square("1", -5, 0)]), ("10", [square("1", 5, 0)])], [("Gate", point(0, 0))])
    expect farm.plan("20") == "2 missed, 20.000 m; Gate 20.000 10:1 2:1"
  })
}

test "flights need a good range, and then a launch point, and are for all the crew" with scenarios {
  with_server(() => {
    Farm { ann, site, survey } = Farm()
    (tess, eve) = (hire(ann, site, "tess", "technician"), sign_up("eve"))
    expect put_launch_point(eve, add_site(eve), "Gate", point(0, 0)).status() == 200
    refusal = ann.get("{survey}/flights?range=100")
    expect refusal.status() == 409 and refusal.text_at("error") == "no_launch_point"

    for has_launch_point in [false, true] {
      if has_launch_point { _ = put_launch_point(ann, site, "Gate", point(0, 0)) }
      expect ann.get("{survey}/flights").status() == 400
      for range in ["", "0", "-5", "100000.001", "1.0005", "far"] {
        expect ann.get("{survey}/flights?range={range}").status() == 400
      }

      expect ann.get("{site}/surveys/unknown/flights?range=100").status() == 404
      expect eve.get("{survey}/flights?range=100").status() == 404
    }

    expect tess.get("{survey}/flights?range=100000").status() == 200
  })
}

// ## Turns

test "turns count toward a flight's length, and can send it home sooner" with scenarios {
  with_server(() => {
    farm = two_rows()
    expect farm.plan("220", turn: "10") == "4 missed, 220.000 m; Gate 220.000 B:b1,b2 A:a2,a1"
    expect farm.plan("219.999", turn: "10")
      == "4 missed, 312.112 m; Gate 130.000 B:b1,b2; Gate 182.112 A:a1,a2"
    expect farm.plan("100000", turn: "1000")
      == "4 missed, 2200.000 m; Gate 2200.000 B:b1,b2 A:a2,a1"
  })
}

test "a turn isn't saved, and one of 0 is the same as none" with scenarios {
  with_server(() => {
    farm = two_rows()
    repeat_plan = farm.ann.get("{farm.survey}/repeat-plan").body
    expect farm.plan("200", turn: "0.001")
      == "4 missed, 292.114 m; Gate 120.001 B:b1,b2; Gate 172.113 A:a1,a2"
    expect farm.plan("200") == "4 missed, 200.000 m; Gate 200.000 B:b1,b2 A:a2,a1"
    expect farm.ann.get("{farm.survey}/flights?range=200&turn=0").body
      == farm.ann.get("{farm.survey}/flights?range=200").body
    expect farm.ann.get("{farm.survey}/repeat-plan").body == repeat_plan
  })
}

test "a pass has one turn, whether it has one panel or several" with scenarios {
  with_server(() => {
    panels = three_panels()
    farm = Farm([("A", panels)], [("Mid", point(20, 0))])
    cover(farm.ann, farm.survey, panels[1])
    expect farm.plan("45", turn: "2.5") == "2 missed, 45.000 m; Mid 45.000 A:p1 A:p3"
    expect farm.plan("44.999", turn: "2.5")
      == "2 missed, 45.000 m; Mid 22.500 A:p1; Mid 22.500 A:p3"

    second = Farm { ..farm, survey: add_survey(farm.ann, farm.site) }
    expect second.plan("45", turn: "2.5") == "3 missed, 42.500 m; Mid 42.500 A:p1,p2,p3"

    for shown in panels { cover(second.ann, second.survey, shown) }
    expect second.plan("45", turn: "2.5") == "0 missed, 0.000 m"
  })
}

test "the total has every launch point's turns, and none for a panel out of range" with scenarios {
  with_server(() => {
    farm = Farm(
      [("A", three_panels() + [square("p4", 500, 0)])],
      [("West", point(0, 0)), ("East", point(40, 0))],
    )
    expect farm.plan("100", turn: "5")
      == "4 missed, 70.000 m; East 45.000 A:p3,p2; West 25.000 A:p1; out A:p4"
  })
}

test "the first pass's turn never takes a flight past the range" with scenarios {
  with_server(() => {
    farm = two_rows()
    expect farm.plan("125", turn: "5")
      == "4 missed, 250.000 m; Gate 125.000 B:b1,b2; Gate 125.000 A:a1; out A:a2"
    expect farm.plan("124.999", turn: "5")
      == "4 missed, 170.000 m; Gate 65.000 B:b1; Gate 105.000 B:b2; out A:a1,a2"
    expect farm.plan("100", turn: "5")
      == "4 missed, 65.000 m; Gate 65.000 B:b1; out A:a1,a2; out B:b2"
    expect farm.plan("200", turn: "1000") == "4 missed, 0.000 m; out A:a1,a2; out B:b1,b2"
  })
}

test "a bad turn is refused at the same point as a bad range" with scenarios {
  with_server(() => {
    Farm { ann, site, survey } = Farm()
    eve = sign_up("eve")
    refusal = ann.get("{survey}/flights?range=100&turn=5")
    expect refusal.status() == 409 and refusal.text_at("error") == "no_launch_point"

    for has_launch_point in [false, true] {
      if has_launch_point { _ = put_launch_point(ann, site, "Gate", point(0, 0)) }
      for turn in ["-1", "1000.001", "0.0005", "wide", ""] {
        expect ann.get("{survey}/flights?range=100&turn={turn}").status() == 400
        expect ann.get("{site}/surveys/unknown/flights?range=100&turn={turn}").status() == 400
        expect eve.get("{survey}/flights?range=100&turn={turn}").status() == 400
      }

      expect eve.get("{survey}/flights?range=100&turn=5").status() == 404
    }
  })
}

// ## Names in the query

fn one_panel() -> Farm { Farm([("A", [square("1", 0, 30)])], [("Gate", point(0, 0))]) }

test "a misspelt turn is refused by name, at the same point as a bad range" with scenarios {
  with_server(() => {
    Farm { ann, site, survey } = one_panel()
    for query in ["range=100&turn=5", "turn=5&range=100"] {
      expect ann.get("{survey}/flights?{query}").json_at("length") == "65.000"
    }

    expect ann.get("{survey}/flights?range=100").json_at("length") == "60.000"
    for (query, name) in [("turns=5", "turns"), ("Turn=5", "Turn"), ("turn=5&wind=3", "wind")] {
      refusal = ann.get("{survey}/flights?range=100&{query}")
      expect refusal.status() == 400 and refusal.text_at("message").contains(name)
    }

    expect ann.delete("{site}/launch-points/Gate").status() == 204
    expect ann.get("{survey}/flights?range=100&turns=5").status() == 400
    expect ann.get("{site}/surveys/unknown/flights?range=100&turns=5").status() == 400
    expect sign_up("eve").get("{survey}/flights?range=100&turns=5").status() == 400
    expect anonymous().get("{survey}/flights?range=100&turns=5").status() == 401
    expect ann.get("{survey}/repeat-plan?wind=3").status() == 200
  })
}

test "a bad range or turn is refused by its own name, before any that's unknown" with scenarios {
  with_server(() => {
    Farm { ann, survey, .. } = one_panel()
    for (query, field) in [
      ("range=100.0000", "range"),
      ("range=100&turn=5.0000", "turn"),
      ("turns=5&range=0", "range"),
      ("range=100&turn=-1&wind=3", "turn"),
    ] {
      refusal = ann.get("{survey}/flights?{query}")
      expect refusal.status() == 400 and refusal.text_at("field") == field
    }
  })
}

// What a name may be made of: each is as it's sent, and then as it reads.
const name_parts: [(Str, Str)] = [
  ("turn", "turn"),
  ("%74urn", "turn"),
  ("TURN", "TURN"),
  ("range", "range"),
  ("limit", "limit"),
  ("s", "s"),
  ("+", " "),
  ("?", "?"),
  (";", ";"),
  ("%26", "&"),
  ("%3D", "="),
  ("%5B%5D", "[]"),
  ("%00", "\u{0}"),
  ("%C3%A9", "é"),
  ("%zz", "%zz"),
]

type NamePart = Int where 0 <= it < name_parts.size
type NameParts = List<NamePart> where it.size <= 3

test "whatever a turn is called, the flights count it or the request is refused" (
  names: [NameParts; 8],
  comes_first: Bool,
) with scenarios {
  with_server(() => {
    farm = one_panel()
    for parts in names {
      (sent, name) =
        (parts.map(at => name_parts[at].0).join(""), parts.map(at => name_parts[at].1).join(""))
      query = if comes_first { "{sent}=5&range=100" } else { "range=100&{sent}=5" }
      reply = farm.ann.get("{farm.survey}/flights?{query}")
      if name == "turn" {
        expect reply.json_at("length") == "65.000"
      } else {
        expect reply.status() == 400 and reply.text_at("message").contains(name)
      }
    }
  })
}
