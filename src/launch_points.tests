// Making, moving and removing a site's launch points.
import tasks
import server/scenarios { kill, start }
import ./shapes { point }
import ./steps { Farm, add_site, hire, put_launch_point, sign_up, with_server }

test "launch points can be made, moved and removed, and are listed by name after a crash"
    with scenarios {
  with_server(() => {
    Farm { ann, site, .. } = Farm()
    expect ann.get("{site}/launch-points").body == `{"items":[],"next":null}`
    for name in ["a", "2", "Gate", "10"] {
      expect put_launch_point(ann, site, name, point(0, 0)).status() == 200
    }

    moved = ann.put("{site}/launch-points/10", `{"x":-10000000,"y":4649776.5}`)
    expect moved.status() == 200 and moved.body == `{"name":"10","x":-10000000.000,"y":4649776.500}`
    expect ann.delete("{site}/launch-points/Gate").status() == 204
    expect ann.delete("{site}/launch-points/Gate").status() == 404

    kill()
    start([])
    first = ann.get("{site}/launch-points?limit=1")
    expect first.json_at("items") == "[{moved.body}]"
    expect ann.get("{site}/launch-points?from={first.text_at("next")}").body
      == `{"items":[{"name":"2","x":0.000,"y":0.000},{"name":"a","x":0.000,"y":0.000}],"next":null}`
  })
}

test "a launch point needs a plain name and a place on the grid" with scenarios {
  with_server(() => {
    Farm { ann, site, .. } = Farm()
    for name in ["a.b", "a".repeat(41)] {
      expect put_launch_point(ann, site, name, point(0, 0)).status() == 400
    }

    for body in [`{"x":10000000.001,"y":0}`, `{"x":0,"y":0.0001}`, `{"x":0}`] {
      expect ann.put("{site}/launch-points/Gate", body).status() == 400
    }

    expect ann.get("{site}/launch-points").int_at("items.size") == 0
  })
}

test "a launch point may have zeros past its third decimal" with scenarios {
  with_server(() => {
    Farm { ann, site, .. } = Farm()
    saved = ann.put("{site}/launch-points/Gate", `{"x":1.0000,"y":0}`)
    expect saved.status() == 200 and saved.json_at("x") == "1.000"
    expect ann.put("{site}/launch-points/Gate", `{"x":1.0001,"y":0}`).status() == 400
  })
}

test "the crew can list the launch points, and only managers change them" with scenarios {
  with_server(() => {
    Farm { ann, site, .. } = Farm()
    eve = sign_up("eve")
    bo = hire(ann, site, "bo", each("pilot", "technician"))
    gate = put_launch_point(ann, site, "Gate", point(0, 0))
    for (person, status) in [(bo, 403), (eve, 404)] {
      expect put_launch_point(person, site, "Gate", point(1, 1)).status() == status
      expect person.delete("{site}/launch-points/Gate").status() == status
    }

    expect eve.get("{site}/launch-points").status() == 404
    expect bo.get("{site}/launch-points").json_at("items") == "[{gate.body}]"
  })
}

test "a site keeps 100 launch points, even if two managers add the last at once" with scenarios {
  with_server(() => {
    // There's no survey, since the longer the set-up is, the fewer orders the race is tried in.
    ann = sign_up("ann")
    site = add_site(ann)
    bo = hire(ann, site, "bo", "manager")
    for i in 0..99 {
      expect put_launch_point(ann, site, "{i}", point(i, 0)).status() == 200
    }

    statuses = simulate(
      only: [],
      () => tasks.all(
        () => put_launch_point(ann, site, "East", point(9, 9)).status(),
        () => put_launch_point(bo, site, "West", point(0, 9)).status(),
      ),
    )

    expect statuses == (200, 409) or statuses == (409, 200)
    expect put_launch_point(ann, site, "7", point(7, 7)).status() == 200
    expect ann.get("{site}/launch-points?limit=1000").int_at("items.size") == 100
    expect put_launch_point(ann, add_site(ann), "Gate", point(0, 0)).status() == 200
  })
}
