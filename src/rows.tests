// Supplying a site's layout.
import server/scenarios
import ./shapes { point }
import ./steps { Farm, put_launch_point, put_row, row_body, with_server }

test "a row can be supplied, replaced and removed" with scenarios {
  with_server(() => {
    Farm { ann, site, .. } = Farm()
    put_row(ann, site, "A", 3)
    put_row(ann, site, "B", 2, y: 5)
    put_row(ann, site, "A", 4)
    expect ann.get("{site}/rows/A").body == row_body(4)

    first = ann.get("{site}/rows?limit=1")
    expect first.json_at("items") == `[{"name":"A","panel_count":4}]`
    second = ann.get("{site}/rows?from={first.text_at("next")}")
    expect second.body == `{"items":[{"name":"B","panel_count":2}],"next":null}`

    expect ann.delete("{site}/rows/A").status() == 204
    expect ann.get("{site}/rows/A").status() == 404 and ann.delete("{site}/rows/A").status() == 404
  })
}

test "a bad row is refused, and the old one stays" with scenarios {
  with_server(() => {
    Farm { ann, site, .. } = Farm()
    put_row(ann, site, "A", 2)
    good = row_body(2)
    bad_rows = [
      row_body(0),
      good.replace(`"name":"2"`, `"name":"1"`),
      good.replace(`"name":"2"`, `"name":"a/b"`),
      good.replace(`"x":2.000`, `"x":2.0001`),
      good.replace(`"x":2.000`, `"x":10000000.001`),
      good.replace(`{"x":2.000,"y":0.000},`, ""),
    ]

    for body in bad_rows { expect ann.put("{site}/rows/A", body).status() == 400 }
    flat = ann.put("{site}/rows/A", good.replace(`"x":2.000`, `"x":1.000`))
    expect flat.status() == 400 and flat.text_at("field") == "panels[1].corners"
    expect ann.put("{site}/rows/A%20B", good).status() == 400
    expect ann.get("{site}/rows/A").body == good
  })
}

test "a bad name is refused in the same words for a row, a panel or a launch point" with scenarios {
  with_server(() => {
    Farm { ann, site, .. } = Farm()
    for (field, refusal) in [
      ("row", ann.put("{site}/rows/a.b", row_body(1))),
      ("panels[0].name", ann.put("{site}/rows/A", row_body(1).replace(`"1"`, `"a.b"`))),
      ("name", put_launch_point(ann, site, "a.b", point(0, 0))),
    ] {
      expect refusal.status() == 400 and refusal.text_at("field") == field
      expect refusal.text_at("message")
        .ends_with("must have 1 to 40 letters, digits, hyphens or underscores")
    }
  })
}
