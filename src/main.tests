// These tests run the real server on a simulated network, disk and clock.
import json
import tasks
import server/access_test { Customer }
import server/request_search
import server/scenarios { Reply, TestClient, anonymous, as_user, kill, start }
import server/two_worlds
import ./layout { Panel }
import ./plans { RepeatPlan }
import ./shapes { panel, point, rectangle }
import ./steps {
  Farm, add_site, add_survey, area, hire, jpeg, log_in, put_launch_point, put_panels, put_row,
  row_body, send_passwords, set_role, sign_up, survey_body, upload, with_server,
}

// ## Sites

test "a site survives a crash, and is listed only for its crew" with scenarios {
  with_server(() => {
    (ann, bo) = (sign_up("ann"), sign_up("bo"))
    _ = add_site(ann)
    expect ann.post("/sites", `{"name":" "}`).status() == 400

    kill()
    start([])
    sites = log_in("ann").get("/sites")
    expect sites.int_at("items.size") == 1
    expect sites.text_at("items.0.name") == "Hilltop" and sites.text_at("items.0.role") == "manager"
    expect bo.get("/sites").int_at("items.size") == 0
    expect anonymous().get("/sites").status() == 401
  })
}

// ## The crew

test "the crew can see the site until they're dismissed, and only managers change it"
    with scenarios {
  with_server(() => {
    Farm { ann, site, .. } = Farm()
    role = each("pilot", "technician")
    bo = hire(ann, site, "bo", role)
    expect bo.get("/sites").text_at("items.0.role") == role
    crew = bo.get("{site}/crew")
    expect crew.text_at("items.0.name") == "ann" and crew.text_at("items.1.role") == role
    expect set_role(bo, site, "bo", "manager").status() == 403
    expect bo.put("{site}/rows/A", row_body(1)).status() == 403
    expect set_role(ann, site, "nobody", role).status() == 404

    expect ann.delete("{site}/crew/bo").status() == 204
    expect bo.get("{site}/rows").status() == 404 and bo.get("/sites").int_at("items.size") == 0
  })
}

test "anyone in the crew can leave it, but for the last manager" with scenarios {
  with_server(() => {
    Farm { ann, site, survey } = Farm()
    (pat, tess) = (hire(ann, site, "pat", "pilot"), hire(ann, site, "tess", "technician"))
    image = upload(pat, survey, area(0, 0, 9, 9), 80).text_at("image")
    for name in ["tess", "ann", "nobody"] {
      expect pat.delete("{site}/crew/{name}").status() == 403
    }

    for role in ["manager", "pilot", "technician"] {
      expect set_role(pat, site, "pat", role).status() == 403
    }

    expect pat.delete("{site}/crew/pat").status() == 204
    expect pat.get("/sites").int_at("items.size") == 0
    expect pat.get("{site}/crew").status() == 404 and pat.get(image).status() == 404
    expect upload(pat, survey, area(0, 0, 9, 9), 80).status() == 404
    expect pat.delete("{site}/crew/pat").status() == 404
    expect ann.get(image).bytes() == jpeg("a")

    expect tess.delete("{site}/crew/tess").status() == 204
    expect ann.delete("{site}/crew/ann").status() == 409
    expect ann.get("{site}/crew").json_at("items") == `[{"name":"ann","role":"manager"}]`
    expect set_role(ann, site, "pat", "pilot").status() == 204
    expect upload(pat, survey, area(0, 0, 9, 9), 80).status() == 201
  })
}

test "a pilot who has left can't get an old reply by repeating its key" with scenarios {
  with_server(() => {
    Farm { ann, site, survey } = Farm()
    pat = hire(ann, site, "pat", "pilot")
    repeater = pat.with_header("idempotency-key", "first")
    expect upload(repeater, survey, area(0, 0, 9, 9), 80).status() == 201
    expect pat.delete("{site}/crew/Pat").status() == 204
    expect upload(repeater, survey, area(0, 0, 9, 9), 80).text_at("error") == "already_done"
  })
}

test "when a pilot leaves just as he's handed the site, it keeps a manager" with scenarios {
  with_server(() => {
    Farm { ann, site, .. } = Farm()
    pat = hire(ann, site, "pat", "pilot")
    statuses = simulate(
      only: [],
      () => tasks.all(
        () => pat.delete("{site}/crew/pat").status(),
        () => {
          expect set_role(ann, site, "pat", "manager").status() == 204
          ann.delete("{site}/crew/ann").status()
        },
      ),
    )

    // If he went first, she has added him again.
    expect statuses is (204, 204) | (204, 409) | (409, 204)
    (stayer, name) = if statuses.1 == 409 { (ann, "ann") } else { (pat, "pat") }
    expect stayer.get("{site}/crew").json_at("items")
      == "[\{\"name\":\"{name}\",\"role\":\"manager\"}]"
  })
}

test "a founder whose name is an email address can be dismissed" with scenarios {
  with_server(() => {
    eve = sign_up("eve@example.com")
    site = add_site(eve)
    ann = hire(eve, site, "ann", "manager")
    expect ann.delete("{site}/crew/eve@example.com").status() == 204
    expect eve.get("{site}/rows").status() == 404

    // Nothing confirms that the address is hers, so nobody can add her by it.
    expect set_role(ann, site, "eve@example.com", "pilot").status() == 404
    expect eve.get("{site}/rows").status() == 404
  })
}

// What a lookup or a path might treat specially.
const name_parts: [Str] = ["eve", "@", "Example.com", "É", " ", ".", "/", "%2F", "?", "#", "+"]
type NamePart = Int where 0 <= it < name_parts.size
type NameParts = List<NamePart> where 1 <= it.size <= 4

test "whatever a person is called, their listed name serves to demote them, dismiss them or leave" (
  parts: NameParts,
  leaves: Bool,
) with scenarios {
  with_server(() => {
    name = parts.map(part => name_parts[part]).join("")
    login = json.object().put("name", name).put("password", "a long password").finish()
    joined = anonymous().post("/join", login)
    if joined.status() == 400 and joined.text_at("error") == "bad_name" { return }

    founder = as_user("founder").with_login(joined)
    site = add_site(founder)
    ann = hire(founder, site, "ann", "manager")
    listed = ann.get("{site}/crew").text_at("items.0.name").percent_encode()
    expect set_role(ann, site, listed, "technician").status() == 204
    expect founder.get("/sites").text_at("items.0.role") == "technician"
    remover = if leaves { founder } else { ann }
    expect remover.delete("{site}/crew/{listed}").status() == 204
    expect founder.get("{site}/rows").status() == 404
  })
}

test "when two managers step down at once, one has to stay" with scenarios {
  with_server(() => {
    Farm { ann, site, .. } = Farm()
    bo = hire(ann, site, "bo", "manager")
    statuses = simulate(
      only: [],
      () => tasks.all(
        () => ann.delete("{site}/crew/ann").status(),
        () => set_role(bo, site, "bo", "pilot").status(),
      ),
    )

    expect statuses == (204, 409) or statuses == (409, 204)
  })
}

// ## The layout

test "a row can be supplied, replaced and removed" with scenarios {
  with_server(() => {
    Farm { ann, site, .. } = Farm()
    put_row(ann, site, "A", 3)
    put_row(ann, site, "B", 2, y: 5)
    put_row(ann, site, "A", 4)
    expect ann.get("{site}/rows/A").body == row_body(4)

    first = ann.get("{site}/rows?limit=1")
    expect first.json_at("items") == `[{"name":"A","panel_count":4}]`
    second = ann.get("{site}/rows?from={first.text_at("next")}")
    expect second.body == `{"items":[{"name":"B","panel_count":2}],"next":null}`

    expect ann.delete("{site}/rows/A").status() == 204
    expect ann.get("{site}/rows/A").status() == 404 and ann.delete("{site}/rows/A").status() == 404
  })
}

test "a bad row is refused, and the old one stays" with scenarios {
  with_server(() => {
    Farm { ann, site, .. } = Farm()
    put_row(ann, site, "A", 2)
    good = row_body(2)
    bad_rows = [
      row_body(0),
      good.replace(`"name":"2"`, `"name":"1"`),
      good.replace(`"name":"2"`, `"name":"a/b"`),
      good.replace(`"x":2.000`, `"x":2.0001`),
      good.replace(`"x":2.000`, `"x":10000000.001`),
      good.replace(`{"x":2.000,"y":0.000},`, ""),
    ]

    for body in bad_rows { expect ann.put("{site}/rows/A", body).status() == 400 }
    flat = ann.put("{site}/rows/A", good.replace(`"x":2.000`, `"x":1.000`))
    expect flat.status() == 400 and flat.text_at("field") == "panels[1].corners"
    expect ann.put("{site}/rows/A%20B", good).status() == 400
    expect ann.get("{site}/rows/A").body == good
  })
}

// ## Launch points

test "launch points can be made, moved and removed, and are listed by name after a crash"
    with scenarios {
  with_server(() => {
    Farm { ann, site, .. } = Farm()
    expect ann.get("{site}/launch-points").body == `{"items":[],"next":null}`
    for name in ["a", "2", "Gate", "10"] {
      expect put_launch_point(ann, site, name, point(0, 0)).status() == 200
    }

    moved = ann.put("{site}/launch-points/10", `{"x":-10000000,"y":4649776.5}`)
    expect moved.status() == 200 and moved.body == `{"name":"10","x":-10000000.000,"y":4649776.500}`
    expect ann.delete("{site}/launch-points/Gate").status() == 204
    expect ann.delete("{site}/launch-points/Gate").status() == 404

    kill()
    start([])
    first = ann.get("{site}/launch-points?limit=1")
    expect first.json_at("items") == "[{moved.body}]"
    expect ann.get("{site}/launch-points?from={first.text_at("next")}").body
      == `{"items":[{"name":"2","x":0.000,"y":0.000},{"name":"a","x":0.000,"y":0.000}],"next":null}`
  })
}

test "a launch point needs a plain name and a place on the grid" with scenarios {
  with_server(() => {
    Farm { ann, site, .. } = Farm()
    for name in ["a.b", "a".repeat(41)] {
      expect put_launch_point(ann, site, name, point(0, 0)).status() == 400
    }

    for body in [`{"x":10000000.001,"y":0}`, `{"x":0,"y":0.0001}`, `{"x":0}`] {
      expect ann.put("{site}/launch-points/Gate", body).status() == 400
    }

    expect ann.get("{site}/launch-points").int_at("items.size") == 0
  })
}

test "the crew can list the launch points, and only managers change them" with scenarios {
  with_server(() => {
    Farm { ann, site, .. } = Farm()
    eve = sign_up("eve")
    bo = hire(ann, site, "bo", each("pilot", "technician"))
    gate = put_launch_point(ann, site, "Gate", point(0, 0))
    for (person, status) in [(bo, 403), (eve, 404)] {
      expect put_launch_point(person, site, "Gate", point(1, 1)).status() == status
      expect person.delete("{site}/launch-points/Gate").status() == status
    }

    expect eve.get("{site}/launch-points").status() == 404
    expect bo.get("{site}/launch-points").json_at("items") == "[{gate.body}]"
  })
}

test "a site keeps 100 launch points, even if two managers add the last at once" with scenarios {
  with_server(() => {
    Farm { ann, site, .. } = Farm()
    bo = hire(ann, site, "bo", "manager")
    for i in 0..99 {
      expect put_launch_point(ann, site, "{i}", point(i, 0)).status() == 200
    }

    statuses = simulate(
      only: [],
      () => tasks.all(
        () => put_launch_point(ann, site, "East", point(9, 9)).status(),
        () => put_launch_point(bo, site, "West", point(0, 9)).status(),
      ),
    )

    expect statuses == (200, 409) or statuses == (409, 200)
    expect put_launch_point(ann, site, "7", point(7, 7)).status() == 200
    expect ann.get("{site}/launch-points?limit=1000").int_at("items.size") == 100
    expect put_launch_point(ann, add_site(ann), "Gate", point(0, 0)).status() == 200
  })
}

// ## Surveys

test "surveys are listed newest first, and can be revised and removed" with scenarios {
  with_server(() => {
    Farm { ann, site, survey: may } = Farm()
    june = add_survey(ann, site, "June")
    expect ann.put(may, survey_body("Late May", 70)).status() == 200
    expect ann.put(may, survey_body("May", -1)).status() == 400
    expect ann.post("{site}/surveys", `{"name":"July"}`).status() == 400

    surveys = ann.get("{site}/surveys")
    expect surveys.text_at("items.0.name") == "June"
      and surveys.text_at("items.1.name") == "Late May"
    expect surveys.json_at("items.1.min_sharpness") == "70.000"

    expect ann.delete(june).status() == 204
    expect ann.put(june, survey_body("June", 1)).status() == 404
    expect ann.get("{site}/surveys").int_at("items.size") == 1
  })
}

// ## Pictures

test "a pilot's picture comes back byte for byte, until it's removed" with scenarios {
  with_server(() => {
    Farm { ann, site, survey } = Farm()
    (pat, tess) = (hire(ann, site, "pat", "pilot"), hire(ann, site, "tess", "technician"))
    expect upload(tess, survey, area(0, 0, 9, 9), 80).status() == 403
    saved = upload(pat, survey, area(0, 0, 9, 9), 80, "DJI_0001.JPG")
    expect saved.status() == 201 and saved.text_at("name") == "DJI_0001.JPG"
    expect tess.get("{survey}/pictures").json_at("items.0") == saved.body

    image = tess.get(saved.text_at("image"))
    expect image.bytes() == jpeg("DJI_0001.JPG") and image.header("content-type") == "image/jpeg"

    expect ann.delete(survey).status() == 409
    expect pat.delete("{survey}/pictures/{saved.text_at("id")}").status() == 204
    expect tess.get(saved.text_at("image")).status() == 404
    expect ann.delete(survey).status() == 204
    expect upload(pat, survey, area(0, 0, 9, 9), 80).status() == 404
  })
}

test "a picture's corners and score come back to the last decimal, after a crash" with scenarios {
  with_server(() => {
    Farm { ann, survey, .. } = Farm()
    corners = "500000.001,4649776.5,500031,4649781.25,500027.75,4649803,499996,4649794.999"
    path = "{survey}/pictures?corners={corners}&sharpness=49.999"
    id = ann.call_with_bytes("POST", path, jpeg("panels")).text_at("id")

    kill()
    start([])
    picture = ann.get("{survey}/pictures/{id}")
    expect picture.json_at("corners")
      == `[{"x":500000.001,"y":4649776.500},{"x":500031.000,"y":4649781.250},`
        + `{"x":500027.750,"y":4649803.000},{"x":499996.000,"y":4649794.999}]`
    expect picture.json_at("sharpness") == "49.999"
      and picture.json_at("is_sharp_enough") == "false"
  })
}

test "an upload needs a picture, a convex footprint and a score" with scenarios {
  with_server(() => {
    Farm { ann, survey, .. } = Farm()
    expect upload(ann, survey, "0,0,9,0,0,9,9,9", 80).text_at("field") == "corners"
    expect upload(ann, survey, "0,0,9,0,9,9", 80).text_at("field") == "corners"
    expect upload(ann, survey, area(0, 0, 9, 9), -1).text_at("field") == "sharpness"

    path = "{survey}/pictures?corners={area(0, 0, 9, 9)}&sharpness=80"
    sends_tiff = ann.with_header("content-type", "image/tiff")
    expect ann.call_with_bytes("POST", path, "<html>not a picture</html>").status() == 415
    expect sends_tiff.call_with_bytes("POST", path, "").status() == 400
    expect ann.get("{survey}/pictures").int_at("items.size") == 0

    image = sends_tiff.call_with_bytes("POST", path, "II*").text_at("image")
    expect ann.get(image).header("content-type") == "image/tiff"
  })
}

test "a picture with a mistyped corner is refused, and covers nothing" with scenarios {
  with_server(() => {
    Farm { ann, site, survey } = Farm()
    for row in 0..20 {
      panels = List.filled_by(500, k => panel("{k}", 500_000 + k, 5_000_000 + 5 * row))
      put_panels(ann, site, "{row}", panels)
    }

    mistyped = "500000,4999999,5000200,4999999,500020,5000015,500000,5000015"
    refusal = upload(ann, survey, mistyped, 80)
    expect refusal.status() == 400 and refusal.text_at("field") == "corners"
    expect refusal.text_at("message").contains("500 m")
    expect ann.get("{survey}/pictures").int_at("items.size") == 0
    expect ann.get("{survey}/repeat-plan").int_at("covered_count") == 0

    expect upload(ann, survey, mistyped.replace("5000200", "500020"), 80).status() == 201
    expect ann.get("{survey}/repeat-plan").int_at("covered_count") == 60
  })
}

// Some of these slips also put a dent in the outline, or make it cross itself.
test "an extra digit anywhere in a picture's UTM corners is refused" with scenarios {
  with_server(() => {
    Farm { ann, survey, .. } = Farm()
    right = area(500_000, 649_776, 500_020, 649_792)
    for at, byte in right.bytes {
      if byte == ',' { continue }
      refusal = upload(ann, survey, "{right[..at + 1]}0{right[at + 1..]}", 80)
      expect refusal.status() == 400 and refusal.text_at("field") == "corners"
      expect refusal.text_at("message").contains("500 m")
    }

    expect ann.get("{survey}/pictures").int_at("items.size") == 0
  })
}

test "a picture's corners may be exactly 500 m apart, and a panel's any distance" with scenarios {
  with_server(() => {
    Farm { ann, site, survey } = Farm()
    pilot = ann.with_header("content-type", each("image/jpeg", "image/tiff"))
    expect upload(pilot, survey, "0,0,300,0,300,400,0,400", 80).status() == 201
    expect upload(pilot, survey, "0,0,300,0,300,400.001,0,400.001", 80).status() == 400
    expect upload(pilot, survey, "0,0,500,0,251,1,249,1", 80).status() == 201
    expect upload(pilot, survey, "0,0,500.001,0,251,1,249,1", 80).status() == 400
    put_panels(ann, site, "A", [Panel { name: "1", outline: rectangle(0, 0, 600, 2) }])
  })
}

test "a TIFF is accepted however its content type is written" with scenarios {
  with_server(() => {
    Farm { ann, survey, .. } = Farm()
    path = "{survey}/pictures?corners={area(0, 0, 9, 9)}&sharpness=80"
    for media_type in ["image/tiff; application=geotiff", "Image/TIFF", "image/tiff ;a=b"] {
      saved = ann.with_header("content-type", media_type).call_with_bytes("POST", path, "II*")
      expect saved.status() == 201
      expect ann.get(saved.text_at("image")).header("content-type") == "image/tiff"
    }

    // Any other type leaves it to the picture's first bytes.
    for media_type in ["image/tiffany", "text/plain; a=image/tiff", "not a type", ""] {
      sender = ann.with_header("content-type", media_type)
      expect sender.call_with_bytes("POST", path, "II*").status() == 415
      expect sender.call_with_bytes("POST", path, jpeg("panels")).status() == 201
    }
  })
}

test "a TIFF that's sent without its content type is told what it needs" with scenarios {
  with_server(() => {
    Farm { ann, survey, .. } = Farm()
    (path, tiff) = ("{survey}/pictures?corners={area(0, 0, 9, 9)}&sharpness=80", "II*\u{0}panels")
    refusal = ann.with_header("content-type", "application/octet-stream")
      .call_with_bytes("POST", path, tiff)
    expect refusal.status() == 415 and refusal.text_at("error") == "bad_type"
    for words in ["JPEG", "PNG", "Content-Type: image/tiff"] {
      expect refusal.text_at("message").contains(words)
    }

    expect ann.get("{survey}/pictures").int_at("items.size") == 0
    saved = ann.with_header("content-type", "image/tiff").call_with_bytes("POST", path, tiff)
    expect saved.status() == 201
  })
}

test "a pilot who does what each refusal says gets any TIFF accepted" with scenarios {
  with_server(() => {
    Farm { ann, survey, .. } = Farm()
    path = "{survey}/pictures?corners={area(0, 0, 9, 9)}&sharpness=80"

    // These are both byte orders, of a TIFF and of a BigTIFF.
    for tiff in ["II*\u{0}", "MM\u{0}*", "II+\u{0}", "MM\u{0}+"] {
      for media_type in ["", "image/tif", "image/jpeg", "application/x-www-form-urlencoded"] {
        refusal = ann.with_header("content-type", media_type).call_with_bytes("POST", path, tiff)
        advised = refusal.text_at("message").cut_text("Content-Type: ").1 else "no advice"
        retry = ann.with_header("content-type", advised).call_with_bytes("POST", path, tiff)
        expect retry.status() == 201
      }
    }

    // The content type wouldn't cure these, so they need other advice.
    for (name, value) in [
      ("content-encoding", "gzip"),
      ("content-type", "multipart/form-data; boundary=a"),
    ] {
      refusal = ann.with_header(name, value).call_with_bytes("POST", path, "II*\u{0}")
      expect refusal.status() == 415
      expect refusal.text_at("message") == "send the unencoded file as the whole body"
    }
  })
}

test "a survey is never removed from under an upload" with scenarios {
  with_server(() => {
    Farm { ann, survey, .. } = Farm()
    statuses = simulate(
      only: [],
      () => tasks.all(
        () => upload(ann, survey, area(0, 0, 9, 9), 80).status(),
        () => ann.delete(survey).status(),
      ),
    )

    expect statuses == (201, 409) or statuses == (404, 204)
  })
}

test "a picture lists the panels that it fully shows" with scenarios {
  with_server(() => {
    Farm { ann, site, survey } = Farm()
    id = upload(ann, survey, "0,0,4,0,3,8,2,8", 49).text_at("id")
    expect ann.get("{survey}/pictures/{id}").json_at("shows") == "[]"

    // The layout may come after the pictures.
    put_row(ann, site, "A", 5)
    put_row(ann, site, "B", 5, y: 5)
    put_row(ann, site, "C", 5, y: 7)
    picture = ann.get("{survey}/pictures/{id}")
    expect picture.text_at("id") == id and picture.json_at("is_sharp_enough") == "false"
    expect picture.json_at("shows") == `[{"row":"A","panels":["2","3"]},{"row":"B","panels":["3"]}]`
    expect ann.get("{add_survey(ann, site)}/pictures/{id}").status() == 404
  })
}

// ## Repeat plans

// The survey's runs, as in "A:1,2 B:4".
fn runs_of(client: TestClient, survey: Str) -> Text {
  plan = json.decode<RepeatPlan>(client.get("{survey}/repeat-plan").body)
  plan.runs.map(run => "{run.row}:{run.panels.join(",")}").join(" ")
}

test "missed panels are grouped into runs along their rows" with scenarios {
  with_server(() => {
    Farm { ann, site, survey } = Farm()
    expect ann.get("{survey}/repeat-plan").body == `{"covered_count":0,"missed_count":0,"runs":[]}`
    put_row(ann, site, "A", 6)
    put_row(ann, site, "B", 3, y: 5)
    expect runs_of(ann, survey) == "A:1,2,3,4,5,6 B:1,2,3"

    _ = upload(ann, survey, area(2, 0, 4, 6), 50)  // It cuts through row B.
    _ = upload(ann, survey, area(0, 0, 9, 9), 49)  // It's blurred.
    expect runs_of(ann, survey) == "A:1,2 A:5,6 B:1,2,3"
    plan = ann.get("{survey}/repeat-plan")
    expect plan.int_at("covered_count") == 2 and plan.int_at("missed_count") == 7
    expect plan.json_at("runs.1.from") == `{"x":4.500,"y":1.000}`
    expect plan.json_at("runs.1.to") == `{"x":5.500,"y":1.000}`

    _ = upload(ann, survey, area(0, 0, 9, 9), 50)
    expect runs_of(ann, survey) == ""
  })
}

test "pictures from another survey, or another site, never fill a gap" with scenarios {
  with_server(() => {
    Farm { ann, site, survey: april } = Farm()
    other_site = add_site(ann)
    put_row(ann, site, "A", 2)
    (may, june) = (add_survey(ann, site), add_survey(ann, site))
    for other in [april, june, add_survey(ann, other_site)] {
      expect upload(ann, other, area(0, 0, 9, 9), 99).status() == 201
    }

    expect runs_of(ann, may) == "A:1,2" and runs_of(ann, june) == ""
    expect ann.get("{may.replace(site, other_site)}/repeat-plan").status() == 404
  })
}

test "a plan that's read while two pilots upload shows each picture wholly or not at all"
    with scenarios {
  with_server(() => {
    Farm { ann, site, survey } = Farm()
    pat = hire(ann, site, "pat", "pilot")
    put_row(ann, site, "A", 5)
    (west, east, runs) = simulate(
      only: [],
      () => tasks.all(
        () => upload(ann, survey, area(0, 0, 2, 2), 80).status(),
        () => upload(pat, survey, area(3, 0, 5, 2), 80).status(),
        () => runs_of(pat, survey),
      ),
    )

    expect west == 201 and east == 201
    expect runs is "A:1,2,3,4,5" | "A:3,4,5" | "A:1,2,3" | "A:3"
    expect runs_of(ann, survey) == "A:3"
  })
}

// ## Views

test "a technician gets the sharpest whole view from each survey" with scenarios {
  with_server(() => {
    ann = sign_up("ann")
    site = add_site(ann)
    tess = hire(ann, site, "tess", "technician")
    put_row(ann, site, "A", 3)
    (april, may) = (add_survey(ann, site, "April"), add_survey(ann, site, "May"))
    _ = add_survey(ann, site, "June")
    _ = upload(ann, april, area(0, 0, 3, 2), 60, "sharp")
    _ = upload(ann, april, area(0, 0, 3, 1), 99, "part")
    _ = upload(ann, april, area(-175, -175, 175, 175), 80, "sharpest")
    _ = upload(ann, april, area(1, 0, 2, 2), 80, "as-sharp-but-later")
    _ = upload(ann, may, area(0, 0, 3, 2), 49, "blurred")

    kill()
    start([])
    views = tess.get("{site}/rows/A/panels/2/views")
    expect views.int_at("items.size") == 3 and views.text_at("items.0.survey_name") == "June"
    expect views.json_at("items.0.picture") == "null"
      and views.json_at("items.0.is_covered") == "false"
    expect views.text_at("items.1.picture.name") == "blurred"
      and views.json_at("items.1.is_covered") == "false"
    expect views.json_at("items.2.is_covered") == "true"
    expect tess.get(views.text_at("items.2.picture.image")).bytes() == jpeg("sharpest")
    expect tess.get("{site}/rows/A/panels/4/views").status() == 404
  })
}

// ## Every route

fn set_up_customer(name: Str) -> Customer {
  changed = send_passwords(sign_up(name), "{name} password", "{name} password")
  manager = as_user(name).with_login(changed)
  site = add_site(manager, name)
  pilot = hire(manager, site, "{name}-pilot", "pilot")
  technician = hire(manager, site, "{name}-technician", "technician")
  spare = hire(manager, site, "{name}-spare", "manager")
  _ = manager.put("{site}/rows/A", row_body(3).replace(`"1"`, json.quote(name)))
  _ = put_launch_point(manager, site, name, point(0, 0))
  survey = add_survey(manager, site, name)

  // The picture is text, so that the test can put another name in it when it copies this upload.
  _ = pilot.with_header("content-type", "image/tiff").call_with_bytes(
    "POST",
    "{survey}/pictures?corners={area(0, 0, 2, 2)}&sharpness=80&name={name}",
    "II* a picture of {name}",
  )

  // When the test tries `name`, it sends a copied body as application/octet-stream, so a TIFF gets
  // 415. A JPEG is known by its bytes. Those are copied as they are, for either customer to send,
  // so they mustn't have the name in them.
  _ = pilot.call_with_bytes(
    "POST",
    "{survey}/pictures?corners={area(1, 0, 3, 2)}&sharpness=70&name={name}",
    jpeg("panels"),
  )
  _ = technician.get("{survey}/flights?range=100")
  _ = add_survey(manager, site, "{name}, with no pictures")
  Customer {
    people: [manager, pilot, technician],
    refused: [
      (pilot, "POST PUT DELETE /sites/:site/* except /sites/:site/surveys/:survey/pictures/*"),
      (technician, "POST PUT DELETE /sites/:site/*"),
    ],
    leavers: [(spare, manager.new_request("DELETE", "{site}/crew/{name}-spare", ""))],
  }
}

test "each route keeps sites apart" with scenarios {
  set_time_limit(5m)

  // Any account can be added to a crew, since one pilot may fly for several sites.
  access_test.run(with_server, set_up_customer, [
    :shared_input("PUT /sites/:site/crew/:name", "name"),
  ])
}

// The access test knows a leak by a name or an id. This also notices one in a status or a message,
// such as a 403 where there would have been a 404. It tries each word of the scene in each input,
// so the scene is small, and everything in it is called "1".
test "an outsider can't tell that a site, a row, a survey or a picture exists" with scenarios {
  set_time_limit(5m)
  two_worlds.run(with_server, worlds => {
    (ann, bo) = (sign_up("ann"), sign_up("bo"))
    saved = worlds.secretly(owner: ann, outsiders: [bo], () => {
      site = add_site(ann, "1")
      put_row(ann, site, "1", 1)
      _ = put_launch_point(ann, site, "1", point(1, 1))
      upload(ann, add_survey(ann, site, "1"), area(0, 0, 2, 2), 80, "1")
    })

    // Bo has learned the picture's path, which has all three ids in it.
    picture = saved.text_at("image").trim_suffix("/image")
    survey = picture.cut_text("/pictures").0
    site = survey.cut_text("/surveys").0
    for path in [picture, survey, "{site}/rows/1", "{site}/launch-points/1", "{site}/crew/ann"] {
      expect bo.delete(path).status() == 404
    }

    expect bo.put("{site}/rows/1", row_body(1)).status() == 404
    expect put_launch_point(bo, site, "1", point(1, 1)).status() == 404
    expect bo.get("{survey}/flights?range=1").status() == 404
    expect upload(bo, survey, area(0, 0, 2, 2), 80, "1").status() == 404
    expect send_passwords(bo, "ann password", "another long one").status() == 403
  })
}

// This fails if a generated request breaks a rule in state.stet, causes a panic or gets a 500.
test "no sequence of requests breaks a rule" (seed: request_search.Seed) with scenarios {
  request_search.run(with_server, seed, set_up_customer)
}
