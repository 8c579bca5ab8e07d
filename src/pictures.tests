// Uploading, reading and removing pictures. faults.tests has the crashes and disk faults.
import json
import tasks
import server/scenarios { kill, start }
import ./layout { Panel }
import ./shapes { panel, point, rectangle }
import ./steps { Farm, add_survey, area, hire, jpeg, put_panels, put_row, upload, with_server }

// Where to send a sharp picture, for a test that chooses its bytes.
fn upload_path(survey: Str) -> Text { "{survey}/pictures?corners={area(0, 0, 9, 9)}&sharpness=80" }

test "a pilot's picture comes back byte for byte, until it's removed" with scenarios {
  with_server(() => {
    Farm { ann, site, survey } = Farm()
    (pat, tess) = (hire(ann, site, "pat", "pilot"), hire(ann, site, "tess", "technician"))
    expect upload(tess, survey, area(0, 0, 9, 9), 80).status() == 403
    saved = upload(pat, survey, area(0, 0, 9, 9), 80, "DJI_0001.JPG")
    expect saved.status() == 201 and saved.text_at("name") == "DJI_0001.JPG"
    expect tess.get("{survey}/pictures").json_at("items.0") == saved.body

    image = tess.get(saved.text_at("image"))
    expect image.bytes() == jpeg("DJI_0001.JPG") and image.header("content-type") == "image/jpeg"

    expect ann.delete(survey).status() == 409
    expect pat.delete("{survey}/pictures/{saved.text_at("id")}").status() == 204
    expect tess.get(saved.text_at("image")).status() == 404
    expect ann.delete(survey).status() == 204
    expect upload(pat, survey, area(0, 0, 9, 9), 80).status() == 404
  })
}

test "a picture's corners and score come back to the last decimal, after a crash" with scenarios {
  with_server(() => {
    Farm { ann, survey, .. } = Farm()
    corners = "500000.001,4649776.5,500031,4649781.25,500027.75,4649803,499996,4649794.999"
    path = "{survey}/pictures?corners={corners}&sharpness=49.999"
    id = ann.call_with_bytes("POST", path, jpeg("panels")).text_at("id")

    kill()
    start([])
    picture = ann.get("{survey}/pictures/{id}")
    expect picture.json_at("corners")
      == `[{"x":500000.001,"y":4649776.500},{"x":500031.000,"y":4649781.250},`
        + `{"x":500027.750,"y":4649803.000},{"x":499996.000,"y":4649794.999}]`
    expect picture.json_at("sharpness") == "49.999"
      and picture.json_at("is_sharp_enough") == "false"
  })
}

test "corners that are sent clockwise come back anticlockwise" with scenarios {
  with_server(() => {
    Farm { ann, site, survey } = Farm()
    saved = upload(ann, survey, "0,0,0,9,9,9,9,0", 80)
    expect saved.status() == 201
    expect saved.json_at("corners")
      == json.encode([point(0, 0), point(9, 0), point(9, 9), point(0, 9)])

    row = `{"panels":[{"name":"1",`
      + `"corners":[{"x":0,"y":0},{"x":0,"y":2},{"x":1,"y":2},{"x":1,"y":0}]}]}`
    expect ann.put("{site}/rows/A", row).status() == 200
    expect ann.get("{site}/rows/A").json_at("panels.0.corners")
      == json.encode([point(0, 0), point(1, 0), point(1, 2), point(0, 2)])
    expect ann.get("{survey}/repeat-plan").int_at("covered_count") == 1
  })
}

test "a corner may have zeros past its third decimal, and a score may not" with scenarios {
  with_server(() => {
    Farm { ann, survey, .. } = Farm()
    expect upload(ann, survey, "0.000000,0,9,0,9,9,0,9", 80).status() == 201
    expect upload(ann, survey, "0.0001,0,9,0,9,9,0,9", 80).status() == 400

    path = "{survey}/pictures?corners={area(0, 0, 9, 9)}&sharpness=50.0000"
    refusal = ann.call_with_bytes("POST", path, jpeg("panels"))
    expect refusal.status() == 400 and refusal.text_at("field") == "sharpness"
  })
}

test "a removed picture is only saved again under a new key" with scenarios {
  with_server(() => {
    Farm { ann, survey, .. } = Farm([("A", [panel("1", 0, 0)])])
    repeater = ann.with_header("idempotency-key", "one")
    first = upload(repeater, survey, area(0, 0, 9, 9), 80)
    expect ann.delete("{survey}/pictures/{first.text_at("id")}").status() == 204

    repeated = upload(repeater, survey, area(0, 0, 9, 9), 80)
    expect repeated.status() == 201 and repeated.body == first.body
    expect ann.get("{survey}/pictures").int_at("items.size") == 0
    expect ann.get("{survey}/repeat-plan").int_at("missed_count") == 1

    second = upload(ann.with_header("idempotency-key", "two"), survey, area(0, 0, 9, 9), 80)
    expect second.status() == 201 and second.text_at("id") != first.text_at("id")
    expect ann.get("{survey}/repeat-plan").int_at("covered_count") == 1
  })
}

test "an upload needs a picture, a convex footprint and a score" with scenarios {
  with_server(() => {
    Farm { ann, survey, .. } = Farm()
    expect upload(ann, survey, "0,0,9,0,0,9,9,9", 80).text_at("field") == "corners"
    expect upload(ann, survey, "0,0,9,0,9,9", 80).text_at("field") == "corners"
    expect upload(ann, survey, area(0, 0, 9, 9), -1).text_at("field") == "sharpness"

    path = upload_path(survey)
    sends_tiff = ann.with_header("content-type", "image/tiff")
    expect ann.call_with_bytes("POST", path, "<html>not a picture</html>").status() == 415
    expect sends_tiff.call_with_bytes("POST", path, "").status() == 400
    expect ann.get("{survey}/pictures").int_at("items.size") == 0

    image = sends_tiff.call_with_bytes("POST", path, "II*").text_at("image")
    expect ann.get(image).header("content-type") == "image/tiff"
  })
}

test "a picture with a mistyped corner is refused, and covers nothing" with scenarios {
  with_server(() => {
    Farm { ann, site, survey } = Farm()
    for row in 0..20 {
      panels = List.filled_by(500, k => panel("{k}", 500_000 + k, 5_000_000 + 5 * row))
      put_panels(ann, site, "{row}", panels)
    }

    mistyped = "500000,4999999,5000200,4999999,500020,5000015,500000,5000015"
    refusal = upload(ann, survey, mistyped, 80)
    expect refusal.status() == 400 and refusal.text_at("field") == "corners"
    expect refusal.text_at("message").contains("500 m")
    expect ann.get("{survey}/pictures").int_at("items.size") == 0
    expect ann.get("{survey}/repeat-plan").int_at("covered_count") == 0

    expect upload(ann, survey, mistyped.replace("5000200", "500020"), 80).status() == 201
    expect ann.get("{survey}/repeat-plan").int_at("covered_count") == 60
  })
}

// Some of these slips also put a dent in the outline, or make it cross itself.
test "an extra digit anywhere in a picture's UTM corners is refused" with scenarios {
  with_server(() => {
    Farm { ann, survey, .. } = Farm()
    right = area(500_000, 649_776, 500_020, 649_792)
    for at, byte in right.bytes {
      if byte == ',' { continue }
      refusal = upload(ann, survey, "{right[..at + 1]}0{right[at + 1..]}", 80)
      expect refusal.status() == 400 and refusal.text_at("field") == "corners"
      expect refusal.text_at("message").contains("500 m")
    }

    expect ann.get("{survey}/pictures").int_at("items.size") == 0
  })
}

test "a picture's corners may be exactly 500 m apart, and a panel's any distance" with scenarios {
  with_server(() => {
    Farm { ann, site, survey } = Farm()
    pilot = ann.with_header("content-type", each("image/jpeg", "image/tiff"))
    expect upload(pilot, survey, "0,0,300,0,300,400,0,400", 80).status() == 201
    expect upload(pilot, survey, "0,0,300,0,300,400.001,0,400.001", 80).status() == 400
    expect upload(pilot, survey, "0,0,500,0,251,1,249,1", 80).status() == 201
    expect upload(pilot, survey, "0,0,500.001,0,251,1,249,1", 80).status() == 400
    put_panels(ann, site, "A", [Panel { name: "1", outline: rectangle(0, 0, 600, 2) }])
  })
}

test "a PNG is known by its first bytes, even if it's sent as a JPEG" with scenarios {
  with_server(() => {
    Farm { ann, survey, .. } = Farm()
    signature: List<u8> = [0x89, 0x50, 0x4e, 0x47, 0x0d, 0x0a, 0x1a, 0x0a]
    png = concat([signature, "a picture of panels"])
    for media_type in ["", "image/jpeg"] {  // An empty one leaves the header out.
      sender = ann.with_header("content-type", media_type)
      saved = sender.call_with_bytes("POST", upload_path(survey), png)
      expect saved.status() == 201
      image = ann.get(saved.text_at("image"))
      expect image.bytes() == png and image.header("content-type") == "image/png"
    }
  })
}

test "a TIFF is accepted however its content type is written" with scenarios {
  with_server(() => {
    Farm { ann, survey, .. } = Farm()
    path = upload_path(survey)
    for media_type in ["image/tiff; application=geotiff", "Image/TIFF", "image/tiff ;a=b"] {
      saved = ann.with_header("content-type", media_type).call_with_bytes("POST", path, "II*")
      expect saved.status() == 201
      expect ann.get(saved.text_at("image")).header("content-type") == "image/tiff"
    }

    // Any other type leaves it to the picture's first bytes.
    for media_type in ["image/tiffany", "text/plain; a=image/tiff", "not a type", ""] {
      sender = ann.with_header("content-type", media_type)
      expect sender.call_with_bytes("POST", path, "II*").status() == 415
      expect sender.call_with_bytes("POST", path, jpeg("panels")).status() == 201
    }
  })
}

test "a TIFF that's sent without its content type is told what it needs" with scenarios {
  with_server(() => {
    Farm { ann, survey, .. } = Farm()
    (path, tiff) = (upload_path(survey), "II*\u{0}panels")
    refusal = ann.with_header("content-type", "application/octet-stream")
      .call_with_bytes("POST", path, tiff)
    expect refusal.status() == 415 and refusal.text_at("error") == "bad_type"
    for words in ["JPEG", "PNG", "Content-Type: image/tiff"] {
      expect refusal.text_at("message").contains(words)
    }

    expect ann.get("{survey}/pictures").int_at("items.size") == 0
    saved = ann.with_header("content-type", "image/tiff").call_with_bytes("POST", path, tiff)
    expect saved.status() == 201
  })
}

test "a pilot who does what each refusal says gets any TIFF accepted" with scenarios {
  with_server(() => {
    Farm { ann, survey, .. } = Farm()
    path = upload_path(survey)

    // These are both byte orders, of a TIFF and of a BigTIFF.
    for tiff in ["II*\u{0}", "MM\u{0}*", "II+\u{0}", "MM\u{0}+"] {
      for media_type in ["", "image/tif", "image/jpeg", "application/x-www-form-urlencoded"] {
        refusal = ann.with_header("content-type", media_type).call_with_bytes("POST", path, tiff)
        advised = refusal.text_at("message").cut_text("Content-Type: ").1 else "no advice"
        retry = ann.with_header("content-type", advised).call_with_bytes("POST", path, tiff)
        expect retry.status() == 201
      }
    }

    // The content type wouldn't cure these, so they need other advice.
    for (name, value) in [
      ("content-encoding", "gzip"),
      ("content-type", "multipart/form-data; boundary=a"),
    ] {
      refusal = ann.with_header(name, value).call_with_bytes("POST", path, "II*\u{0}")
      expect refusal.status() == 415
      expect refusal.text_at("message") == "send the unencoded file as the whole body"
    }
  })
}

test "a survey is never removed from under an upload" with scenarios {
  with_server(() => {
    Farm { ann, survey, .. } = Farm()
    statuses = simulate(
      only: [],
      () => tasks.all(
        () => upload(ann, survey, area(0, 0, 9, 9), 80).status(),
        () => ann.delete(survey).status(),
      ),
    )

    expect statuses == (201, 409) or statuses == (404, 204)
  })
}

test "a picture lists the panels that it fully shows" with scenarios {
  with_server(() => {
    Farm { ann, site, survey } = Farm()
    id = upload(ann, survey, "0,0,4,0,3,8,2,8", 49).text_at("id")
    expect ann.get("{survey}/pictures/{id}").json_at("shows") == "[]"

    // The layout may come after the pictures.
    put_row(ann, site, "A", 5)
    put_row(ann, site, "B", 5, y: 5)
    put_row(ann, site, "C", 5, y: 7)
    picture = ann.get("{survey}/pictures/{id}")
    expect picture.text_at("id") == id and picture.json_at("is_sharp_enough") == "false"
    expect picture.json_at("shows") == `[{"row":"A","panels":["2","3"]},{"row":"B","panels":["3"]}]`
    expect ann.get("{add_survey(ann, site)}/pictures/{id}").status() == 404
  })
}
