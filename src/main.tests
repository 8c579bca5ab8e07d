// What has to hold of every route. Each kind of route has its own tests too, as in crew.tests.
import json
import server/access_test { Customer }
import server/request_search
import server/scenarios { as_user }
import server/two_worlds
import ./shapes { point }
import ./steps {
  add_site, add_survey, area, hire, jpeg, put_launch_point, put_row, row_body, send_passwords,
  sign_up, upload, with_server,
}

fn set_up_customer(name: Str) -> Customer {
  changed = send_passwords(sign_up(name), "{name} password", "{name} password")
  manager = as_user(name).with_login(changed)
  site = add_site(manager, name)
  pilot = hire(manager, site, "{name}-pilot", "pilot")
  technician = hire(manager, site, "{name}-technician", "technician")
  spare = hire(manager, site, "{name}-spare", "manager")
  _ = manager.put("{site}/rows/A", row_body(3).replace(`"1"`, json.quote(name)))
  _ = put_launch_point(manager, site, name, point(0, 0))
  survey = add_survey(manager, site, name)

  // The picture is text, so that the test can put another name in it when it copies this upload.
  _ = pilot.with_header("content-type", "image/tiff").call_with_bytes(
    "POST",
    "{survey}/pictures?corners={area(0, 0, 2, 2)}&sharpness=80&name={name}",
    "II* a picture of {name}",
  )

  // When the test tries `name`, it sends a copied body as application/octet-stream, so a TIFF gets
  // 415. A JPEG is known by its bytes. Those are copied as they are, for either customer to send,
  // so they mustn't have the name in them.
  _ = pilot.call_with_bytes(
    "POST",
    "{survey}/pictures?corners={area(1, 0, 3, 2)}&sharpness=70&name={name}",
    jpeg("panels"),
  )
  _ = technician.get("{survey}/flights?range=100")
  _ = add_survey(manager, site, "{name}, with no pictures")
  Customer {
    people: [manager, pilot, technician],
    refused: [
      (pilot, "POST PUT DELETE /sites/:site/* except /sites/:site/surveys/:survey/pictures/*"),
      (technician, "POST PUT DELETE /sites/:site/*"),
    ],
    leavers: [(spare, manager.new_request("DELETE", "{site}/crew/{name}-spare", ""))],
  }
}

test "each route keeps sites apart" with scenarios {
  set_time_limit(5m)

  // Any account can be added to a crew, since one pilot may fly for several sites.
  access_test.run(with_server, set_up_customer, [
    :shared_input("PUT /sites/:site/crew/:name", "name"),
  ])
}

// The access test knows a leak by a name or an id. This also notices one in a status or a message,
// such as a 403 where there would have been a 404. It tries each word of the scene in each input,
// so the scene is small, and everything in it is called "1".
test "an outsider can't tell that a site, a row, a survey or a picture exists" with scenarios {
  set_time_limit(5m)
  two_worlds.run(with_server, worlds => {
    (ann, bo) = (sign_up("ann"), sign_up("bo"))
    saved = worlds.secretly(owner: ann, outsiders: [bo], () => {
      site = add_site(ann, "1")
      put_row(ann, site, "1", 1)
      _ = put_launch_point(ann, site, "1", point(1, 1))
      upload(ann, add_survey(ann, site, "1"), area(0, 0, 2, 2), 80, "1")
    })

    // Bo has learned the picture's path, which has all three ids in it.
    picture = saved.text_at("image").trim_suffix("/image")
    survey = picture.cut_text("/pictures").0
    site = survey.cut_text("/surveys").0
    for path in [picture, survey, "{site}/rows/1", "{site}/launch-points/1", "{site}/crew/ann"] {
      expect bo.delete(path).status() == 404
    }

    expect bo.put("{site}/rows/1", row_body(1)).status() == 404
    expect put_launch_point(bo, site, "1", point(1, 1)).status() == 404
    expect bo.get("{survey}/flights?range=1").status() == 404
    expect upload(bo, survey, area(0, 0, 2, 2), 80, "1").status() == 404
    expect send_passwords(bo, "ann password", "another long one").status() == 403
  })
}

// This fails if a generated request breaks a rule in state.stet, causes a panic or gets a 500.
test "no sequence of requests breaks a rule" (seed: request_search.Seed) with scenarios {
  request_search.run(with_server, seed, set_up_customer)
}
