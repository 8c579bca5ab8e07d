// The views that the server gives a technician.
import server/scenarios { kill, start }
import ./steps { add_site, add_survey, area, hire, jpeg, put_row, sign_up, upload, with_server }

test "a technician gets the sharpest whole view from each survey" with scenarios {
  with_server(() => {
    ann = sign_up("ann")
    site = add_site(ann)
    tess = hire(ann, site, "tess", "technician")
    put_row(ann, site, "A", 3)
    (april, may) = (add_survey(ann, site, "April"), add_survey(ann, site, "May"))
    _ = add_survey(ann, site, "June")
    _ = upload(ann, april, area(0, 0, 3, 2), 60, "sharp")
    _ = upload(ann, april, area(0, 0, 3, 1), 99, "part")
    _ = upload(ann, april, area(-175, -175, 175, 175), 80, "sharpest")
    _ = upload(ann, april, area(1, 0, 2, 2), 80, "as-sharp-but-later")
    _ = upload(ann, may, area(0, 0, 3, 2), 49, "blurred")

    kill()
    start([])
    views = tess.get("{site}/rows/A/panels/2/views")
    expect views.int_at("items.size") == 3 and views.text_at("items.0.survey_name") == "June"
    expect views.json_at("items.0.picture") == "null"
      and views.json_at("items.0.is_covered") == "false"
    expect views.text_at("items.1.picture.name") == "blurred"
      and views.json_at("items.1.is_covered") == "false"
    expect views.json_at("items.2.is_covered") == "true"
    expect tess.get(views.text_at("items.2.picture.image")).bytes() == jpeg("sharpest")
    expect tess.get("{site}/rows/A/panels/4/views").status() == 404
  })
}
