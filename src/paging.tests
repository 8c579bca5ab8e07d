import server/scenarios
import ./steps { add_site, add_survey, area, put_row, sign_up, upload, with_server }

test "surveys, views and pictures come in pages of 1 to 1,000" with scenarios {
  with_server(() => {
    ann = sign_up("ann")
    site = add_site(ann)
    put_row(ann, site, "A", 1)
    april = add_survey(ann, site, "April")
    for name in ["May", "June"] { _ = add_survey(ann, site, name) }
    for name in ["a", "b", "c"] { _ = upload(ann, april, area(0, 0, 9, 9), 80, name) }

    for (path, field, names) in [
      ("{site}/surveys", "name", ["June", "May", "April"]),
      ("{site}/rows/A/panels/1/views", "survey_name", ["June", "May", "April"]),
      ("{april}/pictures", "name", ["a", "b", "c"]),
    ] {
      first = ann.get("{path}?limit=2")
      expect first.int_at("items.size") == 2
      for at in 0..2 { expect first.text_at("items.{at}.{field}") == names[at] }

      last = ann.get("{path}?limit=2&from={first.text_at("next")}")
      expect last.int_at("items.size") == 1 and last.text_at("items.0.{field}") == names[2]
      expect last.json_at("next") == "null"

      for (limit, status) in [(0, 400), (1_000, 200), (1_001, 400)] {
        expect ann.get("{path}?limit={limit}").status() == status
      }
    }
  })
}
