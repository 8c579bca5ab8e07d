// Making, revising and removing a site's surveys.
import server/scenarios
import ./steps { Farm, add_survey, survey_body, with_server }

test "surveys are listed newest first, and can be revised and removed" with scenarios {
  with_server(() => {
    Farm { ann, site, survey: may } = Farm()
    june = add_survey(ann, site, "June")
    expect ann.put(may, survey_body("Late May", 70)).status() == 200
    expect ann.put(may, survey_body("May", -1)).status() == 400
    expect ann.post("{site}/surveys", `{"name":"July"}`).status() == 400

    surveys = ann.get("{site}/surveys")
    expect surveys.text_at("items.0.name") == "June"
      and surveys.text_at("items.1.name") == "Late May"
    expect surveys.json_at("items.1.min_sharpness") == "70.000"

    expect ann.delete(june).status() == 204
    expect ann.put(june, survey_body("June", 1)).status() == 404
    expect ann.get("{site}/surveys").int_at("items.size") == 1
  })
}
