// Runs the largest layout and survey that the limits allow through the built server: 250 rows of
// 2,000 panels, and 50,000 pictures.
import json { Json }
import tasks
import web
import ./support/farm { Group, Plan, area, put_row, row_count, timed_get }
import ./support/server

const pictures_per_row = 200

data Shown is Json { shows: List<Group> }
data View is Json { is_covered: Bool }
data Views is Json { items: List<View> }

// Each picture misses one panel in ten, and overlaps the rows on either side.
fn fly_row(api: web.Client, site: Str, survey: Str, row: Int) {
  for i in 0..pictures_per_row {
    corners = area(i * 10, row * 5 - 10, i * 10 + 9, row * 5 + 12)
    _ = server.upload(api, site, survey, corners, "II*")
  }
}

// It shows 400 panels in each of 50 rows, so 25 of them take in the whole site. It's then removed.
fn check_large_picture(api: web.Client, site: Str, survey: Str, west: Int, south: Int) {
  id = server.upload(api, site, survey, area(west, south, west + 400, south + 250), "II*")
  path: Url = "/sites/{site}/surveys/{survey}/pictures/{id}"
  shown = timed_get<Shown>(api, "a large picture", path)
  if shown.shows.sum(row => row.panels.size) != 20_000 { panic("the picture's panels are wrong") }
  _ = api.request(path, web.Request { method: "DELETE" })
}

fn main() {
  running = server.start()
  api = server.sign_up()
  site = server.add_site(api)
  survey = server.add_survey(api, site)
  for row in 0..row_count { put_row(api, site, row) }

  unflown =
    timed_get<Plan>(api, "a plan with no pictures", "/sites/{site}/surveys/{survey}/repeat-plan")
  if unflown.missed_count != 500_000 or unflown.runs.size != row_count {
    panic("the first plan is wrong")
  }

  for i in 0..25 {
    check_large_picture(api, site, survey, 400 * (i % 5), 250 * (i / 5))
  }

  _ = tasks.map_index(25, pilot => {
    for row in pilot..row_count by 25 { fly_row(api, site, survey, row) }
  })

  plan = timed_get<Plan>(api, "a plan", "/sites/{site}/surveys/{survey}/repeat-plan")
  is_right = plan.covered_count == 450_000
    and plan.runs.size == 50_000
    and plan.runs.all(run => run.panels.size == 1 and run.panels[0].ends_with("9"))
  if not is_right { panic("the plan is wrong") }

  views = timed_get<Views>(api, "a view", "/sites/{site}/rows/100/panels/1000/views")
  if views.items != [View { is_covered: true }] { panic("the view is wrong") }
  server.stop(running, 30s)
}
