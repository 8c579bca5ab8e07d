// Runs the largest layout and survey that the limits allow through the built server: 250 rows of
// 2,000 panels, and 50,000 pictures. The survey is flown twice, once low and once high.
import exec
import json { Json }
import tasks
import web
import ./support/server

const row_count = 250
const row_length = 2_000
const pictures_per_row = 200

data Group is Json { row: Text, panels: List<Text> }
data Plan is Json { covered_count: Int, missed_count: Int, runs: List<Group> }
data Shown is Json { shows: List<Group> }
data View is Json { is_covered: Bool }
data Views is Json { items: List<View> }

// The panels are 1 m by 2 m, and the rows are 5 m apart.
fn put_row(api: web.Client, site: Str, row: Int) {
  panels = List.filled_by(row_length, at => {
    corners = [(0, 0), (1, 0), (1, 2), (0, 2)].map(((dx, dy)) => {
      json.object().put("x", at + dx).put("y", row * 5 + dy).finish()
    })

    "\{\"name\":\"{at}\",\"corners\":[{corners.join(",")}]}"
  })

  body = "\{\"panels\":[{panels.join(",")}]}"
  _ = api.request("/sites/{site}/rows/{row}", web.Request {
    method: "PUT",
    body: :bytes("application/json", body),
  })
}

// Each picture misses one panel in ten, and overlaps the rows on either side.
fn fly_row(api: web.Client, site: Str, survey: Str, row: Int) {
  for i in 0..pictures_per_row {
    (west, east, south, north) = (i * 10, i * 10 + 9, row * 5 - 10, row * 5 + 12)
    corners = "{west},{south},{east},{south},{east},{north},{west},{north}"
    _ = server.upload(api, site, survey, corners, "II*")
  }
}

// Each picture is 260 m by 200 m, so up to 2,000 of them overlap. They reach as far as x = 1,255.
fn fly_row_high(api: web.Client, site: Str, survey: Str, row: Int) {
  for i in 0..pictures_per_row {
    (west, east, south, north) = (i * 5, i * 5 + 260, row * 5 - 100, row * 5 + 100)
    corners = "{west},{south},{east},{south},{east},{north},{west},{north}"
    _ = server.upload(api, site, survey, corners, "II*")
  }
}

fn timed_get<T: Json + Owned>(api: web.Client, what: Str, path: Url) -> T {
  started = Clock.monotonic()
  reply = api.request(path, web.Request { max_body: 100 << 20 })
  Console.print("{what}: {Clock.monotonic() - started}")
  json.decode<T>(reply.body)
}

fn main() {
  running = server.start()
  api = server.sign_up()
  site = server.add_site(api)
  survey = server.add_survey(api, site)
  for row in 0..row_count { put_row(api, site, row) }

  unflown =
    timed_get<Plan>(api, "a plan with no pictures", "/sites/{site}/surveys/{survey}/repeat-plan")
  if unflown.missed_count != 500_000 or unflown.runs.size != row_count {
    panic("the first plan is wrong")
  }

  whole = server.upload(api, site, survey, "0,0,2000,0,2000,1250,0,1250", "II*")
  shown = timed_get<Shown>(
    api,
    "a picture of everything",
    "/sites/{site}/surveys/{survey}/pictures/{whole}",
  )
  if shown.shows.sum(row => row.panels.size) != 500_000 { panic("the picture's panels are wrong") }
  _ = api.request("/sites/{site}/surveys/{survey}/pictures/{whole}", web.Request {
    method: "DELETE",
  })

  _ = tasks.map_index(25, pilot => {
    for row in pilot..row_count by 25 { fly_row(api, site, survey, row) }
  })

  plan = timed_get<Plan>(api, "a plan", "/sites/{site}/surveys/{survey}/repeat-plan")
  is_right = plan.covered_count == 450_000
    and plan.runs.size == 50_000
    and plan.runs.all(run => run.panels.size == 1 and run.panels[0].ends_with("9"))
  if not is_right { panic("the plan is wrong") }

  views = timed_get<Views>(api, "a view", "/sites/{site}/rows/100/panels/1000/views")
  if views.items != [View { is_covered: true }] { panic("the view is wrong") }

  high = server.add_survey(api, site)
  _ = tasks.map_index(25, pilot => {
    for row in pilot..row_count by 25 { fly_row_high(api, site, high, row) }
  })

  high_plan =
    timed_get<Plan>(api, "a plan from high up", "/sites/{site}/surveys/{high}/repeat-plan")
  is_high_right = high_plan.covered_count == 1_255 * row_count
    and high_plan.runs.size == row_count
    and high_plan.runs.all(run => run.panels.size == 745 and run.panels[0] == "1255")
  if not is_high_right { panic("the plan from high up is wrong") }

  if exec.stop(running, :term, 30s) is not :exited(0) { panic("the server didn't stop cleanly") }
}
