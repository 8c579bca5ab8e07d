// Plans the largest survey when it's flown from high up, so that its pictures overlap heavily.
// The gate doesn't run this. After `stet build`, run it from the project's top:
//
//     DATA=$(mktemp -d) PROGRAM=$PWD/tmp/main PORT=8091 URL=http://127.0.0.1:8091 stet run slow/high_flight.stet
import tasks
import web
import /test/support/farm { Plan, area, put_row, row_count, timed_get }
import /test/support/server

const pictures_per_row = 200

// Each picture is 260 m by 200 m, so up to 2,000 of them overlap. They reach as far as x = 1,255.
fn fly_row_high(api: web.Client, site: Str, survey: Str, row: Int) {
  for i in 0..pictures_per_row {
    corners = area(i * 5, row * 5 - 100, i * 5 + 260, row * 5 + 100)
    _ = server.upload(api, site, survey, corners, "II*")
  }
}

fn main() {
  running = server.start()
  api = server.sign_up()
  site = server.add_site(api)
  for row in 0..row_count { put_row(api, site, row) }

  survey = server.add_survey(api, site)
  _ = tasks.map_index(25, pilot => {
    for row in pilot..row_count by 25 { fly_row_high(api, site, survey, row) }
  })

  plan = timed_get<Plan>(api, "a plan from high up", "/sites/{site}/surveys/{survey}/repeat-plan")
  is_right = plan.covered_count == 1_255 * row_count
    and plan.runs.size == row_count
    and plan.runs.all(run => run.panels.size == 745 and run.panels[0] == "1255")
  if not is_right { panic("the plan from high up is wrong") }
  server.stop(running, 30s)
}
