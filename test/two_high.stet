// Plans the largest site when its rows are turned and two panels high, and every upper tier is
// missed. Each run's line then passes beside 1,000 covered panels.
import tasks
import ./support/farm { Plan, put_panels, row_count, timed_get }
import ./support/server

const tier_length = 1_000
const picture_length = 50

// A place in a row, counted in panels. They're 5 m by 10 m, so their corners are whole metres.
fn place(row: Int, along: Int, across: Int) -> (Int, Int) {
  up = 2 * (3 * row + across)
  (4 * along - 3 * up, 3 * along + 4 * up)
}

// The corners of a picture of part of a row's lower tier.
fn lower_tier_from(row: Int, first: Int) -> Text {
  corners = [(0, 0), (picture_length, 0), (picture_length, 1), (0, 1)].map(((along, across)) => {
    (x, y) = place(row, first + along, across)
    "{x},{y}"
  })

  corners.join(",")
}

fn main() {
  running = server.start()
  api = server.sign_up()
  site = server.add_site(api)
  survey = server.add_survey(api, site)
  for row in 0..row_count {
    put_panels(api, site, row, (at, right, up) => {
      place(row, at % tier_length + right, at / tier_length + up)
    })

    _ = tasks.map_index(tier_length / picture_length, i => {
      server.upload(api, site, survey, lower_tier_from(row, i * picture_length), "II*")
    })
  }

  plan = timed_get<Plan>(api, "a plan of upper tiers", "/sites/{site}/surveys/{survey}/repeat-plan")
  upper_tier = List.filled_by(tier_length, at => "{tier_length + at}")
  is_right = plan.covered_count == 250_000
    and plan.missed_count == 250_000
    and plan.runs.size == row_count
    and plan.runs.all(run => run.panels == upper_tier)
  if not is_right { panic("the plan of upper tiers is wrong") }
  server.stop(running, 30s)
}
