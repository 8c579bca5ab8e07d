// Plans the largest site when its rows are turned and two panels high, and every upper tier is
// missed. Each run's line then passes beside 1,000 covered panels.
import exec
import ./support/farm { Plan, put_panels, row_count, timed_get }
import ./support/server

const tier_length = 1_000

// A place in a row, counted in panels. They're 5 m by 10 m, so their corners are whole metres.
fn place(row: Int, along: Int, across: Int) -> (Int, Int) {
  up = 2 * (3 * row + across)
  (4 * along - 3 * up, 3 * along + 4 * up)
}

fn main() {
  running = server.start()
  api = server.sign_up()
  site = server.add_site(api)
  survey = server.add_survey(api, site)
  for row in 0..row_count {
    put_panels(api, site, row, (at, right, up) => {
      place(row, at % tier_length + right, at / tier_length + up)
    })

    lower_tier = [(0, 0), (tier_length, 0), (tier_length, 1), (0, 1)].map(((along, across)) => {
      (x, y) = place(row, along, across)
      "{x},{y}"
    })

    _ = server.upload(api, site, survey, lower_tier.join(","), "II*")
  }

  plan = timed_get<Plan>(api, "a plan of upper tiers", "/sites/{site}/surveys/{survey}/repeat-plan")
  upper_tier = List.filled_by(tier_length, at => "{tier_length + at}")
  is_right = plan.covered_count == 250_000
    and plan.missed_count == 250_000
    and plan.runs.size == row_count
    and plan.runs.all(run => run.panels == upper_tier)
  if not is_right { panic("the plan of upper tiers is wrong") }
  if exec.stop(running, :term, 30s) is not :exited(0) { panic("the server didn't stop cleanly") }
}
