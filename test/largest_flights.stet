// Plans the flights over the largest site, which has to take under 10 s, with one launch point and
// with 100, and with turns or without.
import json { Json }
import tasks
import web
import ./support/farm { Group, area, put_panels, put_row, row_count, row_length, timed_get }
import ./support/server

type Metres = Decimal(3)
data Flight is Json { length: Metres, passes: List<Group> }
data Flights is Json { missed_count: Int, flights: List<Flight>, out_of_range: List<Group> }

fn put_launch_point(api: web.Client, site: Str, number: Int, x: Int, y: Int) {
  body = json.object().put("x", x).put("y", y).finish()
  _ = api.request("/sites/{site}/launch-points/{number.zero_pad(40)}", web.Request {
    method: "PUT",
    body: :bytes("application/json", body),
  })
}

fn timed_flights(api: web.Client, what: Str, path: Url) -> Flights {
  started = Clock.monotonic()
  plan = timed_get<Flights>(api, what, path)
  if Clock.monotonic() - started > 10s { panic("the flights took too long") }
  plan
}

// Every panel is in range, and every `step`th one of each row is missed. Returns the passes' count.
fn check_flights(
  api: web.Client,
  what: Str,
  site: Str,
  survey: Str,
  range: Int,
  turn: Metres,
  step: Size,
) -> Int {
  path: Url = "/sites/{site}/surveys/{survey}/flights?range={range}&turn={turn}"
  plan = timed_flights(api, what, path)

  var times_named = List.filled(row_count * row_length, 0)
  for flight in plan.flights {
    if flight.length.units > 1_000 * range { panic("a flight is too long") }
    for pass in flight.passes {
      for name in pass.panels {
        times_named[number_in(pass.row) * row_length + number_in(name)] += 1
      }
    }
  }

  is_right = plan.missed_count == times_named.size / step
    and plan.out_of_range.is_empty()
    and times_named == List.filled_by(times_named.size, at => Int(at % step == 0))
  if not is_right { panic("the flights don't name each missed panel once") }
  plan.flights.sum(flight => flight.passes.size)
}

fn number_in(name: Str) -> Int { name.to_int() else panic("the names are numbers") }

// Each is a range and a turn.
const batteries: List<(Int, Metres)> = [(5_000, 0), (100_000, 0), (5_000, 250), (100_000, 1_000)]

fn check_straight_rows(api: web.Client) {
  site = server.add_site(api)
  for row in 0..row_count { put_row(api, site, row) }
  (unflown, striped) = (server.add_survey(api, site), server.add_survey(api, site))
  _ = tasks.map_index(25, pilot => {
    for x in 2 * pilot + 1..row_length by 50 {
      for y in 0..1_250 by 420 {
        _ = server.upload(api, site, striped, area(x, y, x + 1, y + 420), "II*")
      }
    }
  })

  for count in [1, 100] {
    for i in 0..count {
      put_launch_point(api, site, i, 200 * (i % 10), 125 * (i / 10))
    }

    for (range, turn) in batteries {
      what = "{range} m with turns of {turn} from {count}"
      _ = check_flights(api, "every panel, {what}", site, unflown, range, turn, 1)
      pass_count = check_flights(api, "every second panel, {what}", site, striped, range, turn, 2)
      if pass_count != 250_000 { panic("a pass crosses a covered panel") }
    }
  }
}

// This takes the most memory. The names are the longest, and the panels are in a ring at the limit
// of the range, so each is a pass by itself.
fn check_ring(api: web.Client) {
  site = server.add_site(api)
  for row in 0..row_count {
    put_panels(api, site, row, digits: 40, corner: (at, right, up) => {
      angle = F64(at * row_count + row).to_radians() * 360.0 / F64(row_count * row_length)
      (on_ring(angle.cos()) + right, on_ring(angle.sin()) + up)
    })
  }

  put_launch_point(api, site, 0, 0, 0)
  survey = server.add_survey(api, site)
  for turn in [Metres(0), Metres(0.5)] {
    pass_count = check_flights(api, "a ring with turns of {turn}", site, survey, 100_000, turn, 1)
    if pass_count != 500_000 { panic("a pass is too long") }
  }

  // No pass fits with this turn, so every row is grouped twice.
  path: Url = "/sites/{site}/surveys/{survey}/flights?range=100000&turn=1000"
  plan = timed_flights(api, "a ring that turns put out of range", path)
  is_right = plan.flights.is_empty() and plan.out_of_range.sum(it => it.panels.size) == 500_000
  if not is_right { panic("a panel that's too far isn't out of range") }
}

fn on_ring(share: F64) -> Int {
  (49_999.0 * share).floor().to_int() else panic("it's on the grid")
}

fn main() {
  running = server.start()
  api = server.sign_up()
  check_straight_rows(api)
  check_ring(api)
  server.stop(running, 30s)
}
