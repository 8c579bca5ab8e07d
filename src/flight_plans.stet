// The flights that would go over a survey's missed panels, each on one battery.
import error
import json { Json }
import ./access { Viewer }
import ./findings { PanelsInRow, coverage_of }
import ./flights { Flight }
import ./ground { Metres }
import ./passes { Base, Range }
import ./plans
import ./state { State }

// `length` is the total of all the flights.
pub data FlightPlan is Json {
  missed_count: Int = 0,
  length: Metres = 0,
  flights: List<Flight> = [],
  out_of_range: List<PanelsInRow> = [],
}

pub fn for_survey(state: State, viewer: Viewer, survey_id: Str, range: Range) -> FlightPlan {
  covered = coverage_of(state, viewer, survey_id)
  var plan = FlightPlan {}, bases = bases_of(state, viewer)
  if bases.is_empty() {
    fail error.conflict("The site has no launch point.", code: "no_launch_point")
  }

  for entry in state.rows.all().under(viewer.site_id()) {
    (_, name) = entry.key()
    (missed, outlines) = plans.sort_out(viewer.open(entry.value()), covered)
    panels = passes.add_row(edit bases, name, missed, outlines, range)
    plan.missed_count += missed.size
    if not panels.is_empty() { plan.out_of_range.push(PanelsInRow { row: name, panels }) }
  }

  for base in bases { plan.flights.append(flights.from(base, range)) }
  plan.length = Metres.units(plan.flights.sum(flight => flight.length.units))
  plan
}

// The site's launch points in the order of their names, with no passes yet.
fn bases_of(state: State, viewer: Viewer) -> List<Base> {
  points = state.launch_points.all().under(viewer.site_id()).to_list()
  points.map((((_, name), stored)) => Base { name, place: viewer.open(stored).place })
}
