// How the claims about one row's passes carry over to those that are flown.
part of flight_plans

proof fn flown_passes_are_clear(
  state: State,
  viewer: Viewer,
  coverage: Coverage,
  bases: [Base],
  flight: Flight,
  battery: Battery,
) {
  require have_good_passes(state, viewer, coverage, bases, battery)
  require any base in bases { flight.is_from(base, battery) }
  claim every pass in flight.passes {
    row_named(state, viewer, pass.row) is some(row)
      and pass.joins_centres(row.panels)
      and pass.keeps_clear(coverage.covered_in(row))
  }

  prove every pass: Line, given: Line {
    if lines.is_either_way(pass, given) and is_good(state, viewer, coverage, given) {
      row_named(state, viewer, pass.row) is some(row)
        and pass.joins_centres(row.panels)
        and pass.keeps_clear(coverage.covered_in(row))
    }
  } by {
    if row_named(state, viewer, given.row) is some(row) {
      prove given.joins_centres(row.panels)
      lines.is_as_good_either_way(pass, given, row.panels, coverage.covered_in(row))
    }
  }
}
