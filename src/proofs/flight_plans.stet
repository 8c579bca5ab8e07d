// How the claims about one row's passes carry over to those that are flown.
part of flight_plans

proof fn flown_passes_are_clear(
  state: State,
  viewer: Viewer,
  coverage: Coverage,
  bases: [Base],
  flight: Flight,
  battery: Battery,
) {
  require have_good_passes(state, viewer, coverage, bases, battery)
  require any base in bases { flight.is_from(base, battery) }
  claim every pass in flight.passes {
    row_named(state, viewer, pass.row) is some(row) and is_clear_in(pass, row, coverage)
  }

  prove every pass: Pass, given: Pass {
    if flights.is_either_way(pass, given) and is_good(state, viewer, coverage, given) {
      row_named(state, viewer, pass.row) is some(row) and is_clear_in(pass, row, coverage)
    }
  } by {
    if row_named(state, viewer, given.row) is some(row) {
      is_clear_either_way(pass, given, row, coverage)
    }
  }
}

proof fn is_clear_either_way(pass: Pass, given: Pass, row: Row, coverage: Coverage) {
  require flights.is_either_way(pass, given)
  require given.joins_centres(coverage.missed_in(row)), given.keeps_clear(coverage.covered_in(row))
  claim is_clear_in(pass, row, coverage)

  prove every panel in coverage.missed_in(row) { row.panels.has(panel) }
  prove every panel in row.panels {
    if coverage.covers(panel.outline) { coverage.covered_in(row).has(panel.outline) }
  }

  prove every panel in row.panels {
    panel.outline.is_crossed(given.from, given.to) == panel.outline.is_crossed(given.to, given.from)
  } by {
    ground.is_crossed_alike_both_ways(panel.outline, given.from, given.to)
  }
}
