// How the claims about one row's passes carry over to those that are flown.
part of flight_plans

proof fn flown_passes_are_clear(
  state: State,
  viewer: Viewer,
  covered: Coverage,
  bases: [Base],
  flight: Flight,
  battery: Battery,
) {
  require have_good_passes(state, viewer, covered, bases, battery)
  require any base in bases { flight.is_from(base, battery) }
  claim every pass in flight.passes {
    row_named(state, viewer, pass.row) is some(row) and is_clear_in(pass, row, covered)
  }

  prove every pass: Pass, given: Pass {
    if flights.is_either_way(pass, given) and is_good(state, viewer, covered, given) {
      row_named(state, viewer, pass.row) is some(row) and is_clear_in(pass, row, covered)
    }
  } by {
    if row_named(state, viewer, given.row) is some(row) {
      is_clear_either_way(pass, given, row, covered)
    }
  }
}

proof fn is_clear_either_way(pass: Pass, given: Pass, row: Row, covered: Coverage) {
  require flights.is_either_way(pass, given)
  require given.joins_centres(missed_in(row, covered)), given.keeps_clear(covered_in(row, covered))
  claim is_clear_in(pass, row, covered)

  prove every panel in missed_in(row, covered) { row.panels.has(panel) }
  prove every panel in row.panels {
    if covered.covers(panel.outline) { covered_in(row, covered).has(panel.outline) }
  }

  prove every panel in row.panels {
    panel.outline.is_crossed(given.from, given.to) == panel.outline.is_crossed(given.to, given.from)
  } by {
    ground.is_crossed_alike_both_ways(panel.outline, given.from, given.to)
  }
}
