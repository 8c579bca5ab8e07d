// The flights that would go over a survey's missed panels, each on one battery.
import error
import json { Json }
import ./access { Viewer }
import ./coverage { Coverage }
import ./findings { PanelsInRow, coverage_of, is_covered, row_named }
import ./flights { Flight, times_flown }
import ./ground { Metres, Point }
import ./layout { Label, Row }
import ./lines { Line }
import ./passes {
  Base, Battery, Grouping, are_same_points, are_too_far, is_too_far, times_at_bases,
}
import ./state { State }

part proofs/flight_plans

// `length` is the total of all the flights.
pub data FlightPlan is Json {
  missed_count: Int,
  length: Metres,
  flights: List<Flight>,
  out_of_range: List<PanelsInRow>,
}

pub fn for_survey(state: State, viewer: Viewer, survey_id: Str, battery: Battery) -> FlightPlan {
  claim succeeds
    == (state.surveys.row((viewer.site_id(), survey_id)) is not none
      and any name: Text { launch_point(state, viewer, name) is not none })

  // No flight is longer than the range, counting the way out, the way home and its turns.
  claim if succeeds {
    every flight in result.flights {
      launch_point(state, viewer, flight.launch_point) is some(home)
        and flight.is_round_trip(home, battery.turn)
        and flight.length <= battery.range
    }
  }

  // Every missed panel is named exactly once, and no covered panel is named.
  claim if succeeds {
    every name: Text {
      if row_named(state, viewer, name) is some(row) and row.has_unique_names() {
        every panel in row.panels {
          times_flown(result.flights, name, panel.name)
              + times_listed(result.out_of_range, name, panel.name)
            == if is_covered(state, viewer, survey_id, panel.outline) { 0 } else { 1 }
        }
      }
    }
  }

  // A pass goes between its end panels' centres, and never through a covered panel of its row.
  claim if succeeds {
    every flight in result.flights {
      every pass in flight.passes {
        row_named(state, viewer, pass.row) is some(row)
          and pass.joins_centres(row.panels)
          and every panel in row.panels {
            if pass.panels.size >= 2 and is_covered(state, viewer, survey_id, panel.outline) {
              not panel.outline.is_crossed(pass.from, pass.to)
            }
          }
      }
    }
  }

  // The pilot is never told that a panel is out of range if some launch point could reach it.
  claim if succeeds {
    every group in result.out_of_range {
      row_named(state, viewer, group.row) is some(row) and every label in group.panels {
        any panel in row.panels {
          panel.name == label and every name: Text {
            if launch_point(state, viewer, name) is some(home) { is_too_far(home, panel, battery) }
          }
        }
      }
    }
  }

  coverage = coverage_of(state, viewer, survey_id)
  var bases = bases_of(state, viewer)
  if bases.is_empty() {
    fail error.conflict("The site has no launch point.", code: "no_launch_point")
  }

  (missed_count, out_of_range) = share_out(state, viewer, coverage, edit bases, battery)
  flown = fly_all(bases, battery)
  prove every flight in flown {
    every pass in flight.passes {
      row_named(state, viewer, pass.row) is some(row)
        and pass.joins_centres(row.panels)
        and pass.keeps_clear(coverage.covered_in(row))
    }
  } by {
    flown_passes_are_clear(state, viewer, coverage, bases, flight, battery)
  }

  prove every name: Text {
    if row_named(state, viewer, name) is some(row) and row.has_unique_names() {
      every panel in row.panels {
        times_missed(row, coverage, panel.name)
          == if coverage.covers(panel.outline) { 0 } else { 1 }
      }
    }
  }

  length = Metres.units(flown.sum(flight => flight.length.units))
  FlightPlan { missed_count, length, flights: flown, out_of_range }
}

// The site's launch points in the order of their names, with no passes yet.
fn bases_of(state: State, viewer: Viewer) -> List<Base> {
  claim every base in result {
    launch_point(state, viewer, base.name) == base.place and base.passes.is_empty()
  }

  claim every name: Text {
    if launch_point(state, viewer, name) is some(home) {
      any base in result { base.place == home }
    }
  }

  points = state.launch_points.all().under(viewer.site_id()).to_list()
  points.map((((_, name), stored)) => Base { name, place: viewer.open(stored).place })
}

// Gives the bases their passes. Returns how many panels were missed, and those that are out of
// range.
fn share_out(
  state: State,
  viewer: Viewer,
  coverage: Coverage,
  edit bases: [Base],
  battery: Battery,
) -> (Int, List<PanelsInRow>) {
  require not bases.is_empty()
  proved require every base in bases { base.passes.is_empty() }
  claim are_same_points(bases, old bases)
  claim have_good_passes(state, viewer, coverage, bases, battery)
  claim every group in result.1 { is_out_of_reach(state, viewer, group, old bases, battery) }
  claim every name: Text, label: Label {
    if row_named(state, viewer, name) is some(row) {
      times_shared(bases, result.1, name, label) == times_missed(row, coverage, label)
    }
  }

  var missed_count = 0, out_of_range = List<PanelsInRow>()
  for entry in state.rows.all().under(viewer.site_id()) {
    invariant are_same_points(bases, old bases)
    invariant have_good_passes(state, viewer, coverage, bases, battery)
    invariant every group in out_of_range {
      is_out_of_reach(state, viewer, group, old bases, battery)
    }

    invariant every name: Text, label: Label {
      if row_named(state, viewer, name) is some(row) {
        times_shared(bases, out_of_range, name, label)
          == if _rest.rows_left().has((viewer.site_id(), name)) {
            0
          } else {
            times_missed(row, coverage, label)
          }
      }
    }

    (_, row_name) = entry.key()
    stored_row = viewer.open(entry.value())
    prove identical(row_named(state, viewer, row_name), some(stored_row))
    (missed, covered) = coverage.sort_out(stored_row)
    Grouping { assignments, out_of_range: panels } =
      passes.group_row(bases, row_name, missed, covered, battery)
    prove are_too_far(panels, missed, old bases, battery)
    prove is_out_of_reach(state, viewer, PanelsInRow { row: row_name, panels }, old bases, battery)

    // The row adds each of its missed panels once, and nothing to any other row.
    spec this_row = row_name
    spec earlier_bases = bases
    spec earlier_groups = out_of_range
    passes.hand_out(assignments, edit bases)
    if not panels.is_empty() { out_of_range.push(PanelsInRow { row: row_name, panels }) }
    prove every name: Text, label: Label {
      times_shared(bases, out_of_range, name, label)
        == times_shared(earlier_bases, earlier_groups, name, label)
          + if name == this_row { times_missed(stored_row, coverage, label) } else { 0 }
    }

    missed_count += missed.size
  }

  (missed_count, out_of_range)
}

fn fly_all(bases: [Base], battery: Battery) -> List<Flight> {
  proved require every base in bases {
    every pass in base.passes { passes.fits(base.place, pass.from, pass.to, battery) }
  }

  claim every flight in result {
    any base in bases { flight.is_from(base, battery) }
  }

  claim every row: Text, label: Label {
    times_flown(result, row, label) == times_at_bases(bases, row, label)
  }

  var flown = List<Flight>()
  for base in bases { flown.append(flights.from(base, battery)) }
  flown
}

// ## The terms that the claims use

spec fn launch_point(state: State, viewer: Viewer, name: Str) -> Point? {
  viewer.read(try state.launch_points.row((viewer.site_id(), name)))?.place
}

spec fn times_listed(groups: [PanelsInRow], row: Str, label: Label) -> Int {
  groups.sum(group => if group.row == row { group.panels.count_of(label) } else { 0 })
}

spec fn times_shared(bases: [Base], groups: [PanelsInRow], row: Str, label: Label) -> Int {
  times_at_bases(bases, row, label) + times_listed(groups, row, label)
}

spec fn times_missed(row: Row, coverage: Coverage, label: Label) -> Int {
  coverage.missed_in(row).count(panel => panel.name == label)
}

// It's in one of the site's rows, between missed panels and clear of the covered ones.
spec fn is_good(state: State, viewer: Viewer, coverage: Coverage, pass: Line) -> Bool {
  row_named(state, viewer, pass.row) is some(row)
    and pass.joins_centres(coverage.missed_in(row))
    and pass.keeps_clear(coverage.covered_in(row))
}

spec fn have_good_passes(
  state: State,
  viewer: Viewer,
  coverage: Coverage,
  bases: [Base],
  battery: Battery,
) -> Bool {
  every base in bases {
    every pass in base.passes {
      is_good(state, viewer, coverage, pass)
        and passes.fits(base.place, pass.from, pass.to, battery)
    }
  }
}

spec fn is_out_of_reach(
  state: State,
  viewer: Viewer,
  group: PanelsInRow,
  bases: [Base],
  battery: Battery,
) -> Bool {
  row_named(state, viewer, group.row) is some(row)
    and are_too_far(group.panels, row.panels, bases, battery)
}
