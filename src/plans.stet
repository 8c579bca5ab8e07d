// A survey's repeat plan, which says where the pilot has to fly again.
import json { Json }
import server/private_rows { Private }
import ./access { Viewer }
import ./coverage { Coverage }
import ./findings { coverage_of, is_covered, row_named }
import ./layout { Label, Panel, Row }
import ./lines { Line }
import ./runs { Span }
import ./state { State }

part proofs/plans

pub data RepeatPlan is Json { covered_count: Int = 0, missed_count: Int = 0, runs: List<Line> = [] }

pub fn for_survey(state: State, viewer: Viewer, survey_id: Str) -> RepeatPlan {
  claim succeeds == (state.surveys.row((viewer.site_id(), survey_id)) is not none)

  // Every panel of the site is either covered or named in exactly one run, and never both.
  claim if succeeds {
    every name: Text {
      if row_named(state, viewer, name) is some(row) and row.has_unique_names() {
        every panel in row.panels {
          count_naming(result.runs, name, panel.name)
            == if is_covered(state, viewer, survey_id, panel.outline) { 0 } else { 1 }
        }
      }
    }
  }

  // The pilot is never sent along a line that passes through a covered panel of the run's row.
  claim if succeeds {
    every run in result.runs {
      row_named(state, viewer, run.row) is some(row) and every panel in row.panels {
        if run.panels.size >= 2 and is_covered(state, viewer, survey_id, panel.outline) {
          not panel.outline.is_crossed(run.from, run.to)
        }
      }
    }
  }

  // Every run is in one of the site's rows, and goes on until its line would be blocked.
  claim if coverage_of(state, viewer, survey_id) returns coverage {
    succeeds and every run in result.runs {
      row_named(state, viewer, run.row) is some(row) and is_run_in(run, row, coverage)
    }
  }

  // The counts are of all the site's panels that are covered, and of all that aren't.
  claim if coverage_of(state, viewer, survey_id) returns coverage {
    succeeds
      and result.covered_count == count_panels(rows_of(state, viewer), viewer, coverage, true)
      and result.missed_count == count_panels(rows_of(state, viewer), viewer, coverage, false)
  }

  coverage = coverage_of(state, viewer, survey_id)
  var plan = RepeatPlan {}
  spec var left = rows_of(state, viewer)
  for entry in state.rows.all().under(viewer.site_id()) {
    invariant every key: (Text, Text) { identical(left.get(key), _rest.rows_left().get(key)) }
    invariant every run in plan.runs {
      row_named(state, viewer, run.row) is some(row) and is_run_in(run, row, coverage)
    }

    invariant every run in plan.runs { not left.has((viewer.site_id(), run.row)) }
    invariant every name: Text {
      if row_named(state, viewer, name) is some(row) and not left.has((viewer.site_id(), name)) {
        names_each_missed_panel(plan.runs, name, row, coverage)
      }
    }

    invariant plan.covered_count + count_panels(left, viewer, coverage, true)
      == count_panels(rows_of(state, viewer), viewer, coverage, true)
    invariant plan.missed_count + count_panels(left, viewer, coverage, false)
      == count_panels(rows_of(state, viewer), viewer, coverage, false)

    (_, row_name) = entry.key()
    row = viewer.open(entry.value())
    in_row = runs_in(row_name, row, coverage)
    missed_count = in_row.sum(run => run.panels.size)
    prove identical(left.get((viewer.site_id(), row_name)), some(entry.value()))
    proof rows_are_counted_apart(left, viewer, coverage, (viewer.site_id(), row_name), row)
    spec left = left.without((viewer.site_id(), row_name))
    proof rows_are_named_apart(plan.runs, in_row, row_name, coverage)
    plan.missed_count += missed_count
    plan.covered_count += row.panels.size - missed_count
    plan.runs.append(in_row)
  }

  // Every row has been counted.
  prove left.entry_list().is_empty()
  prove every run in plan.runs {
    row_named(state, viewer, run.row) is some(row) and run.keeps_clear(coverage.covered_in(row))
  } by {
    if row_named(state, viewer, run.row) is some(row) { line_is_clear(run, row, coverage) }
  }

  plan
}

fn runs_in(name: Str, row: Row, coverage: Coverage) -> List<Line> {
  claim every run in result { run.row == name and is_run_in(run, row, coverage) }
  claim names_each_missed_panel(result, name, row, coverage)
  claim result.sum(run => run.panels.size) == count_in(row, coverage, false)

  (missed, covered) = coverage.sort_out(row)
  spans = runs.along(missed, covered)
  repeats = spans.map(span => repeat_run(name, missed, span))
  prove every i in 0..spans.size {
    repeats[i].row == name and follows(repeats[i], spans[i], missed)
  }

  proof each_missed_panel_is_named_once(repeats, spans, name, row, coverage)
  repeats
}

fn repeat_run(name: Str, missed: [Panel], span: Span) -> Line {
  require span.start < span.end <= missed.size
  claim result.row == name and follows(result, span, missed)

  panels = missed[span.start..span.end]
  Line {
    row: name,
    panels: panels.map(panel => panel.name),
    from: panels[0].outline.centre(),
    to: panels[panels.size - 1].outline.centre(),
  }
}

// ## The terms that the claims use

spec fn count_naming(repeats: [Line], row_name: Str, panel_name: Label) -> Int {
  repeats.count(run => run.row == row_name and run.panels.has(panel_name))
}

spec fn names_each_missed_panel(repeats: [Line], name: Str, row: Row, coverage: Coverage) -> Bool {
  opaque
  not row.has_unique_names() or every panel in row.panels {
    count_naming(repeats, name, panel.name) == if coverage.covers(panel.outline) { 0 } else { 1 }
  }
}

spec fn is_run_in(run: Line, row: Row, coverage: Coverage) -> Bool {
  any span: Span {
    span.goes_until_blocked(coverage.missed_in(row), coverage.covered_in(row))
      and follows(run, span, coverage.missed_in(row))
  }
}

// It names the span's panels in order, and goes from the centre of the first to that of the last.
spec fn follows(run: Line, span: Span, missed: [Panel]) -> Bool {
  span.start < span.end <= missed.size
    and run.panels.size == span.end - span.start
    and (every i in 0..run.panels.size { run.panels[i] == missed[span.start + i].name })
    and run.from == missed[span.start].outline.centre()
    and run.to == missed[span.end - 1].outline.centre()
}

spec fn rows_of(state: State, viewer: Viewer) -> SpecMap<(Text, Text), Private<Row>> {
  state.rows.all().under(viewer.site_id()).rows_left()
}

// Counts the panels that are covered if `wanted` is true, and otherwise those that aren't.
spec fn count_panels(
  rows: SpecMap<(Text, Text), Private<Row>>,
  viewer: Viewer,
  coverage: Coverage,
  wanted: Bool,
) -> Int {
  rows.entry_list().sum(entry => {
    if viewer.read(entry.value) is some(row) { count_in(row, coverage, wanted) } else { 0 }
  })
}

spec fn count_in(row: Row, coverage: Coverage, wanted: Bool) -> Int {
  row.panels.count(panel => coverage.covers(panel.outline) == wanted)
}
