// A survey's repeat plan, which says where the pilot has to fly again.
import json { Json }
import server/private_rows { Private }
import ./access { Viewer }
import ./coverage { Coverage }
import ./findings { coverage_of, is_covered, row_named }
import ./ground { Point, Quad }
import ./layout { Label, Panel, Row }
import ./runs { Run }
import ./state { State }

part proofs/plans

// `from` and `to` are the centres of the first and last panels.
pub data RepeatRun is Json { row: Text, panels: List<Label>, from: Point, to: Point }

pub data RepeatPlan is Json {
  covered_count: Int = 0,
  missed_count: Int = 0,
  runs: List<RepeatRun> = [],
}

pub fn for_survey(state: State, viewer: Viewer, survey_id: Str) -> RepeatPlan {
  claim succeeds == (state.surveys.row((viewer.site_id(), survey_id)) is not none)

  // Every panel of the site is either covered or named in exactly one run, and never both.
  claim if succeeds {
    every name: Text {
      if row_named(state, viewer, name) is some(row) and row.has_unique_names() {
        every panel in row.panels {
          times_named(result.runs, name, panel.name)
            == if is_covered(state, viewer, survey_id, panel.outline) { 0 } else { 1 }
        }
      }
    }
  }

  // The pilot is never sent along a line that passes through a covered panel of the run's row.
  claim if succeeds {
    every run in result.runs {
      row_named(state, viewer, run.row) is some(row) and every panel in row.panels {
        if run.panels.size >= 2 and is_covered(state, viewer, survey_id, panel.outline) {
          not panel.outline.is_crossed(run.from, run.to)
        }
      }
    }
  }

  // Every run is in one of the site's rows, and goes on until its line would be blocked.
  claim if coverage_of(state, viewer, survey_id) returns covered {
    succeeds and every run in result.runs {
      row_named(state, viewer, run.row) is some(row) and run.is_run_in(row, covered)
    }
  }

  // The counts are of all the site's panels that are covered, and of all that aren't.
  claim if coverage_of(state, viewer, survey_id) returns covered {
    succeeds
      and result.covered_count == count_panels(rows_of(state, viewer), viewer, covered, true)
      and result.missed_count == count_panels(rows_of(state, viewer), viewer, covered, false)
  }

  covered = coverage_of(state, viewer, survey_id)
  var plan = RepeatPlan {}
  spec var left = rows_of(state, viewer)
  for entry in state.rows.all().under(viewer.site_id()) {
    invariant every key: (Text, Text) { identical(left.get(key), _rest.rows_left().get(key)) }
    invariant every run in plan.runs {
      row_named(state, viewer, run.row) is some(row) and run.is_run_in(row, covered)
    }

    invariant every run in plan.runs { not left.has((viewer.site_id(), run.row)) }
    invariant every name: Text {
      if row_named(state, viewer, name) is some(row) and not left.has((viewer.site_id(), name)) {
        names_each_missed_panel(plan.runs, name, row, covered)
      }
    }

    invariant plan.covered_count + count_panels(left, viewer, covered, true)
      == count_panels(rows_of(state, viewer), viewer, covered, true)
    invariant plan.missed_count + count_panels(left, viewer, covered, false)
      == count_panels(rows_of(state, viewer), viewer, covered, false)

    (_, row_name) = entry.key()
    row = viewer.open(entry.value())
    in_row = runs_in(row_name, row, covered)
    missed_count = in_row.sum(run => run.panels.size)
    prove identical(left.get((viewer.site_id(), row_name)), some(entry.value()))
    proof rows_are_counted_apart(left, viewer, covered, (viewer.site_id(), row_name), row)
    spec left = left.without((viewer.site_id(), row_name))
    proof rows_are_named_apart(plan.runs, in_row, row_name, covered)
    plan.missed_count += missed_count
    plan.covered_count += row.panels.size - missed_count
    plan.runs.append(in_row)
  }

  // Every row has been counted.
  prove left.entry_list().is_empty()
  prove every run in plan.runs {
    row_named(state, viewer, run.row) is some(row) and run.keeps_clear(row, covered)
  } by {
    if row_named(state, viewer, run.row) is some(row) { line_is_clear(run, row, covered) }
  }

  plan
}

fn runs_in(name: Str, row: Row, covered: Coverage) -> List<RepeatRun> {
  claim every run in result { run.row == name and run.is_run_in(row, covered) }
  claim names_each_missed_panel(result, name, row, covered)
  claim result.sum(run => run.panels.size) == count_in(row, covered, false)

  (missed, outlines) = sort_out(row, covered)
  spans = runs.along(missed, outlines)
  repeats = spans.map(span => repeat_run(name, missed, span))
  prove every i in 0..spans.size {
    repeats[i].row == name and repeats[i].follows(spans[i], missed)
  }

  proof each_missed_panel_is_named_once(repeats, spans, name, row, covered)
  repeats
}

// The row's missed panels, and the outlines of its covered ones.
pub fn sort_out(row: Row, covered: Coverage) -> (List<Panel>, List<Quad>) {
  claim result.0 == missed_in(row, covered) and result.1 == covered_in(row, covered)

  var missed = List<Panel>(), outlines = List<Quad>()
  for panel in row.panels {
    if covered.covers(panel.outline) { outlines.push(panel.outline) } else { missed.push(panel) }
  }

  (missed, outlines)
}

fn repeat_run(name: Str, missed: [Panel], span: Run) -> RepeatRun {
  require span.start < span.end <= missed.size
  claim result.row == name and result.follows(span, missed)

  panels = missed[span.start..span.end]
  RepeatRun {
    row: name,
    panels: panels.map(panel => panel.name),
    from: panels[0].outline.centre(),
    to: panels[panels.size - 1].outline.centre(),
  }
}

// ## The terms that the claims use

spec fn times_named(repeats: [RepeatRun], row_name: Str, panel_name: Label) -> Int {
  repeats.count(run => run.row == row_name and run.panels.has(panel_name))
}

spec fn names_each_missed_panel(
  repeats: [RepeatRun],
  name: Str,
  row: Row,
  covered: Coverage,
) -> Bool {
  opaque
  not row.has_unique_names() or every panel in row.panels {
    times_named(repeats, name, panel.name) == if covered.covers(panel.outline) { 0 } else { 1 }
  }
}

pub spec fn missed_in(row: Row, covered: Coverage) -> [Panel] {
  row.panels.filter(panel => not covered.covers(panel.outline))
}

pub spec fn covered_in(row: Row, covered: Coverage) -> [Quad] {
  row.panels.filter(panel => covered.covers(panel.outline)).map(panel => panel.outline)
}

spec fn RepeatRun.is_run_in(self, row: Row, covered: Coverage) -> Bool {
  any span: Run {
    span.goes_until_blocked(missed_in(row, covered), covered_in(row, covered))
      and @follows(span, missed_in(row, covered))
  }
}

spec fn RepeatRun.keeps_clear(self, row: Row, covered: Coverage) -> Bool {
  every panel in row.panels {
    if @panels.size >= 2 and covered.covers(panel.outline) {
      not panel.outline.is_crossed(@from, @to)
    }
  }
}

// It names the span's panels in order, and goes from the centre of the first to that of the last.
spec fn RepeatRun.follows(self, span: Run, missed: [Panel]) -> Bool {
  span.start < span.end <= missed.size
    and @panels.size == span.end - span.start
    and (every i in 0..@panels.size { @panels[i] == missed[span.start + i].name })
    and @from == missed[span.start].outline.centre()
    and @to == missed[span.end - 1].outline.centre()
}

spec fn rows_of(state: State, viewer: Viewer) -> SpecMap<(Text, Text), Private<Row>> {
  state.rows.all().under(viewer.site_id()).rows_left()
}

// Counts the panels that are covered if `wanted` is true, and otherwise those that aren't.
spec fn count_panels(
  rows: SpecMap<(Text, Text), Private<Row>>,
  viewer: Viewer,
  covered: Coverage,
  wanted: Bool,
) -> Int {
  rows.entry_list().sum(entry => {
    if viewer.read(entry.value) is some(row) { count_in(row, covered, wanted) } else { 0 }
  })
}

spec fn count_in(row: Row, covered: Coverage, wanted: Bool) -> Int {
  row.panels.count(panel => covered.covers(panel.outline) == wanted)
}
