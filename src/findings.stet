// What a site's surveys show. It's worked out from the layout and the pictures as they are now, so
// nothing here can be out of date.
import json { Json }
import ./access { Viewer }
import ./coverage { Coverage, Shot }
import ./ground { Point, Quad }
import ./layout { Label, Panel, Row }
import ./runs
import ./state { State }

pub data PanelsInRow is Json { row: Text, panels: List<Label> }

// The panels that a picture fully shows, however sharp it is.
pub fn panels_within(state: State, viewer: Viewer, footprint: Quad) -> List<PanelsInRow> {
  // Each row that's listed has just the panels that the picture shows, and has at least one.
  claim every group in result {
    row_named(state, viewer, group.row) is some(row)
      and row.has_within(footprint, group.panels)
      and not group.panels.is_empty()
  }

  // No row is listed twice, and one is only left out if the picture shows none of its panels.
  claim result.all_distinct(group => group.row)
  claim every name: Text {
    if row_named(state, viewer, name) is some(row) {
      row.has_within(footprint, []) or any group in result { group.row == name }
    }
  }

  var shown = List<PanelsInRow>()
  for entry in state.rows.all().under(viewer.site_id()) {
    invariant every group in shown {
      row_named(state, viewer, group.row) is some(row)
        and row.has_within(footprint, group.panels)
        and not group.panels.is_empty()
    }

    invariant every group in shown { not _rest.rows_left().has((viewer.site_id(), group.row)) }
    invariant shown.all_distinct(group => group.row)
    invariant every name: Text {
      if row_named(state, viewer, name) is some(row) {
        _rest.rows_left().has((viewer.site_id(), name))
          or row.has_within(footprint, [])
          or any group in shown { group.row == name }
      }
    }

    panels = viewer.open(entry.value()).names_within(footprint)
    if not panels.is_empty() { shown.push(PanelsInRow { row: entry.key().1, panels }) }
  }

  shown
}

spec fn row_named(state: State, viewer: Viewer, name: Str) -> Row? {
  viewer.read(try state.rows.row((viewer.site_id(), name)))
}

// `from` and `to` are the centres of the first and last panels.
pub data RepeatRun is Json { row: Text, panels: List<Label>, from: Point, to: Point }

pub data RepeatPlan is Json {
  covered_count: Int = 0,
  missed_count: Int = 0,
  runs: List<RepeatRun> = [],
}

pub fn repeat_plan(state: State, viewer: Viewer, survey_id: Str) -> RepeatPlan {
  covered = coverage_of(state, viewer, survey_id)
  var plan = RepeatPlan {}, panel_count = 0
  for entry in state.rows.all().under(viewer.site_id()) {
    (_, row_name) = entry.key()
    row = viewer.open(entry.value())
    panel_count += row.panels.size
    for run in runs.along(row, covered) {
      plan.runs.push(repeat_run(row_name, row.panels[run.start..run.end]))
    }
  }

  plan.missed_count = plan.runs.sum(run => run.panels.size)
  plan.covered_count = panel_count - plan.missed_count
  plan
}

fn repeat_run(row: Str, panels: [Panel]) -> RepeatRun {
  require not panels.is_empty()

  RepeatRun {
    row,
    panels: panels.map(panel => panel.name),
    from: panels[0].outline.centre(),
    to: panels[panels.size - 1].outline.centre(),
  }
}

fn coverage_of(state: State, viewer: Viewer, survey_id: Str) -> Coverage {
  claim if access.survey(state, viewer, survey_id) returns survey {
    succeeds and every panel: Quad {
      result.covers(panel)
        == coverage.is_covered(panel, shots_in(state, viewer, survey_id), survey.min_sharpness)
    }
  }

  min_sharpness = access.survey(state, viewer, survey_id).min_sharpness
  Coverage(shots_in(state, viewer, survey_id), min_sharpness)
}

fn shots_in(state: State, viewer: Viewer, survey_id: Str) -> List<Shot> {
  // Pictures from another survey never fill a gap, and none of this one's is overlooked.
  claim every shot in result {
    any key, stored in state.pictures.contents() {
      key.0 == viewer.site_id() and key.1 == survey_id and viewer.open(stored).shot == shot
    }
  }

  claim every key, stored in state.pictures.contents() {
    if key.0 == viewer.site_id() and key.1 == survey_id { result.has(viewer.open(stored).shot) }
  }

  pictures = state.pictures.all().under((viewer.site_id(), survey_id)).to_list()
  pictures.map(((_, stored)) => viewer.open(stored).shot)
}
