// What a site's surveys show. It's worked out from the layout and the pictures as they are now, so
// nothing here can be out of date.
import json { Json }
import ./access { Viewer }
import ./coverage { Coverage, Shot }
import ./ground { Quad }
import ./layout { Label, Row }
import ./state { State }

pub data PanelsInRow is Json { row: Text, panels: List<Label> }

// The panels that a picture fully shows, however sharp it is.
pub fn panels_within(state: State, viewer: Viewer, footprint: Quad) -> List<PanelsInRow> {
  // Each row that's listed has just the panels that the picture shows, and has at least one.
  claim every group in result {
    row_named(state, viewer, group.row) is some(row)
      and row.has_within(footprint, group.panels)
      and not group.panels.is_empty()
  }

  // No row is listed twice, and one is only left out if the picture shows none of its panels.
  claim result.all_distinct(group => group.row)
  claim every name: Text {
    if row_named(state, viewer, name) is some(row) {
      row.has_within(footprint, []) or any group in result { group.row == name }
    }
  }

  var shown = List<PanelsInRow>()
  for entry in state.rows.all().under(viewer.site_id()) {
    invariant every group in shown {
      row_named(state, viewer, group.row) is some(row)
        and row.has_within(footprint, group.panels)
        and not group.panels.is_empty()
    }

    invariant every group in shown { not _rest.rows_left().has((viewer.site_id(), group.row)) }
    invariant shown.all_distinct(group => group.row)
    invariant every name: Text {
      if row_named(state, viewer, name) is some(row) {
        _rest.rows_left().has((viewer.site_id(), name))
          or row.has_within(footprint, [])
          or any group in shown { group.row == name }
      }
    }

    panels = viewer.open(entry.value()).names_within(footprint)
    if not panels.is_empty() { shown.push(PanelsInRow { row: entry.key().1, panels }) }
  }

  shown
}

pub spec fn row_named(state: State, viewer: Viewer, name: Str) -> Row? {
  viewer.read(try state.rows.row((viewer.site_id(), name)))
}

// The spec's rule, said of what's stored: one picture in this very survey is as sharp as the survey
// needs, and contains the panel's four corners.
pub spec fn is_covered(state: State, viewer: Viewer, survey_id: Str, panel: Quad) -> Bool {
  state.surveys.row((viewer.site_id(), survey_id)) is some(stored_survey)
    and viewer.read(stored_survey) is some(survey)
    and any key, stored in state.pictures.contents() {
      key.0 == viewer.site_id()
        and key.1 == survey_id
        and viewer.read(stored) is some(picture)
        and picture.shot.sharpness >= survey.min_sharpness
        and picture.shot.footprint.contains(panel)
    }
}

pub fn coverage_of(state: State, viewer: Viewer, survey_id: Str) -> Coverage {
  claim succeeds == (state.surveys.row((viewer.site_id(), survey_id)) is not none)
  claim if succeeds {
    every panel: Quad {
      result.covers(panel) == is_covered(state, viewer, survey_id, panel)
    }
  }

  min_sharpness = access.survey(state, viewer, survey_id).min_sharpness
  Coverage(shots_in(state, viewer, survey_id), min_sharpness)
}

fn shots_in(state: State, viewer: Viewer, survey_id: Str) -> List<Shot> {
  // Pictures from another survey never fill a gap, and none of this one's is overlooked.
  claim every shot in result {
    any key, stored in state.pictures.contents() {
      key.0 == viewer.site_id() and key.1 == survey_id and viewer.read(stored)?.shot == shot
    }
  }

  claim every key, stored in state.pictures.contents() {
    if key.0 == viewer.site_id() and key.1 == survey_id {
      viewer.read(stored) is some(picture) and result.has(picture.shot)
    }
  }

  pictures = state.pictures.all().under((viewer.site_id(), survey_id)).to_list()
  pictures.map(((_, stored)) => viewer.open(stored).shot)
}
