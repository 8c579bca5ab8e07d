// The best view of a panel in a survey.
import ./access { Viewer }
import ./coverage { Shot }
import ./findings
import ./ground { Point, Quad }
import ./state { State }
import ./survey { Survey }
import ./tiles

pub data View { picture_id: Text, shot: Shot }

spec fn is_in_survey(state: State, viewer: Viewer, survey_id: Str, view: View) -> Bool {
  state.pictures.row((viewer.site_id(), survey_id, view.picture_id)) is some(stored)
    and viewer.read(stored) is some(picture)
    and picture.shot == view.shot
}

// Ids are in the order of the uploads.
spec fn View.is_as_good_as(self, other: View) -> Bool {
  @shot.sharpness > other.shot.sharpness
    or (@shot.sharpness == other.shot.sharpness and @picture_id <= other.picture_id)
}

// The sharpest picture that shows the whole panel, even if it isn't sharp enough to cover it. Of
// two that are equally sharp, it's the one that was uploaded first.
pub fn best(state: State, viewer: Viewer, survey_id: Str, panel: Quad) -> View? {
  claim if result is some(view) {
    is_in_survey(state, viewer, survey_id, view) and view.shot.footprint.contains(panel)
  }

  // No picture in the survey would have been better.
  claim every other: View {
    if is_in_survey(state, viewer, survey_id, other) and other.shot.footprint.contains(panel) {
      result is some(view) and view.is_as_good_as(other)
    }
  }

  sharpest(views_around(state, viewer, survey_id, panel.a), panel)
}

// A panel is covered just when its best view is sharp enough.
pub proof fn best_settles_coverage(
  state: State,
  viewer: Viewer,
  survey_id: Str,
  panel: Quad,
  survey: Survey,
) {
  require state.surveys.row((viewer.site_id(), survey_id)) is some(stored)
    and viewer.read(stored) == survey
  claim if best(state, viewer, survey_id, panel) returns found {
    findings.is_covered(state, viewer, survey_id, panel)
      == (found is some(view) and view.shot.sharpness >= survey.min_sharpness)
  }

  prove every key, stored in state.pictures.contents() {
    if key.0 == viewer.site_id() and key.1 == survey_id and viewer.read(stored) is some(picture) {
      is_in_survey(state, viewer, survey_id, View { picture_id: key.2, shot: picture.shot })
    }
  }
}

fn sharpest(views: [View], panel: Quad) -> View? {
  claim if result is some(view) { views.has(view) and view.shot.footprint.contains(panel) }
  claim every other in views {
    if other.shot.footprint.contains(panel) { result is some(view) and view.is_as_good_as(other) }
  }

  whole = views.filter(view => view.shot.footprint.contains(panel))
  whole.min_by(view => (-view.shot.sharpness.units, view.picture_id[..]))
}

// Looks up the pictures that may have this point, without going through the whole survey.
fn views_around(state: State, viewer: Viewer, survey_id: Str, point: Point) -> List<View> {
  claim every view in result { is_in_survey(state, viewer, survey_id, view) }
  claim every view: View {
    if is_in_survey(state, viewer, survey_id, view) and view.shot.footprint.has(point) {
      result.has(view)
    }
  }

  var found = List<View>()
  around = tiles.around(point)
  for at, tile in around {
    invariant every view: View {
      every i in 0..at {
        if is_in_survey(state, viewer, survey_id, view)
            and tiles.under(view.shot.footprint).has(around[i]) {
          found.has(view)
        }
      }
    }

    found.append(views_under(state, viewer, survey_id, tile))
  }

  prove every view: View {
    if is_in_survey(state, viewer, survey_id, view) and view.shot.footprint.has(point) {
      found.has(view)
    }
  } by {
    tiles.no_picture_is_missed(view.shot.footprint, point)
  }

  found
}

fn views_under(state: State, viewer: Viewer, survey_id: Str, tile: tiles.Tile) -> List<View> {
  claim every view in result { is_in_survey(state, viewer, survey_id, view) }
  claim every view: View {
    if is_in_survey(state, viewer, survey_id, view) and tiles.under(view.shot.footprint).has(tile) {
      result.has(view)
    }
  }

  keys = state.pictures.all_with_key(it => it.tile, (viewer.site_id(), survey_id, tile)).keys()
  prove every id: Text {
    if state.pictures.row((viewer.site_id(), survey_id, id)) is some(stored)
        and viewer.read(stored) is some(picture)
        and tiles.under(picture.shot.footprint).has(tile) {
      keys.has((viewer.site_id(), survey_id, id))
    }
  }

  keys.map(((_, _, id)) => {
    stored = state.pictures.get((viewer.site_id(), survey_id, id))
      else panic("the index has just found it")
    View { picture_id: id, shot: viewer.open(stored).shot }
  })
}
