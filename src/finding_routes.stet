// The routes that say what a survey shows.
import error
import format { Flat }
import json { Json }
import url
import server/http { Request, Response, SignedIn }
import server/verbs { Verbs }
import ./access { Viewer }
import ./findings { PanelsInRow }
import ./flight_plans
import ./ground { Quad }
import ./paging { Listing, Wanted }
import ./passes { Battery, Range, Turn }
import ./picture_routes { PictureResponse }
import ./plans
import ./state { database, State }
import ./views

pub fn add_routes(edit router: http.Router<Text>) {
  // On the largest sites these take about a second, which is past a request's usual CPU limit.
  router.with(http.Options { slow: :finish }, group => {
    group.read("GET /sites/:site/surveys/:survey/pictures/:picture", show_picture)
    group.read("GET /sites/:site/surveys/:survey/repeat-plan", show_plan)
  })

  // If each of 500,000 panels is a flight by itself, this also needs more than the usual 256 MiB.
  router.with(http.Options { slow: :finish, memory: 1 << 30 }, group => {
    group.read("GET /sites/:site/surveys/:survey/flights", show_flights)
  })

  router.read("GET /sites/:site/rows/:row/panels/:panel/views", list_views)
}

data PictureFindings is Json {
  picture: Flat<PictureResponse>,
  is_sharp_enough: Bool,
  shows: List<PanelsInRow>,
}

fn show_picture(
  caller: SignedIn<Text>,
  request: Request,
  site: Str,
  survey: Str,
  picture: Str,
) -> PictureFindings {
  database.read(request, state => {
    findings_for(state, access.viewer_for(state, caller, site), survey, picture)
  })
}

fn findings_for(state: State, viewer: Viewer, survey_id: Str, id: Str) -> PictureFindings {
  claim if access.picture(state, viewer, survey_id, id) returns picture
      and access.survey(state, viewer, survey_id) returns survey {
    succeeds
      and result.is_sharp_enough == (picture.shot.sharpness >= survey.min_sharpness)
      and result.shows == findings.panels_within(state, viewer, picture.shot.footprint)
  }

  found = access.picture(state, viewer, survey_id, id)
  min_sharpness = access.survey(state, viewer, survey_id).min_sharpness
  PictureFindings {
    picture: Flat(picture_routes.describe(viewer.site_id(), survey_id, id, found)),
    is_sharp_enough: found.shot.is_sharp_enough(min_sharpness),
    shows: findings.panels_within(state, viewer, found.shot.footprint),
  }
}

// The plan isn't sent in pages, so that all of it describes the survey at one moment.
fn show_plan(caller: SignedIn<Text>, request: Request, site: Str, survey: Str) -> Response {
  database.read(request, state => {
    // It's encoded in here, where a large one doesn't hold up other requests.
    http.json_of(200, plans.for_survey(state, access.viewer_for(state, caller, site), survey))
  })
}

data FlightsQuery is http.Query { range: Range, turn: Turn = 0 }

// The library ignores unknown names, but a misspelt `turn` would give flights that are too long.
fn refuse_unknown_names(request: Request) {
  query = request.target().cut('?').1 else return
  for param in url.parse_query(query) {
    if param.name is not "range" | "turn" {
      unknown =
        error.bad_request("isn't known here, so use only range and turn", code: "unknown_name")
      fail error.with_field(unknown, param.name)
    }
  }
}

fn show_flights(
  caller: SignedIn<Text>,
  request: Request,
  site: Str,
  survey: Str,
  query: FlightsQuery,
) -> Response {
  refuse_unknown_names(request)
  battery = Battery { range: query.range, turn: query.turn }
  database.read(request, state => {
    viewer = access.viewer_for(state, caller, site)
    http.json_of(200, flight_plans.for_survey(state, viewer, survey, battery))
  })
}

// `picture` is null if none shows the whole panel. If it's too blurred, `is_covered` is false.
data ViewResponse { survey: Text, survey_name: Text, is_covered: Bool, picture: PictureResponse? }
ViewResponse is Json { writes_null = true }

// The best view from each survey, newest first.
fn list_views(
  caller: SignedIn<Text>,
  request: Request,
  site: Str,
  row: Str,
  panel: Str,
  wanted: Wanted,
) -> Listing<ViewResponse> {
  database.read(request, state => {
    viewer = access.viewer_for(state, caller, site)
    outline = outline_of(state, viewer, row, panel)
    surveys = state.surveys.all().under(site).reversed()
    paging.listing(surveys.page(wanted.from, wanted.limit, ((_, survey_id), _) => {
      view_from(state, viewer, survey_id, outline)
    }))
  })
}

fn outline_of(state: State, viewer: Viewer, row_name: Str, name: Str) -> Quad {
  claim if findings.row_named(state, viewer, row_name) is some(row)
      and any panel in row.panels { panel.name == name } {
    succeeds and any panel in row.panels { panel.name == name and panel.outline == result }
  } else {
    fails
  }

  error.found(access.row(state, viewer, row_name).panels.first_where(it => it.name == name)).outline
}

fn view_from(state: State, viewer: Viewer, survey_id: Str, panel: Quad) -> ViewResponse {
  claim succeeds == (state.surveys.row((viewer.site_id(), survey_id)) is not none)

  // The plan is proved against the same rule, so the two always agree.
  claim if succeeds {
    result.survey == survey_id
      and result.is_covered == findings.is_covered(state, viewer, survey_id, panel)
  }

  claim if succeeds {
    result.picture?.id == views.best(state, viewer, survey_id, panel)?.picture_id
  }

  survey = access.survey(state, viewer, survey_id)
  best = views.best(state, viewer, survey_id, panel)
  proof views.best_settles_coverage(state, viewer, survey_id, panel, survey)
  ViewResponse {
    survey: survey_id,
    survey_name: survey.name,
    is_covered: best is some(view) and view.shot.is_sharp_enough(survey.min_sharpness),
    picture: best.map(view => {
      picture = access.picture(state, viewer, survey_id, view.picture_id)
      picture_routes.describe(viewer.site_id(), survey_id, view.picture_id, picture)
    }),
  }
}
