// The routes that say what a survey shows.
import error
import format { Flat }
import json { Json }
import server/http { Request, Response, SignedIn }
import server/verbs { Verbs }
import ./access
import ./findings { PanelsInRow }
import ./paging { Listing, Wanted }
import ./picture_routes { PictureResponse }
import ./plans
import ./state { database }
import ./views

pub fn add_routes(edit router: http.Router<Text>) {
  // On the largest sites these take about a second, which is past a request's usual CPU limit.
  router.with(http.Options { slow: :finish }, group => {
    group.read("GET /sites/:site/surveys/:survey/pictures/:picture", show_picture)
    group.read("GET /sites/:site/surveys/:survey/repeat-plan", show_plan)
  })

  router.read("GET /sites/:site/rows/:row/panels/:panel/views", list_views)
}

data PictureFindings is Json {
  picture: Flat<PictureResponse>,
  is_sharp_enough: Bool,
  shows: List<PanelsInRow>,
}

fn show_picture(
  caller: SignedIn<Text>,
  request: Request,
  site: Str,
  survey: Str,
  picture: Str,
) -> PictureFindings {
  database.read(request, state => {
    viewer = access.viewer_for(state, caller, site)
    found = access.picture(state, viewer, survey, picture)
    min_sharpness = access.survey(state, viewer, survey).min_sharpness
    PictureFindings {
      picture: Flat(picture_routes.describe(site, survey, picture, found)),
      is_sharp_enough: found.shot.is_sharp_enough(min_sharpness),
      shows: findings.panels_within(state, viewer, found.shot.footprint),
    }
  })
}

// The plan isn't sent in pages, so that all of it describes the survey at one moment.
fn show_plan(caller: SignedIn<Text>, request: Request, site: Str, survey: Str) -> Response {
  database.read(request, state => {
    // It's encoded in here, where a large one doesn't hold up other requests.
    http.json_of(200, plans.for_survey(state, access.viewer_for(state, caller, site), survey))
  })
}

// `picture` is null if none shows the whole panel. If it's too blurred, `is_covered` is false.
data ViewResponse { survey: Text, survey_name: Text, is_covered: Bool, picture: PictureResponse? }
ViewResponse is Json { writes_null = true }

// The best view from each survey, newest first.
fn list_views(
  caller: SignedIn<Text>,
  request: Request,
  site: Str,
  row: Str,
  panel: Str,
  wanted: Wanted,
) -> Listing<ViewResponse> {
  database.read(request, state => {
    viewer = access.viewer_for(state, caller, site)
    panels = access.row(state, viewer, row).panels
    outline = error.found(panels.first_where(it => it.name == panel)).outline
    surveys = state.surveys.all().under(site).reversed()
    paging.listing(surveys.page(wanted.from, wanted.limit, ((_, survey_id), stored) => {
      survey = viewer.open(stored)
      best = views.best(state, viewer, survey_id, outline)
      ViewResponse {
        survey: survey_id,
        survey_name: survey.name,
        is_covered: best is some(view) and view.shot.is_sharp_enough(survey.min_sharpness),
        picture: best.map(view => {
          picture = access.picture(state, viewer, survey_id, view.picture_id)
          picture_routes.describe(site, survey_id, view.picture_id, picture)
        }),
      }
    }))
  })
}
