// The routes for a site's surveys.
import error
import json { Json }
import server/http { Created, Reply, Request, Response, SignedIn }
import server/private_rows { Private }
import server/verbs { Verbs }
import ./access
import ./coverage { Sharpness }
import ./paging { Listing, Wanted }
import ./site { Title }
import ./state { database }
import ./survey { Survey }

pub fn add_routes(edit router: http.Router<Text>) {
  router.write("POST /sites/:site/surveys", create)
  router.read("GET /sites/:site/surveys", list)
  router.write("PUT /sites/:site/surveys/:survey", revise)
  router.write("DELETE /sites/:site/surveys/:survey", delete)
}

data SurveyBody is Json { name: Title, min_sharpness: Sharpness }

fn SurveyBody.to_survey(self) -> Survey { Survey { name: @name, min_sharpness: @min_sharpness } }

data SurveyResponse is Json { id: Text, name: Text, min_sharpness: Sharpness }

fn describe(id: Str, survey: Survey) -> SurveyResponse {
  SurveyResponse { id, name: survey.name, min_sharpness: survey.min_sharpness }
}

fn create(caller: SignedIn<Text>, request: Request, site: Str, body: SurveyBody) -> Response {
  database.write(request, caller, (state, tx) => {
    _ = access.writer_for(state, tx, site, :manage)
    id = tx.new_id()
    state.surveys.insert((site, id), Private(site, body.to_survey()))
    Created(describe(id, body.to_survey())).respond()
  })
}

// The newest comes first.
fn list(
  caller: SignedIn<Text>,
  request: Request,
  site: Str,
  wanted: Wanted,
) -> Listing<SurveyResponse> {
  database.read(request, state => {
    viewer = access.viewer_for(state, caller, site)
    surveys = state.surveys.all().under(site).reversed()
    paging.listing(surveys.page(wanted.from, wanted.limit, ((_, id), stored) => {
      describe(id, viewer.open(stored))
    }))
  })
}

fn revise(
  caller: SignedIn<Text>,
  request: Request,
  site: Str,
  survey: Str,
  body: SurveyBody,
) -> Response {
  database.write(request, caller, (state, tx) => {
    _ = access.survey(state, access.writer_for(state, tx, site, :manage), survey)
    state.surveys.put((site, survey), Private(site, body.to_survey()))
    http.json_of(200, describe(survey, body.to_survey()))
  })
}

fn delete(caller: SignedIn<Text>, request: Request, site: Str, survey: Str) -> Response {
  database.write(request, caller, (state, tx) => {
    _ = access.survey(state, access.writer_for(state, tx, site, :manage), survey)
    if state.pictures.count_under((site, survey)) > 0 {
      fail error.conflict("Remove the survey's pictures first.", code: "has_pictures")
    }

    state.surveys.remove((site, survey))
    http.empty(204)
  })
}
