// The routes that say what a survey shows.
import server/http { Request, SignedIn }
import server/verbs { Verbs }
import ./access
import ./findings { RepeatPlan }
import ./state { database }

pub fn add_routes(edit router: http.Router<Text>) {
  router.read("GET /sites/:site/surveys/:survey/repeat-plan", show_plan)
}

// The plan isn't sent in pages, so that all of it describes the survey at one moment.
fn show_plan(caller: SignedIn<Text>, request: Request, site: Str, survey: Str) -> RepeatPlan {
  database.read(request, state => {
    findings.repeat_plan(state, access.viewer_for(state, caller, site), survey)
  })
}
