// Runs the built server, and calls it. The program's path is in PROGRAM, and its address in URL.
import exec
import json { Json }
import settings
import web

// Starts the server, and waits until it says that it's ready.
pub fn start() -> exec.Child {
  program = settings.program("PROGRAM") else panic("PROGRAM isn't set")
  options = exec.Start { output: :pipe, overrides: exec.any_environment() }
  :started(server) = exec.start(program, options) else panic("the server didn't start")
  if Exec.stream(server, :output)?.next() is none { panic("the server didn't start") }
  server
}

// Asks the server to stop, and checks that it does so cleanly, and in time.
pub fn stop(take running: exec.Child, time_limit: Duration) {
  if exec.stop(running, :term, time_limit) is not :exited(0) {
    panic("the server didn't stop cleanly")
  }
}

data Joined is Json { token: Text }
data Made is Json { id: Text }

pub fn sign_up() -> web.Client { ann_by("/join") }
pub fn log_in() -> web.Client { ann_by("/login") }

fn ann_by(route: Url) -> web.Client {
  url = settings.url("URL") else panic("URL isn't set")
  var api = web.Client { site: web.site(url), timeout: 60s }
  token = api.post_json<Joined>(route, `{"name":"ann","password":"a long password"}`).token
  api.auth = web.bearer_from_secret(copy token, url)
  api
}

// Returns the new site's id.
pub fn add_site(api: web.Client) -> Text { api.post_json<Made>("/sites", `{"name":"Hilltop"}`).id }

// Returns the id of a new survey that needs a sharpness of 50.
pub fn add_survey(api: web.Client, site: Str) -> Text {
  api.post_json<Made>("/sites/{site}/surveys", `{"name":"May","min_sharpness":50}`).id
}

// Uploads a picture that's sharp enough, and returns its id.
pub fn upload(api: web.Client, site: Str, survey: Str, corners: Str, image: [u8]) -> Text {
  request = web.Request { method: "POST", body: :bytes("image/tiff", image) }
  reply =
    api.request("/sites/{site}/surveys/{survey}/pictures?corners={corners}&sharpness=80", request)
  json.decode<Made>(reply.body).id
}
