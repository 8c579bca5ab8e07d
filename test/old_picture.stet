// Checks that a picture that's too large to upload today still counts, if it was saved before.
//
// The build of b950a71 wrote support/old_data. It has Ann's site, whose one panel is the square
// from (1000, 600) to (1001, 601), and a survey whose one picture is 2,000 m by 1,250 m.
import io
import json { Json }
import web
import ./support/farm { Plan }
import ./support/server

const old_files = embed "support/old_data/"

data Item is Json { id: Text }
data View is Json { is_covered: Bool, picture: Item? }
data Listing<T> { items: List<T> }
Listing<T: Json> is Json

fn only_id(api: web.Client, path: Url) -> Text {
  [item] = api.get_json<Listing<Item>>(path).items else panic("the list doesn't have just one item")
  item.id
}

fn counts(api: web.Client, site: Str, survey: Str) -> (Int, Int) {
  plan = api.get_json<Plan>("/sites/{site}/surveys/{survey}/repeat-plan")
  (plan.covered_count, plan.missed_count)
}

fn main() {
  folder: Path = "data"
  io.make_folders("data/blobs")
  for (name, bytes) in old_files {
    io.save(folder.inside(name) else panic("the names are plain"), bytes)
  }

  running = server.start()
  api = server.log_in()
  site = only_id(api, "/sites")
  survey = only_id(api, "/sites/{site}/surveys")
  id = only_id(api, "/sites/{site}/surveys/{survey}/pictures")

  image = api.request("/sites/{site}/surveys/{survey}/pictures/{id}/image", web.Request {})
  if image.body.utf8() != "II* a picture of the whole site" { panic("the picture changed") }
  views = api.get_json<Listing<View>>("/sites/{site}/rows/A/panels/1/views")
  if views.items != [View { is_covered: true, picture: Item { id } }] { panic("the view is wrong") }
  if counts(api, site, survey) != (1, 0) { panic("the panel isn't covered") }

  removal = web.Request { method: "DELETE" }
  removed = api.request("/sites/{site}/surveys/{survey}/pictures/{id}", removal)
  if removed.status != 204 or counts(api, site, survey) != (0, 1) { panic("it wasn't removed") }
  server.stop(running, 10s)
}
