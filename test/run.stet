// Checks that the built server keeps the largest picture on a real disk, through a kill.
import exec
import web
import ./support/farm { area }
import ./support/server

const largest_picture = 100 << 20

fn main() {
  var running = server.start()
  api = server.sign_up()
  site = server.add_site(api)
  survey = server.add_survey(api, site)
  image = List.filled_by(largest_picture, i => u8(i % 251))
  id = server.upload(api, site, survey, area(0, 0, 9, 9), image)

  _ = exec.stop(running, :kill, 0s)
  running = server.start()
  download = web.Request { max_body: largest_picture }
  reply = api.request("/sites/{site}/surveys/{survey}/pictures/{id}/image", download)
  if reply.body != image { panic("the picture changed") }
  server.stop(running, 10s)
}
