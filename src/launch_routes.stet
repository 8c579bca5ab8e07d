// The routes for a site's launch points.
import error
import json { Json }
import server/http { Request, Response, SignedIn }
import server/private_rows { Private }
import server/verbs { Verbs }
import ./access
import ./ground { Coordinate, Point }
import ./layout
import ./paging { Listing, Wanted }
import ./site { LaunchPoint }
import ./state { database }

pub fn add_routes(edit router: http.Router<Text>) {
  router.write("PUT /sites/:site/launch-points/:name", put)
  router.read("GET /sites/:site/launch-points", list)
  router.write("DELETE /sites/:site/launch-points/:name", delete)
}

data LaunchPointResponse is Json { name: Text, x: Coordinate, y: Coordinate }

fn describe(name: Str, place: Point) -> LaunchPointResponse {
  LaunchPointResponse { name, x: place.x, y: place.y }
}

fn put(caller: SignedIn<Text>, request: Request, site: Str, name: Str, place: Point) -> Response {
  label = layout.read_label("name", name)
  database.write(request, caller, (state, tx) => {
    _ = access.writer_for(state, tx, site, :manage)
    state.launch_points.put((site, label), Private(site, LaunchPoint { place }))
    http.json_of(200, describe(label, place))
  })
}

fn list(
  caller: SignedIn<Text>,
  request: Request,
  site: Str,
  wanted: Wanted,
) -> Listing<LaunchPointResponse> {
  database.read(request, state => {
    viewer = access.viewer_for(state, caller, site)
    points = state.launch_points.all().under(site)
    paging.listing(points.page(wanted.from, wanted.limit, ((_, name), stored) => {
      describe(name, viewer.open(stored).place)
    }))
  })
}

fn delete(caller: SignedIn<Text>, request: Request, site: Str, name: Str) -> Response {
  database.write(request, caller, (state, tx) => {
    _ = access.writer_for(state, tx, site, :manage)
    _ = error.found(state.launch_points.get((site, name)))
    state.launch_points.remove((site, name))
    http.empty(204)
  })
}
