// The routes for sites.
import json { Json }
import server/http { Created, Reply, Request, Response, SignedIn }
import server/verbs { Verbs }
import ./paging { Listing, Wanted }
import ./site { Role, Site, Title }
import ./state { database }

pub fn add_routes(edit router: http.Router<Text>) {
  router.write("POST /sites", create)
  router.read("GET /sites", list)
}

data NewSite is Json { name: Title }

// `role` is the caller's.
data SiteResponse is Json { id: Text, name: Text, role: Role }

fn create(caller: SignedIn<Text>, request: Request, new: NewSite) -> Response {
  database.write(request, caller, (state, tx) => {
    id = tx.new_id()
    state.sites.insert(id, Site(new.name, tx.user_id))
    Created(SiteResponse { id, name: new.name, role: :manager }).respond()
  })
}

fn list(caller: SignedIn<Text>, request: Request, wanted: Wanted) -> Listing<SiteResponse> {
  database.read(request, state => {
    sites = state.sites.all_with_key(it => it.member, caller.id)
    paging.listing(sites.page(wanted.from, wanted.limit, (id, site) => {
      SiteResponse { id, name: site.name, role: try site.crew.get(caller.id) }
    }))
  })
}
