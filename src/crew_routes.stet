// The routes for the people who work on a site.
import error
import json { Json }
import server/http { Request, Response, SignedIn }
import server/members { Member, Members }
import server/verbs { Verbs }
import ./access
import ./paging { Listing }
import ./site { Role, Site }
import ./state { database }

pub fn add_routes(edit router: http.Router<Text>) {
  router.read("GET /sites/:site/crew", list)
  router.write("PUT /sites/:site/crew/:name", set_role)
  router.write("DELETE /sites/:site/crew/:name", remove)
}

data NewRole is Json { role: Role }
data PersonResponse is Json { name: Text, role: Role }

fn list(caller: SignedIn<Text>, request: Request, site: Str) -> Listing<PersonResponse> {
  crew = database.read(request, state => {
    access.site(state, access.viewer_for(state, caller, site)).crew
  })

  accounts = database.members()
  people = crew.map((id, role) => {
    account = accounts.get(id) else panic("an account is never removed")
    PersonResponse { name: account.name, role }
  })

  Listing { items: people, next: none }
}

fn set_role(
  caller: SignedIn<Text>,
  request: Request,
  site: Str,
  name: Str,
  new: NewRole,
) -> Response {
  database.write(request, caller, (state, tx) => {
    var changed = access.site(state, access.writer_for(state, tx, site, :manage))
    account = account_named(tx.members, changed, name)
    changed.crew[account.id] = new.role
    state.sites.put(site, changed)
    http.empty(204)
  })
}

fn remove(caller: SignedIn<Text>, request: Request, site: Str, name: Str) -> Response {
  database.write(request, caller, (state, tx) => {
    var changed = access.site(state, access.remover_for(state, tx, site, name))
    account = account_named(tx.members, changed, name)
    _ = error.found(changed.crew.swap_remove(account.id))
    state.sites.put(site, changed)

    // Otherwise they could still get an old reply, by repeating its idempotency key.
    tx.withhold_stored_responses(account.id)
    http.empty(204)
  })
}

// Anyone can sign up under an email address, so that isn't enough to be added to a crew. But a
// founder may have such a name, and everyone who's already in the crew has to be found.
fn account_named(accounts: Members, site: Site, name: Str) -> Member {
  if accounts.any_by_name(name) is some(account) and site.crew.has(account.id) { return account }
  accounts.by_name(name) else fail error.new(
    404,
    "No account has that name, or the name is an email address.",
    code: "no_such_account",
  )
}
