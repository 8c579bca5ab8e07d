// The routes for the people who work on a site.
import error
import json { Json }
import server/http { Request, Response, SignedIn }
import server/members { Member, Members }
import server/saved_state { Tx }
import server/verbs { Verbs }
import ./access
import ./paging { Listing }
import ./site { Role, Site }
import ./state { database, State }

pub fn add_routes(edit router: http.Router<Text>) {
  router.read("GET /sites/:site/crew", list)
  router.write("PUT /sites/:site/crew/:name", set_role)
  router.write("DELETE /sites/:site/crew/:name", dismiss)
}

data NewRole is Json { role: Role }
data PersonResponse is Json { name: Text, role: Role }

fn list(caller: SignedIn<Text>, request: Request, site: Str) -> Listing<PersonResponse> {
  crew = database.read(request, state => {
    access.site(state, access.viewer_for(state, caller, site)).crew
  })

  accounts = database.members()
  people = crew.map((id, role) => {
    account = accounts.get(id) else panic("an account is never removed")
    PersonResponse { name: account.name, role }
  })

  Listing { items: people, next: none }
}

fn set_role(
  caller: SignedIn<Text>,
  request: Request,
  site: Str,
  name: Str,
  new: NewRole,
) -> Response {
  database.write(request, caller, (state, tx) => {
    change_role(edit state, edit tx, site, name, new.role)
    http.empty(204)
  })
}

fn dismiss(caller: SignedIn<Text>, request: Request, site: Str, name: Str) -> Response {
  database.write(request, caller, (state, tx) => {
    change_role(edit state, edit tx, site, name, none)
    http.empty(204)
  })
}

// With no role, it takes the person out of the crew.
fn change_role(edit state: State, edit tx: Tx, site_id: Str, name: Str, role: Role?) {
  is_leaving = role is none and tx.members.any_by_name(name)?.id == tx.user_id
  action: access.Action = if is_leaving { :leave } else { :manage }
  var changed = access.site(state, access.writer_for(state, tx, site_id, action))
  account = account_named(tx.members, changed, name) else fail error.new(
    404,
    "No account has that name, or the name is an email address.",
    code: "no_such_account",
  )

  if role is some(new_role) {
    changed.crew[account.id] = new_role
  } else {
    _ = error.found(changed.crew.swap_remove(account.id))

    // Otherwise they could still get an old reply, by repeating its idempotency key.
    tx.withhold_stored_responses(account.id)
  }

  state.sites.put(site_id, changed)
}

// Anyone can sign up under an email address, so that isn't enough to be added to a crew. But a
// founder may have such a name, and everyone who's already in the crew has to be found.
fn account_named(accounts: Members, site: Site, name: Str) -> Member? {
  if accounts.any_by_name(name) is some(account) and site.crew.has(account.id) { return account }
  accounts.by_name(name)
}
