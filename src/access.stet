// Who may do what. Handlers look inside a site's rows only through these functions, and don't test
// the caller themselves.
import error
import server/http
import server/private_rows { Private, Reader }
import server/saved_state { Tx }
import ./layout { Row }
import ./site { Role, Site }
import ./state { State }
import ./survey { Picture, Survey }

// One of a site's crew, all of whom may see everything in it.
pub check Viewer { reader: Reader }

// A site that the caller isn't part of gets 404, as if it didn't exist.
pub fn viewer_for(state: State, caller: http.SignedIn<Text>, site_id: Str) -> Viewer {
  claim succeeds == (state.role(site_id, caller.id) is not none)
  claim if succeeds { result.site_id() == site_id }

  _ = error.found(state.role(site_id, caller.id))
  Viewer { reader: private_rows.read_as(site_id) }
}

pub type Action = manage | handle_pictures | leave

table may(role: Role, action: Action) -> Bool {
  :manager | _                => true
  :pilot   | :handle_pictures => true
  _        | :leave           => true
  _        | _                => false
}

// The same for whoever a change is for. It fails with 403 if their role doesn't allow the action.
pub fn writer_for(state: State, tx: Tx, site_id: Str, action: Action) -> Viewer {
  claim succeeds == (state.role(site_id, tx.user_id) is some(role) and may(role, action))
  claim if succeeds { result.site_id() == site_id }

  role = error.found(state.role(site_id, tx.user_id))
  if not may(role, action) {
    fail error.forbidden("A {role} can't do that.", code: "not_allowed")
  }

  Viewer { reader: private_rows.read_as(site_id) }
}

// The same for taking the person with this name out of the crew. Anyone may leave it, and only a
// manager may dismiss someone else.
pub fn remover_for(state: State, tx: Tx, site_id: Str, name: Str) -> Viewer {
  is_leaving = tx.members.any_by_name(name)?.id == tx.user_id
  writer_for(state, tx, site_id, if is_leaving { :leave } else { :manage })
}

pub fn Viewer.site_id(self) -> Str { @reader.owner }

// Returns none if the row is another site's.
pub fn Viewer.read<T>(self, stored: Private<T>) -> read T? { stored.read(@reader) }

// Looks inside a row that was found under the viewer's site.
pub fn Viewer.open<T>(self, stored: Private<T>) -> read T {
  @read(stored) else panic("a row belongs to the site that its key names")
}

pub fn site(state: State, viewer: Viewer) -> Site { error.found(state.sites.get(viewer.site_id())) }

pub fn row(state: State, viewer: Viewer, name: Str) -> Row {
  stored = error.found(state.rows.get((viewer.site_id(), name)))
  viewer.open(stored)
}

pub fn survey(state: State, viewer: Viewer, id: Str) -> Survey {
  // The claims about coverage get the survey's sharpness from here, so they can't see a slip in it.
  claim succeeds == (state.surveys.row((viewer.site_id(), id)) is not none)
  claim if succeeds {
    state.surveys.row((viewer.site_id(), id)) is some(stored) and viewer.read(stored) == result
  }

  stored = error.found(state.surveys.get((viewer.site_id(), id)))
  viewer.open(stored)
}

pub fn picture(state: State, viewer: Viewer, survey_id: Str, id: Str) -> Picture {
  claim succeeds == (state.pictures.row((viewer.site_id(), survey_id, id)) is not none)
  claim if succeeds {
    state.pictures.row((viewer.site_id(), survey_id, id)) is some(stored)
      and viewer.read(stored) == result
  }

  stored = error.found(state.pictures.get((viewer.site_id(), survey_id, id)))
  viewer.open(stored)
}

// An outsider is refused in the same words whatever is stored, so they can't tell if a site exists.
pub fn refusal_hides_the_site(
  one: State,
  other: State,
  caller: http.SignedIn<Text>,
  tx: Tx,
  site_id: Str,
  action: Action,
) -> ProofOnly<Bool> fails nothing {
  require one.role(site_id, caller.id) is none, other.role(site_id, caller.id) is none
  require one.role(site_id, tx.user_id) is none, other.role(site_id, tx.user_id) is none
  claim result

  reads = (
    refusal(() => viewer_for(one, caller, site_id)),
    refusal(() => viewer_for(other, caller, site_id)),
  )
  writes = (
    refusal(() => writer_for(one, tx, site_id, action)),
    refusal(() => writer_for(other, tx, site_id, action)),
  )
  proof_only(identical(reads.0, reads.1) and identical(writes.0, writes.1))
}

fn refusal(admit: fn() -> Viewer fails error.Error) -> error.Error? {
  _ = admit() catch failure { return failure }
  none
}
