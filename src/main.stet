// An HTTP store of drone pictures of solar farms. NOTES.md lists the rules that must always hold.

import cores
import settings
import system
import server/account
import server/auth
import server/config
import server/http
import server/members
import server/private_rows
import server/saved_state
import ./access
import ./accounts
import ./crew_routes
import ./finding_routes
import ./join_code
import ./launch_routes
import ./layout_routes
import ./picture_routes
import ./site_routes
import ./state { database }
import ./survey_routes

// What a site has saved can only be read for one of its crew.
claim never uses private_rows.read_as except [access.viewer_for, access.writer_for]

// Every account comes from the route that asks for the join code. These are the ways that
// server/members has of making one.
claim never uses members.sign_up_by_name except [accounts.join]
claim never uses account.sign_up_with_rules except [members.sign_up_by_name]
claim never uses members.add_account
claim never uses members.add_admin_from_env
claim never uses members.add_admin_from_env_with
claim never uses members.sign_up_with_identity
claim never uses members.sign_up_as_guest

fn add_routes(edit router: http.Router<Text>) {
  accounts.add_routes(edit router)
  site_routes.add_routes(edit router)
  crew_routes.add_routes(edit router)
  layout_routes.add_routes(edit router)
  launch_routes.add_routes(edit router)
  survey_routes.add_routes(edit router)
  picture_routes.add_routes(edit router)
  finding_routes.add_routes(edit router)
  router.health("/healthz", () => true)
}

fn sign_in(request: http.SignInRequest) -> auth.SignIn<Text> {
  members.identify_caller(request, database.members())
}

// HOSTS lists the names that the server answers to, DATA is the folder for its data, and JOIN_CODE
// is what people need to sign up.
fn main() {
  system.private_file_modes()  // so that this machine's other users can't read what it saves
  host = settings.host("HOST") else "127.0.0.1"
  port = settings.port("PORT") else 8080
  code = join_code.from_settings()
  http_config = http.Config { max_body: 65_536 }

  // Check the settings first, since opening the data may upgrade it, and that can't be undone.
  http_config.validate(host)
  with saved_state.Store = database.open(state.store_options),
      settings.Given = settings.give(code) {
    cores.each(config.core_count(port), _ => {
      http.serve(
        host,
        port,
        http_config,
        sign_in,
        http.coded_errors,
        add_routes,
        store: database.upkeep(),
      )
    })
  }
}
