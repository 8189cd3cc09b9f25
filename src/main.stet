// The Front Office League: an HTTP service for a basketball league of trades and draft picks.
// NOTES.md lists what must never happen, and README.md says what stops each of those things.

import cores
import settings
import system
import server/auth
import server/config
import server/http
import server/members
import server/saved_state
import ./accounts
import ./calendar
import ./draft_routes
import ./free_agent_routes
import ./join_code
import ./league_routes
import ./manager_routes
import ./privacy
import ./rules_routes
import ./season_routes
import ./state { database }
import ./trade_routes

// Nobody signs up unless the door has admitted the code in their own request. package.stet rules
// out server/members' other ways to make an account.
claim before members.sign_up_by_name(request, _) { accounts.require_join_code(request) returned _ }

fn add_routes(edit router: http.Router<Text>) {
  accounts.add_routes(edit router)
  league_routes.add_routes(edit router)
  manager_routes.add_routes(edit router)
  rules_routes.add_routes(edit router)
  trade_routes.add_routes(edit router)
  draft_routes.add_routes(edit router)
  free_agent_routes.add_routes(edit router)
  season_routes.add_routes(edit router)
  router.health("/healthz", () => true)
}

fn sign_in(request: http.SignInRequest) -> auth.SignIn<Text> {
  members.identify_caller(request, database.members())
}

// HOSTS lists the names that the server answers to, and DATA is the folder for its data.
fn main() {
  system.private_file_modes()  // so that this machine's other users can't read what it saves
  host = settings.host("HOST") else "127.0.0.1"
  port = settings.port("PORT") else 8080
  schedule = calendar.from_settings()
  door = join_code.from_settings()

  http_config = http.Config { max_body: 65_536, logged_params: ["league_id", "trade_id"] }

  // Check the settings first, since opening the data may upgrade it, and that can't be undone.
  http_config.validate(host)
  with saved_state.Store = database.open(),
      settings.Given = settings.give(schedule),
      settings.Given = settings.give(door) {
    cores.each(config.core_count(port), _ => {
      http.serve(
        host,
        port,
        http_config,
        sign_in,
        http.coded_errors,
        add_routes,
        store: database.upkeep(),
      )
    })
  }
}
