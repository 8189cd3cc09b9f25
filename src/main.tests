// Variants of the server, for the scenes in scenes/. They're here since they need main's own names.
import random
import server/scenarios
import server/verbs { Verbs }
import ./league { League }
import ./players { Player }
import ./salary { Rosters, Rules }
import ./scenes/club { week }

// The server, with other options for its store, and one more route that sets up a known league.
fn serve_for_tests(options: saved_state.Options) {
  schedule = calendar.from_settings()
  with saved_state.Store = database.open(options),
      settings.Given = settings.give(schedule),
      settings.Given = settings.give(join_code.from_settings()) {
    http.serve(
      "127.0.0.1",
      scenarios.port,
      http.Config {},
      sign_in,
      http.coded_errors,
      add_routes_for_tests,
      store: database.upkeep(),
    )
  }
}

fn add_routes_for_tests(edit router: http.Router<Text>) {
  add_routes(edit router)
  router.write("POST /known-leagues", found_known_league)
}

// This has a limit on the size of a change that a few leagues can reach.
pub fn small_main() -> u8 {
  serve_for_tests(saved_state.Options { max_change_bytes: 100_000 }) catch _ { return 1 }
  0
}

// All 13 are 25, with three seasons left. The last earns $1,000,000, and team 3 is the cheapest.
pub fn known_roster(team: Int) -> List<Player> {
  ratings = [80, 75, 70, 60, 58, 58, 57, 57, 56, 56, 55, 55, 55]
  millions = [if team == 3 { 19 } else { 20 }, 12, 8, 2, 2, 2, 2, 2, 2, 2, 2, 2, 1]
  List.filled_by(13, at => Player {
    id: (team - 1) * 13 + at + 1,
    name: "A Player",
    age: 25,
    rating: ratings[at],
    potential: ratings[at],
    salary: millions[at] * 1_000_000,
    seasons_left: 3,
  })
}

fn found_known_league(caller: http.SignedIn<Text>, request: http.Request) -> http.Response {
  database.write(request, caller, (state, tx) => {
    rules = Rules { hard_cap: 400_000_000, soft_cap: 400_000_000 }
    var rng = random.new(1)
    league = League("Known", tx.user_id, 4, rules, tx.now + week, edit rng)
    by_team = Map.of(league.teams.keys(), team => (team, known_roster(team)))
    rosters = Rosters(rules, by_team, Map()) catch _ { panic("they're within the rules") }
    id = tx.new_id()
    state.leagues.insert(id, League { ..league, rosters })
    http.text(201, id)
  })
}

pub fn main_with_known_leagues() -> u8 {
  serve_for_tests(saved_state.Options {}) catch _ { return 1 }
  0
}
