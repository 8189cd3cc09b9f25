// The commissioner's changes to the salary rules. A rule that's left out keeps its value.
import server/http { Patch, Request, Response, SignedIn }
import server/verbs { Verbs }
import ./access
import ./league { League }
import ./refusals { explained }
import ./salary { Rosters, Rules }
import ./state { database }

pub fn add_routes(edit router: http.Router<Text>) {
  router.write("PUT /leagues/:league_id/rules", set_rules)
  router.write("PUT /leagues/:league_id/next-rules", set_next_rules)
}

// They apply at once, so every roster has to meet them already. They replace any that were waiting.
fn set_rules(
  caller: SignedIn<Text>,
  request: Request,
  league_id: Str,
  changes: Patch<Rules>,
) -> Response {
  database.write(request, caller, (state, tx) => {
    seat = access.seat(state, tx.user_id, league_id)
    seat.require_commissioner()
    current = seat.league.rosters
    rules = changes.applied_to(current.rules)
    rosters = explained(() => Rosters(rules, current.by_team, current.dead_money))
    state.leagues.put(league_id, League { ..seat.league, rosters, next_rules: none })
    http.json_of(200, rules)
  })
}

// They apply from the camp that follows this season's draft, which cuts the rosters to fit.
fn set_next_rules(
  caller: SignedIn<Text>,
  request: Request,
  league_id: Str,
  changes: Patch<Rules>,
) -> Response {
  database.write(request, caller, (state, tx) => {
    seat = access.seat(state, tx.user_id, league_id)
    seat.require_commissioner()
    rules = changes.applied_to(seat.league.next_rules else seat.league.rosters.rules)
    state.leagues.put(league_id, League { ..seat.league, next_rules: rules })
    http.json_of(200, rules)
  })
}
