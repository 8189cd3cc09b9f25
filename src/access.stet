// Who may see and do what. Every route under /leagues/:league_id begins by asking for a Seat.
import error
import ./league { League }
import ./state { State }

// A member's place in one league, with that league as it is now.
pub check Seat { pub league: League, member_id: Text }

// A league that the member has no part in gets 404, as if it didn't exist.
pub fn seat(state: State, member_id: Str, league_id: Str) -> Seat {
  league = error.found(state.leagues.get(league_id))
  if league.commissioner != member_id { fail error.not_found() }
  Seat { league, member_id }
}
