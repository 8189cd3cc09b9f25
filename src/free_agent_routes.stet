// Free agency: the pool, and releasing players into it.
import json { Json }
import server/http { Request, Response, SignedIn }
import server/verbs { Verbs }
import ./access
import ./league_routes
import ./players { Player, PlayerId }
import ./pool
import ./refusals { explained }
import ./releases
import ./state { State, database }

pub fn add_routes(edit router: http.Router<Text>) {
  router.read("GET /leagues/:league_id/free-agents", list)
  router.write("POST /leagues/:league_id/players/:player/release", release)
}

pub data FreeAgent is Json {
  id: Int,
  name: Text,
  age: Int,
  rating: Int,
  potential: Int,
  asking: Int,
}

pub data FreeAgents is Json { free_agents: List<FreeAgent> }

fn list(caller: SignedIn<Text>, request: Request, league_id: Str) -> FreeAgents {
  database.read(request, state => free_agents_for(state, caller.id, league_id))
}

pub fn free_agents_for(state: State, viewer_id: Str, league_id: Str) -> FreeAgents {
  free_agents = access.seat(state, viewer_id, league_id).league.pool.in_order().map(player => {
    Player { id, name, age, rating, potential, .. } = player
    FreeAgent { id, name, age, rating, potential, asking: pool.asking(player) }
  })

  FreeAgents { free_agents }
}

fn release(caller: SignedIn<Text>, request: Request, league_id: Str, player: PlayerId) -> Response {
  response = database.write(request, caller, (state, tx) => {
    seat = access.seat(state, tx.user_id, league_id)
    team = seat.own_team()
    league = explained(() => releases.release(seat.league, team, player))
    state.leagues.put(league_id, league)
    http.json_of(200, league_routes.team_view(league, team))
  })

  if response.is_repeat { require_manager(caller.id, league_id) }
  response
}

// A request that repeats an idempotency key skips its change, and so the test of its caller there.
fn require_manager(member_id: Str, league_id: Str) {
  _ = access.seat(database.state(), member_id, league_id).own_team()
}
