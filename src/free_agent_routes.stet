// Free agency: the pool of players who have no team.
import json { Json }
import server/http { Request, SignedIn }
import server/verbs { Verbs }
import ./access
import ./players { Player }
import ./pool
import ./state { State, database }

pub fn add_routes(edit router: http.Router<Text>) {
  router.read("GET /leagues/:league_id/free-agents", list)
}

pub data FreeAgent is Json {
  id: Int,
  name: Text,
  age: Int,
  rating: Int,
  potential: Int,
  asking: Int,
}

pub data FreeAgents is Json { free_agents: List<FreeAgent> }

fn list(caller: SignedIn<Text>, request: Request, league_id: Str) -> FreeAgents {
  database.read(request, state => free_agents_for(state, caller.id, league_id))
}

pub fn free_agents_for(state: State, viewer_id: Str, league_id: Str) -> FreeAgents {
  free_agents = access.seat(state, viewer_id, league_id).league.pool.in_order().map(player => {
    Player { id, name, age, rating, potential, .. } = player
    FreeAgent { id, name, age, rating, potential, asking: pool.asking(player) }
  })

  FreeAgents { free_agents }
}
