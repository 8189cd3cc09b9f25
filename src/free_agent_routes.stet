// Free agency: the pool, releasing players into it, and each manager's private bids.
import json { Json }
import server/http { Later, Request, Response, SignedIn }
import server/verbs { Verbs }
import ./access
import ./bidding { Bids }
import ./league_routes
import ./players { Player, PlayerId }
import ./pool
import ./refusals { explained }
import ./releases
import ./repeats
import ./state { State, database }

pub fn add_routes(edit router: http.Router<Text>) {
  router.read("GET /leagues/:league_id/free-agents", list)
  router.write("POST /leagues/:league_id/players/:player/release", release)
  router.read("GET /leagues/:league_id/bids", show_bids)
  router.write("PUT /leagues/:league_id/bids", set_bids)
}

pub data FreeAgent is Json {
  id: Int,
  name: Text,
  age: Int,
  rating: Int,
  potential: Int,
  asking: Int,
}

pub data FreeAgents is Json { free_agents: List<FreeAgent> }

fn list(caller: SignedIn<Text>, request: Request, league_id: Str) -> FreeAgents {
  database.read(request, state => free_agents_for(state, caller.id, league_id))
}

pub fn free_agents_for(state: State, viewer_id: Str, league_id: Str) -> FreeAgents {
  free_agents = access.seat(state, viewer_id, league_id).league.pool.in_order().map(player => {
    Player { id, name, age, rating, potential, .. } = player
    FreeAgent { id, name, age, rating, potential, asking: pool.asking(player) }
  })

  FreeAgents { free_agents }
}

fn release(caller: SignedIn<Text>, request: Request, league_id: Str, player: PlayerId) -> Response {
  response = database.write(request, caller, (state, tx) => {
    seat = access.seat(state, tx.user_id, league_id)
    team = seat.own_team()
    league = explained(() => releases.release(seat.league, team, player))
    state.leagues.put(league_id, league)
    http.json_of(200, league_routes.team_view(league, team))
  })

  repeats.checked(response, (state, _) => _ = access.seat(state, caller.id, league_id).own_team())
}

pub data BidList is Json { bids: Bids }

fn show_bids(caller: SignedIn<Text>, request: Request, league_id: Str) -> BidList {
  database.read(request, state => bids_for(state, caller.id, league_id))
}

pub fn bids_for(state: State, viewer_id: Str, league_id: Str) -> BidList {
  team = access.seat(state, viewer_id, league_id).own_team()
  BidList { bids: state.bids.get((league_id, team)) else [] }
}

// The body is read late, so that an outsider gets 404 whatever they send.
fn set_bids(
  caller: SignedIn<Text>,
  request: Request,
  league_id: Str,
  body: Later<BidList>,
) -> Response {
  response = database.write(request, caller, (state, tx) => {
    seat = access.seat(state, tx.user_id, league_id)
    team = seat.own_team()

    // allow(mass-assignment): every field of a bid is its manager's to choose.
    sent = body.read()
    explained(() => bidding.check_bids(seat.league, team, sent.bids))
    state.bids.put((league_id, team), sent.bids)
    http.json_of(200, sent)
  })

  repeats.checked(response, (state, stored) => {
    // allow(mass-assignment): the stored list is only compared.
    repeats.require_current(stored, bids_for(state, caller.id, league_id))
  })
}
