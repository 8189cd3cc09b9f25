// The coming draft's prospects, and each manager's private ranking of them.
import error
import json { Json }
import server/http { Request, Response, SignedIn }
import server/verbs { Verbs }
import ./access
import ./draft { Board }
import ./league { League }
import ./players { Player }
import ./repeats
import ./state { State, database }

pub fn add_routes(edit router: http.Router<Text>) {
  router.read("GET /leagues/:league_id/prospects", list_prospects)
  router.read("GET /leagues/:league_id/board", show_board)
  router.write("PUT /leagues/:league_id/board", set_board)
}

// A prospect has no contract yet, since that depends on the slot.
pub data Prospect is Json { id: Int, name: Text, age: Int, rating: Int, potential: Int }
pub data Prospects is Json { season: Int, prospects: List<Prospect> }

fn list_prospects(caller: SignedIn<Text>, request: Request, league_id: Str) -> Prospects {
  database.read(request, state => prospects_for(state, caller.id, league_id))
}

pub fn prospects_for(state: State, viewer_id: Str, league_id: Str) -> Prospects {
  prospects_in(access.seat(state, viewer_id, league_id).league)
}

// They're in the order that a team with no board would take them.
fn prospects_in(league: League) -> Prospects {
  prospects = players.by_worth(league.prospects).map(player => {
    Player { id, name, age, rating, potential, .. } = player
    Prospect { id, name, age, rating, potential }
  })

  Prospects { season: league.season, prospects }
}

pub data Ranking is Json { prospects: Board }

fn show_board(caller: SignedIn<Text>, request: Request, league_id: Str) -> Ranking {
  database.read(request, state => board_for(state, caller.id, league_id))
}

pub fn board_for(state: State, viewer_id: Str, league_id: Str) -> Ranking {
  team = access.seat(state, viewer_id, league_id).own_team()
  Ranking { prospects: state.boards.get((league_id, team)) else [] }
}

fn set_board(
  caller: SignedIn<Text>,
  request: Request,
  league_id: Str,
  ranking: Ranking,
) -> Response {
  response = database.write(request, caller, (state, tx) => {
    seat = access.seat(state, tx.user_id, league_id)
    team = seat.own_team()
    for at, id in ranking.prospects {
      if not seat.league.prospects.any(prospect => prospect.id == id) {
        fail error.conflict("player {id} isn't in this season's draft", code: "not_a_prospect")
      }

      if ranking.prospects[..at].has(id) {
        fail error.bad_request("player {id} is listed twice", code: "listed_twice")
      }
    }

    state.boards.put((league_id, team), ranking.prospects)
    http.json_of(200, ranking)
  })

  repeats.checked(response, (state, stored) => {
    repeats.require_current(stored, board_for(state, caller.id, league_id))
  })
}
