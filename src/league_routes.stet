// Founding a league and looking at it.
import error
import json { Json }
import server/http { Created, Reply, Request, Response, SignedIn }
import server/verbs { Verbs }
import ./access
import ./league { League, Name }
import ./state { database, max_leagues_per_commissioner }

pub fn add_routes(edit router: http.Router<Text>) {
  router.write("POST /leagues", create)
  router.read("GET /leagues/:league_id", show)
}

data LeagueView is Json { id: Text, name: Text }

fn view(id: Str, league: League) -> LeagueView { LeagueView { id, name: league.name } }

data NewLeague is Json { name: Name }

fn create(caller: SignedIn<Text>, request: Request, new: NewLeague) -> Response {
  database.write(request, caller, (state, tx) => {
    if state.leagues.count_by(it => it.commissioner, tx.user_id) >= max_leagues_per_commissioner {
      fail error.conflict(
        "you already run {max_leagues_per_commissioner} leagues",
        code: "too_many_leagues",
      )
    }

    id = tx.new_id()
    league = League { name: new.name, commissioner: tx.user_id }
    state.leagues.insert(id, league)
    Created(view(id, league)).respond()
  })
}

fn show(caller: SignedIn<Text>, request: Request, league_id: Str) -> LeagueView {
  database.read(request, state => view(league_id, access.seat(state, caller.id, league_id).league))
}
