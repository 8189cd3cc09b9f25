// Founding a league, looking at it and closing it.
import error
import json { Json }
import settings
import server/http { Created, Reply, Request, Response, SignedIn }
import server/jobs
import server/members { Members }
import server/verbs { Verbs }
import ./access
import ./calendar { Calendar }
import ./dice
import ./holdings { Holding }
import ./league { League, Name, TeamCount }
import ./picks { TeamId }
import ./players { Player }
import ./salary { DeadMoney, Rules }
import ./state { State, database, max_leagues_per_commissioner }

pub fn add_routes(edit router: http.Router<Text>) {
  router.write("POST /leagues", create)
  router.read("GET /leagues", list)
  router.read("GET /leagues/:league_id", show)
  router.read("GET /leagues/:league_id/teams/:team", show_team)
  router.write("DELETE /leagues/:league_id", close)
  router.background(() => {
    jobs.when_due(database, state => state.closed.times(it => it.sweep_at), State.sweep)
  })
}

pub data TeamSummary is Json {
  team: TeamId,
  name: Text,
  manager: Text?,
  players: Int,
  payroll: Int,
}

pub data LeagueView is Json {
  id: Text,
  name: Text,
  commissioner: Text?,
  your_team: TeamId?,
  season: Int,
  plays_at: Moment,
  rules: Rules,
  next_rules: Rules?,
  teams: List<TeamSummary>,
}

fn view(id: Str, league: League, viewer_id: Str, people: Members) -> LeagueView {
  teams = league.teams.map((team, details) => {
    TeamSummary {
      team,
      name: details.name,
      manager: if details.manager() is some(manager) { people.get(manager)?.name } else { none },
      players: league.rosters.of(team).size,
      payroll: league.rosters.payroll_of(team),
    }
  })

  LeagueView {
    id,
    name: league.name,
    commissioner: people.get(league.commissioner)?.name,
    your_team: league.team_of(viewer_id),
    season: league.season,
    plays_at: league.plays_at,
    rules: league.rosters.rules,
    next_rules: league.next_rules,
    teams,
  }
}

data NewLeague is Json { name: Name, teams: TeamCount, rules: Rules = Rules {} }

fn create(caller: SignedIn<Text>, request: Request, new: NewLeague) -> Response {
  database.write(request, caller, (state, tx) => {
    if state.leagues.count_by(it => it.commissioner, tx.user_id) >= max_leagues_per_commissioner {
      fail error.conflict(
        "you already run {max_leagues_per_commissioner} leagues",
        code: "too_many_leagues",
      )
    }

    id = tx.new_id()
    var rng = dice.fresh()
    plays_at = tx.now + settings.Given<Calendar>.get().season_length
    league = League(new.name, tx.user_id, new.teams, new.rules, plays_at, edit rng)
    state.leagues.insert(id, league)
    Created(view(id, league, tx.user_id, tx.members)).respond()
  })
}

fn show(caller: SignedIn<Text>, request: Request, league_id: Str) -> LeagueView {
  people = database.members()
  database.read(request, state => league_for(state, caller.id, league_id, people))
}

pub fn league_for(state: State, viewer_id: Str, league_id: Str, people: Members) -> LeagueView {
  view(league_id, access.seat(state, viewer_id, league_id).league, viewer_id, people)
}

data Cursor is http.Query { from: Text = "" }
data Listed is Json { id: Text, name: Text, your_team: TeamId? }
data Leagues is Json { leagues: List<Listed>, next: Text? }

fn list(caller: SignedIn<Text>, request: Request, cursor: Cursor) -> Leagues {
  database.read(request, state => {
    mine = state.leagues.all_with_key(it => it.member, caller.id)
    page = mine.page(cursor.from, 50, (id, league) => {
      Listed { id, name: league.name, your_team: league.team_of(caller.id) }
    })

    Leagues { leagues: page.items, next: page.next }
  })
}

pub data TeamView is Json {
  team: TeamId,
  name: Text,
  payroll: Int,
  players: List<Player>,
  dead_money: List<DeadMoney>,
  owns: List<Holding>,
  owes: List<Holding>,
}

fn show_team(caller: SignedIn<Text>, request: Request, league_id: Str, team: TeamId) -> TeamView {
  database.read(request, state => team_for(state, caller.id, league_id, team))
}

pub fn team_for(state: State, viewer_id: Str, league_id: Str, team: TeamId) -> TeamView {
  team_view(access.seat(state, viewer_id, league_id).league, team)
}

pub fn team_view(league: League, team: TeamId) -> TeamView {
  claim succeeds == league.teams.has(team)
  claim if succeeds {
    result.owns == holdings.owned_by(league, team) and result.owes == holdings.owed_by(league, team)
  }

  details = error.found(league.teams.get(team))
  TeamView {
    team,
    name: details.name,
    payroll: league.rosters.payroll_of(team),
    players: league.rosters.of(team).sorted_by(player => -player.rating),
    dead_money: league.rosters.dead_money_of(team),
    owns: holdings.owned_by(league, team),
    owes: holdings.owed_by(league, team),
  }
}

fn close(caller: SignedIn<Text>, request: Request, league_id: Str) -> Response {
  database.write(request, caller, (state, tx) => {
    access.seat(state, tx.user_id, league_id).require_commissioner()
    state.close(league_id, tx.now)
    http.empty(204)
  })
}
