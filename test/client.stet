// What the scripts share: starting the built server, and setting up its largest league.
import exec
import json { Json }
import settings
import web

pub const team_count = 30

data Login is Json { name: Text, password: Text }
data Joined is Json { token: Text }
data NewLeague is Json { name: Text, teams: Int, rules: Caps }
data Caps is Json { hard_cap: Int, soft_cap: Int }
pub data League is Json { id: Text, season: Int }
data Invitation is Json { code: Text }
data Seated is Json { team: Int }
pub data Player is Json { id: Int }
pub data PickId is Json { team: Int, season: Int, round: Int }
pub data Holding is Json { pick: PickId }
pub data Team is Json { players: List<Player>, owes: List<Holding> }
pub data Clause is Json { season: Int, first: Int, last: Int = team_count }
pub data PlayerMove is Json { player: Int, from: Int, to: Int }
pub data PickMove is Json { pick: PickId, from: Int, to: Int, when: List<Clause> }
pub data Deal is Json { players: List<PlayerMove> = [], picks: List<PickMove> = [] }
pub data Trade is Json { id: Text, status: Text }

// Starts the server, and waits until it says that it's ready.
pub fn start(season_length: Str) -> exec.Child {
  program = settings.program("PROGRAM") else panic("PROGRAM isn't set")
  options = exec.Start {
    output: :pipe,
    error: :inherit,
    env: [exec.Variable { name: "SEASON_LENGTH", value: season_length }],
    overrides: exec.any_environment(),
  }

  :started(server) = exec.start(program, options) else panic("the server didn't start")
  if Exec.stream(server, :output)?.next() is none { panic("the server didn't start") }
  server
}

pub fn sign_up(name: Str) -> web.Client {
  url = settings.url("URL") else panic("URL isn't set")
  var api = web.Client { site: web.site(url) }
  login = Login { name, password: "a long password" }
  token = api.post_json<Joined>("/join", json.encode(login)).token
  api.auth = web.bearer_from_secret(copy token, url)
  api
}

pub fn found_league(commissioner: web.Client) -> Text {
  rules = Caps { hard_cap: 900_000_000, soft_cap: 900_000_000 }
  new = NewLeague { name: "Night Shift", teams: team_count, rules }
  commissioner.post_json<League>("/leagues", json.encode(new)).id
}

pub fn found_with_managers(commissioner: web.Client, managers: [web.Client]) -> Text {
  league = found_league(commissioner)
  for at, manager in managers {
    invitation =
      commissioner.post_json<Invitation>("/leagues/{league}/teams/{at + 1}/invitation", "null")
    _ = manager.post_json<Seated>("/invitations/accept", json.encode(invitation))
  }

  league
}

pub fn read_teams(api: web.Client, league: Str) -> List<Team> {
  List.filled_by(team_count, at => api.get_json<Team>("/leagues/{league}/teams/{at + 1}"))
}
