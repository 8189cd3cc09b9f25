// The cast and the helpers that this folder's scenes share. A scene runs the real server on a
// simulated network, disk and clock.
import json
import server/scenarios {
  Reply, TestClient, anonymous, as_user, day, kill, move_clock, start, wait,
}
import ../free_agent_routes { FreeAgent, FreeAgents }
import ../league_routes { LeagueView, TeamView }
import ../main { main_with_known_leagues }
import ../players { Player }
import ../seasons { Report }
import ../trade_routes { Trades }
import ../trades { Status }

// A league of four teams. Ann is its commissioner, and has no team. Bo, Cy and Di manage teams 1, 2
// and 3, team 4 has no manager, and Eve is a member outside it.
pub data Club {
  path: Text,
  ann: TestClient,
  bo: TestClient,
  cy: TestClient,
  di: TestClient,
  eve: TestClient,
}

const high_caps = `{"hard_cap":400000000,"soft_cap":400000000}`

pub fn with_server(scene: fn()) { scenarios.run(main.main, scene) }

pub fn with_club(rules: Str = high_caps, scene: fn(Club)) {
  with_server(() => scene(open_club(rules: rules)))
}

// In a known league, these are team 1's first four players. Each team's ids follow the last's.
pub const rated_80 = 1
pub const rated_75 = 2
pub const rated_70 = 3
pub const rated_60 = 4

// Here each team has its `known_roster`, in place of a random one.
pub fn with_known_club(scene: fn(Club)) {
  scenarios.run(main_with_known_leagues, () => {
    ann = sign_up("ann")
    scene(gather_club(ann, "/leagues/{ann.post("/known-leagues", "").body}"))
  })
}

// A known club in which Bo has released three players, who ask $9,875,000, $3,875,000 and
// $1,000,000.
pub fn with_free_agents(scene: fn(Club)) {
  with_known_club(club => {
    club.bo_releases([rated_80, rated_70, rated_60])
    scene(club)
  })
}

// `prefix` begins everyone's name, so that a scene can have a second club.
pub fn open_club(prefix: Str = "", rules: Str = high_caps) -> Club {
  ann = sign_up("{prefix}ann")
  gather_club(ann, found_league(ann, rules), prefix)
}

// The rest of the cast sign up, and take their places in Ann's league.
fn gather_club(ann: TestClient, path: Str, prefix: Str = "") -> Club {
  club = Club {
    path,
    ann,
    bo: sign_up("{prefix}bo"),
    cy: sign_up("{prefix}cy"),
    di: sign_up("{prefix}di"),
    eve: sign_up("{prefix}eve"),
  }

  club.appoint_managers()
  club
}

// Returns the path of a new league of four teams.
pub fn found_league(founder: TestClient, rules: Str = high_caps) -> Text {
  league = json.object().put("name", "{founder.name} league").put("teams", 4).raw("rules", rules)
  "/leagues/{founder.post("/leagues", league.finish()).text_at("id")}"
}

pub fn sign_up(name: Str) -> TestClient {
  as_user(name).with_login(anonymous().post("/join", "name={name}&password={name}+password", :form))
}

pub fn log_in(name: Str) -> TestClient {
  as_user(name)
    .with_login(anonymous().post("/login", "name={name}&password={name}+password", :form))
}

// The client sends this idempotency key with each request.
pub fn keyed(client: TestClient, key: Str) -> TestClient {
  client.with_header("idempotency-key", "the-key-for-{key}")
}

pub fn refusal_in(reply: Reply) -> Text { "{reply.status()} {reply.text_at("error")}" }

pub const week = day * 7

// Lets the date pass, and gives the server time to notice.
pub fn skip(time: Duration) {
  move_clock(time)
  wait(5s)
}

// Kills the server, and starts it again on the same disk.
pub fn crash_and_restart() {
  kill()
  start([])
}

pub fn Club.page(self) -> LeagueView { json.decode<LeagueView>(@ann.get(@path).body) }

// Lets a week pass, and returns that season's report.
pub fn Club.play(self) -> Report {
  season = @ann.get(@path).int_at("season")
  skip(week)
  json.decode<Report>(@ann.get("{@path}/seasons/{season}").body)
}

pub fn Club.set_caps(self, route: Str, hard: Int, soft: Int) -> Reply {
  @ann.put("{@path}/{route}", json.object().put("hard_cap", hard).put("soft_cap", soft).finish())
}

pub fn Club.invite(self, by: TestClient, team: Int) -> Reply {
  by.post("{@path}/teams/{team}/invitation", "")
}

pub fn redeem(client: TestClient, invitation: Reply) -> Reply {
  client.post("/invitations/accept", invitation.body)
}

pub fn Club.appoint(self, member: TestClient, team: Int) {
  expect redeem(member, @invite(@ann, team)).status() == 200
}

pub fn Club.appoint_managers(self) {
  for at, manager in [@bo, @cy, @di] { @appoint(manager, at + 1) }
}

pub fn Club.vacate(self, by: TestClient, team: Int) {
  expect by.delete("{@path}/teams/{team}/manager").status() == 204
}

// An entry for a deal's `picks`. By default, it moves team 1's first-round pick in season 2.
pub fn pick_move(
  from: Int,
  to: Int,
  team: Int = 1,
  season: Int = 2,
  round: Int = 1,
  when: Str? = none,
) -> Text {
  pick = json.object().put("team", team).put("season", season).put("round", round)
  move = json.object().object("pick", pick).put("from", from).put("to", to)
  if when is some(clauses) { move.raw("when", clauses).finish() } else { move.finish() }
}

// A deal in which each of these teams but the last sends the next a pick of its own.
pub fn relay(teams: [Int], season: Int = 2, round: Int = 1) -> Text {
  moves = List.filled_by(teams.size - 1, at => {
    pick_move(teams[at], teams[at + 1], teams[at], season, round)
  })

  json.object().raw_list("picks", moves).finish()
}

// An entry for a deal's `players`.
pub fn player_move(player: Int, from: Int, to: Int) -> Text {
  json.object().put("player", player).put("from", from).put("to", to).finish()
}

// A deal in which just one player moves.
pub fn player_gift(player: Int, from: Int, to: Int) -> Text {
  json.object().raw_list("players", [player_move(player, from, to)]).finish()
}

// Team 1 owes team 2 its first-round pick in season 1, or if that lands in the top two, in
// season 2.
pub const rolling_pick = `{"protected_picks":[{"from":1,"to":2,"terms":[{"season":1,"round":1,"keep_top":2},{"season":2,"round":1}]}]}`

pub fn Club.propose(self, by: TestClient, deal: Str) -> Reply { by.post("{@path}/trades", deal) }

// Proposes a deal that has to be allowed, and returns the trade's id.
pub fn Club.offer(self, by: TestClient, deal: Str) -> Text { @propose(by, deal).text_at("id") }

pub fn Club.answer(self, by: TestClient, id: Str, verb: Str) -> Reply {
  by.post("{@path}/trades/{id}/{verb}", "")
}

// The status of each trade on the viewer's list, by id.
pub fn Club.listed(self, viewer: TestClient, query: Str = "") -> Map<Text, Status> {
  page = json.decode<Trades>(viewer.get("{@path}/trades{query}").body)
  Map.of(page.trades, it => (it.id, it.status))
}

pub fn Club.trade(self, viewer: TestClient, id: Str) -> Reply { viewer.get("{@path}/trades/{id}") }

pub fn Club.team(self, team: Int) -> Reply { @ann.get("{@path}/teams/{team}") }

pub fn Club.roster(self, team: Int) -> List<Player> {
  json.decode<TeamView>(@team(team).body).players
}

// Every team's players and picks.
pub fn Club.books(self) -> List<Text> { [1, 2, 3, 4].map(team => @team(team).body) }

// The team's worst player, who is paid little.
pub fn Club.benchwarmer(self, team: Int) -> Int {
  @roster(team).last()?.id else panic("every team has players")
}

pub fn Club.release(self, by: TestClient, player: Int) -> Reply {
  by.post("{@path}/players/{player}/release", "")
}

pub fn Club.bo_releases(self, players: [Int]) {
  for player in players { expect @release(@bo, player).status() == 200 }
}

pub fn Club.free_agents(self, viewer: TestClient) -> List<FreeAgent> {
  json.decode<FreeAgents>(viewer.get("{@path}/free-agents").body).free_agents
}

pub fn Club.pool(self) -> List<Int> { @free_agents(@ann).map(it => it.id) }

// A board of the prospects at these places in the public list.
pub fn Club.board(self, places: [Int]) -> Text {
  listed = @ann.get("{@path}/prospects")
  json.object().put("prospects", places.map(at => listed.int_at("prospects.{at}.id"))).finish()
}

pub const no_bids = `{"bids":[]}`

// Each is a player, a salary and a number of seasons.
pub fn bid_list(bids: [(Int, Int, Int)]) -> Text {
  entries = bids.map(((player, salary, seasons)) => {
    json.object().put("player", player).put("salary", salary).put("seasons", seasons).finish()
  })

  `{"bids":[` + entries.join(",") + "]}"
}

pub fn Club.bid(self, by: TestClient, bids: [(Int, Int, Int)]) -> Reply {
  by.put("{@path}/bids", bid_list(bids))
}

// Sends a list that has to be taken. Each is a player and a salary in millions.
pub fn Club.place_bids(self, by: TestClient, bids: [(Int, Int)], seasons: Int = 2) {
  expect @bid(by, bids.map(((player, millions)) => (player, millions * 1_000_000, seasons)))
      .status()
    == 200
}

pub fn Club.bids_of(self, manager: TestClient) -> Text { manager.get("{@path}/bids").body }

pub fn Club.past_bids(self, by: TestClient, season: Int = 1) -> Reply {
  by.get("{@path}/seasons/{season}/bids")
}
