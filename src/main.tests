// These tests run the real server on a simulated network, disk and clock.
import json
import random
import tasks
import server/scenarios { Call, Reply, TestClient, anonymous, stored_rows, wait }
import server/verbs { Verbs }
import ./league { League }
import ./players { Player }
import ./salary { Rosters, Rules }
import ./scenes/club {
  Club, bid_list, crash_and_restart, no_bids, rated_60, rated_70, rated_75, rated_80, redeem,
  refusal_in, relay, sign_up, skip, week, with_club, with_free_agents, with_known_club, with_server,
}

// Cam runs a league of four teams, in which Ann, Bo and Di manage the first three.
data Office { path: Text, cam: TestClient, ann: TestClient, bo: TestClient, di: TestClient }

// `prefix` begins everyone's name.
fn open_office(prefix: Str = "") -> Office {
  cam = sign_up("{prefix}cam")
  rules = json.object().put("hard_cap", 300_000_000).put("soft_cap", 300_000_000)
  league = json.object().put("name", "{prefix} league").put("teams", 4).object("rules", rules)
  path = "/leagues/{cam.post("/leagues", league.finish()).text_at("id")}"
  office = Office {
    path,
    cam,
    ann: sign_up("{prefix}ann"),
    bo: sign_up("{prefix}bo"),
    di: sign_up("{prefix}di"),
  }

  for at, manager in [office.ann, office.bo, office.di] {
    expect redeem(manager, office.invite(cam, at + 1)).status() == 200
  }

  office
}

fn Office.invite(self, by: TestClient, team: Int) -> Reply {
  by.post("{@path}/teams/{team}/invitation", "")
}

// The server, with other options for its store, and one more route that sets up a known league.
fn serve_for_tests(options: saved_state.Options) {
  schedule = calendar.from_settings()
  with saved_state.Store = database.open(options),
      settings.Given = settings.give(schedule),
      settings.Given = settings.give(join_code.from_settings()) {
    http.serve(
      "127.0.0.1",
      scenarios.port,
      http.Config {},
      sign_in,
      http.coded_errors,
      add_routes_for_tests,
      store: database.upkeep(),
    )
  }
}

fn add_routes_for_tests(edit router: http.Router<Text>) {
  add_routes(edit router)
  router.write("POST /known-leagues", found_known_league)
}

// This has a limit on the size of a change that a few leagues can reach.
pub fn small_main() -> u8 {
  serve_for_tests(saved_state.Options { max_change_bytes: 100_000 }) catch _ { return 1 }
  0
}

// The team's worst player, who is paid little.
fn Office.benchwarmer(self, team: Int) -> Int {
  roster = @cam.get("{@path}/teams/{team}")
  roster.int_at("players.{roster.int_at("players.size") - 1}.id")
}

// Team 1 gives away its first-round pick in season 2.
fn gift(to: Int) -> Text {
  `{"picks":[{"pick":{"team":1,"season":2,"round":1},"from":1,"to":` + "{to}}]}"
}

// Ann proposes the deal. Returns the trade's path.
fn Office.offer(self, deal: Str) -> Text {
  "{@path}/trades/{@ann.post("{@path}/trades", deal).text_at("id")}"
}

test "a hidden offer doesn't show in how a rival's trades are paged" with scenarios {
  with_server(() => {
    Office { path, ann, di, .. } = open_office()
    for at in 0..50 {
      if at % 25 == 0 { expect ann.post("{path}/trades", gift(2)).status() == 201 }
      expect di.post("{path}/trades", gift(3)).status() == 201
    }

    // Di's own offers just fill a page, so only Ann's could cut it short or add another.
    page = di.get("{path}/trades")
    expect page.int_at("trades.size") == 50 and not page.contains(`"next"`)
    expect ann.get("{path}/trades").contains(`"next"`)
  })
}

test "a manager in another league can't reach a trade by either league's path" with scenarios {
  with_server(() => {
    (office, other) = (open_office(), open_office("other"))
    trade = office.offer(gift(2))
    expect office.bo.post("{trade}/accept", "").status() == 200
    expect other.bo.get(trade).status() == 404
    expect other.bo.get(trade.replace(office.path, other.path)).status() == 404
    expect other.bo.get("{other.path}/trades").int_at("trades.size") == 0
  })
}

test "neither a team's next manager nor its last one sees its offers" with scenarios {
  with_server(() => {
    (office, eve) = (open_office(), sign_up("eve"))
    trade = office.offer(gift(2))
    expect office.cam.delete("{office.path}/teams/1/manager").status() == 204
    expect redeem(eve, office.invite(office.cam, 1)).status() == 200
    expect eve.get(trade).status() == 404
    expect office.ann.get(trade).status() == 404
  })
}

// A board of the prospects at these places in the public list.
fn Office.board(self, places: [Int]) -> Text {
  listed = @cam.get("{@path}/prospects")
  json.object().put("prospects", places.map(at => listed.int_at("prospects.{at}.id"))).finish()
}

test "nobody else sees or sets a board, not even the team's next manager" with scenarios {
  with_server(() => {
    (office, eve) = (open_office(), sign_up("eve"))
    Office { path, cam, ann, bo, .. } = office
    expect ann.put("{path}/board", office.board([3, 1])).status() == 200
    expect bo.get("{path}/board").int_at("prospects.size") == 0
    expect cam.get("{path}/board").status() == 403
    expect open_office("other").ann.put("{path}/board", office.board([0])).status() == 404

    expect ann.delete("{path}/teams/1/manager").status() == 204
    expect redeem(eve, office.invite(cam, 1)).status() == 200
    expect eve.get("{path}/board").int_at("prospects.size") == 0
  })
}

test "a season's report is only for those in the league" with scenarios {
  with_server(() => {
    (office, other) = (open_office(), open_office("other"))
    skip(week)
    expect office.cam.delete("{office.path}/teams/3/manager").status() == 204
    readers = [office.cam, office.ann, office.di, other.cam, anonymous()]
    expect readers.map(it => it.get("{office.path}/seasons/1").status())
      == [200, 200, 404, 404, 401]
  })
}

// Reading the trade, accepting it and calling it off get the same 404 as for an unknown id.
fn Club.expect_hidden(self, viewer: TestClient, id: Str) {
  for (method, suffix) in [("GET", ""), ("POST", "/accept"), ("POST", "/call-off")] {
    reply = viewer.call(method, "{@path}/trades/{id}{suffix}", "")
    expect reply.status() == 404
    expect reply.body == viewer.call(method, "{@path}/trades/unknown{suffix}", "").body
  }
}

test "a commissioner who takes a team over sees only its completed trades" with scenarios {
  with_club(club => {
    Club { ann, bo, cy, .. } = club
    (a, b) = (club.offer(bo, relay([1, 2])), club.offer(cy, relay([2, 1])))
    c = club.offer(cy, relay([2, 1], 3))
    expect club.answer(bo, c, "call-off").status() == 200
    d = club.offer(bo, relay([1, 2], 3))
    expect club.answer(cy, d, "accept").status() == 200
    club.vacate(ann, 1)
    club.appoint(ann, 1)
    if each(false, true) { crash_and_restart() }

    expect club.listed(ann).keys() == [d] and club.listed(ann, "?status=called_off").is_empty()
    for id in [a, b, c] {
      club.expect_hidden(ann, id)
      expect club.listed(cy).get(id) == :called_off
    }

    expect club.listed(cy).size == 4 and club.listed(cy).get(d) == :completed
  })
}

test "a deleted manager's successor sees a trade only when it's offered anew" with scenarios {
  with_club(club => {
    Club { path, bo, cy, di, eve, .. } = club
    deal = relay([1, 2, 3])
    first = club.offer(bo, deal)
    terms = club.answer(cy, first, "accept").json_at("picks")
    expect bo.delete("/me").status() == 204
    wait(1m)
    club.appoint(eve, 1)
    club.expect_hidden(eve, first)
    for stayer in [cy, di] {
      seen = stayer.get("{path}/trades/{first}")
      expect seen.text_at("status") == "called_off" and seen.json_at("picks") == terms
    }

    second = club.offer(cy, deal)
    expect club.listed(eve).keys() == [second]
    expect club.answer(eve, second, "accept").text_at("status") == "open"
    expect club.answer(di, second, "accept").text_at("status") == "completed"
  })
}

test "a manager who comes back, to any team, no longer sees their offers" with scenarios {
  with_club(club => {
    Club { ann, bo, cy, di, eve, .. } = club
    id = club.offer(cy, relay([2, 1]))
    club.vacate(bo, 1)
    club.appoint(bo, 1)
    expect club.listed(bo).is_empty() and club.listed(cy).has(id)

    club.vacate(cy, 2)
    club.appoint(cy, 4)
    club.appoint(eve, 2)
    for viewer in [ann, bo, cy, di, eve] { club.expect_hidden(viewer, id) }
  })
}

test "a manager who comes back can't read an offer by repeating their answer to it" with scenarios {
  with_club(club => {
    (id, verb) = (club.offer(club.cy, relay([2, 1, 3])), each("accept", "call-off"))
    retrier = club.bo.with_header("idempotency-key", "bo-answers-cy")
    first = club.answer(retrier, id, verb)
    expect first.status() == 200 and club.answer(retrier, id, verb).body == first.body

    club.vacate(club.bo, 1)
    club.appoint(club.bo, 1)
    repeat = club.answer(retrier, id, verb)
    expect repeat.status() == 404 and repeat.body == club.answer(club.bo, "unknown", verb).body
  })
}

type ClubTeam = Int where 1 <= it <= 3
type Candidate = Int where 0 <= it <= 2  // Which of the three people who have no team.
type Fate = left_open | called_off | completed
type Exit = resigns | is_dismissed | deletes_account

// A team makes an offer to the next one or two, and then a team's manager is replaced.
data Episode {
  proposer: ClubTeam,
  is_three_way: Bool,
  fate: Fate,
  vacated: ClubTeam,
  exit: Exit,
  successor: Candidate,
  restarts: Bool,
}

type Story = List<Episode> where it.size <= 5  // Each has a season's picks to trade.

test "however managers come and go, an offer is seen just by those who've stayed since it was made" (
  story: Story,
) with scenarios {
  set_time_limit(120s)
  with_club(club => {
    // The first three manage teams 1, 2 and 3.
    var people: List<TestClient> = [club.bo, club.cy, club.di, club.ann, club.eve]
    var audiences = Map<Text, Set<Text>>(), completed = Set<Text>()
    for at, episode in story {
      seats = List.filled_by(2 + Int(episode.is_three_way), n => (episode.proposer - 1 + n) % 3)
      parties = seats.map(seat => people[seat])
      id = club.offer(parties[0], relay(seats.map(seat => seat + 1), at + 1))
      if episode.fate is :completed {
        for party in parties[1..] { expect club.answer(party, id, "accept").status() == 200 }
        completed.add(id)
      } else {
        audiences[id] = Set.of(parties.map(party => party.name))
      }

      if episode.fate is :called_off {
        expect club.answer(parties[1], id, "call-off").status() == 200
      }

      seat = episode.vacated - 1
      leaver = people[seat]

      // Ann keeps her account, since she has to invite the successor.
      if episode.exit is :deletes_account and leaver.name != "ann" {
        expect leaver.delete("/me").status() == 204
        wait(5s)
        people[seat] = sign_up("newcomer{at}")
      } else {
        club.vacate(if episode.exit is :resigns { leaver } else { club.ann }, episode.vacated)
      }

      for _, edit audience in audiences { audience.retain(name => name != leaver.name) }
      people.swap(seat, [seat, 3, 4][episode.successor])
      club.appoint(people[seat], episode.vacated)
      if episode.restarts { crash_and_restart() }

      for place, viewer in people {
        var visible = copy completed
        for offer, audience in audiences {
          if audience.has(viewer.name) {
            visible.add(offer)
          } else {
            club.expect_hidden(viewer, offer)
          }
        }

        if place >= 3 and viewer.name != "ann" { continue }  // An outsider has no list.
        expect Set.of(club.listed(viewer).keys()) == visible
        for trade in visible {
          expect viewer.get("{club.path}/trades/{trade}").status() == 200
        }
      }
    }
  })
}

// All 13 are 25, with three seasons left. The last earns $1,000,000, and team 3 is the cheapest.
pub fn known_roster(team: Int) -> List<Player> {
  ratings = [80, 75, 70, 60, 58, 58, 57, 57, 56, 56, 55, 55, 55]
  millions = [if team == 3 { 19 } else { 20 }, 12, 8, 2, 2, 2, 2, 2, 2, 2, 2, 2, 1]
  List.filled_by(13, at => Player {
    id: (team - 1) * 13 + at + 1,
    name: "A Player",
    age: 25,
    rating: ratings[at],
    potential: ratings[at],
    salary: millions[at] * 1_000_000,
    seasons_left: 3,
  })
}

fn found_known_league(caller: http.SignedIn<Text>, request: http.Request) -> http.Response {
  database.write(request, caller, (state, tx) => {
    rules = Rules { hard_cap: 400_000_000, soft_cap: 400_000_000 }
    var rng = random.new(1)
    league = League("Known", tx.user_id, 4, rules, tx.now + week, edit rng)
    by_team = Map.of(league.teams.keys(), team => (team, known_roster(team)))
    rosters = Rosters(rules, by_team, Map()) catch _ { panic("they're within the rules") }
    id = tx.new_id()
    state.leagues.insert(id, League { ..league, rosters })
    http.text(201, id)
  })
}

pub fn main_with_known_leagues() -> u8 {
  serve_for_tests(saved_state.Options {}) catch _ { return 1 }
  0
}

test "a manager who has left can't read their team's page by repeating a release" with scenarios {
  with_known_club(club => {
    retrier = club.bo.with_header("idempotency-key", "bo-releases-a-player")
    first = club.release(retrier, rated_75)
    expect first.status() == 200 and club.release(retrier, rated_75).body == first.body
    club.vacate(club.bo, 1)
    expect club.release(retrier, rated_75).status() == 404
  })
}

test "a manager who has left gets 404 for a list of bids that they repeat" with scenarios {
  with_known_club(club => {
    club.bo_releases([rated_75])
    (retrier, bids) =
      (club.cy.with_header("idempotency-key", "cy-bids-for-a-player"), [(rated_75, 7_000_000, 1)])
    for _ in 0..2 { expect club.bid(retrier, bids).body == bid_list(bids) }
    club.vacate(club.cy, 2)
    expect club.bid(retrier, bids).status() == 404
  })
}

// What Ann, Bo and Di get from each of the league's pages.
fn Club.others_pages(self) -> List<Text> {
  pages = ["", "/teams/1", "/teams/2", "/free-agents", "/bids", "/trades", "/prospects", "/board"]
  [@ann, @bo, @di].flat_map(viewer => pages.map(page => viewer.get("{@path}{page}").body))
}

test "nobody else sees a bid, and it goes when its manager does" with scenarios {
  with_known_club(club => {
    Club { ann, cy, eve, .. } = club
    club.bo_releases([rated_75])
    before = club.others_pages()
    expect club.bid(cy, [(rated_75, 7_000_000, 1)]).status() == 200
    expect club.others_pages() == before

    match each(Exit.all) {
      :resigns => club.vacate(cy, 2)
      :is_dismissed => club.vacate(ann, 2)
      :deletes_account => {
        expect cy.delete("/me").status() == 204
        wait(5s)
      }
    }

    club.appoint(eve, 2)
    expect club.bids_of(eve) == no_bids
    skip(week)
    expect eve.get("{club.path}/seasons/1").json_at("signings") == "[]"
    expect club.past_bids(eve).body == no_bids
  })
}

test "a team's later manager doesn't see how its bids fared, even if it's the commissioner"
    with scenarios {
  with_free_agents(club => {
    Club { ann, cy, di, eve, .. } = club
    club.place_bids(cy, [(rated_80, 10), (rated_70, 4)])
    club.place_bids(di, [(rated_80, 11)])
    skip(week)
    for team in [2, 3] { club.vacate(ann, team) }
    expect club.past_bids(cy).status() == 404

    successor = [eve, ann, di][each(0..3)]
    club.appoint(successor, 2)
    expect club.past_bids(successor).body == no_bids
  })
}

type Choice = Int where 0 <= it <= 2

fn keyed(client: TestClient, key: Str) -> TestClient {
  client.with_header("idempotency-key", "the-key-for-{key}")
}

// A request under an idempotency key, and its first reply.
data Sent { request: Call, first: Reply }

fn Sent.new(request: Call) -> Sent {
  first = request.send()
  expect 200 <= first.status() <= 201
  Sent { request, first }
}

// Returns "same" if it gets its first reply, and otherwise the refusal.
fn Sent.repeat(self) -> Text {
  reply = @request.send()
  if reply.status() == @first.status() and reply.body == @first.body { return "same" }
  refusal_in(reply)
}

test "a manager who was dismissed isn't told by a repeat that what ended still stands"
    with scenarios {
  with_known_club(club => {
    Club { path, ann, bo, cy, .. } = club
    for team in [1, 3] { club.vacate(ann, team) }
    player = club.roster(2)[0].id
    expect club.release(cy, player).status() == 200
    (bids, board) = (bid_list([(player, 20_000_000, 1)]), club.board([0]))
    invitation = ann.post("{path}/teams/1/invitation", "").body
    sent = [
      Sent(keyed(bo, "joining").new_request("POST", "/invitations/accept", invitation)),
      Sent(keyed(bo, "an-offer").new_request("POST", "{path}/trades", gift(2))),
      Sent(keyed(bo, "some-bids").new_request("PUT", "{path}/bids", bids)),
      Sent(keyed(bo, "a-board").new_request("PUT", "{path}/board", board)),
    ]

    expect sent.all(it => it.repeat() == "same") and club.listed(cy).size == 1

    (gone, stale) = ("404 not_found", "409 stale_repeat")
    club.vacate(ann, 1)
    expect sent.map(it => it.repeat()) == [gone, gone, gone, gone]
    club.appoint(bo, 1)
    expect sent.map(it => it.repeat()) == ["same", gone, stale, stale]
    club.vacate(bo, 1)
    club.appoint(bo, 3)
    expect sent.map(it => it.repeat()) == [gone, gone, stale, stale]

    expect club.bids_of(bo) == no_bids and bo.get("{path}/board").int_at("prospects.size") == 0
    expect club.listed(cy).values() == [:called_off]
    for (route, list) in [("bids", bids), ("board", board)] {
      expect keyed(bo, "new-{route}").put("{path}/{route}", list).status() == 200
      expect bo.get("{path}/{route}").body == list
    }
  })
}

test "a repeat of bids that were replaced or opened is stale" with scenarios {
  with_known_club(club => {
    Club { path, bo, cy, .. } = club
    skip(week - 1h)  // Keys are remembered for a day.
    player = club.roster(2)[0].id
    expect club.release(cy, player).status() == 200
    [first, second] = [1, 2].map(seasons => {
      bids = bid_list([(player, 20_000_000, seasons)])
      Sent(keyed(bo, "list-{seasons}").new_request("PUT", "{path}/bids", bids))
    }) else panic("there are two")

    expect first.repeat() == "409 stale_repeat" and second.repeat() == "same"
    expect club.bids_of(bo) == bid_list([(player, 20_000_000, 2)])
    skip(1h)
    expect second.repeat() == "409 stale_repeat" and club.bids_of(bo) == no_bids
  })
}

// A list's choice of 0 is the empty one.
type Step =
  | changes_seat(Bool)
  | offers
  | is_turned_down
  | bids(Choice)
  | ranks(Choice)
  | waits_an_hour

type Steps = List<Step> where it.size <= 10

// What the pages say that a repeat should get.
fn Club.due_to_repeat(self, member: TestClient, step: Step, first: Reply) -> Text {
  if step is :bids(_) | :ranks(_) {
    page = member.get(if step is :bids(_) { "{@path}/bids" } else { "{@path}/board" })
    if page.status() != 200 { return refusal_in(page) }
    return if page.body == first.body { "same" } else { "409 stale_repeat" }
  }

  is_still_so = if step is :offers {
    member.get("{@path}/trades/{first.text_at("id")}").status() == 200
  } else {
    @page().teams[first.int_at("team") - 1].manager == member.name
  }

  if is_still_so { "same" } else { "404 not_found" }
}

test "whatever has happened since, a repeat changes nothing and agrees with the pages" (
  steps: Steps,
  is_commissioner: Bool,
) with scenarios {
  set_time_limit(120s)
  with_known_club(club => {
    Club { path, ann, cy, eve, .. } = club
    member = if is_commissioner { ann } else { eve }
    club.bo_releases([rated_75])
    club.vacate(ann, 3)
    skip(week - 1h)  // The season is played in the first hour that passes.

    var team: Int? = none, sent = List<(Step, Sent)>()
    opening: List<Step> = [:changes_seat(true), :offers, :bids(1), :ranks(1)]
    for at, step in opening + steps {
      sender = keyed(member, "step-{at}")
      var request: Call? = none
      match (step, team) {
        (:waits_an_hour, _) => skip(1h)
        (:is_turned_down, _) => for id, _ in club.listed(cy, "?status=open") {
          expect club.answer(cy, id, "call-off").status() == 200
        }
        (:changes_seat(_), some(own)) => {
          club.vacate(ann, own)
          team = none
        }
        (:changes_seat(is_third), none) => {
          own = if is_third { 3 } else { 4 }
          code = ann.post("{path}/teams/{own}/invitation", "").body
          request = sender.new_request("POST", "/invitations/accept", code)
          team = own
        }
        (_, none) => {}
        (:offers, some(own)) =>
          request = sender.new_request("POST", "{path}/trades", relay([own, 2]))
        (:bids(choice), _) => {
          player = club.pool()[0]
          bids = if choice == 0 { no_bids } else { bid_list([(player, 60_000_000, choice)]) }
          request = sender.new_request("PUT", "{path}/bids", bids)
        }
        (:ranks(choice), _) => {
          board = if choice == 0 { `{"prospects":[]}` } else { club.board([choice]) }
          request = sender.new_request("PUT", "{path}/board", board)
        }
      }

      if request is some(call) { sent.push((step, Sent(call))) }
      tables = ["leagues", "trades", "bids", "boards"]
      rows = tables.map(table => stored_rows(table))
      for (earlier, it) in sent {
        expect it.repeat() == club.due_to_repeat(member, earlier, it.first)
      }

      expect tables.map(table => stored_rows(table)) == rows
    }
  })
}

test "a request and its repeats that come at once all get the same reply" with scenarios {
  with_free_agents(club => {
    Club { path, ann, cy, eve, .. } = club
    invitation = ann.post("{path}/teams/4/invitation", "").body
    request = each(
      keyed(eve, "joining").new_request("POST", "/invitations/accept", invitation),
      keyed(cy, "an-offer").new_request("POST", "{path}/trades", gift(2)),
      keyed(cy, "some-bids")
        .new_request("PUT", "{path}/bids", bid_list([(rated_60, 1_000_000, 1)])),
      keyed(cy, "a-board").new_request("PUT", "{path}/board", club.board([0])),
    )

    replies = simulate(only: [], () => tasks.map_index(3, _ => request.send()))
    expect replies.all(reply => reply.status() <= 201 and reply.body == replies[0].body)
  })
}
