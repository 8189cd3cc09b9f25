// Requests that are sent again under the same idempotency key.
import tasks
import server/scenarios { Call, Reply, TestClient, stored_rows }
import ./club {
  Club, bid_list, keyed, no_bids, rated_60, rated_75, redeem, refusal_in, relay, sign_up, skip,
  week, with_club, with_free_agents, with_known_club, with_server,
}

test "a manager who comes back can't read an offer by repeating their answer to it" with scenarios {
  with_club(club => {
    (id, verb) = (club.offer(club.cy, relay([2, 1, 3])), each("accept", "call-off"))
    retrier = keyed(club.bo, "bo-answers-cy")
    first = club.answer(retrier, id, verb)
    expect first.status() == 200 and club.answer(retrier, id, verb).body == first.body

    club.vacate(club.bo, 1)
    club.appoint(club.bo, 1)
    repeat = club.answer(retrier, id, verb)
    expect repeat.status() == 404 and repeat.body == club.answer(club.bo, "unknown", verb).body
  })
}

test "a manager who has left can't read their team's page by repeating a release" with scenarios {
  with_known_club(club => {
    retrier = keyed(club.bo, "bo-releases-a-player")
    first = club.release(retrier, rated_75)
    expect first.status() == 200 and club.release(retrier, rated_75).body == first.body
    club.vacate(club.bo, 1)
    expect club.release(retrier, rated_75).status() == 404
  })
}

test "a manager who has left gets 404 for a list of bids that they repeat" with scenarios {
  with_known_club(club => {
    club.bo_releases([rated_75])
    (retrier, bids) = (keyed(club.cy, "cy-bids-for-a-player"), [(rated_75, 7_000_000, 1)])
    for _ in 0..2 { expect club.bid(retrier, bids).body == bid_list(bids) }
    club.vacate(club.cy, 2)
    expect club.bid(retrier, bids).status() == 404
  })
}

// A request under an idempotency key, and its first reply.
data Sent { request: Call, first: Reply }

fn Sent.new(request: Call) -> Sent {
  first = request.send()
  expect 200 <= first.status() <= 201
  Sent { request, first }
}

// Returns "same" if it gets its first reply, and otherwise the refusal.
fn Sent.repeat(self) -> Text {
  reply = @request.send()
  if reply.status() == @first.status() and reply.body == @first.body { return "same" }
  refusal_in(reply)
}

test "a repeat founds no second league, and neither shows nor replaces an invitation"
    with scenarios {
  with_server(() => {
    (ann, eve) = (sign_up("ann"), sign_up("eve"))
    league = `{"name":"Night Shift","teams":4}`
    founding = Sent(keyed(ann, "founding").new_request("POST", "/leagues", league))
    expect founding.first.status() == 201 and founding.repeat() == "same"
    expect ann.get("/leagues").int_at("leagues.size") == 1

    path = "/leagues/{founding.first.text_at("id")}"
    inviting = Sent(keyed(ann, "inviting").new_request("POST", "{path}/teams/1/invitation", ""))
    expect inviting.repeat() == "409 already_done"
    expect redeem(eve, inviting.first).status() == 200
  })
}

test "a manager who was dismissed isn't told by a repeat that what ended still stands"
    with scenarios {
  with_known_club(club => {
    Club { path, ann, bo, cy, .. } = club
    for team in [1, 3] { club.vacate(ann, team) }
    player = club.roster(2)[0].id
    expect club.release(cy, player).status() == 200
    (bids, board) = (bid_list([(player, 20_000_000, 1)]), club.board([0]))
    invitation = club.invite(ann, 1).body
    sent = [
      Sent(keyed(bo, "joining").new_request("POST", "/invitations/accept", invitation)),
      Sent(keyed(bo, "an-offer").new_request("POST", "{path}/trades", relay([1, 2]))),
      Sent(keyed(bo, "some-bids").new_request("PUT", "{path}/bids", bids)),
      Sent(keyed(bo, "a-board").new_request("PUT", "{path}/board", board)),
    ]

    expect sent.all(it => it.repeat() == "same") and club.listed(cy).size == 1

    (gone, stale) = ("404 not_found", "409 stale_repeat")
    club.vacate(ann, 1)
    expect sent.map(it => it.repeat()) == [gone, gone, gone, gone]
    club.appoint(bo, 1)
    expect sent.map(it => it.repeat()) == ["same", gone, stale, stale]
    club.vacate(bo, 1)
    club.appoint(bo, 3)
    expect sent.map(it => it.repeat()) == [gone, gone, stale, stale]

    expect club.bids_of(bo) == no_bids and bo.get("{path}/board").int_at("prospects.size") == 0
    expect club.listed(cy).values() == [:called_off]
    for (route, list) in [("bids", bids), ("board", board)] {
      expect keyed(bo, "new-{route}").put("{path}/{route}", list).status() == 200
      expect bo.get("{path}/{route}").body == list
    }
  })
}

test "a repeat of bids that were replaced or opened is stale" with scenarios {
  with_known_club(club => {
    Club { path, bo, cy, .. } = club
    skip(week - 1h)  // Keys are remembered for a day.
    player = club.roster(2)[0].id
    expect club.release(cy, player).status() == 200
    [first, second] = [1, 2].map(seasons => {
      bids = bid_list([(player, 20_000_000, seasons)])
      Sent(keyed(bo, "list-{seasons}").new_request("PUT", "{path}/bids", bids))
    }) else panic("there are two")

    expect first.repeat() == "409 stale_repeat" and second.repeat() == "same"
    expect club.bids_of(bo) == bid_list([(player, 20_000_000, 2)])
    skip(1h)
    expect second.repeat() == "409 stale_repeat" and club.bids_of(bo) == no_bids
  })
}

type Choice = Int where 0 <= it <= 2

// A list's choice of 0 is the empty one.
type Step =
  | changes_seat(Bool)
  | offers
  | is_turned_down
  | bids(Choice)
  | ranks(Choice)
  | waits_an_hour

type Steps = List<Step> where it.size <= 10

// What the pages say that a repeat should get.
fn Club.due_to_repeat(self, member: TestClient, step: Step, first: Reply) -> Text {
  if step is :bids(_) | :ranks(_) {
    page = member.get(if step is :bids(_) { "{@path}/bids" } else { "{@path}/board" })
    if page.status() != 200 { return refusal_in(page) }
    return if page.body == first.body { "same" } else { "409 stale_repeat" }
  }

  is_still_so = if step is :offers {
    @trade(member, first.text_at("id")).status() == 200
  } else {
    @page().teams[first.int_at("team") - 1].manager == member.name
  }

  if is_still_so { "same" } else { "404 not_found" }
}

test "whatever has happened since, a repeat changes nothing and agrees with the pages" (
  steps: Steps,
  is_commissioner: Bool,
) with scenarios {
  set_time_limit(120s)
  with_known_club(club => {
    Club { path, ann, cy, eve, .. } = club
    member = if is_commissioner { ann } else { eve }
    club.bo_releases([rated_75])
    club.vacate(ann, 3)
    skip(week - 1h)  // The season is played in the first hour that passes.

    var team: Int? = none, sent = List<(Step, Sent)>()
    opening: List<Step> = [:changes_seat(true), :offers, :bids(1), :ranks(1)]
    for at, step in opening + steps {
      sender = keyed(member, "step-{at}")
      var request: Call? = none
      match (step, team) {
        (:waits_an_hour, _) => skip(1h)
        (:is_turned_down, _) => for id, _ in club.listed(cy, "?status=open") {
          expect club.answer(cy, id, "call-off").status() == 200
        }
        (:changes_seat(_), some(own)) => {
          club.vacate(ann, own)
          team = none
        }
        (:changes_seat(is_third), none) => {
          own = if is_third { 3 } else { 4 }
          code = club.invite(ann, own).body
          request = sender.new_request("POST", "/invitations/accept", code)
          team = own
        }
        (_, none) => {}
        (:offers, some(own)) =>
          request = sender.new_request("POST", "{path}/trades", relay([own, 2]))
        (:bids(choice), _) => {
          player = club.pool()[0]
          bids = if choice == 0 { no_bids } else { bid_list([(player, 60_000_000, choice)]) }
          request = sender.new_request("PUT", "{path}/bids", bids)
        }
        (:ranks(choice), _) => {
          board = if choice == 0 { `{"prospects":[]}` } else { club.board([choice]) }
          request = sender.new_request("PUT", "{path}/board", board)
        }
      }

      if request is some(call) { sent.push((step, Sent(call))) }
      tables = ["leagues", "trades", "bids", "boards"]
      rows = tables.map(table => stored_rows(table))
      for (earlier, it) in sent {
        expect it.repeat() == club.due_to_repeat(member, earlier, it.first)
      }

      expect tables.map(table => stored_rows(table)) == rows
    }
  })
}

test "a request and its repeats that come at once all get the same reply" with scenarios {
  with_free_agents(club => {
    Club { path, ann, cy, eve, .. } = club
    invitation = club.invite(ann, 4).body
    request = each(
      keyed(eve, "joining").new_request("POST", "/invitations/accept", invitation),
      keyed(cy, "an-offer").new_request("POST", "{path}/trades", relay([1, 2])),
      keyed(cy, "some-bids")
        .new_request("PUT", "{path}/bids", bid_list([(rated_60, 1_000_000, 1)])),
      keyed(cy, "a-board").new_request("PUT", "{path}/board", club.board([0])),
    )

    replies = simulate(only: [], () => tasks.map_index(3, _ => request.send()))
    expect replies.all(reply => reply.status() <= 201 and reply.body == replies[0].body)
  })
}
