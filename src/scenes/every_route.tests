// These tests find every route by themselves.
import json
import server/access_test { Customer }
import server/request_search
import server/scenarios
import ../salary { Rules }
import ./club { Club, log_in, open_club, relay, with_server }

// A customer is one league.
fn set_up_customer(name: Str) -> Customer {
  club = open_club(name)
  Club { path, ann, bo, cy, di, .. } = club
  for season in 3..=4 { _ = club.offer(bo, relay([1, 2], season, round: 2)) }

  expect club.answer(cy, club.offer(bo, relay([1, 2])), "call-off").status() == 200
  three_way = club.offer(
    bo,
    `{"picks":[{"pick":{"team":1,"season":1,"round":1},"from":1,"to":2,"when":[{"season":1,"first":2}]},`
      + `{"pick":{"team":2,"season":2,"round":1},"from":2,"to":3}]}`,
  )
  for party in [cy, di] {
    expect club.answer(party, three_way, "accept").status() == 200
  }

  _ = club.offer(
    bo,
    `{"protected_picks":[{"from":1,"to":2,"terms":[{"season":4,"round":1,"keep_top":2},{"season":5,"round":1}]},`
      + `{"from":2,"to":1,"terms":[{"season":5,"round":2}]}]}`,
  )

  expect bo.put("{path}/board", club.board([1, 0])).status() == 200

  // Every league has a player 1. The test would take a number that only one used for its secret.
  expect club.release(bo, 1).status() == 200
  expect club.bid(cy, [(1, 60_000_000, 2)]).status() == 200

  // This sends all five rules, or the test would make up values for the rest that may not fit.
  rules = json.encode(Rules { hard_cap: 500_000_000, soft_cap: 200_000_000 })
  for route in ["rules", "next-rules"] { expect ann.put("{path}/{route}", rules).status() == 200 }

  spare = log_in("{name}bo")
  Customer {
    people: [ann, bo, cy],
    refused: [
      (cy, "DELETE /leagues/:league_id"),
      (cy, "POST /leagues/:league_id/teams/:team/invitation"),
      (cy, "PUT /leagues/:league_id/rules"),
      (cy, "PUT /leagues/:league_id/next-rules"),
    ],
    leavers: [
      (spare, spare.new_request("POST", "/logout", "")),
      (di, ann.new_request("DELETE", "{path}/teams/3/manager", "")),
    ],
  }
}

test "each route keeps leagues apart" with scenarios {
  set_time_limit(5m)
  access_test.run(with_server, set_up_customer, [
    :shared_input("POST /invitations/accept", "code"),
    // Each league counts its players from 1, so another league's id may be one of this one's too.
    // The test takes that for a leak, so a scene checks that outsiders can't use this route.
    :shared("PUT /leagues/:league_id/board"),
    // Every league has a team 2, a season 1 and so on, so these aren't any one customer's.
    :shared_input("POST /leagues/:league_id/trades", "from"),
    :shared_input("POST /leagues/:league_id/trades", "to"),
    :shared_input("POST /leagues/:league_id/trades", "team"),
    :shared_input("POST /leagues/:league_id/trades", "season"),
    :shared_input("POST /leagues/:league_id/trades", "round"),
    :shared_input("POST /leagues/:league_id/trades", "keep_top"),
    // The test has the leaver found leagues of their own, which they rightly go on seeing. The test
    // of resigning checks that the league they left is gone from their list.
    :outlives_removal("GET /leagues"),
    // Playing a season for one customer would end the other's offers, so scenes test these routes.
    :untested("GET /leagues/:league_id/seasons/:season"),
    :untested("GET /leagues/:league_id/seasons/:season/bids"),
  ])
}

test "no sequence of requests breaks a rule" (seed: request_search.Seed) with scenarios {
  set_time_limit(120s)
  request_search.run(with_server, seed, set_up_customer)
}
