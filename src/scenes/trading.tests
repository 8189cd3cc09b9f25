// Proposing trades, answering them, and what they leave each team.
import json
import tasks
import server/scenarios { count_writes_containing, wait }
import ../clauses { Clause }
import ../league_routes { TeamView }
import ./club {
  Club, no_bids, pick_move, player_move, refusal_in, relay, rolling_pick, skip, week, with_club,
}

// Teams 1, 2 and 3 each send a player to the next, and team 1 sends team 3 its first-round pick in
// season 2, unless that lands first.
fn Club.ring(self) -> Text {
  players = [1, 2, 3].map(from => player_move(@benchwarmer(from), from, from % 3 + 1))
  pick = pick_move(1, 3, when: `[{"season":2,"first":2}]`)
  json.object().raw_list("players", players).raw_list("picks", [pick]).finish()
}

test "a three-team trade happens at the last acceptance, and shows in what each owns and owes"
    with scenarios {
  with_club(club => {
    Club { path, ann, bo, cy, di, .. } = club
    (before, player) = (club.books(), club.benchwarmer(1))
    trade = club.offer(bo, club.ring())
    expect club.answer(cy, trade, "accept").json_at("waiting_for") == "[3]"
    expect club.books() == before

    expect club.answer(di, trade, "accept").text_at("status") == "completed"
    expect cy.get("{path}/teams/2").contains(`"id":` + "{player},")
    (giver, taker) = (bo.get("{path}/teams/1"), di.get("{path}/teams/3"))
    expect giver.int_at("owes.size") == 1 and giver.int_at("owes.0.owner") == 3
    expect giver.json_at("owes.0.when") == `[{"season":2,"first":2,"last":4}]`
    expect giver.json_at("owns.2.when") == `[{"season":2,"first":1,"last":1}]`
    expect taker.int_at("owns.size") == 11 and taker.json_at("owns.2") == giver.json_at("owes.0")

    expect club.answer(di, trade, "accept").text_at("error") == "trade_closed"
    expect club.propose(bo, relay([1, 2])).text_at("message")
      == "team 1 can't promise team 1's round 1 pick in season 2, since under those conditions it may be team 3's"
    expect ann.get("{path}/trades?status=completed").int_at("trades.size") == 1
  })
}

test "a protected pick is owed as one share for each of its terms" with scenarios {
  with_club(club => {
    trade = club.offer(club.bo, rolling_pick)
    expect club.answer(club.cy, trade, "accept").int_at("picks.size") == 2
    team = club.team(1)
    name = team.text_at("name")
    expect team.text_at("owes.0.in_words") == "if the {name} land 3 to 4 in season 1"
    expect team.text_at("owes.1.in_words") == "if the {name} land 1 to 2 in season 1"
    expect team.int_at("owes.1.pick.season") == 2
  })
}

test "a team can protect a pick that was first another's" with scenarios {
  with_club(club => {
    Club { bo, cy, di, .. } = club
    for season in 1..=2 {
      expect club.answer(cy, club.offer(bo, relay([1, 2], season)), "accept").status() == 200
    }

    deal = `{"protected_picks":[{"from":2,"to":3,"team":1,`
      + `"terms":[{"season":1,"round":1,"keep_top":2},{"season":2,"round":1}]}]}`
    expect club.answer(di, club.offer(cy, deal), "accept").status() == 200
    expect club.team(2).json_at("owes") == "[]"
    owes = json.decode<TeamView>(club.team(1).body).owes
    expect owes.map(it => (it.pick.season, Int(it.owner), it.when)) == [
      (1, 2, [Clause { season: 1, first: 1, last: 2 }]),
      (1, 3, [Clause { season: 1, first: 3, last: 4 }]),
      (2, 2, [Clause { season: 1, first: 3, last: 4 }]),
      (2, 3, [Clause { season: 1, first: 1, last: 2 }]),
    ]
  })
}

// Why Bo's proposal, with these entries in its three lists, is refused.
fn Club.refusal_of(self, picks: [Text] = [], players: [Text] = [], protected: [Text] = []) -> Text {
  deal = json.object()
    .raw_list("picks", picks)
    .raw_list("players", players)
    .raw_list("protected_picks", protected)
  refusal_in(@propose(@bo, deal.finish()))
}

test "a proposal is refused unless it moves something, once, among teams that include its sender's"
    with scenarios {
  with_club(club => {
    expect refusal_in(club.propose(club.bo, `{}`)) == "400 nothing_moves"
    expect club.refusal_of([pick_move(1, 5)]) == "400 no_such_team"
    expect club.refusal_of([pick_move(1, 1)]) == "400 to_itself"
    twice = [2, 3].map(to => player_move(club.benchwarmer(1), 1, to))
    expect club.refusal_of(players: twice) == "400 moved_twice"
    expect club.refusal_of([pick_move(2, 3, team: 2)]) == "403 not_a_party"
    expect club.listed(club.bo).is_empty()
  })
}

test "a proposal says why a pick can't be promised" with scenarios {
  with_club(club => {
    expect club.refusal_of([pick_move(1, 2, season: 6)]) == "409 no_such_pick"
    expect club.refusal_of([pick_move(1, 2, when: `[{"season":3,"last":2}]`)])
      == "400 season_out_of_reach"
    expect club.refusal_of([pick_move(1, 2, when: `[{"season":2,"first":5}]`)]) == "400 never_true"
    expect club.refusal_of([pick_move(1, 2, team: 3)]) == "409 not_theirs"

    if_early = pick_move(1, 2, when: `[{"season":2,"first":1,"last":2}]`)
    if_late = pick_move(1, 3, when: `[{"season":2,"first":2}]`)
    expect club.refusal_of([if_early, if_late]) == "400 promised_twice"

    one_more = `{"from":1,"to":2,"terms":[{"season":3,"round":1}]}`
    expect club.refusal_of(List.filled(100, pick_move(1, 2)), protected: [one_more])
      == "400 too_many_picks"
  })
}

test "a request's body has at most 65,536 bytes" with scenarios {
  with_club(club => {
    deal = relay([1, 2])
    expect club.propose(club.bo, deal.pad_end(65_536)).status() == 201
    expect refusal_in(club.propose(club.bo, deal.pad_end(65_537))) == "413 too_large"
    expect club.listed(club.bo).size == 1
  })
}

test "trades are listed 50 to a page, newest first" with scenarios {
  with_club(club => {
    Club { path, bo, cy, .. } = club
    newest_first = List.filled_by(60, _ => club.offer(bo, relay([1, 2]))).reversed()
    next = cy.get("{path}/trades").text_at("next")
    expect club.listed(cy).keys() == newest_first[..50]
    expect club.listed(cy, "?from={next}").keys() == newest_first[50..]
    expect not cy.get("{path}/trades?from={next}").contains(`"next"`)
    expect cy.get("{path}/trades?status=done").status() == 400
  })
}

test "an offer is private to its teams, and any of them can call it off" with scenarios {
  with_club(club => {
    Club { path, ann, bo, cy, di, .. } = club
    trade = club.offer(bo, relay([1, 2]))
    for other in [ann, di] {
      expect club.trade(other, trade).status() == 404
      expect club.answer(other, trade, "accept").status() == 404
      expect other.get("{path}/trades").int_at("trades.size") == 0
      expect club.propose(other, relay([1, 2])).status() == 403
    }

    expect club.answer(bo, trade, "call-off").int_at("called_off_by") == 1
    expect club.answer(cy, trade, "accept").text_at("error") == "trade_closed"
    expect club.propose(bo, relay([1, 4])).text_at("error") == "no_manager"
  })
}

test "a team makes at most 100 offers a season" with scenarios {
  with_club(club => {
    for _ in 0..100 { expect club.propose(club.bo, relay([1, 2])).status() == 201 }
    expect club.propose(club.bo, relay([1, 2])).text_at("error") == "too_many_offers"
  })
}

test "a team's offers count against its next manager until the season is played" with scenarios {
  with_club(club => {
    Club { bo, eve, .. } = club
    for _ in 0..100 { _ = club.offer(bo, relay([1, 2])) }
    club.vacate(bo, 1)
    club.appoint(eve, 1)
    expect club.listed(eve).is_empty()
    refusal = club.propose(eve, relay([1, 2]))
    expect refusal.status() == 409 and refusal.text_at("error") == "too_many_offers"

    skip(week)
    id = club.offer(eve, relay([1, 2]))
    expect club.listed(eve).keys() == [id]
  })
}

test "offers lapse when the season is played, and completed trades stay on record" with scenarios {
  with_club(club => {
    (made, lapsed) = (club.offer(club.bo, rolling_pick), club.offer(club.bo, relay([1, 3])))
    expect club.answer(club.cy, made, "accept").status() == 200
    skip(week)
    expect club.answer(club.di, lapsed, "accept").status() == 404
    expect club.trade(club.di, made).text_at("status") == "completed"
  })
}

test "when two teams accept the same pick at once, only one gets it" with scenarios {
  with_club(club => {
    Club { bo, cy, di, .. } = club
    offers = [(cy, club.offer(bo, relay([1, 2]))), (di, club.offer(bo, relay([1, 3])))]
    statuses = simulate(only: [], () => {
      tasks.map_index(2, at => club.answer(offers[at].0, offers[at].1, "accept").status())
    })

    expect statuses.sorted() == [200, 409]
    winner = if statuses[0] == 200 { 2 } else { 3 }
    expect club.team(1).int_at("owes.0.owner") == winner
  })
}

test "whatever fails, a trade happens for all its teams or for none" with scenarios {
  with_club(club => {
    before = club.books()
    trade = club.offer(club.bo, club.ring())
    parties = [club.cy, club.di]
    replies = simulate(() => tasks.map_index(2, at => club.answer(parties[at], trade, "accept")))

    is_done = club.trade(club.bo, trade).text_at("status") == "completed"
    if replies.all(reply => reply.end is :status(200)) { expect is_done }
    after = club.books()
    for at in 0..3 { expect (after[at] != before[at]) == is_done }
  })
}

// There may be thousands of trades, so a small request that saved them all would stall the server.
test "a write saves no trade but those that it changes" with scenarios {
  with_club(club => {
    Club { path, ann, bo, cy, di, .. } = club
    (open, called_off) = (club.offer(bo, relay([1, 2])), club.offer(bo, relay([1, 3])))
    completed = club.offer(bo, relay([1, 2], season: 1, round: 2))
    expect club.answer(di, called_off, "call-off").status() == 200
    expect club.answer(cy, completed, "accept").status() == 200
    another = club.offer(bo, relay([1, 3]))
    request = each(
      ann.new_request("POST", "{path}/teams/4/invitation", ""),
      ann.new_request("DELETE", "{path}/teams/4/manager", ""),
      ann.new_request("PUT", "{path}/rules", `{"hard_cap":500000000}`),
      ann.new_request("PUT", "{path}/next-rules", `{"hard_cap":500000000}`),
      ann.new_request("DELETE", "/me", ""),
      di.new_request("PUT", "{path}/board", club.board([0])),
      di.new_request("POST", "{path}/players/{club.benchwarmer(3)}/release", ""),
      di.new_request("PUT", "{path}/bids", no_bids),
      di.new_request("POST", "{path}/trades", relay([1, 3])),
      di.new_request("POST", "{path}/trades/{another}/accept", ""),
      di.new_request("POST", "{path}/trades/{another}/call-off", ""),
      di.new_request("DELETE", "{path}/teams/3/manager", ""),
      di.new_request("DELETE", "/me", ""),
    )

    ids = [open, called_off, completed]
    writes = ids.map(id => count_writes_containing(id))
    expect 200 <= request.send().status() <= 204
    wait(5s)  // for a deleted account's clean-up. After a minute the store rewrites its whole log.
    expect ids.map(id => count_writes_containing(id)) == writes
  })
}
