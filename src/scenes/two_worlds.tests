// Each of these is played with its secrets and without them. Then the others try every route, and
// have to be sent the same bytes in both.
import server/scenarios
import server/two_worlds
import ./club { Club, no_bids, open_club, relay, skip, week, with_server }

test "a rival or the commissioner can't tell that there's an offer, a board or a bid"
    with scenarios {
  set_time_limit(480s)
  two_worlds.run(with_server, worlds => {
    club = open_club()
    Club { path, ann, bo, cy, di, .. } = club
    board = club.board([3, 1])
    player = club.benchwarmer(2)
    expect club.release(cy, player).status() == 200
    _ = worlds.secretly(owner: bo, outsiders: [di, ann], () => {
      expect club.bid(bo, [(player, 9_000_000, 2)]).status() == 200
      expect bo.put("{path}/board", board).status() == 200
      expect club.answer(cy, club.offer(bo, relay([1, 2])), "call-off").status() == 200
      club.propose(bo, relay([1, 2]))
    })

    // Di wants the same pick, the same prospects and the same free agent.
    expect club.bid(di, [(player, 8_000_000, 2)]).status() == 200
    expect club.propose(di, relay([1, 3])).status() == 201
    expect di.put("{path}/board", board).status() == 200
    expect club.propose(ann, relay([1, 2])).status() == 403
  })
}

test "a team's next manager can't tell that it was made offers, or had bids in" with scenarios {
  set_time_limit(480s)
  two_worlds.run(with_server, worlds => {
    club = open_club()
    Club { path, ann, bo, cy, .. } = club
    board = club.board([3, 1])
    player = club.benchwarmer(1)
    expect club.release(bo, player).status() == 200
    _ = worlds.secretly(owner: bo, outsiders: [ann], () => {
      expect club.bid(cy, [(player, 9_000_000, 2)]).status() == 200
      expect club.answer(cy, club.offer(bo, relay([1, 2])), "call-off").status() == 200
      club.propose(bo, relay([1, 2]))
    })

    club.vacate(ann, 2)
    club.appoint(ann, 2)
    expect club.propose(ann, relay([1, 2])).status() == 201
    expect ann.put("{path}/board", board).status() == 200
    expect club.bid(ann, [(player, 8_000_000, 2)]).status() == 200
  })
}

test "a team's next manager can't tell that it had a bid that lost" with scenarios {
  set_time_limit(480s)
  two_worlds.run(with_server, worlds => {
    club = open_club()
    Club { path, ann, bo, cy, di, .. } = club
    player = club.benchwarmer(1)
    expect club.release(bo, player).status() == 200
    expect club.bid(di, [(player, 10_000_000, 2)]).status() == 200
    _ = worlds.secretly(owner: cy, outsiders: [ann], () => {
      club.bid(cy, [(player, 9_000_000, 2)])
    })

    skip(week)
    expect cy.get("{path}/seasons/1/bids").status() == 200
    club.vacate(ann, 2)
    club.appoint(ann, 2)
    expect ann.get("{path}/seasons/1/bids").body == no_bids
    expect club.propose(ann, relay([2, 3])).status() == 201
  })
}

test "a former manager can't tell what goes on in the league, or that there's another"
    with scenarios {
  set_time_limit(480s)
  two_worlds.run(with_server, worlds => {
    club = open_club()
    Club { path, ann, bo, cy, di, .. } = club
    board = club.board([3, 1])
    last_offer = club.offer(di, relay([3, 2]))
    club.vacate(ann, 3)
    _ = worlds.secretly(owner: bo, outsiders: [di], () => {
      expect bo.put("{path}/board", board).status() == 200
      expect ann.put("{path}/next-rules", `{"max_players":20}`).status() == 200
      expect club.answer(cy, club.offer(bo, relay([1, 2])), "accept").status() == 200
      bo.post("/leagues", `{"name":"Day Shift","teams":2}`)
    })

    expect club.propose(di, relay([1, 3])).status() == 404
    expect club.answer(di, last_offer, "call-off").status() == 404
    expect di.put("{path}/board", board).status() == 404
    expect club.bid(di, [(1, 60_000_000, 2)]).status() == 404
    expect di.put("{path}/rules", "\{}").status() == 404
  })
}
