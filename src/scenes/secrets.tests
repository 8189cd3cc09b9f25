// What outsiders, rivals and later managers aren't shown. two_worlds.tests looks for subtler leaks.
import server/scenarios { TestClient, anonymous, wait }
import ./club {
  Club, crash_and_restart, no_bids, open_club, rated_70, rated_75, rated_80, relay, sign_up, skip,
  week, with_club, with_free_agents, with_known_club,
}

test "a manager in another league can't reach a trade by either league's path" with scenarios {
  with_club(club => {
    other = open_club("other")
    trade = club.offer(club.bo, relay([1, 2]))
    expect club.answer(club.cy, trade, "accept").status() == 200
    expect club.trade(other.cy, trade).status() == 404
    expect other.trade(other.cy, trade).status() == 404
    expect other.cy.get("{other.path}/trades").int_at("trades.size") == 0
  })
}

test "a season's report is only for those in the league" with scenarios {
  with_club(club => {
    other = open_club("other")
    skip(week)
    club.vacate(club.ann, 3)
    readers = [club.ann, club.bo, club.di, other.ann, anonymous()]
    expect readers.map(it => it.get("{club.path}/seasons/1").status()) == [200, 200, 404, 404, 401]
  })
}

test "nobody else sees or sets a board, not even the team's next manager" with scenarios {
  with_club(club => {
    Club { path, ann, bo, cy, eve, .. } = club
    expect bo.put("{path}/board", club.board([3, 1])).status() == 200
    expect cy.get("{path}/board").int_at("prospects.size") == 0
    expect ann.get("{path}/board").status() == 403
    expect open_club("other").bo.put("{path}/board", club.board([0])).status() == 404

    club.vacate(bo, 1)
    club.appoint(eve, 1)
    expect eve.get("{path}/board").int_at("prospects.size") == 0
  })
}

type Exit = resigns | is_dismissed | deletes_account

// What Ann, Bo and Di get from each of the league's pages.
fn Club.others_pages(self) -> List<Text> {
  pages = ["", "/teams/1", "/teams/2", "/free-agents", "/bids", "/trades", "/prospects", "/board"]
  [@ann, @bo, @di].flat_map(viewer => pages.map(page => viewer.get("{@path}{page}").body))
}

test "nobody else sees a bid, and it goes when its manager does" with scenarios {
  with_known_club(club => {
    Club { ann, cy, eve, .. } = club
    club.bo_releases([rated_75])
    before = club.others_pages()
    expect club.bid(cy, [(rated_75, 7_000_000, 1)]).status() == 200
    expect club.others_pages() == before

    match each(Exit.all) {
      :resigns => club.vacate(cy, 2)
      :is_dismissed => club.vacate(ann, 2)
      :deletes_account => {
        expect cy.delete("/me").status() == 204
        wait(5s)
      }
    }

    club.appoint(eve, 2)
    expect club.bids_of(eve) == no_bids
    skip(week)
    expect eve.get("{club.path}/seasons/1").json_at("signings") == "[]"
    expect club.past_bids(eve).body == no_bids
  })
}

test "a team's later manager doesn't see how its bids fared, even if it's the commissioner"
    with scenarios {
  with_free_agents(club => {
    Club { ann, cy, di, eve, .. } = club
    club.place_bids(cy, [(rated_80, 10), (rated_70, 4)])
    club.place_bids(di, [(rated_80, 11)])
    skip(week)
    for team in [2, 3] { club.vacate(ann, team) }
    expect club.past_bids(cy).status() == 404

    successor = [eve, ann, di][each(0..3)]
    club.appoint(successor, 2)
    expect club.past_bids(successor).body == no_bids
  })
}

test "a hidden offer doesn't show in how a rival's trades are paged" with scenarios {
  with_club(club => {
    Club { path, bo, di, .. } = club
    for at in 0..50 {
      if at % 25 == 0 { expect club.propose(bo, relay([1, 2])).status() == 201 }
      expect club.propose(di, relay([1, 3])).status() == 201
    }

    // Di's own offers just fill a page, so only Bo's could cut it short or add another.
    page = di.get("{path}/trades")
    expect page.int_at("trades.size") == 50 and not page.contains(`"next"`)
    expect bo.get("{path}/trades").contains(`"next"`)
  })
}

test "neither a team's next manager nor its last one sees its offers" with scenarios {
  with_club(club => {
    trade = club.offer(club.bo, relay([1, 2]))
    club.vacate(club.ann, 1)
    club.appoint(club.eve, 1)
    expect club.trade(club.eve, trade).status() == 404
    expect club.trade(club.bo, trade).status() == 404
  })
}

// Reading the trade, accepting it and calling it off get the same 404 as for an unknown id.
fn Club.expect_hidden(self, viewer: TestClient, id: Str) {
  for (method, suffix) in [("GET", ""), ("POST", "/accept"), ("POST", "/call-off")] {
    reply = viewer.call(method, "{@path}/trades/{id}{suffix}", "")
    expect reply.status() == 404
    expect reply.body == viewer.call(method, "{@path}/trades/unknown{suffix}", "").body
  }
}

test "a commissioner who takes a team over sees only its completed trades" with scenarios {
  with_club(club => {
    Club { ann, bo, cy, .. } = club
    (a, b) = (club.offer(bo, relay([1, 2])), club.offer(cy, relay([2, 1])))
    c = club.offer(cy, relay([2, 1], 3))
    expect club.answer(bo, c, "call-off").status() == 200
    d = club.offer(bo, relay([1, 2], 3))
    expect club.answer(cy, d, "accept").status() == 200
    club.vacate(ann, 1)
    club.appoint(ann, 1)
    if each(false, true) { crash_and_restart() }

    expect club.listed(ann).keys() == [d] and club.listed(ann, "?status=called_off").is_empty()
    for id in [a, b, c] {
      club.expect_hidden(ann, id)
      expect club.listed(cy).get(id) == :called_off
    }

    expect club.listed(cy).size == 4 and club.listed(cy).get(d) == :completed
  })
}

test "a deleted manager's successor sees a trade only when it's offered anew" with scenarios {
  with_club(club => {
    Club { bo, cy, di, eve, .. } = club
    deal = relay([1, 2, 3])
    first = club.offer(bo, deal)
    terms = club.answer(cy, first, "accept").json_at("picks")
    expect bo.delete("/me").status() == 204
    wait(1m)
    club.appoint(eve, 1)
    club.expect_hidden(eve, first)
    for stayer in [cy, di] {
      seen = club.trade(stayer, first)
      expect seen.text_at("status") == "called_off" and seen.json_at("picks") == terms
    }

    second = club.offer(cy, deal)
    expect club.listed(eve).keys() == [second]
    expect club.answer(eve, second, "accept").text_at("status") == "open"
    expect club.answer(di, second, "accept").text_at("status") == "completed"
  })
}

test "a manager who comes back, to any team, no longer sees their offers" with scenarios {
  with_club(club => {
    Club { ann, bo, cy, di, eve, .. } = club
    id = club.offer(cy, relay([2, 1]))
    club.vacate(bo, 1)
    club.appoint(bo, 1)
    expect club.listed(bo).is_empty() and club.listed(cy).has(id)

    club.vacate(cy, 2)
    club.appoint(cy, 4)
    club.appoint(eve, 2)
    for viewer in [ann, bo, cy, di, eve] { club.expect_hidden(viewer, id) }
  })
}

type ClubTeam = Int where 1 <= it <= 3
type Candidate = Int where 0 <= it <= 2  // Which of the three people who have no team.
type Fate = left_open | called_off | completed

// A team makes an offer to the next one or two, and then a team's manager is replaced.
data Episode {
  proposer: ClubTeam,
  is_three_way: Bool,
  fate: Fate,
  vacated: ClubTeam,
  exit: Exit,
  successor: Candidate,
  restarts: Bool,
}

type Story = List<Episode> where it.size <= 5  // Each has a season's picks to trade.

test "however managers come and go, an offer is seen just by those who've stayed since it was made" (
  story: Story,
) with scenarios {
  set_time_limit(120s)
  with_club(club => {
    // The first three manage teams 1, 2 and 3.
    var people: List<TestClient> = [club.bo, club.cy, club.di, club.ann, club.eve]
    var audiences = Map<Text, Set<Text>>(), completed = Set<Text>()
    for at, episode in story {
      seats = List.filled_by(2 + Int(episode.is_three_way), n => (episode.proposer - 1 + n) % 3)
      parties = seats.map(seat => people[seat])
      id = club.offer(parties[0], relay(seats.map(seat => seat + 1), at + 1))
      if episode.fate is :completed {
        for party in parties[1..] { expect club.answer(party, id, "accept").status() == 200 }
        completed.add(id)
      } else {
        audiences[id] = Set.of(parties.map(party => party.name))
      }

      if episode.fate is :called_off {
        expect club.answer(parties[1], id, "call-off").status() == 200
      }

      seat = episode.vacated - 1
      leaver = people[seat]

      // Ann keeps her account, since she has to invite the successor.
      if episode.exit is :deletes_account and leaver.name != "ann" {
        expect leaver.delete("/me").status() == 204
        wait(5s)
        people[seat] = sign_up("newcomer{at}")
      } else {
        club.vacate(if episode.exit is :resigns { leaver } else { club.ann }, episode.vacated)
      }

      for _, edit audience in audiences { audience.retain(name => name != leaver.name) }
      people.swap(seat, [seat, 3, 4][episode.successor])
      club.appoint(people[seat], episode.vacated)
      if episode.restarts { crash_and_restart() }

      for place, viewer in people {
        var visible = copy completed
        for offer, audience in audiences {
          if audience.has(viewer.name) {
            visible.add(offer)
          } else {
            club.expect_hidden(viewer, offer)
          }
        }

        if place >= 3 and viewer.name != "ann" { continue }  // An outsider has no list.
        expect Set.of(club.listed(viewer).keys()) == visible
        for trade in visible { expect club.trade(viewer, trade).status() == 200 }
      }
    }
  })
}
