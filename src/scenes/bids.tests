// Sealed bids, their auction, and what a manager is told of how they fared.
import json
import server/scenarios { TestClient, becomes_true, kill, move_clock, start, stored_rows, wait }
import ../auction { Outcome, Signing }
import ../draft_routes { Prospects }
import ../games
import ../main { known_roster }
import ../players { Player }
import ../season_routes { PastBids }
import ../seasons { Report }
import ./club {
  Club, bid_list, crash_and_restart, log_in, no_bids, rated_60, rated_70, rated_75, rated_80,
  refusal_in, sign_up, skip, week, with_free_agents, with_known_club,
}

// Each signing's player and team.
fn signed_in(report: Report) -> List<(Int, Int)> {
  report.signings.map(it => (it.player.id, it.team))
}

// The player and outcome of each bid that the manager is shown.
fn Club.outcomes(self, manager: TestClient, season: Int = 1) -> List<(Int, Outcome)> {
  json.decode<PastBids>(@past_bids(manager, season).body).bids.map(it => (it.player, it.outcome))
}

test "a list of bids is kept as it was sent, and one that's refused changes nothing"
    with scenarios {
  with_known_club(club => {
    Club { path, ann, bo, cy, eve, .. } = club
    club.bo_releases([rated_75, rated_60])
    expect refusal_in(club.bid(bo, [(rated_75, 7_000_000, 1)])) == "409 still_paying"
    expect club.bids_of(cy) == no_bids
    standing = [(rated_60, 60_000_000, 4), (rated_75, 6_500_000, 1)]
    expect club.bid(cy, standing).body == bid_list(standing)

    prospect = cy.get("{path}/prospects").int_at("prospects.0.id")
    good = (rated_60, 1_000_000, 1)
    low = (rated_75, 6_499_999, 1)
    expect refusal_in(club.bid(cy, [good, low])) == "409 below_asking"
    for player in [prospect, rated_80, -1] {
      expect refusal_in(club.bid(cy, [good, (player, 60_000_000, 1)])) == "409 not_a_free_agent"
    }

    expect refusal_in(club.bid(cy, [low, good, good])) == "400 listed_twice"
    for (salary, seasons) in [(7_000_000, 5), (7_000_000, 0), (999_999, 1), (60_000_001, 1)] {
      bids = [(rated_75, salary, seasons)]
      expect [cy, ann, eve].map(it => club.bid(it, bids).status()) == [400, 403, 404]
    }

    expect club.bid(cy, List.filled_by(20, at => (at, 1_000_000, 1))).status() == 409
    expect club.bid(cy, List.filled_by(21, at => (at, 1_000_000, 1))).status() == 400
    expect refusal_in(club.bid(ann, [good])) == "403 not_a_manager"
    expect refusal_in(ann.get("{path}/bids")) == "403 not_a_manager"
    expect club.bid(eve, [good]).status() == 404 and eve.get("{path}/bids").status() == 404
    expect club.bids_of(cy) == bid_list(standing)

    expect club.bid(cy, [good]).status() == 200 and club.bids_of(cy) == bid_list([good])
    skip(week)
    expect club.bids_of(cy) == no_bids
  })
}

test "bids survive a restart, and the longer of two equal ones signs a player for the season"
    with scenarios {
  with_known_club(club => {
    Club { cy, di, .. } = club
    club.bo_releases([rated_75])
    expect refusal_in(club.bid(club.bo, [(rated_75, 7_000_000, 1)])) == "409 still_paying"
    expect club.bid(cy, [(rated_75, 7_000_000, 1)]).status() == 200
    expect club.bid(di, [(rated_75, 7_000_000, 3)]).status() == 200
    roster = club.roster(3)
    crash_and_restart()

    report = club.play()
    player = Player { ..known_roster(1)[1], salary: 7_000_000, seasons_left: 3 }
    expect report.signings == [Signing { team: 3, player }]
    strength = report.standings.first_where(it => it.team == 3)?.strength
    expect strength == games.strength(roster + [player]) and strength != games.strength(roster)
    expect club.roster(3)
      .any(it => it.id == rated_75 and it.salary == 7_000_000 and it.seasons_left == 2)
    expect club.team(1).int_at("dead_money.0.amount") == 6_000_000
    expect club.bids_of(cy) == no_bids and club.bids_of(di) == no_bids
  })
}

test "free agents come up in the pool's order, and each signing takes up a place" with scenarios {
  with_known_club(club => {
    club.bo_releases([rated_60, rated_80, rated_70])
    expect club.free_agents(club.cy).map(it => it.asking) == [9_875_000, 3_875_000, 1_000_000]
    expect club.bid(club.cy, [rated_60, rated_70, rated_80].map(id => (id, 20_000_000, 1))).status()
      == 200
    expect club.bid(club.di, [(rated_60, 1_000_000, 1)]).status() == 200
    expect signed_in(club.play()) == [(rated_80, 2), (rated_70, 2), (rated_60, 3)]
  })
}

test "over the soft cap only the minimum signs, and a tie goes to the lower payroll"
    with scenarios {
  with_known_club(club => {
    club.bo_releases([rated_60])
    expect club.set_caps("rules", 400_000_000, 0).status() == 200
    expect club.set_caps("next-rules", 400_000_000, 400_000_000).status() == 200  // These wait.
    expect club.bid(club.cy, [(rated_60, each(5_000_000, 1_000_000), 2)]).status() == 200
    expect club.bid(club.di, [(rated_60, 1_000_000, 2)]).status() == 200
    expect club.team(3).int_at("payroll") < club.team(2).int_at("payroll")
    expect signed_in(club.play()) == [(rated_60, 3)]
  })
}

test "a deleted account's bids don't count, even if the season comes before its clean-up"
    with scenarios {
  with_known_club(club => {
    club.bo_releases([rated_75])
    expect club.bid(club.cy, [(rated_75, 7_000_000, 1)]).status() == 200
    simulate(only: [], () => {
      expect club.cy.delete("/me").status() == 204
      kill()
      move_clock(week)
      start([])
      wait(5s)
    })

    expect club.ann.get("{club.path}/seasons/1").json_at("signings") == "[]"
    expect stored_rows("past_bids").is_empty()
  })
}

test "whatever fails, a free agent signs once, and a late bid is in the auction or refused"
    with scenarios {
  with_known_club(club => {
    club.bo_releases([rated_75])
    expect club.bid(club.cy, [(rated_75, 30_000_000, 2)]).status() == 200
    delay = each(0s, 5s)  // The server takes a moment to notice the date.
    late = simulate(() => {
      move_clock(week)
      wait(delay)
      reply = club.bid(club.di, [(rated_75, 40_000_000, 2)])
      wait(2s)
      reply
    })

    expect becomes_true(2m, () => club.ann.get(club.path).int_at("season") == 2)
    [signing] = json.decode<Report>(club.ann.get("{club.path}/seasons/1").body).signings
      else panic("he signs once")
    if late.end is :status(200) { expect signing.team == 3 }
    if late.end is :status(409) { expect signing.team == 2 }
    expect [1, 2, 3, 4].filter(team => club.roster(team).any(it => it.id == rated_75))
      == [signing.team]
    expect not club.pool().has(rated_75) and club.bids_of(club.di) == no_bids
    if signing.team == 3 {
      expect club.outcomes(club.cy) == [(rated_75, :outbid)]
      expect club.outcomes(club.di) == [(rated_75, :signed)]
    } else {
      expect club.outcomes(club.cy) == [(rated_75, :signed)] and club.outcomes(club.di).is_empty()
    }
  })
}

test "a manager sees each bid in the order that it was sent, with its outcome" with scenarios {
  with_free_agents(club => {
    club.place_bids(club.cy, [(rated_60, 20), (rated_70, 20), (rated_80, 20)])
    club.place_bids(club.di, [(rated_60, 1)])
    skip(week)
    expect club.past_bids(club.cy).body
      == `{"bids":[{"player":4,"salary":20000000,"seasons":2,"outcome":"too_many_players"},`
        + `{"player":3,"salary":20000000,"seasons":2,"outcome":"signed"},`
        + `{"player":1,"salary":20000000,"seasons":2,"outcome":"signed"}]}`
    expect club.outcomes(club.di) == [(rated_60, :signed)]
    expect club.past_bids(club.bo).body == no_bids
  })
}

test "a bid that loses a tie is outbid, and outcomes survive a restart" with scenarios {
  with_free_agents(club => {
    Club { cy, di, .. } = club
    club.place_bids(cy, [(rated_80, 10)], seasons: 1)
    club.place_bids(di, [(rated_80, 10)], seasons: 3)
    skip(week)
    expect club.outcomes(cy) == [(rated_80, :outbid)] and club.outcomes(di) == [(rated_80, :signed)]

    replies = [cy, di].map(it => club.past_bids(it).body)
    crash_and_restart()
    expect [cy, di].map(it => club.past_bids(it).body) == replies
  })
}

test "a bid is over the soft cap whether its player goes for less or to nobody" with scenarios {
  with_free_agents(club => {
    expect club.set_caps("rules", 400_000_000, 0).status() == 200
    expect club.set_caps("next-rules", 400_000_000, 400_000_000).status() == 200  // These wait.
    club.place_bids(club.cy, [(rated_70, 4), (rated_60, 5)])
    club.place_bids(club.di, [(rated_60, 1)])
    expect signed_in(club.play()) == [(rated_60, 3)]
    expect club.outcomes(club.cy) == [(rated_70, :over_soft_cap), (rated_60, :over_soft_cap)]
    expect club.outcomes(club.di) == [(rated_60, :signed)]
  })
}

test "a full roster is given as the reason before the hard cap, and that before the soft cap"
    with scenarios {
  with_free_agents(club => {
    (max_players, outcome) = each((15, Outcome.over_hard_cap), (13, Outcome.too_many_players))
    cap = [1, 2, 3, 4].map(team => club.team(team).int_at("payroll")).max()
      else panic("there are four")
    rules = json.object().put("hard_cap", cap).put("soft_cap", cap).put("max_players", max_players)
    expect club.ann.put("{club.path}/rules", rules.finish()).status() == 200
    club.place_bids(club.cy, [(rated_80, 60)])
    skip(week)
    expect club.outcomes(club.cy) == [(rated_80, outcome)]
  })
}

test "an outcome counts the team's earlier signings, and not its bids that lost" with scenarios {
  with_free_agents(club => {
    soft_cap = club.team(2).int_at("payroll") + 12_000_000
    expect club.set_caps("rules", 400_000_000, soft_cap).status() == 200
    club.place_bids(club.cy, [(rated_80, 10), (rated_70, 4)])
    has_rival = each(false, true)
    if has_rival { club.place_bids(club.di, [(rated_80, 11)]) }
    skip(week)
    if has_rival {
      expect club.outcomes(club.cy) == [(rated_80, :outbid), (rated_70, :signed)]
    } else {
      expect club.outcomes(club.cy) == [(rated_80, :signed), (rated_70, :over_soft_cap)]
    }
  })
}

test "each season shows the list that stood at its auction, and goes on showing it" with scenarios {
  with_free_agents(club => {
    Club { path, cy, .. } = club
    prospects = json.decode<Prospects>(cy.get("{path}/prospects").body).prospects.map(it => it.id)
    club.place_bids(cy, [(rated_80, 10)])
    club.place_bids(cy, [(rated_70, 4)])
    skip(week)
    expect club.outcomes(cy) == [(rated_70, :signed)] and club.bids_of(cy) == no_bids
    first = club.past_bids(cy).body

    undrafted =
      club.free_agents(cy).first_where(it => prospects.has(it.id)) else panic("four are left")
    expect club.bid(cy, [(undrafted.id, undrafted.asking, 2)]).status() == 200
    skip(week)
    expect club.outcomes(cy, 2) == [(undrafted.id, :signed)] and club.past_bids(cy).body == first
  })
}

test "outcomes are only for a manager, and only of a season that's been played" with scenarios {
  with_free_agents(club => {
    Club { ann, cy, eve, .. } = club
    club.place_bids(cy, [(rated_80, 10)])
    expect club.past_bids(cy).status() == 404
    skip(week)
    expect [0, 1, 2].map(season => club.past_bids(cy, season).status()) == [404, 200, 404]
    for season in 0..=2 {
      expect refusal_in(club.past_bids(ann, season)) == "403 not_a_manager"
      expect club.past_bids(eve, season).status() == 404
    }
  })
}

test "a manager who comes back to a team sees how their own bids fared" with scenarios {
  with_free_agents(club => {
    club.place_bids(club.cy, [(rated_80, 10)])
    skip(week)
    club.vacate(club.cy, 2)
    club.appoint(club.cy, 2)
    expect club.outcomes(club.cy) == [(rated_80, :signed)]
  })
}

test "a deleted account's past bids are erased, even in a league that it had left" with scenarios {
  with_free_agents(club => {
    Club { cy, di, .. } = club
    club.place_bids(cy, [(rated_80, 10)])
    club.place_bids(di, [(rated_80, 11)])
    skip(week)
    if each(false, true) { club.vacate(cy, 2) }
    expect log_in("cy").delete("/me").status() == 204  // A week-old session needs the password.
    wait(1m)
    expect stored_rows("past_bids").size == 1 and club.outcomes(di) == [(rated_80, :signed)]

    namesake = sign_up("cy")
    club.appoint(namesake, 2)
    expect club.past_bids(namesake).body == no_bids
  })
}
