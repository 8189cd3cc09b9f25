// When a season is played, and who gets what in its draft.
import json
import server/scenarios { anonymous, becomes_true, day, kill, move_clock, run_command, start, wait }
import ../main
import ../seasons { Report }
import ./club { Club, log_in, relay, rolling_pick, skip, week, with_club }

test "a season is played each week, and a promised pick conveys once" with scenarios {
  with_club(club => {
    Club { path, bo, cy, .. } = club
    expect club.answer(cy, club.offer(bo, rolling_pick), "accept").status() == 200
    skip(week - 1m)
    expect club.page().season == 1 and bo.get("{path}/seasons/1").status() == 404

    var conveyed = List<Int>()
    for season in 1..=2 {
      skip(if season == 1 { 1m } else { week })
      expect club.page().season == season + 1
      report = json.decode<Report>(cy.get("{path}/seasons/{season}").body)
      slot = report.draft.first_where(it => it.slot.pick.team == 1)?.slot else panic("it's drafted")
      if season == 1 { expect (slot.owner == 2) == (slot.position > 2) }
      if slot.owner == 2 { conveyed.push(season) }
    }

    expect conveyed.size == 1 and bo.get("{path}/teams/1").int_at("owes.size") == 0
  })
}

test "a manager's board decides their pick, and lasts for one draft" with scenarios {
  with_club(club => {
    Club { path, ann, bo, .. } = club
    board = club.board([11])  // Nobody else would take the last of twelve.
    expect bo.put("{path}/board", club.board([11, 11])).text_at("error") == "listed_twice"
    expect ann.put("{path}/board", board).status() == 403
    expect bo.put("{path}/board", board).status() == 200
    wanted = bo.get("{path}/board").int_at("prospects.0")

    skip(week)
    report = json.decode<Report>(bo.get("{path}/seasons/1").body)
    expect report.draft.first_where(it => it.slot.owner == 1)?.player.id == wanted
    expect bo.get("{path}/board").int_at("prospects.size") == 0
    expect bo.put("{path}/board", board).text_at("error") == "not_a_prospect"
  })
}

test "with no outage, seasons are played a week apart" with scenarios {
  with_club(club => {
    expect club.ann.get(club.path).is_time_near("plays_at", week)
    first = club.page().plays_at
    for played in 1..=3 {
      skip(week)
      expect club.page().season == played + 1 and club.page().plays_at == first + week * played
    }
  })
}

test "after three weeks down, the server plays one season and keeps its weekday" with scenarios {
  with_club(club => {
    kill()
    move_clock(week * 3 + day)
    start([])
    skip(day * 5)
    expect club.page().season == 2
    skip(day)
    expect club.page().season == 3
  })
}

test "after an outage, one season is played and the next is half a week away or more"
    with scenarios {
  with_club(club => {
    founded = club.page().plays_at - week
    (back_on, next_on) = each((13, 21), (8, 14), (22, 28), (27, 35))
    skip(day)
    kill()
    move_clock(day * (back_on - 1))
    start([])
    wait(5s)
    expect club.page().season == 2 and club.page().plays_at == founded + day * next_on

    skip(day * (next_on - back_on) - 1h)
    ann = log_in("ann")  // Her first session may have expired by now.
    expect ann.get(club.path).int_at("season") == 2
    skip(1h)
    expect ann.get(club.path).int_at("season") == 3
  })
}

test "whatever fails, a season is played once, and a late trade is in it or lapses" with scenarios {
  with_club(club => {
    trade = club.offer(club.bo, relay([1, 2]))
    simulate(() => {
      move_clock(week)
      wait(1s)
      _ = club.answer(club.cy, trade, "accept")
      wait(2s)
    })

    expect becomes_true(2m, () => club.page().season == 2)
    wait(5s)
    expect club.page().season == 2
      and club.bo.get("{club.path}/seasons/1").int_at("draft.size") == 8
    is_made = club.trade(club.bo, trade).status() == 200
    expect club.bo.get("{club.path}/teams/1").int_at("owes.size") == Int(is_made)
  })
}

test "the server starts only with a season of one second to 52 weeks" with scenarios {
  scenarios.run(main.main, autostart: false, () => {
    for length in ["999ms", "365d", "soon"] {
      ended = run_command("SEASON_LENGTH={length}")
      expect ended.exit_code == 2 and ended.stderr.contains("SEASON_LENGTH")
    }

    for length in ["1s", "364d"] {
      start(["SEASON_LENGTH={length}"])
      expect anonymous().get("/healthz").status() == 200
    }
  })
}
