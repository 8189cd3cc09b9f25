// Founding a league, inviting its managers and closing it.
import server/scenarios { stored_rows, wait }
import ./club {
  Club, crash_and_restart, found_league, redeem, refusal_in, rolling_pick, sign_up, skip, week,
  with_club, with_server,
}

test "a league survives a crash, and outsiders can't see it" with scenarios {
  with_server(() => {
    (ann, eve) = (sign_up("ann"), sign_up("eve"))
    id = ann.post("/leagues", `{"name":"Night Shift","teams":4}`).text_at("id")
    crash_and_restart()
    expect ann.get("/leagues/{id}").text_at("name") == "Night Shift"
    expect eve.get("/leagues/{id}").status() == 404
  })
}

test "a new team has players, owns ten picks and owes none" with scenarios {
  with_server(() => {
    ann = sign_up("ann")
    league = `{"name":"Night Shift","teams":4,"rules":{"hard_cap":300000000}}`
    id = ann.post("/leagues", league).text_at("id")
    team = ann.get("/leagues/{id}/teams/4")
    expect team.int_at("players.size") == 13
    expect team.int_at("payroll")
      == List.filled_by(13, at => team.int_at("players.{at}.salary")).sum()
    expect team.json_at("dead_money") == "[]"
    expect team.int_at("owns.size") == 10 and team.int_at("owes.size") == 0
    expect team.json_at("owns.0.pick") == `{"team":4,"season":1,"round":1}`
    expect ann.get("/leagues/{id}/teams/5").status() == 404
    expect ann.post("/leagues", `{"name":"Solo","teams":1}`).status() == 400
  })
}

test "a member runs at most 20 leagues" with scenarios {
  with_server(() => {
    ann = sign_up("ann")
    for _ in 0..20 {
      expect ann.post("/leagues", `{"name":"L","teams":2}`).status() == 201
    }

    expect ann.post("/leagues", `{"name":"L","teams":2}`).text_at("error") == "too_many_leagues"
  })
}

test "a member's leagues are listed 50 to a page" with scenarios {
  with_club(club => {
    Club { bo, cy, di, eve, .. } = club
    paths = [bo, cy, di].flat_map(founder => List.filled_by(17, _ => {
      path = found_league(founder)
      expect redeem(eve, founder.post("{path}/teams/1/invitation", "")).status() == 200
      path
    }))

    first = eve.get("/leagues")
    second = eve.get("/leagues?from={first.text_at("next")}")
    expect first.int_at("leagues.size") == 50 and second.int_at("leagues.size") == 1
    for path in paths {
      id = path.trim_prefix("/leagues/")
      expect [first, second].count(page => page.json_at("leagues").contains(id)) == 1
    }
  })
}

test "only the latest invitation works, once, for someone who has no team" with scenarios {
  with_club(club => {
    Club { path, ann, bo, eve, .. } = club
    fay = sign_up("fay")
    expect club.invite(bo, 4).status() == 403
    expect club.invite(ann, 1).text_at("error") == "team_taken"

    (replaced, latest) = (club.invite(ann, 4), club.invite(ann, 4))
    expect redeem(eve, replaced).status() == 404
    expect redeem(bo, latest).text_at("error") == "already_managing"
    expect redeem(eve, latest).int_at("team") == 4
    expect redeem(fay, latest).status() == 404
    expect eve.get("/leagues").int_at("leagues.0.your_team") == 4
    expect bo.get(path).text_at("teams.3.manager") == "eve"
  })
}

test "only the commissioner can withdraw an invitation" with scenarios {
  with_club(club => {
    Club { path, ann, bo, eve, .. } = club
    invitation = club.invite(ann, 4)
    expect refusal_in(bo.delete("{path}/teams/4/manager")) == "403 not_commissioner"
    club.vacate(ann, 4)
    expect redeem(eve, invitation).status() == 404
    expect ann.delete("{path}/teams/5/manager").status() == 404
  })
}

test "the commissioner can close a league, and nothing of it is kept" with scenarios {
  with_club(club => {
    Club { path, ann, bo, cy, .. } = club
    expect club.answer(cy, club.offer(bo, rolling_pick), "accept").status() == 200
    for _ in 0..2 {
      skip(week)
      expect bo.put("{path}/board", club.board([0])).status() == 200
      expect club.bid(bo, [(club.free_agents(bo)[0].id, 60_000_000, 1)]).status() == 200
    }

    expect stored_rows("past_bids").size == 1
    expect bo.delete(path).status() == 403 and ann.delete(path).status() == 204
    expect bo.get("{path}/seasons/1").status() == 404
    wait(5s)
    for table in ["leagues", "trades", "boards", "bids", "past_bids", "seasons", "closed"] {
      expect stored_rows(table).is_empty()
    }
  })
}
