// What happens when a manager or a commissioner resigns, is dismissed or deletes their account.
import json
import tasks
import server/scenarios { count_writes_containing, stored_rows, wait }
import ../league_routes { LeagueView }
import ../main { small_main }
import ../trades { Status }
import ./club { Club, found_league, redeem, refusal_in, relay, sign_up, with_club }

test "a manager who resigns or is dismissed is an outsider again" with scenarios {
  with_club(club => {
    Club { path, ann, bo, cy, .. } = club
    expect cy.delete("{path}/teams/1/manager").status() == 403
    expect cy.delete("{path}/teams/2/manager").status() == 204
    expect ann.delete("{path}/teams/1/manager").status() == 204
    expect bo.get(path).status() == 404 and cy.get(path).status() == 404
    expect [bo, cy].all(leaver => leaver.get("/leagues").int_at("leagues.size") == 0)
  })
}

test "a league outlives its commissioner's account, until nobody is left" with scenarios {
  with_club(club => {
    Club { path, ann, bo, cy, di, .. } = club
    invitation = club.invite(ann, 4)
    for leaver in [bo, ann] {
      expect leaver.delete("/me").status() == 204
      wait(1m)
    }

    expect di.get(path).text_at("commissioner") == "cy"
    expect redeem(club.eve, invitation).status() == 404
    for leaver in [cy, di] { expect leaver.delete("/me").status() == 204 }
    wait(1m)
    expect stored_rows("leagues").is_empty()
  })
}

test "a member can leave more leagues than one change could save" with scenarios {
  scenarios.run(small_main, () => {
    (ann, bo) = (sign_up("ann"), sign_up("bo"))
    paths = List.filled_by(10, _ => {
      path = "/leagues/{ann.post("/leagues", `{"name":"L","teams":30}`).text_at("id")}"
      for at, manager in [ann, bo] {
        expect redeem(manager, ann.post("{path}/teams/{at + 1}/invitation", "")).status() == 200
      }

      path
    })

    expect ann.delete("/me").status() == 204
    wait(1m)
    for path in paths {
      expect bo.post("{path}/teams/1/invitation", "").status() == 201
      expect bo.get(path).text_at("commissioner") == "bo"
    }
  })
}

test "a team's open trades end when its manager leaves" with scenarios {
  with_club(club => {
    trade = club.offer(club.bo, relay([1, 2]))
    club.vacate(club.ann, 1)
    expect club.answer(club.cy, trade, "accept").text_at("error") == "trade_closed"
  })
}

test "emptying a desk doesn't write other teams' offers to the disk again" with scenarios {
  with_club(club => {
    Club { ann, bo, .. } = club
    id = club.offer(bo, relay([1, 2]))
    writes = count_writes_containing(id)
    expect writes > 0
    club.vacate(ann, 4)
    expect count_writes_containing(id) == writes
  })
}

test "an offer stays open while other teams' desks change" with scenarios {
  with_club(club => {
    Club { ann, cy, di, .. } = club
    id = club.offer(cy, relay([2, 3]))
    expect club.invite(ann, 4).status() == 201
    for team in [1, 4] { club.vacate(ann, team) }
    for party in [cy, di] { expect club.listed(party).get(id) == :open }
    expect club.answer(di, id, "accept").text_at("status") == "completed"
  })
}

test "a trade that's accepted just as a manager leaves is either made or called off"
    with scenarios {
  with_club(club => {
    Club { path, ann, bo, cy, .. } = club
    id = club.offer(bo, relay([1, 2]))
    leaving = each(
      bo.new_request("DELETE", "/me", ""),
      ann.new_request("DELETE", "{path}/teams/1/manager", ""),
    )

    requests = [leaving, cy.new_request("POST", "{path}/trades/{id}/accept", "")]
    statuses = simulate(only: [], () => tasks.map_index(2, at => requests[at].send().status()))
    wait(5s)
    is_made = club.team(1).int_at("owes.size") == 1
    expect statuses == [204, if is_made { 200 } else { 409 }]
    expect club.listed(cy).get(id) == if is_made { Status.completed } else { Status.called_off }
  })
}

// Everyone in this club has some older leagues, which a deleted account's clean-up goes through
// first.
fn with_slow_clean_up(scene: fn(Club)) {
  with_club(older => {
    for member in [older.ann, older.bo, older.cy, older.di] {
      for _ in 0..5 { _ = found_league(member) }
    }

    club = Club { ..older, path: found_league(older.ann) }
    club.appoint_managers()
    scene(club)
  })
}

test "a deleted commissioner's invitation and offer end at once" with scenarios {
  with_slow_clean_up(club => {
    Club { path, ann, cy, eve, .. } = club
    club.appoint(ann, 4)
    club.vacate(ann, 1)
    invitation = club.invite(ann, 1)  // If it worked, Eve would be the heir in Cy's place.
    id = club.offer(ann, relay([4, 2], 1))

    expect ann.delete("/me").status() == 204
    match each(0..3) {
      0 => expect redeem(eve, invitation).status() == 404
      1 => expect refusal_in(club.answer(cy, id, "accept")) == "409 trade_closed"
      else => expect refusal_in(club.propose(cy, relay([2, 4]))) == "409 no_manager"
    }

    wait(5s)
    page = json.decode<LeagueView>(cy.get(path).body)
    expect page.commissioner == "cy" and page.teams[0].manager is none
    expect cy.get("{path}/teams/4").int_at("owes.size") == 0
  })
}

test "an offer that a deleted manager had accepted ends at once, and others stay open"
    with scenarios {
  with_slow_clean_up(club => {
    Club { bo, cy, di, .. } = club
    (three_way, other) = (club.offer(cy, relay([1, 2, 3])), club.offer(cy, relay([2, 3], 3)))
    expect club.answer(bo, three_way, "accept").status() == 200
    before = club.books()

    expect bo.delete("/me").status() == 204
    expect refusal_in(club.answer(di, three_way, "accept")) == "409 trade_closed"
    expect club.books() == before
    expect club.answer(di, other, "accept").text_at("status") == "completed"
  })
}
