// The pool of free agents, releasing players into it, and their dead money.
import json
import tasks
import server/scenarios
import ../seasons { Report }
import ./club {
  Club, player_gift, rated_60, rated_70, rated_75, rated_80, refusal_in, skip, week, with_club,
  with_known_club,
}

test "the pool starts empty, and takes in those who are cut or undrafted" with scenarios {
  with_club(club => {
    Club { path, ann, bo, .. } = club
    expect bo.get("{path}/free-agents").body == `{"free_agents":[]}`
    expect club.eve.get("{path}/free-agents").status() == 404

    skip(week)
    report = json.decode<Report>(bo.get("{path}/seasons/1").body)
    cut = report.departures.filter(it => it.reason is :cut).map(it => it.player.id)
    listed = club.free_agents(ann)
    expect listed.size == cut.size + 4 and Set.of(listed.map(it => it.id)).has_all(Set.of(cut))
    expect listed.map(it => (-it.rating, it.id)).is_sorted()
  })
}

test "a player who's cut at camp is reported as `released`" with scenarios {
  with_club(club => {
    at = club.play().departures.find_where(it => it.reason is :cut) else panic("rosters were full")
    expect club.ann.get("{club.path}/seasons/1").text_at("departures.{at}.reason") == "released"
  })
}

test "a free agent leaves the league after two auctions unsigned, and isn't a departure"
    with scenarios {
  with_known_club(club => {
    club.bo_releases([rated_75])
    listed = club.ann.get("{club.path}/prospects")
    prospects = List.filled_by(12, at => listed.int_at("prospects.{at}.id"))
    first = club.play()
    undrafted = prospects.filter(id => not first.draft.any(it => it.player.id == id))
    cut = first.departures.filter(it => it.reason is :cut).map(it => it.player.id)
    expect undrafted.size == 4 and club.pool().sorted() == (undrafted + cut + [rated_75]).sorted()
    expect club.free_agents(club.bo).first_where(it => it.id == rated_75)?.age == 26

    second = club.play()
    expect not club.pool().has(rated_75) and undrafted.all(id => club.pool().has(id))
    third = club.play()
    expect not undrafted.any(id => club.pool().has(id))
    for departure in first.departures + second.departures + third.departures {
      expect departure.player.id != rated_75 and not undrafted.has(departure.player.id)
    }
  })
}

test "a released player is in the pool, and half his salary stays until his contract would end"
    with scenarios {
  with_known_club(club => {
    Club { path, ann, bo, eve, .. } = club
    payroll = club.team(1).int_at("payroll")
    page = club.release(bo, rated_75)
    expect page.status() == 200 and page.body == club.team(1).body
    expect page.int_at("payroll") == payroll - 6_000_000
    expect ann.get(path).int_at("teams.0.payroll") == payroll - 6_000_000
    expect page.json_at("dead_money") == `[{"player":2,"amount":6000000,"seasons_left":3}]`
    expect bo.get("{path}/free-agents").json_at("free_agents")
      == `[{"id":2,"name":"A Player","age":25,"rating":75,"potential":75,"asking":6500000}]`

    for player in [rated_75, club.roster(2)[0].id] {
      expect refusal_in(club.release(bo, player)) == "409 not_on_roster"
    }

    expect refusal_in(club.release(ann, rated_80)) == "403 not_a_manager"
    expect club.release(eve, rated_80).status() == 404
    expect eve.get("{path}/free-agents").status() == 404

    for seasons_left in [2, 1] {
      skip(week)
      expect club.team(1).int_at("dead_money.0.seasons_left") == seasons_left
    }

    skip(week)
    expect club.team(1).json_at("dead_money") == "[]"
  })
}

test "releases stop at the smallest roster, and an offer of a released player stays open"
    with scenarios {
  with_known_club(club => {
    id = club.offer(club.bo, player_gift(rated_75, 1, 2))
    club.bo_releases([rated_75, rated_80, rated_70])
    expect refusal_in(club.release(club.bo, rated_60)) == "409 too_few_players"
    expect refusal_in(club.answer(club.cy, id, "accept")) == "409 not_on_roster"
    expect club.listed(club.cy).get(id) == :open
  })
}

test "dead money counts toward both caps, until camp has to forgive it" with scenarios {
  with_known_club(club => {
    club.bo_releases([rated_75])
    payroll = club.team(1).int_at("payroll")
    expect club.set_caps("rules", payroll - 1, 0).text_at("message")
      == "team 1 would be over the hard cap"
    expect club.set_caps("rules", 400_000_000, payroll).status() == 200
    cheapest = club.roster(2).first_where(it => it.salary == 1_000_000) else panic("there's one")
    expect refusal_in(club.propose(club.cy, player_gift(cheapest.id, 2, 1)))
      == "409 salaries_unmatched"

    expect club.set_caps("next-rules", 10_000_000, 10_000_000).status() == 200
    skip(week)
    expect club.team(1).json_at("dead_money") == "[]"
    expect club.roster(1).map(player => player.salary) == List.filled(10, 1_000_000)
  })
}

test "a player who's released and traded at once goes to one place" with scenarios {
  with_known_club(club => {
    id = club.offer(club.bo, player_gift(rated_75, 1, 2))
    statuses = simulate(only: [], () => tasks.map_index(2, at => {
      if at == 0 { return club.release(club.bo, rated_75).status() }
      club.answer(club.cy, id, "accept").status()
    }))

    is_released = statuses[0] == 200
    expect statuses.sorted() == [200, 409] and club.pool().has(rated_75) == is_released
    expect club.roster(2).any(player => player.id == rated_75) == not is_released
    expect club.team(1).int_at("dead_money.size") == Int(is_released)
  })
}
