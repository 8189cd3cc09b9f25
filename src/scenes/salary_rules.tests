// The commissioner's changes to the salary rules.
import json
import server/scenarios { Reply }
import ../salary { Rules }
import ./club { Club, player_gift, refusal_in, skip, week, with_club }

test "rules that a roster would break can only start next season" with scenarios {
  with_club(club => {
    Club { path, ann, bo, .. } = club
    tight = `{"hard_cap":40000000,"soft_cap":30000000}`
    for rules in ["rules", "next-rules"] { expect bo.put("{path}/{rules}", tight).status() == 403 }
    expect ann.put("{path}/rules", tight).text_at("error") == "over_hard_cap"
    expect ann.put("{path}/next-rules", `{"min_players":16}`).status() == 400
    expect ann.put("{path}/next-rules", tight).status() == 200
    expect bo.get(path).int_at("rules.hard_cap") == 400_000_000
    expect bo.get(path).int_at("next_rules.hard_cap") == 40_000_000

    skip(week)
    league = bo.get(path)
    expect league.int_at("rules.hard_cap") == 40_000_000 and not league.contains("next_rules")
    for at in 0..4 {
      expect league.int_at("teams.{at}.payroll") <= 40_000_000
      expect league.int_at("teams.{at}.players") >= 10
    }
  })
}

test "a trade has to meet the rules as they are at its last acceptance" with scenarios {
  with_club(club => {
    Club { path, ann, bo, cy, .. } = club
    trade = club.offer(bo, player_gift(club.benchwarmer(1), 1, 2))
    rules = `{"hard_cap":400000000,"soft_cap":400000000,"max_players":13}`
    expect ann.put("{path}/rules", rules).status() == 200
    expect club.answer(cy, trade, "accept").text_at("message")
      == "team 2 would have too many players"
    expect club.trade(cy, trade).json_at("waiting_for") == "[2]"
  })
}

const rich = Rules {
  hard_cap: 300_000_000,
  soft_cap: 250_000_000,
  match_percent: 150,
  min_players: 8,
}

// Ann changes some rules. Returns the five in the reply.
fn Club.amend(self, route: Str, changes: Str) -> Rules {
  reply = @ann.put("{@path}/{route}", changes)
  rules = json.decode<Rules>(reply.body)
  expect reply.status() == 200 and reply.body == json.encode(rules)
  rules
}

test "a salary rule that's left out keeps its value, and a refusal changes none" with scenarios {
  with_club(json.encode(rich), club => {
    Club { path, ann, bo, eve, .. } = club
    var rules = Rules { ..rich, max_players: 16 }
    expect club.amend("rules", `{"max_players":16}`) == rules and club.page().rules == rules
    rules.soft_cap = 200_000_000
    expect club.amend("rules", `{"soft_cap":200000000}`) == rules
    expect club.amend("rules", `{}`) == rules

    (fitting, too_high) = (`{"soft_cap":200000000}`, `{"soft_cap":301000000}`)
    for body in [too_high, `{"hard_cap":199000000}`, `{"max_players":null}`, `{"max_player":16}`] {
      for route in ["rules", "next-rules"] {
        expect ann.put("{path}/{route}", body).status() == 400
      }
    }

    expect refusal_in(ann.put("{path}/rules", `{"max_players":12}`)) == "409 too_many_players"
    for route in ["rules", "next-rules"] {
      for body in [fitting, too_high] {
        expect eve.put("{path}/{route}", body).status() == 404
        expect refusal_in(bo.put("{path}/{route}", body)) == "403 not_commissioner"
      }
    }

    expect club.page().rules == rules and club.page().next_rules is none
  })
}

test "waiting salary rules build on each other, and those set now start from the ones in force"
    with scenarios {
  with_club(json.encode(rich), club => {
    waiting = Rules { ..rich, hard_cap: 280_000_000, max_players: 16 }
    _ = club.amend("next-rules", `{"max_players":16}`)
    expect club.amend("next-rules", `{"hard_cap":280000000}`) == waiting
    expect club.page().next_rules == waiting and club.page().rules == rich
    if each(true, false) {
      skip(week)
      expect club.page().rules == waiting
    } else {
      _ = club.amend("rules", `{"match_percent":200}`)
      expect club.page().rules == Rules { ..rich, match_percent: 200 }
    }

    expect club.page().next_rules is none
  })
}

// Every roster in a rich club meets all of these values, though not every two caps fit together.
table Rule      | choices: [Int; 3] {
  hard_cap      | [200_000_000, 260_000_000, 400_000_000]
  soft_cap      | [0, 110_000_000, 280_000_000]
  match_percent | [100, 125, 1_000]
  min_players   | [5, 10, 13]
  max_players   | [13, 15, 20]
}

type Choice = Int where 0 <= it <= 2
data Amendment { is_for_next_season: Bool, changes: Map<Rule, Choice> }
type Amendments = List<Amendment> where it.size <= 12

fn rules_on(page: Reply, field: Str) -> Map<Rule, Int>? {
  if not page.body.contains(json.quote(field)) { return none }
  Map.of(Rule.all, rule => (rule, page.int_at("{field}.{rule.name}")))
}

test "whichever salary rules are sent, just those change" (amendments: Amendments) with scenarios {
  set_time_limit(120s)
  with_club(json.encode(rich), club => {
    Club { path, ann, bo, eve, .. } = club
    var in_force = rules_on(ann.get(path), "rules") else panic("a league has rules")
    var waiting: Map<Rule, Int>? = none
    for Amendment { is_for_next_season, changes } in amendments {
      var wanted = if is_for_next_season { waiting else in_force } else { in_force }
      var fields = json.object()
      for rule, choice in changes {
        wanted[rule] = rule.choices[choice]
        fields = fields.put(rule.name, rule.choices[choice])
      }

      route = if is_for_next_season { "{path}/next-rules" } else { "{path}/rules" }
      body = fields.finish()
      fits =
        wanted.get(:soft_cap) is some(soft) and wanted.get(:hard_cap) is some(hard) and soft <= hard
      expect [eve, bo, ann].map(it => it.put(route, body).status())
        == [404, 403, if fits { 200 } else { 400 }]
      if fits and is_for_next_season {
        waiting = wanted
      } else if fits {
        in_force = wanted
        waiting = none
      }

      page = bo.get(path)
      expect rules_on(page, "rules") == in_force and rules_on(page, "next_rules") == waiting
    }
  })
}
