import ./helpers { paid }

// Three teams. Team 1's players are 100 to 105, and so on, and each team's first is paid most.
fn rosters(rules: Rules) -> Rosters {
  Rosters(rules, Map.of_pairs([
    (1, paid([20, 1, 1, 1, 1, 1], first_id: 100)),
    (2, paid([25, 1, 1, 1, 1, 1], first_id: 200)),
    (3, paid([26, 1, 1, 1, 1], first_id: 300)),
  ]))
}

const loose = Rules { hard_cap: 50_000_000, soft_cap: 50_000_000, min_players: 5, max_players: 7 }

fn send(player: PlayerId, to: TeamId) -> PlayerMove {
  PlayerMove { player, from: player / 100, to }
}

test "three teams trade in a ring, though no one move would be allowed alone" {
  after = rosters_after(rosters(Rules { ..loose, hard_cap: 31_000_000, soft_cap: 31_000_000 }), [
    send(100, 2),
    send(200, 3),
    send(300, 1),
  ])
  expect [1, 2, 3].map(team => after.of(team).last()?.id else 0) == [300, 100, 200]
  expect [1, 2, 3].map(team => after.of(team).size) == [6, 6, 5]
}

test "a team sends only its own players, each to one place" {
  expect rosters_after(rosters(loose), [
    PlayerMove { player: 201, from: 1, to: 3 },
  ]) fails BadPlayerMove.not_on_roster(_)
  expect rosters_after(rosters(loose), [
    send(101, 2),
    send(101, 3),
  ]) fails BadPlayerMove.moved_twice(101)
}

test "every team has to end within the rules" {
  expect rosters_after(rosters(loose), [send(301, 1)]) fails RulesBroken {
    team: 3,
    breach: :too_few_players,
  }

  expect rosters_after(rosters(Rules { ..loose, max_players: 6 }), [
    send(101, 2),
  ]) fails RulesBroken { team: 2, breach: :too_many_players }
  expect rosters_after(rosters(loose), [send(200, 3)]) fails RulesBroken {
    team: 3,
    breach: :over_hard_cap,
  }
}

test "a team that ends over the soft cap takes back at most 125% of what it sends" {
  matched = rosters(Rules { ..loose, soft_cap: 29_000_000 })
  expect payroll(rosters_after(matched, [send(100, 2), send(200, 1)]).of(1)) == 30_000_000
  expect rosters_after(matched, [send(100, 3), send(300, 1)]) fails RulesBroken {
    team: 1,
    breach: :salaries_unmatched,
  }

  // Ending right at the soft cap isn't over it.
  at_the_cap = rosters(Rules { ..loose, soft_cap: 31_000_000 })
  expect payroll(rosters_after(at_the_cap, [send(100, 3), send(300, 1)]).of(1)) == 31_000_000
}
