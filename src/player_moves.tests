import ./helpers { owed, paid }

// Three teams. Team 1's players are 100 to 105, and so on, and each team's first is paid most.
fn rosters(rules: Rules, dead_money: salary.DeadMoneyByTeam = Map()) -> Rosters {
  Rosters(
    rules,
    Map.of_pairs([
      (1, paid([20, 1, 1, 1, 1, 1], first_id: 100)),
      (2, paid([25, 1, 1, 1, 1, 1], first_id: 200)),
      (3, paid([26, 1, 1, 1, 1], first_id: 300)),
    ]),
    dead_money,
  )
}

const loose = Rules { hard_cap: 50_000_000, soft_cap: 50_000_000, min_players: 5, max_players: 7 }

fn send(player: PlayerId, to: TeamId) -> PlayerMove {
  PlayerMove { player, from: player / 100, to }
}

test "three teams trade in a ring, though no one move would be allowed alone" {
  after = rosters_after(rosters(Rules { ..loose, hard_cap: 31_000_000, soft_cap: 31_000_000 }), [
    send(100, 2),
    send(200, 3),
    send(300, 1),
  ])
  expect [1, 2, 3].map(team => after.of(team).last()?.id else 0) == [300, 100, 200]
  expect [1, 2, 3].map(team => after.of(team).size) == [6, 6, 5]
}

test "a team sends only its own players, each to one place" {
  expect rosters_after(rosters(loose), [
    PlayerMove { player: 201, from: 1, to: 3 },
  ]) fails BadPlayerMove.not_on_roster(_)
  expect rosters_after(rosters(loose), [
    send(101, 2),
    send(101, 3),
  ]) fails BadPlayerMove.moved_twice(101)
}

test "every team has to end within the rules" {
  expect rosters_after(rosters(loose), [send(301, 1)]) fails RulesBroken {
    team: 3,
    breach: :too_few_players,
  }

  expect rosters_after(rosters(Rules { ..loose, max_players: 6 }), [
    send(101, 2),
  ]) fails RulesBroken { team: 2, breach: :too_many_players }
  expect rosters_after(rosters(loose), [send(200, 3)]) fails RulesBroken {
    team: 3,
    breach: :over_hard_cap,
  }
}

test "a team that ends over the soft cap takes back at most 125% of what it sends" {
  matched = rosters(Rules { ..loose, soft_cap: 29_000_000 })
  expect rosters_after(matched, [send(100, 2), send(200, 1)]).payroll_of(1) == 30_000_000
  expect rosters_after(matched, [send(100, 3), send(300, 1)]) fails RulesBroken {
    team: 1,
    breach: :salaries_unmatched,
  }

  // Ending right at the soft cap isn't over it.
  at_the_cap = rosters(Rules { ..loose, soft_cap: 31_000_000 })
  expect rosters_after(at_the_cap, [send(100, 3), send(300, 1)]).payroll_of(1) == 31_000_000
}

test "dead money counts toward the soft cap, isn't salary sent out, and stays with its team" {
  before = rosters(Rules { ..loose, soft_cap: 31_000_000 }, Map.of_pairs([(1, [owed(10)])]))
  expect rosters_after(before, [send(100, 3), send(300, 1)]) fails RulesBroken {
    team: 1,
    breach: :salaries_unmatched,
  }

  expect rosters_after(before, [send(100, 2), send(200, 1)]).dead_money == before.dead_money
}

type Side = Int where 1 <= it <= 3
type Spot = Int where 0 <= it <= 5
type Millions = Int where 31 <= it <= 60
type DeadMillions = Int where 0 <= it <= 6
data Wish { from: Side, spot: Spot, to: Side }

// The claims say nothing of a call that panics, so this also makes the trades.
test "players move just if plain arithmetic allows it" (
  wishes: [Wish?; 4],
  hard_cap: Millions,
  dead: DeadMillions,
) {
  rules = Rules { ..loose, hard_cap: hard_cap * 1_000_000, soft_cap: 29_000_000 }
  before = rosters(rules, Map.of_pairs([(1, [owed(dead)])]))
  moves = wishes.filter_map(wish => wish).map(wish => send(wish.from * 100 + wish.spot, wish.to))
  pay = Map.of(before.by_team.values().flat_map(it => it), it => (it.id, it.salary / 1_000_000))
  is_allowed = moves.all(move => pay.has(move.player))
    and Set.of(moves.map(move => move.player)).size == moves.size
    and [1, 2, 3].all(team => {
      sent = moves.filter(move => move.from == team).filter_map(move => pay.get(move.player))
      taken = moves.filter(move => move.to == team).filter_map(move => pay.get(move.player))
      size = before.of(team).size - sent.size + taken.size
      total = [25 + dead, 30, 30][team - 1] - sent.sum() + taken.sum()
      5 <= size <= 7 and total <= hard_cap and (total <= 29 or taken.sum() * 4 <= sent.sum() * 5)
    })

  after = rosters_after(before, moves) catch _ {
    expect not is_allowed
    return
  }

  expect is_allowed
  for id, _ in pay {
    home = moves.first_where(move => move.player == id)?.to else id / 100
    expect [1, 2, 3].map(team => after.of(team).count(player => player.id == id))
      == [1, 2, 3].map(team => Int(team == home))
  }
}
