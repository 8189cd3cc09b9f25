import ./helpers { paid, roomy, sample_league }
import ./players { Player }

test "half of each salary stays on the payroll, rounded down and oldest first" {
  var league = sample_league(2, roomy)
  var by_team = league.rosters.by_team
  by_team[1] =
    paid([8; 12]) + [Player { ..paid([1])[0], id: 200, salary: 1_000_001, seasons_left: 4 }]
  league.rosters = Rosters(roomy, by_team, Map())

  after = release(release(league, 1, 200), 1, 101)
  expect after.rosters.dead_money_of(1) == [
    DeadMoney { player: 200, amount: 500_000, seasons_left: 4 },
    DeadMoney { player: 101, amount: 4_000_000, seasons_left: 2 },
  ]
  expect after.rosters.payroll_of(1) == 92_500_000
  expect after.pool.in_order().map(player => player.id) == [101, 200]
}
