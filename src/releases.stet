// A manager lets a player go, and the team goes on paying half of his contract.
import ./league { League, stays_distinct }
import ./picks { TeamId }
import ./players { PlayerId }
import ./pool { Pool }
import ./salary { DeadMoney, Rosters, spec_payroll }

pub data NotOnRoster { player: PlayerId, team: TeamId }

// The league once the team has released the player.
pub fn release(league: League, team: TeamId, id: PlayerId) -> League {
  claim succeeds
    == (league.rosters.spec_of(team).any(player => player.id == id)
      and league.rosters.spec_of(team).size > league.rosters.rules.min_players)
  claim if succeeds and league.is_sound() { result.is_sound() }

  // Letting a player go always saves the team money.
  claim if succeeds {
    spec_payroll(result.rosters.spec_of(team), result.rosters.spec_dead_money_of(team))
      < spec_payroll(league.rosters.spec_of(team), league.rosters.spec_dead_money_of(team))
  }

  claim if succeeds {
    identical(result, League { ..league, rosters: result.rosters, pool: result.pool })
      and result.rosters.rules == league.rosters.rules
      and result.pool.passed_over == league.pool.passed_over
  }

  claim if succeeds {
    every other: TeamId {
      other == team
        or (result.rosters.by_team.get(other) == league.rosters.by_team.get(other)
          and result.rosters.dead_money.get(other) == league.rosters.dead_money.get(other))
    }
  }

  claim if succeeds {
    roster = league.rosters.spec_of(team)
    any at, player in roster {
      player.id == id
        and result.rosters.spec_of(team) == roster[..at] + roster[at + 1..]
        and result.pool.fresh == league.pool.fresh + [player]
        and result.rosters.spec_dead_money_of(team)
          == league.rosters.spec_dead_money_of(team) + [
            DeadMoney { player: id, amount: player.salary / 2, seasons_left: player.seasons_left },
          ]
    }
  }

  before = league.rosters
  var roster = copy before.of(team)
  at = roster.find_where(player => player.id == id) else fail NotOnRoster { player: id, team }
  player = roster.remove(at)
  entry = DeadMoney { player: id, amount: player.salary / 2, seasons_left: player.seasons_left }

  var by_team = before.by_team, dead_money = before.dead_money
  by_team[team] = roster
  dead_money[team] = before.dead_money_of(team) + [entry]
  after = League {
    ..league,
    rosters: Rosters(before.rules, by_team, dead_money),
    pool: Pool { ..league.pool, fresh: league.pool.fresh + [player] },
  }

  prove after.moves_by_pool(league, team)
  proof stays_distinct(league, after, team)
  after
}
