// A manager lets a player go, and the team goes on paying half of his contract.
import ./league { League }
import ./picks { TeamId }
import ./players { PlayerId }
import ./pool { Pool }
import ./salary { DeadMoney, Rosters }

pub data NotOnRoster { player: PlayerId, team: TeamId }

// The league once the team has released the player.
pub fn release(league: League, team: TeamId, id: PlayerId) -> League {
  before = league.rosters
  var roster = copy before.of(team)
  at = roster.find_where(player => player.id == id) else fail NotOnRoster { player: id, team }
  player = roster.remove(at)
  entry = DeadMoney { player: id, amount: player.salary / 2, seasons_left: player.seasons_left }

  var by_team = before.by_team, dead_money = before.dead_money
  by_team[team] = roster
  dead_money[team] = before.dead_money_of(team) + [entry]
  League {
    ..league,
    rosters: Rosters(before.rules, by_team, dead_money),
    pool: Pool { ..league.pool, fresh: league.pool.fresh + [player] },
  }
}
