// What several modules' tests start from.
import random
import ./clauses { Clause }
import ./league { League, PickId, TeamCount }
import ./pick_moves { PickMove }
import ./player_moves { PlayerMove }
import ./players { Player }
import ./salary { DeadMoney, Rules }
import ./trades { Deal }

// A new league, run by Cam, in which Ann, Bo and Di manage teams 1, 2 and 3.
pub fn sample_league(team_count: TeamCount = 4, rules: Rules = Rules {}) -> League {
  var rng = random.new(7)
  var league = League("Test", "cam", team_count, rules, Moment.epoch(), edit rng)
  for at, name in ["ann", "bo", "di"].first_items(team_count) {
    league.set_desk(at + 1, :managed(name))
  }

  league
}

// Each is paid this many millions. The first is the best.
pub fn paid(millions: [Int], first_id: Int = 101) -> List<Player> {
  List.filled_by(millions.size, at => Player {
    id: first_id + at,
    name: "A Player",
    age: 28,
    rating: 90 - at,
    potential: 90 - at,
    salary: millions[at] * 1_000_000,
    seasons_left: 2,
  })
}

// Dead money of this many millions a season.
pub fn owed(millions: Int, seasons_left: Int = 2) -> DeadMoney {
  DeadMoney { player: 999, amount: millions * 1_000_000, seasons_left }
}

pub const roomy = Rules { hard_cap: 900_000_000, soft_cap: 900_000_000 }

// Teams 1, 2 and 3 each send a player to the next, and team 1 sends team 3 its coming first-round
// pick, unless that lands first.
pub fn ring(league: League) -> Deal {
  players = [1, 2, 3].map(from => {
    PlayerMove { player: league.rosters.of(from)[0].id, from, to: from % 3 + 1 }
  })

  pick = PickId { team: 1, season: league.season, round: 1 }
  when = Clause { season: league.season, first: 2 }
  Deal { players, picks: [PickMove { pick, from: 1, to: 3, when: [when] }] }
}
