// What several modules' tests start from.
import random
import ./league { League, TeamCount }
import ./players { Player }
import ./salary { Rules }

// A new league, run by Cam, in which Ann, Bo and Di manage teams 1, 2 and 3.
pub fn sample_league(team_count: TeamCount = 4, rules: Rules = Rules {}) -> League {
  var rng = random.new(7)
  var league = League("Test", "cam", team_count, rules, edit rng)
  for at, name in ["ann", "bo", "di"].first_items(team_count) {
    league.set_desk(at + 1, :managed(name))
  }

  league
}

// Each is paid this many millions. The first is the best.
pub fn paid(millions: [Int], first_id: Int = 101) -> List<Player> {
  List.filled_by(millions.size, at => Player {
    id: first_id + at,
    name: "A Player",
    age: 28,
    rating: 90 - at,
    potential: 90 - at,
    salary: millions[at] * 1_000_000,
    seasons_left: 2,
  })
}
