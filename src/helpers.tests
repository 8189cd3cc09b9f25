// What several modules' tests start from.
import random
import ./league { League, TeamCount }
import ./salary { Rules }

// A new league, run by Cam, in which Ann, Bo and Di manage teams 1, 2 and 3.
pub fn sample_league(team_count: TeamCount = 4, rules: Rules = Rules {}) -> League {
  var rng = random.new(7)
  var league = League("Test", "cam", team_count, rules, edit rng)
  for at, name in ["ann", "bo", "di"].first_items(team_count) {
    league.set_desk(at + 1, :managed(name))
  }

  league
}
