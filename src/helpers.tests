// What several modules' tests start from.
import random
import ./league { League, TeamCount }
import ./salary { Rules }

// A new league, run by Cam.
pub fn sample_league(team_count: TeamCount = 4, rules: Rules = Rules {}) -> League {
  var rng = random.new(7)
  League("Test", "cam", team_count, rules, edit rng)
}
