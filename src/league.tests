import random
import ./helpers { roomy }

test "a new league has full rosters, and each team has its own picks for five drafts" (seed: Int) {
  var rng = random.new(seed)
  league = League("Test", "cam", 4, roomy, Moment.epoch(), edit rng)
  everyone = league.rosters.by_team.values().flat_map(roster => roster.map(player => player.id))
  expect everyone.size == 4 * 13 and Set.of(everyone).size == everyone.size
  expect league.picks.size == 4 * 2 * 5
  expect league.picks.all((id, pick) => pick == Pick(id.team, 4) and 1 <= id.season <= 5)
}

test "a team whose first players are costly starts with fewer, to stay under the cap" {
  var rng = random.new(21_757_985)
  rosters = League("Test", "cam", 4, Rules {}, Moment.epoch(), edit rng).rosters
  short = rosters.by_team.values().filter(roster => roster.size < 13)
  expect short.map(roster => roster.size) == [11]
  expect 139_000_000 < salary.salaries(short[0]) <= 140_000_000
}

test "a league can be founded under any rules" (rules: Rules, seed: Int) {
  var rng = random.new(seed)
  expect League("Test", "cam", 2, rules, Moment.epoch(), edit rng).rosters.rules == rules
}
