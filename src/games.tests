import random
import ./helpers { paid, sample_league }
import ./league { TeamCount }
import ./players { Rating }
import ./salary { Rules }

fn all_rated(rating: Rating) -> List<Player> {
  paid([1; 10]).map(player => Player { ..player, rating })
}

test "strength counts stars most, and an empty place as the lowest rating" {
  expect strength(all_rated(70)) == 700
  expect strength(all_rated(70) + all_rated(99)[..1]) == 758
  expect strength(all_rated(70)[..5]) == 593
}

test "every team plays as many games, and the playoffs leave one champion" (
  team_count: TeamCount,
  seed: Int,
) {
  var rng = random.new(seed)
  standings = play_season(sample_league(team_count).rosters, edit rng)
  games = standings[0].wins + standings[0].losses
  expect games >= 82 and standings.all(it => it.wins + it.losses == games)
  expect standings.sum(it => it.wins) == standings.sum(it => it.losses)
  expect standings.map(it => -it.wins).is_sorted()
  expect standings.map(it => it.team).sorted() == List.filled_by(team_count, at => at + 1)

  playoffs = play_playoffs(standings, edit rng)
  qualified = standings[..playoff_places(team_count)].map(it => it.team)
  champion = playoffs[playoffs.size - 1].winner
  expect (playoffs.map(it => it.loser) + [champion]).sorted() == qualified.sorted()
  expect playoffs[0].winner + playoffs[0].loser == qualified[0] + qualified[qualified.size - 1]
}

test "a team that's four points better wins about 70% of its games" {
  rosters = Rosters(Rules {}, Map.of_pairs([(1, all_rated(66)), (2, all_rated(70))]), Map())
  var rng = random.new(1), wins = 0
  for _ in 0..100 {
    wins += play_season(rosters, edit rng).sum(it => if it.team == 2 { it.wins } else { 0 })
  }

  expect 68 * 82 < wins < 72 * 82
}
