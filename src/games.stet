// Plays a season's games and playoffs from the strength of each roster.
import json { Json }
import random { Rng }
import ./picks { TeamId }
import ./players { Player, min_rating }
import ./salary { Rosters }

const least_games = 82
const wins_for_a_series = 4

// How much each player counts, from the best down. Stars matter most, and the bench a little.
const minutes = [6, 5, 4, 4, 3, 2, 2, 2, 1, 1]

// The average rating on the floor, in tenths of a point.
pub fn strength(roster: [Player]) -> Int {
  ratings = roster.map(player => player.rating).sorted().reversed()
  var total = 0
  for at, share in minutes {
    total += share * if at < ratings.size { ratings[at] } else { min_rating }
  }

  total * 10 / minutes.sum()
}

// Each point of rating is worth five games in a hundred, but no game is ever certain. That's why
// a condition has to allow for any team landing anywhere.
fn win_chance_per_thousand(own: Int, other: Int) -> Int {
  (500 + (own - other) * 5).clamp(100, 900)
}

pub data Standing is Json { team: TeamId, strength: Int, wins: Int = 0, losses: Int = 0 }
pub data Series is Json { round: Int, winner: TeamId, loser: TeamId, loser_wins: Int }

fn Standing.beats(self, other: Standing, edit rng: Rng) -> Bool {
  rng.below(1_000) < win_chance_per_thousand(@strength, other.strength)
}

pub spec fn times_in(table: [Standing], team: TeamId) -> Int {
  table.count(standing => standing.team == team)
}

// Every pair of teams meets equally often. The best record comes first, and ties are drawn by lot.
pub fn play_season(rosters: Rosters, edit rng: Rng) -> List<Standing> {
  require rosters.by_team.size >= 2
  claim every team: TeamId { times_in(result, team) == Int(rosters.by_team.has(team)) }

  var table = rosters.by_team.map((team, roster) => Standing { team, strength: strength(roster) })
  spec teams = rosters.by_team.keys()
  prove table.map(standing => standing.team) == teams
  prove every team: TeamId { teams.count_of(team) == Int(rosters.by_team.has(team)) }
  prove every team: TeamId { times_in(table, team) == Int(rosters.by_team.has(team)) }
  meetings = least_games.ceil_div(table.size - 1)
  for home in 0..table.size {
    invariant every team: TeamId { times_in(table, team) == Int(rosters.by_team.has(team)) }

    for away in 0..home {
      invariant every team: TeamId { times_in(table, team) == Int(rosters.by_team.has(team)) }

      for _ in 0..meetings {
        invariant every team: TeamId { times_in(table, team) == Int(rosters.by_team.has(team)) }

        (winner, loser) = if table[home].beats(table[away], edit rng) {
          (home, away)
        } else {
          (away, home)
        }

        table[winner].wins += 1
        table[loser].losses += 1
      }
    }
  }

  rng.shuffle(edit table)
  table.sort_by(standing => -standing.wins)
  table
}

pub table playoff_places(team_count: Int) -> Int {
  ..=5    => 2
  6..=11  => 4
  12..=23 => 8
  else    => 16
}

// In each round the best record left meets the worst. The last series is the final.
pub fn play_playoffs(standings: [Standing], edit rng: Rng) -> List<Series> {
  var left = copy standings[..playoff_places(standings.size)], played = List<Series>(), round = 1
  while left.size > 1 {
    this_round = List.filled_by(left.size / 2, at => {
      play_series(round, left[at], left[left.size - 1 - at], edit rng)
    })

    left.retain(standing => this_round.any(series => series.winner == standing.team))
    played += this_round
    round += 1
  }

  played
}

fn play_series(round: Int, favorite: Standing, other: Standing, edit rng: Rng) -> Series {
  var won = 0, lost = 0
  while max(won, lost) < wins_for_a_series {
    if favorite.beats(other, edit rng) { won += 1 } else { lost += 1 }
  }

  (winner, loser) = if won > lost {
    (favorite.team, other.team)
  } else {
    (other.team, favorite.team)
  }

  Series { round, winner, loser, loser_wins: min(won, lost) }
}
