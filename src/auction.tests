import ./helpers { owed, paid, sample_league }
import ./pool { Pool }
import ./releases
import ./salary { Rules }

// The numbers are small, so that ties and limits come up often. Money is in millions.
type Few = Int where 0 <= it <= 2
type Millions = Int where 1 <= it <= 3
type Gap = Int where 0 <= it <= 3
data Wish { millions: Millions, is_long: Bool }
data Side { extra_players: Few, dead: Few, wishes: [Wish?; 4] }

fn Side.bids(self) -> Bids {
  var bids = List<Bid>()
  for id, wish in @wishes {
    Wish { millions, is_long } = wish else continue
    bids.push(Bid { player: id, salary: millions * 1_000_000, seasons: 1 + Int(is_long) })
  }

  bids
}

// The ticket's auction, as an auctioneer would call it: down from the best terms, until a team that
// offered them can pay. Returns each signing's player, team, millions and seasons.
fn model(
  sides: [Side],
  ratings: [Few],
  soft_cap: Int,
  hard_cap: Int,
) -> List<(Int, Int, Int, Int)> {
  var sizes = sides.map(side => 5 + side.extra_players)
  var payrolls = sides.map(side => 5 + side.extra_players + side.dead)
  var signed = List<(Int, Int, Int, Int)>()
  for rating in reverse 0..3 {
    for id in 0..ratings.size {
      if ratings[id] != rating { continue }
      for (millions, seasons) in [(3, 2), (3, 1), (2, 2), (2, 1), (1, 2), (1, 1)] {
        var winner: Int? = none
        for at, side in sides {
          if side.wishes[id] != Wish { millions, is_long: seasons == 2 } { continue }
          if sizes[at] == 7 or payrolls[at] + millions > hard_cap { continue }
          if payrolls[at] + millions > soft_cap and millions != 1 { continue }
          if winner is some(earlier) and payrolls[earlier] <= payrolls[at] { continue }
          winner = at
        }

        team = winner else continue
        sizes[team] += 1
        payrolls[team] += millions
        signed.push((id, team + 1, millions, seasons))
        break
      }
    }
  }

  signed
}

test "free agents sign just as a plain auctioneer would have them" (
  sides: [Side; 3],
  ratings: [Few; 4],
  over_nine: Few,
  under_hard_cap: Gap,
) {
  (hard_cap, soft_cap) = (9 + over_nine, 9 + over_nine - under_hard_cap)
  rules = Rules {
    hard_cap: hard_cap * 1_000_000,
    soft_cap: soft_cap * 1_000_000,
    min_players: 5,
    max_players: 7,
  }

  teams: List<TeamId> = [3, 1, 2]  // The order that bids are found in decides nothing.
  by_team = Map.of(
    teams,
    team => (team, paid(List.filled(5 + sides[team - 1].extra_players, 1), team * 100)),
  )
  dead_money = Map.of(teams, team => (team, List.filled(sides[team - 1].dead, owed(1))))
  agents = paid([9; 4], first_id: 0).map(it => Player { ..it, rating: 50 + ratings[it.id] })
  var league = League {
    ..sample_league(3),
    rosters: Rosters(rules, by_team, dead_money),
    pool: Pool { fresh: agents[2..], passed_over: agents[..2] },
  }

  signings = hold(edit league, Map.of(teams, team => (team, sides[team - 1].bids())))
  expect signings.map(
    it => (it.player.id, Int(it.team), it.player.salary / 1_000_000, it.player.seasons_left)
  ) == model(sides, ratings, soft_cap, hard_cap)
  for team, before in by_team {
    expect league.rosters.of(team)
      == before + signings.filter(it => it.team == team).map(it => it.player)
  }

  expect (league.pool.in_order() + signings.map(it => it.player)).map(it => it.id).sorted()
    == [0, 1, 2, 3]
}

test "in the largest league, every open place is filled from full lists of bids" {
  var league = sample_league(30, Rules {
    hard_cap: 2_000_000_000,
    soft_cap: 2_000_000_000,
    min_players: 5,
    max_players: 20,
  })

  for team in 1..=30 {
    while league.rosters.of(team).size > 5 {
      league = releases.release(league, team, league.rosters.of(team)[0].id)
    }
  }

  league.pool.passed_over = List.filled_by(1_000, at => Player { ..paid([1])[0], id: 10_000 + at })
  bids = Map.of(league.teams.keys(), team => {
    listed: Bids = List.filled_by(20, at => Bid {
      player: 10_000 + team * 20 + at,
      salary: 60_000_000,
      seasons: 4,
    })

    (team, listed)
  })

  expect hold(edit league, bids).size == 30 * 15
}
