import ./helpers { owed, paid, sample_league }
import ./pool { Pool }
import ./releases
import ./salary { Rules }

// The numbers are small, so that ties and limits come up often. Money is in millions.
type Few = Int where 0 <= it <= 2
type Millions = Int where 1 <= it <= 3
type Gap = Int where 0 <= it <= 3
data Wish { millions: Millions, is_long: Bool }
data Side { extra_players: Few, dead: Few, wishes: [Wish?; 4] }

fn Side.bids(self) -> Bids {
  var bids = List<Bid>()
  for id, wish in @wishes {
    Wish { millions, is_long } = wish else continue
    bids.push(Bid { player: id, salary: millions * 1_000_000, seasons: 1 + Int(is_long) })
  }

  bids
}

// Why a team's wish would lose, as the team stands.
fn reason_to_lose(wish: Wish, size: Int, payroll: Int, soft_cap: Int, hard_cap: Int) -> Outcome {
  match (size == 7, payroll + wish.millions > hard_cap, payroll + wish.millions > soft_cap) {
    (true, _, _) => :too_many_players
    (_, true, _) => :over_hard_cap
    (_, _, true) if wish.millions != 1 => :over_soft_cap
    else => :outbid
  }
}

// The auction, as an auctioneer would call it: down from the best terms, until a team that offered
// them can pay. Returns each signing's player, team, millions and seasons, and each bid's outcome,
// by team and player.
fn model(
  sides: [Side],
  ratings: [Few],
  soft_cap: Int,
  hard_cap: Int,
) -> (List<(Int, Int, Int, Int)>, Map<(Int, Int), Outcome>) {
  var sizes = sides.map(side => 5 + side.extra_players)
  var payrolls = sides.map(side => 5 + side.extra_players + side.dead)
  var signed = List<(Int, Int, Int, Int)>(), outcomes = Map<(Int, Int), Outcome>()
  for rating in reverse 0..3 {
    for id in 0..ratings.size {
      if ratings[id] != rating { continue }
      for at, side in sides {
        wish = side.wishes[id] else continue
        outcomes[(at + 1, id)] = reason_to_lose(wish, sizes[at], payrolls[at], soft_cap, hard_cap)
      }

      for (millions, seasons) in [(3, 2), (3, 1), (2, 2), (2, 1), (1, 2), (1, 1)] {
        var winner: Int? = none
        for at, side in sides {
          if side.wishes[id] != Wish { millions, is_long: seasons == 2 } { continue }
          if sizes[at] == 7 or payrolls[at] + millions > hard_cap { continue }
          if payrolls[at] + millions > soft_cap and millions != 1 { continue }
          if winner is some(earlier) and payrolls[earlier] <= payrolls[at] { continue }
          winner = at
        }

        team = winner else continue
        sizes[team] += 1
        payrolls[team] += millions
        signed.push((id, team + 1, millions, seasons))
        outcomes[(team + 1, id)] = :signed
        break
      }
    }
  }

  (signed, outcomes)
}

test "free agents sign, and bids fare, just as a plain auctioneer would have them" (
  sides: [Side; 3],
  ratings: [Few; 4],
  over_nine: Few,
  under_hard_cap: Gap,
) {
  (hard_cap, soft_cap) = (9 + over_nine, 9 + over_nine - under_hard_cap)
  rules = Rules {
    hard_cap: hard_cap * 1_000_000,
    soft_cap: soft_cap * 1_000_000,
    min_players: 5,
    max_players: 7,
  }

  teams: List<TeamId> = [3, 1, 2]  // The order that bids are found in decides nothing.
  by_team = Map.of(
    teams,
    team => (team, paid(List.filled(5 + sides[team - 1].extra_players, 1), team * 100)),
  )
  dead_money = Map.of(teams, team => (team, List.filled(sides[team - 1].dead, owed(1))))
  agents = paid([9; 4], first_id: 0).map(it => Player { ..it, rating: 50 + ratings[it.id] })
  var league = League {
    ..sample_league(3),
    rosters: Rosters(rules, by_team, dead_money),
    pool: Pool { fresh: agents[2..], passed_over: agents[..2] },
  }

  (signings, opened) = hold(edit league, Map.of(teams, team => (team, sides[team - 1].bids())))
  (signed, outcomes) = model(sides, ratings, soft_cap, hard_cap)
  expect signings.map(
    it => (it.player.id, Int(it.team), it.player.salary / 1_000_000, it.player.seasons_left)
  ) == signed
  for team in teams {
    expect opened.get(team)?.map(it => (it.player, it.salary, it.seasons, some(it.outcome)))
      == sides[team - 1].bids()
        .map(it => (it.player, it.salary, it.seasons, outcomes.get((team, it.player))))
  }

  for team, before in by_team {
    expect league.rosters.of(team)
      == before + signings.filter(it => it.team == team).map(it => it.player)
  }

  expect (league.pool.in_order() + signings.map(it => it.player)).map(it => it.id).sorted()
    == [0, 1, 2, 3]
}

test "in the largest league, every open place is filled from full lists of bids" {
  var league = sample_league(30, Rules {
    hard_cap: 2_000_000_000,
    soft_cap: 2_000_000_000,
    min_players: 5,
    max_players: 20,
  })

  for team in 1..=30 {
    while league.rosters.of(team).size > 5 {
      league = releases.release(league, team, league.rosters.of(team)[0].id)
    }
  }

  league.pool.passed_over = List.filled_by(1_000, at => Player { ..paid([1])[0], id: 10_000 + at })
  bids = Map.of(league.teams.keys(), team => {
    listed: Bids = List.filled_by(20, at => Bid {
      player: 10_000 + team * 20 + at,
      salary: 60_000_000,
      seasons: 4,
    })

    (team, listed)
  })

  (signings, opened) = hold(edit league, bids)
  expect signings.size == 30 * 15 and opened.size == 30
  for _, listed in opened {
    expect listed.map(it => it.outcome)
      == List.filled(15, Outcome.signed) + List.filled(5, Outcome.too_many_players)
  }
}
