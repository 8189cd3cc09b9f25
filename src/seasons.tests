import random
import ./bidding { Bid }
import ./clauses { Clause }
import ./helpers { roomy, sample_league }
import ./league { TeamCount }
import ./pick_moves { PickMove }
import ./pool
import ./releases
import ./protections { ProtectedPick, Term }
import ./salary { Rules }
import ./trades { Deal }

fn everyone(league: League) -> List<Int> {
  league.rosters.by_team.values().flat_map(roster => roster.map(player => player.id))
}

test "a season accounts for every player and every slot" (
  team_count: TeamCount,
  rules: Rules,
  seed: Int,
) {
  var league = sample_league(team_count, rules), rng = random.new(seed)
  before = copy league
  (report, _) = play(edit league, Map(), Map(), edit rng)

  rookies = report.draft.map(it => it.player.id)
  signed = everyone(league).filter(id => id >= before.newcomers.next_id)
  gone = report.departures.map(it => it.player.id)
  expect (everyone(before) + rookies + signed).sorted() == (everyone(league) + gone).sorted()
  expect Set.of(everyone(league) + gone).size == everyone(league).size + gone.size

  cut = report.departures.filter(it => it.reason is :cut).map(it => it.player)
  undrafted = before.prospects.filter(player => not rookies.has(player.id))
  expect league.pool.in_order() == (cut + undrafted).sorted_by(it => (-it.rating, it.id))

  due = before.picks.keys().filter(id => id.season == 1)
  expect report.draft.size == due.size
    and Set.of(report.draft.map(it => it.slot.pick)) == Set.of(due)
  expect league.picks.size == before.picks.size and league.picks.all((id, _) => 2 <= id.season <= 6)
}

test "through releases, auctions and changes of rules, nobody is in two places or lost early" (
  first_rules: Rules,
  later_rules: [Rules?; 4],
  seed: Int,
) {
  var league = sample_league(3, first_rules), rng = random.new(seed), unsigned = Set<Int>()
  for next_rules in later_rules {
    league.next_rules = next_rules
    var bids = Map<TeamId, Bids>()
    for team in 1..=3 {
      roster = copy league.rosters.of(team)
      for player in roster[league.rosters.rules.min_players..] {
        if rng.below(2) == 0 { league = releases.release(league, team, player.id) }
      }

      wanted = league.pool.in_order().filter(_ => rng.below(3) == 0)
      bids[team] = wanted.first_items(20).map(player => Bid {
        player: player.id,
        salary: pool.asking(player),
        seasons: rng.between(1, 4),
      })
    }

    waiting = league.pool.in_order()
    (report, _) = play(edit league, Map(), bids, edit rng)
    in_pool = league.pool.in_order().map(player => player.id)
    placed = everyone(league) + in_pool + league.prospects.map(player => player.id)
    expect Set.of(placed).size == placed.size

    var passed_over = Set<Int>()
    for player in waiting {
      departure = report.departures.first_where(it => it.player.id == player.id)
      if report.signings.first_where(it => it.player.id == player.id) is some(signing) {
        stays =
          league.rosters.of(signing.team).any(it => it.id == player.id and it.age == player.age + 1)
        expect stays != (departure?.team == signing.team)
        expect in_pool.has(player.id) == (departure?.reason == :cut)
        continue
      }

      expect departure is none and not everyone(league).has(player.id)
      if unsigned.has(player.id) {
        expect not in_pool.has(player.id)
      } else if player.age < 30 and player.rating >= 55 {
        expect in_pool.has(player.id)
      }

      passed_over.add(player.id)
    }

    unsigned = passed_over
  }
}

test "a protected pick comes due once, seasons after it was promised" (seed: Int) {
  terms = [
    Term { season: 2, round: 1, keep_top: 4 },
    Term { season: 3, round: 1, keep_top: 4 },
    Term { season: 5, round: 1 },
  ]
  deal = Deal { picks: ProtectedPick { from: 1, to: 2, terms }.moves() }
  var league = deal.applied_to(sample_league(8, roomy)), rng = random.new(seed), is_owed = true
  for season in 1..=6 {
    (report, _) = play(edit league, Map(), Map(), edit rng)
    selection = report.draft.first_where(it => it.slot.pick.team == 1) else panic("it has a slot")
    is_at_stake = is_owed and season is 2 | 3
    is_due = (is_at_stake and selection.slot.position > 4) or (is_owed and season == 5)
    expect selection.slot.owner == if is_due { 2 } else { 1 }
    expect report.draft.count(it => it.slot.owner != it.slot.pick.team) == Int(is_due)
    expect league.rosters.of(selection.slot.owner).has(selection.player)
      or report.departures.any(
        it => it.player == selection.player and it.team == selection.slot.owner
      )

    this_year = report.settled.filter(it => it.promise.pick.season == season).map(it => it.was_met)
    expect this_year == if is_at_stake { [is_due] } else { [] }
    if is_due { is_owed = false }
    expect holdings.owed_by(league, 1).is_empty() == not is_owed
  }
}

test "after fifty seasons, the league still has stars, youth and different champions" {
  var league = sample_league(30), rng = random.new(1), champions = Set<TeamId>()
  for _ in 0..50 {
    (report, _) = play(edit league, Map(), Map(), edit rng)
    champions.add(report.champion)
    expect report.draft[..30].all(it => league.rosters.of(it.slot.owner).has(it.player))
  }

  players = league.rosters.by_team.values().flat_map(roster => roster)
  expect champions.size >= 12
  expect 10 <= players.count(player => player.rating >= 82) <= 60
  expect 24 <= players.sum(player => player.age) / players.size <= 28
}

// The model keeps no shares. It's a list of every promise that was made, which it reads through
// again for each way that the drafts could go. Its league has three teams.
type Small = Int where 1 <= it <= 3
type Ahead = Int where 0 <= it <= 2
data Wish { ahead: Ahead, first: Small, last: Small }
data Attempt { team: Small, ahead: Ahead, from: Small, to: Small, wishes: [Wish?; 2] }
type Step = promise(Attempt) | two_promises(Attempt, Attempt) | next_season

fn Attempt.in_season(self, season: Int) -> PickMove {
  when = @wishes.filter_map(wish => wish).map(wish => {
    Clause { season: season + wish.ahead, first: wish.first, last: wish.last }
  })

  pick = PickId { team: @team, season: season + @ahead, round: 1 }
  PickMove { pick, from: @from, to: @to, when }
}

// `landed` is where the pick's original team lands in each season, from season 1.
fn comes_true(move: PickMove, landed: [Int]) -> Bool {
  move.when.all(clause => clause.first <= landed[clause.season - 1] <= clause.last)
}

fn model_owner(made: [PickMove], pick: PickId, landed: [Int]) -> Int {
  made.last_where(move => move.pick == pick and comes_true(move, landed))?.to else pick.team
}

// Each way that the next three drafts could go for a team.
fn futures_after(landed: [Int]) -> List<List<Int>> {
  List.filled_by(27, n => landed + [n % 3 + 1, n / 3 % 3 + 1, n / 9 + 1])
}

fn model_allows(made: [PickMove], moves: [PickMove], history: [List<Int>]) -> Bool {
  moves.all(move => {
    futures = futures_after(history[move.pick.team - 1]).filter(landed => comes_true(move, landed))
    move.from != move.to
      and move.when.all(clause => clause.season <= move.pick.season)
      and not futures.is_empty()
      and futures.all(landed => {
        model_owner(made, move.pick, landed) == move.from
          and moves.count(other => other.pick == move.pick and comes_true(other, landed)) == 1
      })
  })
}

// The owners that a list of what's owned or owed gives for a pick.
fn listed_owners(entries: [Holding], pick: PickId, landed: [Int]) -> List<Int> {
  entries
    .filter(
      it => it.pick == pick and comes_true(PickMove { pick, from: 1, to: 1, when: it.when }, landed)
    )
    .map(it => it.owner)
}

fn expect_books_to_agree(league: League, made: [PickMove], history: [List<Int>]) {
  for team in 1..=3 {
    (owns, owes) = (holdings.owned_by(league, team), holdings.owed_by(league, team))
    for pick in league.picks.keys().filter(id => id.round == 1 and id.season <= league.season + 2) {
      for landed in futures_after(history[pick.team - 1]) {
        owner = model_owner(made, pick, landed)
        expect listed_owners(owns, pick, landed) == if owner == team { [team] } else { [] }
        expect listed_owners(owes, pick, landed)
          == if pick.team == team and owner != team { [owner] } else { [] }
      }
    }

    // A manager can pass on all that's listed, just as it's written.
    picks = owns.map(it => PickMove { pick: it.pick, from: team, to: team % 3 + 1, when: it.when })
    expect holdings.owned_by(Deal { picks }.applied_to(league), team).is_empty()
  }
}

test "trades are allowed, and picks listed and owned, just as a plain list of promises says" (
  steps: List<Step>,
  seed: Int,
) {
  var league = sample_league(3), rng = random.new(seed)
  var made = List<PickMove>(), history = List.filled(3, List<Int>())
  for step in steps.first_items(60) + [Step.next_season; 3] {
    attempts: List<Attempt> = match step {
      :promise(one) => [one]
      :two_promises(one, other) => [one, other]
      :next_season => []
    }

    if attempts.is_empty() {
      expect_books_to_agree(league, made, history)
      slots = play(edit league, Map(), Map(), edit rng).0.draft.map(selection => selection.slot)
      for slot in slots[..3] { history[slot.pick.team - 1].push(slot.position) }
      for slot in slots {
        expect slot.owner == model_owner(made, slot.pick, history[slot.pick.team - 1])
      }

      continue
    }

    moves = attempts.map(attempt => attempt.in_season(league.season))
    is_allowed = model_allows(made, moves, history)
    league = Deal { picks: moves }.applied_to(league) catch _ {
      expect not is_allowed
      continue
    }

    expect is_allowed
    made += moves
  }
}
