// Opens the sealed bids, and signs each free agent for the best that its team can honor.
import json { Json }
import ./bidding { Bid, Bids, Seasons }
import ./league { League, stays_distinct }
import ./picks { TeamId }
import ./players { Player, PlayerId, Salary, copies, min_salary }
import ./salary { Rosters, cost }

pub data Signing is Json { team: TeamId, player: Player }

// How a bid fared. It's the first of these that was true when its player came up.
pub type Outcome = signed | too_many_players | over_hard_cap | over_soft_cap | outbid

pub data OpenedBid is Json { player: PlayerId, salary: Salary, seasons: Seasons, outcome: Outcome }

// Each team's bids, in the order that they were sent.
pub type OpenedBids = Map<TeamId, List<OpenedBid>>

// A bid that's in the running, with its team's payroll at that moment.
data Contender { team: TeamId, bid: Bid, payroll: Int }

// The signing's team bid for that player, on just the terms that he got.
pub spec fn Signing.is_as_bid(self, bids: Map<TeamId, Bids>) -> Bool {
  bids.get(@team) is some(listed)
    and (any bid in listed {
      bid.player == @player.id
        and bid.salary == @player.salary
        and bid.seasons == @player.seasons_left
    })
}

spec fn signed_by(signings: [Signing], team: TeamId) -> [Player] {
  signings.filter(it => it.team == team).map(it => it.player)
}

// Free agents come up one at a time, so a signing counts against its team's later bids.
pub fn hold(edit league: League, bids: Map<TeamId, Bids>) -> (List<Signing>, OpenedBids) {
  claim identical(league, League { ..old league, rosters: league.rosters, pool: league.pool })
  claim league.rosters.rules == old league.rosters.rules
    and identical(league.rosters.dead_money, old league.rosters.dead_money)
  claim if (old league).has_distinct_players() { league.has_distinct_players() }
  claim every signing in result.0 { signing.is_as_bid(bids) }

  // A team gains its signings, and nothing else happens to its roster.
  claim every team: TeamId {
    league.rosters.by_team.has(team) == (old league).rosters.by_team.has(team)
      and league.rosters.on(team) == (old league).rosters.on(team) + signed_by(result.0, team)
  }

  var signings = List<Signing>(), outcomes = Map<(TeamId, Bid), Outcome>()
  spec start = league
  queue = league.pool.in_order()
  for at, free_agent in queue {
    invariant identical(league, League { ..start, rosters: league.rosters, pool: league.pool })
    invariant league.rosters.rules == start.rosters.rules
      and identical(league.rosters.dead_money, start.rosters.dead_money)
    invariant every signing in signings { signing.is_as_bid(bids) }
    invariant every team: TeamId {
      league.rosters.by_team.has(team) == start.rosters.by_team.has(team)
        and league.rosters.on(team) == start.rosters.on(team) + signed_by(signings, team)
    }

    invariant if start.has_distinct_players() {
      league.has_distinct_players()
        and (every id: PlayerId { copies(queue[at..], id) <= league.pool.times(id) })
    }

    best = best_bid(league.rosters, bids, free_agent.id)
    note_outcomes(edit outcomes, league.rosters, bids, free_agent.id, best?.team)
    Contender { team, bid, .. } = best else continue
    player = Player { ..free_agent, salary: bid.salary, seasons_left: bid.seasons }
    sign(edit league, team, player)
    signings.push(Signing { team, player })
  }

  (signings, with_outcomes(bids, outcomes))
}

// Notes how each bid for one free agent fared, by the rosters as they are before he signs.
fn note_outcomes(
  edit outcomes: Map<(TeamId, Bid), Outcome>,
  rosters: Rosters,
  bids: Map<TeamId, Bids>,
  id: PlayerId,
  winner: TeamId?,
) {
  for team, listed in bids {
    for bid in listed {
      if bid.player != id { continue }
      outcomes[(team, bid)] = if winner == team {
        :signed
      } else {
        obstacle(rosters, team, bid) else :outbid
      }
    }
  }
}

fn with_outcomes(bids: Map<TeamId, Bids>, outcomes: Map<(TeamId, Bid), Outcome>) -> OpenedBids {
  var opened = OpenedBids()
  for team, listed in bids {
    opened[team] = listed.map(bid => {
      outcome = outcomes.get((team, bid)) else panic("nobody leaves the pool before the auction")
      OpenedBid { player: bid.player, salary: bid.salary, seasons: bid.seasons, outcome }
    })
  }

  opened
}

fn sign(edit league: League, team: TeamId, player: Player) {
  proved require league.rosters.rules.allow(
    league.rosters.on(team) + [player],
    league.rosters.dead_on(team),
  )
  claim if (old league).has_distinct_players() and (old league).pool.times(player.id) > 0 {
    league.has_distinct_players()
  }

  spec before = league
  league.rosters.sign(team, player)
  league.pool.remove(player.id)
  prove if before.pool.times(player.id) == 1 { league.moves_by_pool(before, team) }
  proof stays_distinct(before, league, team)
}

// The team would stay within `max_players` and the hard cap, and pays the minimum if it would be
// over the soft cap.
spec fn has_room(rosters: Rosters, team: TeamId, bid: Bid) -> Bool {
  after = cost(rosters.on(team), rosters.dead_on(team)) + bid.salary
  rosters.on(team).size + 1 <= rosters.rules.max_players
    and after <= rosters.rules.hard_cap
    and (if after > rosters.rules.soft_cap { bid.salary == 1_000_000 })
}

spec fn Contender.is_in_running(
  self,
  rosters: Rosters,
  bids: Map<TeamId, Bids>,
  id: PlayerId,
) -> Bool {
  @bid.player == id
    and rosters.by_team.has(@team)
    and bids.get(@team) is some(listed)
    and listed.has(@bid)
    and has_room(rosters, @team, @bid)
    and @payroll == cost(rosters.on(@team), rosters.dead_on(@team))
}

spec fn Contender.is_beaten_by(self, rosters: Rosters, team: TeamId, bid: Bid) -> Bool {
  payroll = cost(rosters.on(team), rosters.dead_on(team))
  if bid.salary != @bid.salary { return bid.salary > @bid.salary }
  if bid.seasons != @bid.seasons { return bid.seasons > @bid.seasons }
  if payroll != @payroll { payroll < @payroll } else { team < @team }
}

fn best_bid(rosters: Rosters, bids: Map<TeamId, Bids>, id: PlayerId) -> Contender? {
  claim if result is some(best) { best.is_in_running(rosters, bids, id) }
  claim every team, listed in bids, bid in listed {
    if bid.player == id and has_room(rosters, team, bid) {
      result is some(best) and not best.is_beaten_by(rosters, team, bid)
    }
  }

  var contenders = List<Contender>()
  for team, listed in bids {
    invariant every it in contenders { it.is_in_running(rosters, bids, id) }
    invariant every other, its in bids, bid in its {
      _rest.has(other)
        or bid.player != id
        or not has_room(rosters, other, bid)
        or contenders.any(it => it.team == other and it.bid == bid)
    }

    honored = listed.filter(bid => bid.player == id and obstacle(rosters, team, bid) is none)
    contenders += honored.map(bid => Contender { team, bid, payroll: rosters.payroll_of(team) })
  }

  contenders.min_by(it => (-it.bid.salary, -it.bid.seasons, it.payroll, it.team))
}

// The first thing that keeps a team from honoring a bid, or none if it can.
fn obstacle(rosters: Rosters, team: TeamId, bid: Bid) -> Outcome? {
  claim (result is none) == has_room(rosters, team, bid)

  payroll = rosters.payroll_of(team) + bid.salary
  if rosters.of(team).size >= rosters.rules.max_players { return :too_many_players }
  if payroll > rosters.rules.hard_cap { return :over_hard_cap }
  if payroll > rosters.rules.soft_cap and bid.salary != min_salary { return :over_soft_cap }
  none
}
