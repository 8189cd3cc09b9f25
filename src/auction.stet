// Opens the sealed bids, and signs each free agent for the best that its team can honor.
import json { Json }
import ./bidding { Bid, Bids, Seasons }
import ./league { League, stays_distinct }
import ./picks { TeamId }
import ./players { Player, PlayerId, Salary, copies, min_salary }
import ./pool { Pool }
import ./salary { DeadMoney, Rosters, Rules, spec_payroll }

pub data Signing is Json { team: TeamId, player: Player }

// How a bid fared. It's the first of these that was true when its player came up.
pub type Outcome = signed | too_many_players | over_hard_cap | over_soft_cap | outbid

pub data OpenedBid is Json { player: PlayerId, salary: Salary, seasons: Seasons, outcome: Outcome }

pub fn OpenedBid.bid(self) -> Bid { Bid { player: @player, salary: @salary, seasons: @seasons } }

// Each team's bids, in the order that they were sent.
pub type OpenedBids = Map<TeamId, List<OpenedBid>>

type Outcomes = Map<(TeamId, Bid), Outcome>

// A bid that's in the running, with its team's payroll at that moment.
data Contender { team: TeamId, bid: Bid, payroll: Int }

// The signing's team bid for that player, on just the terms that he got.
pub spec fn Signing.is_as_bid(self, bids: Map<TeamId, Bids>) -> Bool {
  bids.get(@team) is some(listed)
    and (any bid in listed {
      bid.player == @player.id
        and bid.salary == @player.salary
        and bid.seasons == @player.seasons_left
    })
}

spec fn signed_by(signings: [Signing], team: TeamId) -> [Player] {
  signings.filter(it => it.team == team).map(it => it.player)
}

// Each team's opened list has the bids that it sent, in that order.
pub spec fn are_as_sent(opened: OpenedBids, bids: Map<TeamId, Bids>) -> Bool {
  every team: TeamId { opened.get(team)?.map(it => it.bid()) == bids.get(team) }
}

// Why a bid loses, if it does, when its team has this roster.
spec fn reason(rules: Rules, roster: [Player], dead: [DeadMoney], bid: Bid) -> Outcome {
  after = spec_payroll(roster, dead) + bid.salary
  if roster.size + 1 > rules.max_players { return :too_many_players }
  if after > rules.hard_cap { return :over_hard_cap }
  if after > rules.soft_cap and bid.salary != 1_000_000 { :over_soft_cap } else { :outbid }
}

spec fn comes_before(one: Player, other: Player) -> Bool {
  one.id != other.id
    and (one.rating > other.rating or (one.rating == other.rating and one.id < other.id))
}

// Whether this is how a team's bid for the free agent fared, in an auction that began with these
// rosters and made these signings.
spec fn is_true_outcome(
  outcome: Outcome,
  rosters: Rosters,
  signings: [Signing],
  team: TeamId,
  bid: Bid,
  agent: Player,
) -> Bool {
  if signings.any(it => it.team == team and it.player.id == agent.id) { return outcome is :signed }

  earlier = signings.filter(it => comes_before(it.player, agent))
  outcome == reason(
    rosters.rules,
    rosters.spec_of(team) + signed_by(earlier, team),
    rosters.spec_dead_money_of(team),
    bid,
  )
    and (if outcome is :outbid {
      signings.any(
        it => it.player.id == agent.id
          and (it.player.salary, it.player.seasons_left) >= (bid.salary, bid.seasons)
      )
    })
}

// Each of a team's bids was for one of the league's free agents, and has its true outcome.
pub spec fn tells_truth(
  opened: [OpenedBid],
  league: League,
  signings: [Signing],
  team: TeamId,
) -> Bool {
  every it in opened {
    any agent in league.pool.fresh + league.pool.passed_over {
      agent.id == it.player
        and is_true_outcome(it.outcome, league.rosters, signings, team, it.bid(), agent)
    }
  }
}

// Free agents come up one at a time, so a signing counts against its team's later bids.
pub fn hold(edit league: League, bids: Map<TeamId, Bids>) -> (List<Signing>, OpenedBids) {
  claim identical(league, League { ..old league, rosters: league.rosters, pool: league.pool })
  claim league.rosters.rules == old league.rosters.rules
    and identical(league.rosters.dead_money, old league.rosters.dead_money)
  claim if (old league).has_distinct_players() { league.has_distinct_players() }
  claim every signing in result.0 { signing.is_as_bid(bids) }

  // A team gains its signings, and nothing else happens to its roster.
  claim every team: TeamId {
    league.rosters.by_team.has(team) == (old league).rosters.by_team.has(team)
      and league.rosters.spec_of(team)
        == (old league).rosters.spec_of(team) + signed_by(result.0, team)
  }

  // Each list is opened as it was sent, and each bid's outcome is true.
  claim are_as_sent(result.1, bids)
  claim if (old league).has_distinct_players() {
    every team, opened in result.1 { tells_truth(opened, old league, result.0, team) }
  }

  var signings = List<Signing>(), outcomes = Outcomes()
  spec start = league
  queue = league.pool.in_order()
  prove if start.has_distinct_players() { is_in_order(queue) } by { sorts_strictly(start.pool) }
  for at, free_agent in queue {
    invariant identical(league, League { ..start, rosters: league.rosters, pool: league.pool })
    invariant league.rosters.rules == start.rosters.rules
      and identical(league.rosters.dead_money, start.rosters.dead_money)
    invariant every signing in signings { signing.is_as_bid(bids) }
    invariant every team: TeamId {
      league.rosters.by_team.has(team) == start.rosters.by_team.has(team)
        and league.rosters.spec_of(team) == start.rosters.spec_of(team) + signed_by(signings, team)
    }

    invariant if start.has_distinct_players() {
      league.has_distinct_players()
        and (every id: PlayerId { copies(queue[at..], id) <= league.pool.times(id) })
    }

    invariant if start.has_distinct_players() {
      every signing in signings, later in at..queue.size {
        comes_before(signing.player, queue[later])
      }
    }

    invariant if start.has_distinct_players() {
      every done in 0..at {
        are_true(outcomes, start.rosters, signings, bids, queue[done])
      }
    }

    invariant every team: TeamId, bid: Bid {
      if outcomes.has((team, bid)) {
        any done in 0..at { queue[done].id == bid.player }
      }
    }

    spec (noted, earlier, rosters) = (outcomes, signings, league.rosters)
    best = best_bid(league.rosters, bids, free_agent.id)
    note_outcomes(edit outcomes, league.rosters, bids, free_agent.id, best?.team)
    if best is some(Contender { team, bid, .. }) {
      player = Player { ..free_agent, salary: bid.salary, seasons_left: bid.seasons }

      // He's still in the pool, since nobody comes up twice.
      prove if start.has_distinct_players() { league.pool.times(player.id) > 0 }
      sign(edit league, team, player)
      signings.push(Signing { team, player })
    }

    prove if start.has_distinct_players() {
      are_true(outcomes, start.rosters, signings, bids, free_agent)
    } by {
      is_noted_truly(outcomes, start.rosters, rosters, earlier, signings, bids, free_agent, best)
    }

    prove if start.has_distinct_players() {
      every done in 0..at {
        are_true(outcomes, start.rosters, signings, bids, queue[done])
      }
    } by {
      prove every done in 0..at {
        are_true(outcomes, start.rosters, signings, bids, queue[done])
      } by {
        stays_true(noted, outcomes, start.rosters, earlier, signings, bids, queue[done], free_agent)
      }
    }
  }

  (signings, with_outcomes(bids, outcomes))
}

spec fn is_in_order(queue: [Player]) -> Bool {
  every later in 0..queue.size, at in 0..later { comes_before(queue[at], queue[later]) }
}

proof fn sorts_strictly(pool: Pool) {
  require every id: PlayerId { pool.times(id) <= 1 }
  claim is_in_order(pool.in_order())

  spec queue = pool.in_order()
  prove every later in 0..queue.size, at in 0..later { queue[at].id != queue[later].id } by {
    prove copies(queue[..later], queue[at].id) >= 1
  }
}

// Each bid for the free agent has its true outcome.
spec fn are_true(
  outcomes: Outcomes,
  rosters: Rosters,
  signings: [Signing],
  bids: Map<TeamId, Bids>,
  agent: Player,
) -> Bool {
  every team, sent in bids, bid in sent {
    if bid.player == agent.id {
      outcomes.get((team, bid)) is some(outcome)
        and is_true_outcome(outcome, rosters, signings, team, bid, agent)
    }
  }
}

// The rosters when a free agent comes up have just the signings of those who come before him.
proof fn is_noted_truly(
  outcomes: Outcomes,
  start: Rosters,
  now: Rosters,
  earlier: [Signing],
  signings: [Signing],
  bids: Map<TeamId, Bids>,
  agent: Player,
  best: Contender?,
) {
  require every signing in earlier { comes_before(signing.player, agent) }
  require now.rules == start.rules and identical(now.dead_money, start.dead_money)
  require every team: TeamId {
    now.spec_of(team) == start.spec_of(team) + signed_by(earlier, team)
  }

  require if best is some(it) {
    signings
      == earlier + [
        Signing {
          team: it.team,
          player: Player { ..agent, salary: it.bid.salary, seasons_left: it.bid.seasons },
        },
      ]
  } else {
    signings == earlier
  }

  require every team, sent in bids, bid in sent {
    if bid.player == agent.id {
      outcomes.get((team, bid)) == outcome_of(now, team, bid, best?.team)
        and (if can_honor(now, team, bid) {
          best is some(it) and not it.is_beaten_by(now, team, bid)
        })
    }
  }

  claim are_true(outcomes, start, signings, bids, agent)

  prove signings.filter(it => comes_before(it.player, agent)) == earlier
}

// What happens to a later free agent makes no outcome false.
proof fn stays_true(
  noted: Outcomes,
  outcomes: Outcomes,
  start: Rosters,
  earlier: [Signing],
  signings: [Signing],
  bids: Map<TeamId, Bids>,
  agent: Player,
  later: Player,
) {
  require are_true(noted, start, earlier, bids, agent) and comes_before(agent, later)
  require every team: TeamId, bid: Bid {
    bid.player == later.id or outcomes.get((team, bid)) == noted.get((team, bid))
  }

  require signings == earlier
    or (signings.last() is some(last)
      and signings == earlier + [last]
      and last.player.id == later.id
      and last.player.rating == later.rating)
  claim are_true(outcomes, start, signings, bids, agent)
}

spec fn outcome_of(rosters: Rosters, team: TeamId, bid: Bid, winner: TeamId?) -> Outcome {
  if winner == team {
    :signed
  } else {
    reason(rosters.rules, rosters.spec_of(team), rosters.spec_dead_money_of(team), bid)
  }
}

// Notes how each bid for one free agent fared, by the rosters as they are before he signs.
fn note_outcomes(
  edit outcomes: Outcomes,
  rosters: Rosters,
  bids: Map<TeamId, Bids>,
  id: PlayerId,
  winner: TeamId?,
) {
  claim every team, sent in bids, bid in sent {
    if bid.player == id {
      outcomes.get((team, bid)) == outcome_of(rosters, team, bid, winner)
    }
  }

  claim every team: TeamId, bid: Bid {
    bid.player == id or outcomes.get((team, bid)) == (old outcomes).get((team, bid))
  }

  for team, listed in bids {
    invariant every other, sent in bids, bid in sent {
      _rest.has(other)
        or bid.player != id
        or outcomes.get((other, bid)) == outcome_of(rosters, other, bid, winner)
    }

    invariant every other: TeamId, bid: Bid {
      bid.player == id or outcomes.get((other, bid)) == (old outcomes).get((other, bid))
    }

    spec before = outcomes
    for at, bid in listed {
      invariant every it in listed[..at] {
        it.player != id or outcomes.get((team, it)) == outcome_of(rosters, team, it, winner)
      }

      invariant every other: TeamId, it: Bid {
        (other == team and it.player == id) or outcomes.get((other, it)) == before.get((other, it))
      }

      if bid.player != id { continue }
      outcomes[(team, bid)] = if winner == team {
        :signed
      } else {
        obstacle(rosters, team, bid) else :outbid
      }
    }
  }
}

fn with_outcomes(bids: Map<TeamId, Bids>, outcomes: Outcomes) -> OpenedBids {
  claim are_as_sent(result, bids)
  claim every team, opened in result, it in opened { outcomes.get((team, it.bid())) == it.outcome }

  var opened = OpenedBids()
  for team, listed in bids {
    opened[team] = listed.map(bid => {
      outcome = outcomes.get((team, bid)) else panic("nobody leaves the pool before the auction")
      OpenedBid { player: bid.player, salary: bid.salary, seasons: bid.seasons, outcome }
    })
  }

  opened
}

fn sign(edit league: League, team: TeamId, player: Player) {
  proved require league.rosters.rules.allow(
    league.rosters.spec_of(team) + [player],
    league.rosters.spec_dead_money_of(team),
  )
  claim if (old league).has_distinct_players() and (old league).pool.times(player.id) > 0 {
    league.has_distinct_players()
  }

  spec before = league
  league.rosters.sign(team, player)
  league.pool.remove(player.id)
  prove if before.pool.times(player.id) == 1 { league.moves_by_pool(before, team) }
  proof stays_distinct(before, league, team)
}

// The team would stay within `max_players` and the hard cap, and pays the minimum if it would be
// over the soft cap.
spec fn can_honor(rosters: Rosters, team: TeamId, bid: Bid) -> Bool {
  after = spec_payroll(rosters.spec_of(team), rosters.spec_dead_money_of(team)) + bid.salary
  rosters.spec_of(team).size + 1 <= rosters.rules.max_players
    and after <= rosters.rules.hard_cap
    and (if after > rosters.rules.soft_cap { bid.salary == 1_000_000 })
}

spec fn Contender.is_in_running(
  self,
  rosters: Rosters,
  bids: Map<TeamId, Bids>,
  id: PlayerId,
) -> Bool {
  @bid.player == id
    and rosters.by_team.has(@team)
    and bids.get(@team) is some(listed)
    and listed.has(@bid)
    and can_honor(rosters, @team, @bid)
    and @payroll == spec_payroll(rosters.spec_of(@team), rosters.spec_dead_money_of(@team))
}

spec fn Contender.is_beaten_by(self, rosters: Rosters, team: TeamId, bid: Bid) -> Bool {
  payroll = spec_payroll(rosters.spec_of(team), rosters.spec_dead_money_of(team))
  if bid.salary != @bid.salary { return bid.salary > @bid.salary }
  if bid.seasons != @bid.seasons { return bid.seasons > @bid.seasons }
  if payroll != @payroll { payroll < @payroll } else { team < @team }
}

fn best_bid(rosters: Rosters, bids: Map<TeamId, Bids>, id: PlayerId) -> Contender? {
  claim if result is some(best) { best.is_in_running(rosters, bids, id) }
  claim every team, listed in bids, bid in listed {
    if bid.player == id and can_honor(rosters, team, bid) {
      result is some(best) and not best.is_beaten_by(rosters, team, bid)
    }
  }

  var contenders = List<Contender>()
  for team, listed in bids {
    invariant every it in contenders { it.is_in_running(rosters, bids, id) }
    invariant every other, its in bids, bid in its {
      _rest.has(other)
        or bid.player != id
        or not can_honor(rosters, other, bid)
        or contenders.any(it => it.team == other and it.bid == bid)
    }

    honored = listed.filter(bid => bid.player == id and obstacle(rosters, team, bid) is none)
    contenders += honored.map(bid => Contender { team, bid, payroll: rosters.payroll_of(team) })
  }

  contenders.min_by(it => (-it.bid.salary, -it.bid.seasons, it.payroll, it.team))
}

// The first thing that keeps a team from honoring a bid, or none if it can.
fn obstacle(rosters: Rosters, team: TeamId, bid: Bid) -> Outcome? {
  claim (result is none) == can_honor(rosters, team, bid)
  claim (result else :outbid)
    == reason(rosters.rules, rosters.spec_of(team), rosters.spec_dead_money_of(team), bid)

  payroll = rosters.payroll_of(team) + bid.salary
  if rosters.of(team).size >= rosters.rules.max_players { return :too_many_players }
  if payroll > rosters.rules.hard_cap { return :over_hard_cap }
  if payroll > rosters.rules.soft_cap and bid.salary != min_salary { return :over_soft_cap }
  none
}
