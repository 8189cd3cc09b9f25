// Takes a league through one season: auction, games, lottery, draft, conditions, aging and camp.
import json { Json }
import random { Rng }
import server/store
import ./auction { OpenedBids, Signing, are_as_sent, tells_truth }
import ./bidding { Bids }
import ./conditions { Landings, Position, horizon, max_teams }
import ./draft { Board, Selection, Slot, times_chosen }
import ./games { Series, Standing }
import ./holdings { Holding }
import ./league {
  League, PickId, all_settled, all_whole, are_known, covers, invent_prospects, is_new, issue_picks,
  rounds,
}
import ./picks { Pick, TeamId, given }
import ./players { Player, PlayerId, copies }
import ./salary { DeadMoneyByTeam, Rosters, are_distinct }

// A promise that depended on this season's draft, as it stood before.
pub data Settlement is Json { promise: Holding, was_met: Bool }

// Why a player left a roster at camp. Replies and saved data have their own word for a cut, though
// it has nothing to do with a manager's release.
pub type Reason = retired | cut
pub Reason is Json { cut as "released" }
pub Reason is store.Row { cut as "released" }

pub data Departure is Json { team: TeamId, reason: Reason, player: Player }

pub data Report is Json {
  season: Int,
  champion: TeamId,
  standings: List<Standing>,
  playoffs: List<Series>,
  draft: List<Selection>,
  settled: List<Settlement>,
  departures: List<Departure>,
  signings: List<Signing> = [],
}

// Returns the report, which the whole league may see, and the bids' outcomes, which it may not.
pub fn play(
  edit league: League,
  boards: Map<TeamId, Board>,
  bids: Map<TeamId, Bids>,
  edit rng: Rng,
) -> (Report, OpenedBids) {
  claim league.season == old league.season + 1 and result.0.season == old league.season
  claim if (old league).is_sound() { league.is_sound() }
  claim if (old league).is_sound() {
    every selection in result.0.draft { selection.slot.has_one_owner(old league.picks) }
  }

  claim every signing in result.0.signings { signing.is_as_bid(bids) }
  claim are_as_sent(result.1, bids)
  claim if (old league).is_sound() {
    every team, opened in result.1 { tells_truth(opened, old league, result.0.signings, team) }
  }

  // The draft has each of this season's picks exactly once, and no other.
  claim if (old league).is_sound() {
    every id: PickId {
      result.0.draft.count(selection => selection.slot.pick == id)
        == Int(id.season == result.0.season and id.team <= league.teams.size)
    }
  }

  // No prospect is chosen twice, and nobody else is chosen.
  claim if (old league).is_sound() {
    every id: PlayerId {
      times_chosen(result.0.draft, id) <= min(copies(old league.prospects, id), 1)
    }
  }

  // Each round goes through the positions in order, and a team lands in the same one in both.
  claim result.0.draft.size == rounds * league.teams.size
  claim every at in 0..league.teams.size {
    (first, second) = (result.0.draft[at].slot, result.0.draft[league.teams.size + at].slot)
    first.position == at + 1
      and second.position == at + 1
      and first.pick.round == 1
      and second.pick == PickId { ..first.pick, round: 2 }
  }

  // A pick in a later draft is settled by where its team landed in this one.
  claim every id, was in old league.picks {
    if 0 < id.season - result.0.season < horizon {
      league.picks.get(id) is some(pick)
        and (any selection in result.0.draft {
          selection.slot.pick.team == id.team
            and is_settled(was, pick, id.season - result.0.season, selection.slot.position)
        })
    }
  }

  // The draft that comes into reach has no promises on it.
  claim if (old league).is_sound() {
    every id, pick in league.picks {
      if id.season == result.0.season + horizon { is_new(pick, id.team, league.teams.size) }
    }
  }

  (season, team_count) = (league.season, league.team_count())
  (signings, opened) = auction.hold(edit league, bids)
  standings = games.play_season(league.rosters, edit rng)
  playoffs = games.play_playoffs(standings, edit rng)
  order = draft_order(standings, edit rng)
  if order.size != team_count { panic("every team has a roster") }

  selections = draft.choose(draft.all_slots(league.picks, season, order), league.prospects, boards)

  settled = settlements(league, order)
  (departures, cut) = renew_rosters(edit league, selections, edit rng)
  undrafted = players.without(league.prospects, selections.map(selection => selection.player))

  league.pool = league.pool.next_season(cut + undrafted, edit rng)
  league.picks = next_picks(league.picks, season, order)
  league.prospects = invent_prospects(edit league.newcomers, team_count, edit rng)
  league.next_rules = none
  league.season += 1

  champion = playoffs[playoffs.size - 1].winner
  report = Report {
    season,
    champion,
    standings,
    playoffs,
    draft: selections,
    settled,
    departures,
    signings,
  }

  (report, opened)
}

fn draft_order(standings: [Standing], edit rng: Rng) -> List<TeamId> {
  claim every team: TeamId { result.count_of(team) == games.times_in(standings, team) }

  worst_first = standings.map(standing => standing.team).reversed()
  draft.draw_order(worst_first, standings.size - games.playoff_places(standings.size), edit rng)
}

fn position_of(team: TeamId, order: [TeamId]) -> Position {
  claim result <= order.size and order[result - 1] == team

  (order.find(team) else panic("every team is in the draft order")) + 1
}

// The picks that can be traded next season, which include a new draft's.
fn next_picks(picks: Map<PickId, Pick>, season: Int, order: [TeamId]) -> Map<PickId, Pick> {
  require order.size <= max_teams
  claim if all_whole(picks, order.size) { all_whole(result, order.size) }
  claim if all_settled(picks, season) { all_settled(result, season + 1) }
  claim if covers(picks, order.size, season, season + horizon) {
    covers(result, order.size, season + 1, season + 1 + horizon)
  }

  claim every id, was in picks {
    if 0 < id.season - season < horizon {
      result.get(id) is some(pick)
        and (any at, team in order {
          team == id.team and is_settled(was, pick, id.season - season, at + 1)
        })
    }
  }

  claim every id, pick in result {
    if id.season == season + horizon and id.team <= order.size { is_new(pick, id.team, order.size) }
  }

  var next = picks_left(picks, season, order)
  issue_picks(edit next, season + horizon, order.size)
  next
}

// The picks in later drafts, now that this one's order is known.
fn picks_left(picks: Map<PickId, Pick>, season: Int, order: [TeamId]) -> Map<PickId, Pick> {
  require order.size <= max_teams
  claim every id: PickId { result.has(id) == (picks.has(id) and id.season != season) }
  claim every id, pick in result {
    picks.get(id) is some(was)
      and (any at, team in order {
        team == id.team and is_settled(was, pick, id.season - season, at + 1)
      })
  }

  claim if all_whole(picks, order.size) { all_whole(result, order.size) }
  claim if all_settled(picks, season) { all_settled(result, season + 1) }

  var left = Map<PickId, Pick>()
  for id, pick in picks {
    if id.season == season { continue }
    var settled = pick
    settled.settle(id.season - season, position_of(id.team, order))
    left[id] = settled
  }

  left
}

// Whatever happens later, the pick goes where it would have gone with the team at `position`.
spec fn is_settled(before: Pick, after: Pick, lead: Int, position: Position) -> Bool {
  0 <= lead < horizon
    and (every landings: Landings, team: TeamId {
      if before.can_happen(landings) {
        after.goes_to(team, landings) == before.goes_to(team, given(landings, lead, position))
      }
    })
}

fn settlements(league: League, order: [TeamId]) -> List<Settlement> {
  var settled = List<Settlement>()
  for position, team in order {
    for promise in holdings.owed_by(league, team) {
      clause = promise.when.first_where(clause => clause.season == league.season) else continue
      settled.push(Settlement { promise, was_met: clause.first <= position + 1 <= clause.last })
    }
  }

  settled
}

// Ages everyone, adds the rookies, and cuts each roster to fit next season's rules. Returns all
// who left a roster, and those of them who were cut.
fn renew_rosters(
  edit league: League,
  selections: [Selection],
  edit rng: Rng,
) -> (List<Departure>, List<Player>) {
  claim identical(league, League {
    ..old league,
    rosters: league.rosters,
    newcomers: league.newcomers,
  })

  claim every team: TeamId {
    league.rosters.by_team.has(team) == (old league).rosters.by_team.has(team)
  }

  claim league.newcomers.next_id >= old league.newcomers.next_id
  claim if (old league).has_distinct_players() and are_prospects(selections, old league.prospects) {
    are_distinct(league.rosters.by_team) and are_known(league.rosters.by_team, league.newcomers)
  }

  // Nobody is both cut and kept, or cut twice.
  claim if (old league).has_distinct_players() and are_prospects(selections, old league.prospects) {
    (every id: PlayerId { copies(result.1, id) <= Int(id < league.newcomers.next_id) })
      and (every _, roster in league.rosters.by_team, id: PlayerId {
        copies(roster, id) + copies(result.1, id) <= 1
      })
  }

  // Nobody comes to camp from the pool, or from the prospects who weren't drafted.
  claim if (old league).has_distinct_players() and are_prospects(selections, old league.prospects) {
    every id: PlayerId {
      if is_unsigned(old league, selections, id) {
        copies(result.1, id) == 0
          and (every _, roster in league.rosters.by_team { copies(roster, id) == 0 })
      }
    }
  }

  rules = league.next_rules else league.rosters.rules
  var by_team = Map<TeamId, List<Player>>(), departures = List<Departure>()
  var dead_money = DeadMoneyByTeam(), cut = List<Player>()
  spec is_valid = league.has_distinct_players() and are_prospects(selections, league.prospects)
  spec start = league.newcomers
  for team, roster in league.rosters.by_team {
    invariant league.newcomers.next_id >= start.next_id
    invariant every other: TeamId {
      by_team.has(other) == (league.rosters.by_team.has(other) and not _rest.has(other))
    }

    invariant every other, kept in by_team, id: PlayerId {
      league.rosters.by_team.get(other) is some(was)
        and copies(kept, id)
          <= copies(was, id)
            + times_drafted(selections, other, id)
            + Int(league.newcomers.gave(start, id))
    }

    invariant if is_valid { are_distinct(by_team) }
    invariant every other, kept in by_team { rules.allow(kept, dead_money.get(other) else []) }
    invariant every id: PlayerId {
      copies(cut, id) == 0
        or (any other, _ in by_team {
          copies(league.rosters.spec_of(other), id) + times_drafted(selections, other, id) > 0
        })
    }

    invariant if is_valid {
      (every id: PlayerId { copies(cut, id) <= 1 })
        and (every _, kept in by_team, id: PlayerId { copies(kept, id) + copies(cut, id) <= 1 })
    }

    hopefuls = gather_for_camp(team, roster, selections, edit departures, edit rng)
    dead = rules.carry_over(league.rosters.dead_money_of(team))
    kept = rules.hold_camp(hopefuls, dead, edit league.newcomers, edit rng)
    left_out = players.without(hopefuls, kept)
    departures += left_out.map(player => Departure { team, reason: :cut, player })
    cut += left_out
    by_team[team] = kept
    dead_money[team] = dead
  }

  league.rosters = Rosters(rules, by_team, dead_money) catch _ { panic("camp keeps to the rules") }
  (departures, cut)
}

spec fn are_prospects(selections: [Selection], prospects: [Player]) -> Bool {
  every id: PlayerId { times_chosen(selections, id) <= copies(prospects, id) }
}

spec fn is_unsigned(league: League, selections: [Selection], id: PlayerId) -> Bool {
  league.pool.times(id) > 0
    or (copies(league.prospects, id) > 0 and times_chosen(selections, id) == 0)
}

spec fn times_drafted(selections: [Selection], team: TeamId, id: PlayerId) -> Int {
  selections.count(it => it.slot.owner == team and it.player.id == id)
}

proof fn drafted_by_one(selections: [Selection], team: TeamId, other: TeamId, id: PlayerId) {
  about times_drafted(selections, team, id), times_drafted(selections, other, id)
  claim times_drafted(selections, team, id) <= times_chosen(selections, id)
  claim team == other
    or times_drafted(selections, team, id) + times_drafted(selections, other, id)
      <= times_chosen(selections, id)
}

// Who comes to a team's camp, in the order that they're kept: its rookies, and those of its players
// who don't retire, a year older.
fn gather_for_camp(
  team: TeamId,
  roster: [Player],
  selections: [Selection],
  edit departures: List<Departure>,
  edit rng: Rng,
) -> List<Player> {
  claim every id: PlayerId {
    times_drafted(selections, team, id) <= copies(result, id)
      and copies(result, id) <= copies(roster, id) + times_drafted(selections, team, id)
  }

  drafted = selections.filter(it => it.slot.owner == team)
  var others = drafted.filter(it => it.slot.pick.round > 1).map(it => it.player)
  spec second_round = others
  for at, player in roster {
    invariant every id: PlayerId {
      0 <= copies(others, id) - copies(second_round, id) <= copies(roster[..at], id)
    }

    match player.aged(edit rng) {
      some(older) => others.push(older)
      none => departures.push(Departure { team, reason: :retired, player })
    }
  }

  // First-round rookies come first, so that a pick that was traded for isn't cut on arrival.
  first_round = drafted.filter(it => it.slot.pick.round == 1).map(it => it.player)
  prove every id: PlayerId {
    copies(first_round, id) + copies(second_round, id) == times_drafted(selections, team, id)
  }

  first_round + players.by_worth(others)
}
