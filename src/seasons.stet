// Takes a league through one season: games, lottery, draft, conditions, aging and camp.
import json { Json }
import random { Rng }
import ./conditions { Outcome, Position, horizon, max_teams }
import ./draft { Board, Selection, Slot }
import ./games { Series, Standing }
import ./holdings { Holding }
import ./league { League, PickId, all_whole, invent_prospects, issue_picks, rounds }
import ./picks { Pick, TeamId, given }
import ./players { Player }
import ./salary { Rosters }

// A promise that depended on this season's draft, as it stood before.
pub data Settlement is Json { promise: Holding, was_met: Bool }

pub type Reason = retired | released
pub data Departure is Json { team: TeamId, reason: Reason, player: Player }

pub data Report is Json {
  season: Int,
  champion: TeamId,
  standings: List<Standing>,
  playoffs: List<Series>,
  draft: List<Selection>,
  settled: List<Settlement>,
  departures: List<Departure>,
}

pub fn play(edit league: League, boards: Map<TeamId, Board>, edit rng: Rng) -> Report {
  claim league.season == old league.season + 1 and result.season == old league.season
  claim if (old league).has_whole_picks() {
    league.has_whole_picks()
      and result.draft.size == rounds * league.teams.size
      and (every selection in result.draft { selection.slot.has_one_owner(old league.picks) })
  }

  // A pick in a later draft is settled by where its team landed in this one.
  claim every id, was in old league.picks {
    if 0 < id.season - result.season < horizon {
      league.picks.get(id) is some(pick)
        and (any selection in result.draft {
          selection.slot.pick.team == id.team
            and is_settled(was, pick, id.season - result.season, selection.slot.position)
        })
    }
  }

  (season, team_count) = (league.season, league.team_count())
  standings = games.play_season(league.rosters, edit rng)
  playoffs = games.play_playoffs(standings, edit rng)
  worst_first = standings.map(standing => standing.team).reversed()
  order = draft.draw_order(worst_first, team_count - games.playoff_places(team_count), edit rng)
  if order.size != team_count { panic("every team has a roster") }

  slots = draft.slots(league.picks, season, 1, order) + draft.slots(league.picks, season, 2, order)
  selections = draft.choose(slots, league.prospects, boards)
  prove every at, team in order {
    selections[at].slot.pick.team == team and selections[at].slot.position == at + 1
  }

  settled = settlements(league, order)
  departures = renew_rosters(edit league, selections, edit rng)

  league.picks = picks_left(league.picks, season, order)
  issue_picks(edit league.picks, season + horizon, team_count)
  league.prospects = invent_prospects(edit league.newcomers, team_count, edit rng)
  league.next_rules = none
  league.season += 1

  champion = playoffs[playoffs.size - 1].winner
  Report { season, champion, standings, playoffs, draft: selections, settled, departures }
}

fn position_of(team: TeamId, order: [TeamId]) -> Position {
  claim result <= order.size and order[result - 1] == team

  (order.find(team) else panic("every team is in the draft order")) + 1
}

// The picks in later drafts, now that this one's order is known.
fn picks_left(picks: Map<PickId, Pick>, season: Int, order: [TeamId]) -> Map<PickId, Pick> {
  require order.size <= max_teams
  claim every id: PickId { result.has(id) == (picks.has(id) and id.season != season) }
  claim every id, pick in result {
    picks.get(id) is some(was)
      and (any at, team in order {
        team == id.team and is_settled(was, pick, id.season - season, at + 1)
      })
  }

  claim if all_whole(picks, order.size) { all_whole(result, order.size) }

  var left = Map<PickId, Pick>()
  for id, pick in picks {
    if id.season == season { continue }
    var settled = pick
    settled.settle(id.season - season, position_of(id.team, order))
    left[id] = settled
  }

  left
}

// Whatever happens later, the pick goes where it would have gone with the team at `position`.
spec fn is_settled(before: Pick, after: Pick, lead: Int, position: Position) -> Bool {
  0 <= lead < horizon
    and (every outcome: Outcome, team: TeamId {
      if before.can_happen(outcome) {
        after.goes_to(team, outcome) == before.goes_to(team, given(outcome, lead, position))
      }
    })
}

fn settlements(league: League, order: [TeamId]) -> List<Settlement> {
  var settled = List<Settlement>()
  for position, team in order {
    for promise in holdings.owed_by(league, team) {
      clause = promise.when.first_where(clause => clause.season == league.season) else continue
      settled.push(Settlement { promise, was_met: clause.first <= position + 1 <= clause.last })
    }
  }

  settled
}

// Ages everyone, adds the rookies, and cuts each roster to fit next season's rules.
fn renew_rosters(edit league: League, selections: [Selection], edit rng: Rng) -> List<Departure> {
  claim identical(league, League {
    ..old league,
    rosters: league.rosters,
    newcomers: league.newcomers,
  })

  rules = league.next_rules else league.rosters.rules
  var by_team = Map<TeamId, List<Player>>(), departures = List<Departure>()
  for team, roster in league.rosters.by_team {
    drafted = selections.filter(it => it.slot.owner == team)
    var others = drafted.filter(it => it.slot.pick.round > 1).map(it => it.player)
    for player in roster {
      match player.aged(edit rng) {
        some(older) => others.push(older)
        none => departures.push(Departure { team, reason: :retired, player })
      }
    }

    // First-round rookies come first, so that a pick that was traded for isn't cut on arrival.
    first_round = drafted.filter(it => it.slot.pick.round == 1).map(it => it.player)
    invited = first_round + players.by_worth(others)
    kept = rules.hold_camp(invited, edit league.newcomers, edit rng)
    for player in invited {
      if not kept.has(player) {
        departures.push(Departure { team, reason: :released, player })
      }
    }

    by_team[team] = kept
  }

  league.rosters = Rosters(rules, by_team) catch _ { panic("camp keeps to the rules") }
  departures
}
