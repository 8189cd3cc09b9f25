// What a team owns and owes in picks.
import json { Json }
import ./clauses { Clause }
import ./conditions { Landings }
import ./league { League, PickId }
import ./picks { Share, TeamId }

// `pick` and `when` can be copied into a trade as they are.
pub data Holding is Json { pick: PickId, owner: TeamId, when: List<Clause>, in_words: Text }

// How many of the entries say that this pick goes to this team, if the drafts turn out so.
pub spec fn times_listed(entries: [Holding], id: PickId, team: TeamId, landings: Landings) -> Int {
  entries.count(entry => {
    entry.pick == id and entry.owner == team and clauses.all_hold(entry.when, id.season, landings)
  })
}

pub fn holding(league: League, pick: PickId, share: Share) -> Holding {
  claim result.pick == pick and result.owner == share.owner
  claim every landings: Landings {
    if league.can_happen(landings) {
      clauses.all_hold(result.when, pick.season, landings) == share.when.holds(landings)
    }
  }

  when = clauses.of_condition(share.when, pick.season, league.team_count())
  origin = league.teams.get(pick.team) else panic("every pick is some team's")
  Holding { pick, owner: share.owner, when, in_words: clauses.in_words(when, origin.name) }
}

// Every share that's the team's, of its own picks and of others'.
pub fn owned_by(league: League, team: TeamId) -> List<Holding> {
  claim every entry in result { entry.owner == team and league.picks.has(entry.pick) }

  // However the drafts turn out, a pick that the team gets is listed once, and no other is.
  claim if league.has_whole_picks() {
    every id, pick in league.picks, landings: Landings {
      if league.can_happen(landings) {
        times_listed(result, id, team, landings) == Int(pick.goes_to(team, landings))
      }
    }
  }

  select(league, (_, owner) => owner == team)
}

// Every share of the team's own picks that's another's, however it got there.
pub fn owed_by(league: League, team: TeamId) -> List<Holding> {
  claim every entry in result {
    entry.pick.team == team and entry.owner != team and league.picks.has(entry.pick)
  }

  // However the drafts turn out, a pick that the team loses is listed once, with who gets it.
  claim if league.has_whole_picks() {
    every id, pick in league.picks, other: TeamId, landings: Landings {
      if id.team == team and other != team and league.can_happen(landings) {
        times_listed(result, id, other, landings) == Int(pick.goes_to(other, landings))
      }
    }
  }

  select(league, (pick, owner) => pick.team == team and owner != team)
}

spec fn times_due(shares: [Share], team: TeamId, landings: Landings) -> Int {
  shares.count(share => share.owner == team and share.when.holds(landings))
}

fn select(league: League, is_wanted: fn(PickId, TeamId) -> Bool) -> List<Holding> {
  claim every entry in result {
    is_wanted(entry.pick, entry.owner) and league.picks.has(entry.pick)
  }

  claim every id, pick in league.picks, team: TeamId, landings: Landings {
    if is_wanted(id, team) and league.can_happen(landings) {
      times_listed(result, id, team, landings) == times_due(pick.shares, team, landings)
    }
  }

  var found = List<Holding>()
  for id, pick in league.picks {
    invariant every other, its in league.picks, team: TeamId, landings: Landings {
      if is_wanted(other, team) and league.can_happen(landings) {
        times_listed(found, other, team, landings)
          == if _rest.has(other) { 0 } else { times_due(its.shares, team, landings) }
      }
    }

    spec earlier = found
    for at, share in pick.shares {
      invariant every other: PickId, team: TeamId, landings: Landings {
        if is_wanted(other, team) and league.can_happen(landings) {
          times_listed(found, other, team, landings)
            == times_listed(earlier, other, team, landings)
              + if other == id { times_due(pick.shares[..at], team, landings) } else { 0 }
        }
      }

      if is_wanted(id, share.owner) { found.push(holding(league, id, share)) }
    }
  }

  found.sorted_by(it => (it.pick.season, it.pick.round, it.pick.team))
}
