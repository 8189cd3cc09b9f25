// What a team owns and owes in picks.
import json { Json }
import ./clauses { Clause }
import ./league { League, PickId }
import ./picks { Share, TeamId }

// `pick` and `when` can be copied into a trade as they are.
pub data Holding is Json { pick: PickId, owner: TeamId, when: List<Clause>, in_words: Text }

pub fn holding(league: League, pick: PickId, share: Share) -> Holding {
  claim result.pick == pick and result.owner == share.owner

  when = clauses.of_condition(share.when, pick.season, league.team_count())
  origin = league.teams.get(pick.team) else panic("every pick is some team's")
  Holding { pick, owner: share.owner, when, in_words: clauses.in_words(when, origin.name) }
}

// Every share that's the team's, of its own picks and of others'.
pub fn owned_by(league: League, team: TeamId) -> List<Holding> {
  select(league, (_, share) => share.owner == team)
}

// Every share of the team's own picks that's another's, however it got there.
pub fn owed_by(league: League, team: TeamId) -> List<Holding> {
  select(league, (pick, share) => pick.team == team and share.owner != team)
}

fn select(league: League, is_wanted: fn(PickId, Share) -> Bool) -> List<Holding> {
  var found = List<Holding>()
  for id, pick in league.picks {
    for share in pick.shares {
      if is_wanted(id, share) { found.push(holding(league, id, share)) }
    }
  }

  found.sorted_by(it => (it.pick.season, it.pick.round, it.pick.team))
}
