// The rules on a league as a whole, its commissioner and its managers.
part of guards

pub fn check_leagues(before: State, after: State, edit tx: Tx) {
  kept_in_one_league =
    tx.keeps_rule("a change to a league edits no other", is_in_one_league(before, after))
  proved require kept_in_one_league

  kept_numbered = tx.keeps_rule("appointments are numbered in order", is_numbered(before, after))
  proved require kept_numbered

  if not tx.skips_proof {
    proved require appoints_for_no_leaver(before, after, tx.members)
  }

  // This one isn't proved.
  tx.guard_rule(
    "only its commissioner runs a league",
    is_by_commissioner(before, after, tx.user_id),
  )
}

// A league's size is limited, but a member may be in any number, and the store refuses a change
// that's too large.
fn is_in_one_league(before: State, after: State) -> Bool {
  after.leagues.all_changes(before.leagues, (league_id, _, _) => {
    stays_within(before, after, league_id)
  })
}

fn stays_within(before: State, after: State, league_id: Str) -> Bool {
  State { leagues, trades, boards, bids, past_bids, seasons, closed } = after
  leagues.all_changes(before.leagues, (id, _, _) => id == league_id)
    and trades.all_changes(before.trades, ((id, _), _, _) => id == league_id)
    and boards.all_changes(before.boards, ((id, _), _, _) => id == league_id)
    and bids.all_changes(before.bids, ((id, _), _, _) => id == league_id)
    and past_bids.all_changes(before.past_bids, ((id, _, _, _), _, _) => id == league_id)
    and seasons.all_changes(before.seasons, ((id, _), _, _) => id == league_id)
    and closed.all_changes(before.closed, (id, _, _) => id == league_id)
}

fn is_numbered(before: State, after: State) -> Bool {
  after.leagues.all_changes(before.leagues, (_, was, now) => {
    earlier = was else return true
    later = now else return true
    numbers_appointments(earlier, later)
  })
}

// A new manager gets a number that's higher than any so far, and keeps it.
fn numbers_appointments(was: League, now: League) -> Bool {
  was.last_appointment <= now.last_appointment and now.teams.all((id, team) => {
    earlier = was.teams.get(id) else return false
    if team.desk is :managed(_) and team.desk != earlier.desk {
      was.last_appointment < team.appointment <= now.last_appointment
    } else {
      team.appointment == earlier.appointment
    }
  })
}

// Nobody becomes a manager on the word of a commissioner who has deleted their account.
spec fn appoints_for_no_leaver(before: State, after: State, people: Members) -> Bool {
  every id: Text, team: TeamId, member_id: Text {
    if before.leagues.row(id) is some(earlier)
        and after.leagues.row(id) is some(later)
        and later.is_managed_by(team, member_id) {
      earlier.is_managed_by(team, member_id) or people.get(earlier.commissioner) is not none
    }
  }
}

fn is_by_commissioner(before: State, after: State, user_id: Str) -> Bool {
  after.leagues.all_changes(before.leagues, (_, was, now) => {
    (was?.commissioner else now?.commissioner) == user_id
      or (was is some(earlier) and now is some(later) and keeps_office(earlier, later, user_id))
  })
}

// Whether a change leaves alone all that's the commissioner's to decide. Anyone may take up an
// invitation or resign.
fn keeps_office(was: League, now: League, user_id: Str) -> Bool {
  keeps_desks = was.teams.all((id, team) => match (team.desk, now.teams.get(id)?.desk) {
    (:invited(_), some(:managed(manager))) | (:managed(manager), some(:vacant)) =>
      manager == user_id
    (earlier, later) => later == earlier
  })

  keeps_rules = if now.season == was.season {
    now.rosters.rules == was.rosters.rules and now.next_rules == was.next_rules
  } else {
    now.rosters.rules == (was.next_rules else was.rosters.rules) and now.next_rules is none
  }

  keeps_desks and keeps_rules and now.commissioner == was.commissioner
}
