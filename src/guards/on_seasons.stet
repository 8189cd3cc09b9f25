// The rules on playing a season, on its report, and on the draft and its boards.
part of guards

pub fn check_seasons(before: State, after: State, edit tx: Tx) {
  kept_results = tx.keeps_rule("a season's results never change", keeps_results(before, after))
  proved require kept_results

  // These aren't proved.
  tx.guard_rule("a season is played once, when it's due", is_on_schedule(before, after, tx.now))
  tx.guard_rule(
    "a report is of the season just played, and each slot is its owner's",
    is_drafted_fairly(before, after),
  )
  tx.guard_rule(
    "only a team's manager ranks its prospects",
    is_own_board(before, after, tx.user_id),
  )
}

fn keeps_results(before: State, after: State) -> Bool {
  after.seasons.all_changes(before.seasons, ((league_id, _), was, _) => {
    was is none or not after.leagues.has(league_id)
  })
}

fn is_on_schedule(before: State, after: State, time: Moment) -> Bool {
  after.leagues.all_changes(before.leagues, (league_id, was, now) => {
    earlier = was else return true
    later = now else return true
    if later.season == earlier.season { return later.plays_at == earlier.plays_at }
    later.season == earlier.season + 1
      and earlier.plays_at <= time < later.plays_at
      and after.seasons.has((league_id, earlier.season))
  })
}

fn is_drafted_fairly(before: State, after: State) -> Bool {
  after.seasons.all_changes(before.seasons, ((league_id, season), _, now) => {
    report = now else return true
    earlier = before.leagues.get(league_id) else return false
    season == earlier.season
      and after.leagues.get(league_id)?.season == season + 1
      and gives_each_pick(earlier, report)
  })
}

// The draft has each pick that was due, once, and for whoever owned it at that position.
fn gives_each_pick(league: League, report: Report) -> Bool {
  slots = report.draft.map(selection => selection.slot)
  due = league.picks.keys().filter(id => id.season == league.season)
  slots.size == due.size
    and due.all(id => slots.any(slot => slot.pick == id))
    and slots.all(slot => {
      slot.position <= league.teams.size
        and league.picks.get(slot.pick)?.owner_at(slot.position) == slot.owner
    })
}

fn is_own_board(before: State, after: State, user_id: Str) -> Bool {
  after.boards.all_changes(before.boards, ((league_id, team), _, now) => {
    now is none or after.leagues.get(league_id)?.manager_of(team) == user_id
  })
}
