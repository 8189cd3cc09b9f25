// The rules on the bids of played seasons, and on their outcomes.
part of guards

pub fn check_past_bids(before: State, after: State, edit tx: Tx) {
  kept_past_bids = tx.keeps_rule(
    "past bids never change, and go only with their league or their sender",
    keeps_past_bids(before, after, tx.user_id),
  )
  proved require kept_past_bids

  kept_as_sent = tx.keeps_rule(
    "past bids are the list that their sender had in that auction",
    is_as_sent(before, after),
  )
  proved require kept_as_sent

  kept_signings_shown =
    tx.keeps_rule("a team that signs a player has its bids saved", shows_signings(before, after))
  proved require kept_signings_shown

  if not tx.skips_proof {
    proved require if before.is_sound() { saves_true_outcomes(before, after) }
  }

  // That proof assumes sound data, and nothing tests data as it's loaded, so this is checked too.
  tx.guard_rule(
    "a bid shows `signed` just if the report has that signing",
    matches_report(before, after),
  )
}

fn keeps_past_bids(before: State, after: State, user_id: Str) -> Bool {
  after.past_bids.all_changes(before.past_bids, ((league_id, sender, _, _), was, now) => {
    was is none or (now is none and (sender == user_id or not after.leagues.has(league_id)))
  })
}

fn is_as_sent(before: State, after: State) -> Bool {
  after.past_bids.all_changes(before.past_bids, ((league_id, sender, team, season), _, now) => {
    opened = now else return true
    earlier = before.leagues.get(league_id) else return false
    sent = before.bids.get((league_id, team)) else return false
    season == earlier.season
      and earlier.manager_of(team) == sender
      and opened.map(it => it.bid()) == sent
  })
}

fn shows_signings(before: State, after: State) -> Bool {
  after.seasons.all_changes(before.seasons, ((league_id, season), _, now) => {
    report = now else return true
    earlier = before.leagues.get(league_id)
    report.signings.all(signing => {
      manager = earlier?.manager_of(signing.team) else return false
      after.past_bids.has((league_id, manager, signing.team, season))
    })
  })
}

// A list that's saved has the true outcomes of the auction that's reported with it.
spec fn saves_true_outcomes(before: State, after: State) -> Bool {
  every key: PastBidsKey {
    if before.past_bids.row(key) is none and after.past_bids.row(key) is some(opened) {
      (league_id, _, team, season) = key
      before.leagues.row(league_id) is some(league)
        and after.seasons.row((league_id, season)) is some(report)
        and tells_truth(opened, league, report.signings, team)
    }
  }
}

fn matches_report(before: State, after: State) -> Bool {
  after.past_bids.all_changes(before.past_bids, ((league_id, _, team, season), _, now) => {
    opened = now else return true
    report = after.seasons.get((league_id, season)) else return false
    opened.all(bid => (bid.outcome is :signed) == gives(report, bid.player, team))
  })
}
