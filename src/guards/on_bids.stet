// The rules on bids for the coming auction, and on its signings.
part of guards

pub fn check_bids(before: State, after: State, edit tx: Tx) {
  kept_own_bid =
    tx.keeps_rule("only a team's manager bids for it", is_own_bid(before, after, tx.user_id))
  proved require kept_own_bid

  kept_ends_bids = tx.keeps_rule(
    "bids end with their season, or when their manager leaves",
    ends_bids(before, after),
  )
  proved require kept_ends_bids

  kept_signed_as_bid =
    tx.keeps_rule("a signing is on the terms that its team bid", is_signed_as_bid(before, after))
  proved require kept_signed_as_bid

  // This one isn't proved.
  tx.guard_rule("a free agent joins a team only by a signing", is_reported(before, after))
}

fn is_own_bid(before: State, after: State, user_id: Str) -> Bool {
  after.bids.all_changes(before.bids, ((league_id, team), _, now) => {
    now is none or after.leagues.get(league_id)?.manager_of(team) == user_id
  })
}

fn ends_bids(before: State, after: State) -> Bool {
  after.leagues.all_changes(before.leagues, (league_id, was, now) => {
    earlier = was else return true
    earlier.teams.all((team, details) => {
      details.manager() is none
        or (now?.season == earlier.season and now?.manager_of(team) == details.manager())
        or not after.bids.has((league_id, team))
    })
  })
}

fn is_signed_as_bid(before: State, after: State) -> Bool {
  after.seasons.all_changes(before.seasons, ((league_id, _), _, now) => {
    report = now else return true
    report.signings.all(
      it => before.bids.get((league_id, it.team)) is some(bids) and was_bid(it, bids)
    )
  })
}

fn was_bid(signing: Signing, bids: Bids) -> Bool {
  player = signing.player
  bids.any(
    bid => bid.player == player.id
      and bid.salary == player.salary
      and bid.seasons == player.seasons_left
  )
}

fn is_reported(before: State, after: State) -> Bool {
  after.seasons.all_changes(before.seasons, ((league_id, _), _, now) => {
    report = now else return true
    earlier = before.leagues.get(league_id) else return false
    later = after.leagues.get(league_id) else return false
    reports_each_signing(earlier, later, report)
  })
}

// Whoever played for a team this season is either still on its roster or one of its departures.
fn reports_each_signing(was: League, now: League, report: Report) -> Bool {
  stayed = now.rosters.by_team.map((team, roster) => roster.map(player => (team, player.id)))
  left = report.departures.map(it => (it.team, it.player.id))
  (stayed.flat_map(it => it) + left).all(((team, id)) => {
    was.pool.find(id) is none or gives(report, id, team)
  })
}

fn gives(report: Report, player: PlayerId, team: TeamId) -> Bool {
  report.signings.any(it => it.team == team and it.player.id == player)
}
