// The rules on offers and trades, and on any other move of players or picks between seasons.
part of guards

pub fn check_trades(before: State, after: State, edit tx: Tx) {
  kept_agreed = tx.keeps_rule(
    "only a team's manager agrees to its trades, whose terms are fixed",
    is_agreed(before, after, tx.user_id),
  )
  proved require kept_agreed

  kept_dated =
    tx.keeps_rule("an offer records the last appointment before it", is_dated(before, after))
  proved require kept_dated

  kept_traded = tx.keeps_rule(
    "players and picks move only in a trade, a season or a manager's release",
    accounts_for_moves(before, after, tx.user_id),
  )
  proved require kept_traded

  kept_carried_out =
    tx.keeps_rule("a completed trade moves just what it says", is_carried_out(before, after))
  proved require kept_carried_out

  if not tx.skips_proof {
    proved require binds_no_leaver(before, after, tx.members)
    proved require privacy.lets_nobody_in(before, after)
  }
}

fn is_agreed(before: State, after: State, user_id: Str) -> Bool {
  after.trades.all_changes(before.trades, ((league_id, _), was, now) => {
    trade = now else return was?.status != :completed or not after.leagues.has(league_id)
    before.leagues.read(league_id, league => has_consent(league, was, trade, user_id)) == true
  })
}

fn has_consent(league: League, was: Trade?, now: Trade, user_id: Str) -> Bool {
  if was is some(earlier) and (earlier.status is not :open or earlier.deal != now.deal) {
    return false
  }

  already = was?.accepted_by else []
  now.accepted_by.all(team => already.has(team) or league.manager_of(team) == user_id)
    and (now.status is not :completed or now.deal.teams().all(team => now.accepted_by.has(team)))
}

// Since appointments are numbered in order, this keeps an offer from managers who come after it.
fn is_dated(before: State, after: State) -> Bool {
  after.trades.all_changes(before.trades, ((league_id, _), was, now) => {
    trade = now else return true
    latest = before.leagues.read(league_id, league => league.last_appointment) else return false
    trade.last_appointment == (was?.last_appointment else latest)
  })
}

fn accounts_for_moves(before: State, after: State, user_id: Str) -> Bool {
  after.leagues.all_changes(before.leagues, (league_id, was, now) => {
    earlier = was else return true
    later = now else return true
    keeps_assets(earlier, later)
      or later.season != earlier.season
      or completes_a_trade(before, after, league_id)
      or is_own_release(earlier, later, user_id)
  })
}

fn keeps_assets(was: League, now: League) -> Bool {
  now.rosters.by_team == was.rosters.by_team
    and now.rosters.dead_money == was.rosters.dead_money
    and now.pool == was.pool
    and now.picks == was.picks
}

fn completes_a_trade(before: State, after: State, league_id: Str) -> Bool {
  not after.trades.all_changes(before.trades, ((id, _), _, now) => {
    id != league_id or now?.status != :completed
  })
}

// The user's own team has released the newest free agent, and nothing else has moved.
fn is_own_release(was: League, now: League, user_id: Str) -> Bool {
  team = was.team_of(user_id) else return false
  player = now.pool.fresh.last() else return false
  expected = releases.release(was, team, player.id) catch _ { return false }
  keeps_assets(expected, now)
}

fn is_carried_out(before: State, after: State) -> Bool {
  after.trades.all_changes(before.trades, (key, _, now) => {
    trade = now else return true
    if trade.status is not :completed { return true }
    earlier = before.leagues.get(key.0) else return false
    later = after.leagues.get(key.0) else return false
    follows_deal(earlier, later, trade.deal) and completes_no_other(before, after, key)
  })
}

// What `applied_to` does is proved. This is about whether that's what was saved.
fn follows_deal(was: League, now: League, deal: Deal) -> Bool {
  expected = deal.applied_to(was) catch _ { return false }
  keeps_assets(expected, now) and now.season == was.season
}

// Two offers may have the same terms, and one set of moves can't count for both.
fn completes_no_other(before: State, after: State, key: TradeKey) -> Bool {
  after.trades.all_changes(before.trades, (other, _, now) => {
    other == key or other.0 != key.0 or now?.status != :completed
  })
}

// A trade is proposed, accepted or completed only while each of its teams has the manager that it
// had when the offer was made, and they still have an account.
spec fn binds_no_leaver(before: State, after: State, people: Members) -> Bool {
  every key: TradeKey, team: TeamId {
    if after.trades.row(key) is some(trade)
        and not identical(before.trades.row(key), after.trades.row(key))
        and trade.status is not :called_off
        and trade.deal.spec_has_team(team) {
      before.leagues.row(key.0) is some(league)
        and league.teams.get(team) is some(details)
        and (before.trades.row(key) is none or details.appointment <= trade.last_appointment)
        and details.desk is :managed(manager)
        and people.get(manager) is not none
    }
  }
}
