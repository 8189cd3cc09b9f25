// The rules that are checked on every change, whichever route or job made it. If one is broken,
// nothing is saved. The routes refuse all of these themselves, so this is for the day one has a
// bug. Where a `proved require` follows a rule, no route or job can break it.
//
// `get` copies a row. A league may have thousands of shares, and one change may end thousands of
// offers, so a rule that looks at the league for each offer has to use `read`.
import server/saved_state { Tx }
import ./auction { Signing }
import ./bidding { Bids }
import ./league { League }
import ./picks { TeamId }
import ./players { PlayerId }
import ./releases
import ./seasons { Report }
import ./state { State }
import ./trades { Deal, Trade }

pub fn check_change(before: State, after: State, edit tx: Tx) {
  // A new table won't compile until it's listed here.
  State { leagues, trades: _, boards: _, bids: _, past_bids: _, seasons: _, closed: _ } = after
  user_id = tx.user_id

  // A league's size is limited, but a member may be in any number, and the store refuses a change
  // that's too large.
  is_in_one_league = leagues.all_changes(before.leagues, (league_id, _, _) => {
    stays_within(before, after, league_id)
  })

  kept_in_one_league = tx.keeps_rule("a change to a league edits no other", is_in_one_league)
  proved require kept_in_one_league

  is_by_commissioner = leagues.all_changes(before.leagues, (_, was, now) => {
    (was?.commissioner else now?.commissioner) == user_id
      or (was is some(earlier) and now is some(later) and keeps_office(earlier, later, user_id))
  })

  tx.guard_rule("only its commissioner runs a league", is_by_commissioner)

  is_agreed = after.trades.all_changes(before.trades, ((league_id, _), was, now) => {
    trade = now else return was?.status != :completed or not leagues.has(league_id)
    before.leagues.read(league_id, league => has_consent(league, was, trade, user_id)) == true
  })

  kept_agreed =
    tx.keeps_rule("only a team's manager agrees to its trades, whose terms are fixed", is_agreed)
  proved require kept_agreed

  // With the next rule, this keeps an offer from managers who come after it's made.
  is_numbered = leagues.all_changes(before.leagues, (_, was, now) => {
    earlier = was else return true
    later = now else return true
    numbers_appointments(earlier, later)
  })

  kept_numbered = tx.keeps_rule("appointments are numbered in order", is_numbered)
  proved require kept_numbered

  is_dated = after.trades.all_changes(before.trades, ((league_id, _), was, now) => {
    trade = now else return true
    latest = before.leagues.read(league_id, league => league.last_appointment) else return false
    trade.last_appointment == (was?.last_appointment else latest)
  })

  kept_dated = tx.keeps_rule("an offer records the last appointment before it", is_dated)
  proved require kept_dated

  is_traded = leagues.all_changes(before.leagues, (league_id, was, now) => {
    earlier = was else return true
    later = now else return true
    keeps_assets(earlier, later)
      or later.season != earlier.season
      or completes_a_trade(before, after, league_id)
      or is_own_release(earlier, later, user_id)
  })

  kept_traded = tx.keeps_rule(
    "players and picks move only in a trade, a season or a manager's release",
    is_traded,
  )
  proved require kept_traded

  is_carried_out = after.trades.all_changes(before.trades, (key, _, now) => {
    trade = now else return true
    if trade.status is not :completed { return true }
    earlier = before.leagues.get(key.0) else return false
    later = leagues.get(key.0) else return false
    follows_deal(earlier, later, trade.deal) and completes_no_other(before, after, key)
  })

  kept_carried_out = tx.keeps_rule("a completed trade moves just what it says", is_carried_out)
  proved require kept_carried_out

  is_own_board = after.boards.all_changes(before.boards, ((league_id, team), _, now) => {
    now is none or leagues.get(league_id)?.manager_of(team) == user_id
  })

  tx.guard_rule("only a team's manager ranks its prospects", is_own_board)

  is_own_bid = after.bids.all_changes(before.bids, ((league_id, team), _, now) => {
    now is none or leagues.get(league_id)?.manager_of(team) == user_id
  })

  kept_own_bid = tx.keeps_rule("only a team's manager bids for it", is_own_bid)
  proved require kept_own_bid

  ends_bids = leagues.all_changes(before.leagues, (league_id, was, now) => {
    earlier = was else return true
    earlier.teams.all((team, details) => {
      details.manager() is none
        or (now?.season == earlier.season and now?.manager_of(team) == details.manager())
        or not after.bids.has((league_id, team))
    })
  })

  kept_ends_bids =
    tx.keeps_rule("bids end with their season, or when their manager leaves", ends_bids)
  proved require kept_ends_bids

  time = tx.now
  is_on_schedule = leagues.all_changes(before.leagues, (league_id, was, now) => {
    earlier = was else return true
    later = now else return true
    if later.season == earlier.season { return later.plays_at == earlier.plays_at }
    later.season == earlier.season + 1
      and earlier.plays_at <= time < later.plays_at
      and after.seasons.has((league_id, earlier.season))
  })

  tx.guard_rule("a season is played once, when it's due", is_on_schedule)

  keeps_results = after.seasons.all_changes(before.seasons, ((league_id, _), was, _) => {
    was is none or not leagues.has(league_id)
  })

  kept_results = tx.keeps_rule("a season's results never change", keeps_results)
  proved require kept_results

  is_drafted_fairly = after.seasons.all_changes(before.seasons, ((league_id, season), _, now) => {
    report = now else return true
    earlier = before.leagues.get(league_id) else return false
    season == earlier.season
      and leagues.get(league_id)?.season == season + 1
      and gives_each_pick(earlier, report)
  })

  tx.guard_rule(
    "a report is of the season just played, and each slot is its owner's",
    is_drafted_fairly,
  )

  is_signed_as_bid = after.seasons.all_changes(before.seasons, ((league_id, _), _, now) => {
    report = now else return true
    report.signings.all(
      it => before.bids.get((league_id, it.team)) is some(bids) and was_bid(it, bids)
    )
  })

  kept_signed_as_bid =
    tx.keeps_rule("a signing is on the terms that its team bid", is_signed_as_bid)
  proved require kept_signed_as_bid

  is_reported = after.seasons.all_changes(before.seasons, ((league_id, _), _, now) => {
    report = now else return true
    earlier = before.leagues.get(league_id) else return false
    later = leagues.get(league_id) else return false
    reports_each_signing(earlier, later, report)
  })

  tx.guard_rule("a free agent joins a team only by a signing", is_reported)

  keeps_past_bids = after.past_bids.all_changes(
    before.past_bids,
    ((league_id, sender, _, _), was, now) => {
      was is none or (now is none and (sender == user_id or not leagues.has(league_id)))
    },
  )

  kept_past_bids = tx.keeps_rule(
    "past bids never change, and go only with their league or their sender",
    keeps_past_bids,
  )
  proved require kept_past_bids

  is_as_sent = after.past_bids.all_changes(
    before.past_bids,
    ((league_id, sender, team, season), _, now) => {
      opened = now else return true
      earlier = before.leagues.get(league_id) else return false
      sent = before.bids.get((league_id, team)) else return false
      season == earlier.season
        and earlier.manager_of(team) == sender
        and opened.map(it => it.bid()) == sent
    },
  )

  kept_as_sent =
    tx.keeps_rule("past bids are the list that their sender had in that auction", is_as_sent)
  proved require kept_as_sent

  matches_report = after.past_bids.all_changes(
    before.past_bids,
    ((league_id, _, team, season), _, now) => {
      opened = now else return true
      report = after.seasons.get((league_id, season)) else return false
      opened.all(bid => (bid.outcome is :signed) == gives(report, bid.player, team))
    },
  )

  tx.guard_rule("a bid shows `signed` just if the report has that signing", matches_report)

  shows_signings = after.seasons.all_changes(before.seasons, ((league_id, season), _, now) => {
    report = now else return true
    earlier = before.leagues.get(league_id)
    report.signings.all(signing => {
      manager = earlier?.manager_of(signing.team) else return false
      after.past_bids.has((league_id, manager, signing.team, season))
    })
  })

  kept_signings_shown =
    tx.keeps_rule("a team that signs a player has its bids saved", shows_signings)
  proved require kept_signings_shown
}

fn stays_within(before: State, after: State, league_id: Str) -> Bool {
  State { leagues, trades, boards, bids, past_bids, seasons, closed } = after
  leagues.all_changes(before.leagues, (id, _, _) => id == league_id)
    and trades.all_changes(before.trades, ((id, _), _, _) => id == league_id)
    and boards.all_changes(before.boards, ((id, _), _, _) => id == league_id)
    and bids.all_changes(before.bids, ((id, _), _, _) => id == league_id)
    and past_bids.all_changes(before.past_bids, ((id, _, _, _), _, _) => id == league_id)
    and seasons.all_changes(before.seasons, ((id, _), _, _) => id == league_id)
    and closed.all_changes(before.closed, (id, _, _) => id == league_id)
}

// Whether a change leaves alone all that's the commissioner's to decide. Anyone may take up an
// invitation or resign.
fn keeps_office(was: League, now: League, user_id: Str) -> Bool {
  keeps_desks = was.teams.all((id, team) => match (team.desk, now.teams.get(id)?.desk) {
    (:invited(_), some(:managed(manager))) | (:managed(manager), some(:vacant)) =>
      manager == user_id
    (earlier, later) => later == earlier
  })

  keeps_rules = if now.season == was.season {
    now.rosters.rules == was.rosters.rules and now.next_rules == was.next_rules
  } else {
    now.rosters.rules == (was.next_rules else was.rosters.rules) and now.next_rules is none
  }

  keeps_desks and keeps_rules and now.commissioner == was.commissioner
}

// A new manager gets a number that's higher than any so far, and keeps it.
fn numbers_appointments(was: League, now: League) -> Bool {
  was.last_appointment <= now.last_appointment and now.teams.all((id, team) => {
    earlier = was.teams.get(id) else return false
    if team.desk is :managed(_) and team.desk != earlier.desk {
      was.last_appointment < team.appointment <= now.last_appointment
    } else {
      team.appointment == earlier.appointment
    }
  })
}

fn has_consent(league: League, was: Trade?, now: Trade, user_id: Str) -> Bool {
  if was is some(earlier) and (earlier.status is not :open or earlier.deal != now.deal) {
    return false
  }

  already = was?.accepted_by else []
  now.accepted_by.all(team => already.has(team) or league.manager_of(team) == user_id)
    and (now.status is not :completed or now.deal.teams().all(team => now.accepted_by.has(team)))
}

fn keeps_assets(was: League, now: League) -> Bool {
  now.rosters.by_team == was.rosters.by_team
    and now.rosters.dead_money == was.rosters.dead_money
    and now.pool == was.pool
    and now.picks == was.picks
}

fn completes_a_trade(before: State, after: State, league_id: Str) -> Bool {
  not after.trades.all_changes(before.trades, ((id, _), _, now) => {
    id != league_id or now?.status != :completed
  })
}

// What `applied_to` does is proved. This is about whether that's what was saved.
fn follows_deal(was: League, now: League, deal: Deal) -> Bool {
  expected = deal.applied_to(was) catch _ { return false }
  keeps_assets(expected, now) and now.season == was.season
}

// The user's own team has released the newest free agent, and nothing else has moved.
fn is_own_release(was: League, now: League, user_id: Str) -> Bool {
  team = was.team_of(user_id) else return false
  player = now.pool.fresh.last() else return false
  expected = releases.release(was, team, player.id) catch _ { return false }
  keeps_assets(expected, now)
}

// Two offers may have the same terms, and one set of moves can't count for both.
fn completes_no_other(before: State, after: State, key: (Text, Text)) -> Bool {
  after.trades.all_changes(before.trades, (other, _, now) => {
    other == key or other.0 != key.0 or now?.status != :completed
  })
}

// The draft has each pick that was due, once, and for whoever owned it at that position.
fn gives_each_pick(league: League, report: Report) -> Bool {
  slots = report.draft.map(selection => selection.slot)
  due = league.picks.keys().filter(id => id.season == league.season)
  slots.size == due.size
    and due.all(id => slots.any(slot => slot.pick == id))
    and slots.all(slot => {
      slot.position <= league.teams.size
        and league.picks.get(slot.pick)?.owner_at(slot.position) == slot.owner
    })
}

fn was_bid(signing: Signing, bids: Bids) -> Bool {
  player = signing.player
  bids.any(
    bid => bid.player == player.id
      and bid.salary == player.salary
      and bid.seasons == player.seasons_left
  )
}

fn gives(report: Report, player: PlayerId, team: TeamId) -> Bool {
  report.signings.any(it => it.team == team and it.player.id == player)
}

// Whoever played for a team this season is either still on its roster or one of its departures.
fn reports_each_signing(was: League, now: League, report: Report) -> Bool {
  stayed = now.rosters.by_team.map((team, roster) => roster.map(player => (team, player.id)))
  left = report.departures.map(it => (it.team, it.player.id))
  (stayed.flat_map(it => it) + left).all(((team, id)) => {
    was.pool.find(id) is none or gives(report, id, team)
  })
}
