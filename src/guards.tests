// These tests break each rule on purpose. The routes never do, so nothing else would notice if a
// rule were weakened or removed.
import random
import server/saved_state
import ./auction { OpenedBid }
import ./bidding { Bid, Bids }
import ./helpers { owed, ring, roomy, sample_league }
import ./league { PickId }
import ./pick_moves { PickMove }
import ./picks { TeamId }
import ./salary { Rosters, Rules }
import ./seasons { Report }
import ./trades { Deal }

const due = Moment.epoch() + 168h

fn is_allowed(user_id: Str, make_edit: fn(edit State), now: Moment = due) -> Bool {
  first_broken(user_id, make_edit, now) is none
}

// The first rule that `user_id` breaks by making this edit to a State that has Cam's league, "L".
// In it, Ann and Bo have accepted the trade "open" and its double, "twin", which both wait for Di.
// The trade "done" is completed. Season 1 has been played, with a list of Ann's, and season 2 is
// due at `due`. Bo and Di each have a bid in, and Bo's is the better.
fn first_broken(user_id: Str, make_edit: fn(edit State), now: Moment = due) -> Text? {
  var before = State {}
  before.leagues.put("L", sample_league(4, roomy))
  before.bids.put(("L", 1), [])
  before.play_season(due)

  open = Trade {
    season: 2,
    deal: ring(before.league("L")),
    proposed_by: 1,
    accepted_by: [1, 2],
    last_appointment: 3,
  }

  for id in ["open", "twin"] { before.trades.put(("L", id), open) }
  before.trades.put(("L", "done"), Trade { ..open, accepted_by: [1, 2, 3], status: :completed })

  before.bids.put(("L", 2), [bid_in(before.league("L"))])
  before.bids.put(("L", 3), [Bid { ..bid_in(before.league("L")), seasons: 1 }])

  var after = copy before, tx = saved_state.fake_tx(user_id, now)
  make_edit(edit after)
  saved_state.run_rules(before, after, edit tx)
  broken = tx.broken_rule else return none
  Text(broken.text())
}

// A bid for the best free agent.
fn bid_in(league: League) -> Bid {
  Bid { player: league.pool.in_order()[0].id, salary: 50_000_000, seasons: 2 }
}

fn State.play_season(edit self, next: Moment) {
  var league = @league("L"), rng = random.new(1), bids = Map<TeamId, Bids>()
  for ((_, team), listed) in @bids.remove_range(:under("L")) { bids[team] = listed }
  (report, opened) = seasons.play(edit league, Map(), bids, edit rng)
  @leagues.put("L", League { ..league, plays_at: next })
  @seasons.put(("L", report.season), report)
  for team, listed in opened {
    @past_bids.put(("L", league.manager_of(team) else "", team, report.season), listed)
  }
}

fn State.change_league(edit self, change: fn(edit League)) { _ = @leagues.update("L", change) }

test "a change to a league edits no other" {
  (leaves_l, founds_m) = (each(true, false), each(true, false))
  expect is_allowed("cam", state => {
    if leaves_l { state.vacate("L", 1) }
    if founds_m { state.leagues.put("M", sample_league()) }
  }) == not (leaves_l and founds_m)

  expect not is_allowed("cam", state => {
    state.leagues.put("M", sample_league())
    state.trades.remove(("L", "open"))
  })
}

test "only its commissioner runs a league" {
  user = each("cam", "ann", "eve", "")
  expect is_allowed(user, state => state.close("L", due)) == (user == "cam")
  expect is_allowed(user, state => state.change_league(it => it.commissioner = "bo"))
    == (user == "cam")
  expect is_allowed(user, state => state.change_league(it => it.set_desk(4, :invited("x"))))
    == (user == "cam")
  expect is_allowed(user, state => state.vacate("L", 2)) == (user == "cam")
}

test "only its commissioner sets a league's rules" {
  (user, rules) = (each("cam", "ann", ""), Rules { ..roomy, max_players: 20 })
  expect is_allowed(user, state => state.change_league(it => it.next_rules = rules))
    == (user == "cam")
  expect is_allowed(user, state => state.change_league(league => {
    league.rosters = Rosters(rules, league.rosters.by_team, league.rosters.dead_money) catch _ {
      panic("they're looser")
    }
  })) == (user == "cam")
}

test "a manager may resign, but not choose a successor" {
  expect is_allowed("ann", state => state.vacate("L", 1))
  expect not is_allowed("ann", state => state.change_league(it => it.set_desk(1, :managed("eve"))))
}

test "nobody takes a team uninvited" {
  expect not is_allowed("eve", state => state.change_league(it => it.set_desk(4, :managed("eve"))))
}

// Whether Cam may take team 4, and save the league as `alter` then leaves it.
fn may_appoint(alter: fn(edit League)) -> Bool {
  is_allowed("cam", state => state.change_league(league => {
    league.set_desk(4, :managed("cam"))
    alter(edit league)
  }))
}

fn League.renumber(edit self, team: Int, appointment: Int) {
  edit details = @teams.get(team) else panic("the league has four teams")
  details.appointment = appointment
}

test "a new manager's appointment is later than every other, and no other is renumbered" {
  number = each(0..6)
  expect may_appoint(league => league.renumber(4, number)) == (number == 4)
  expect may_appoint(league => league.renumber(2, number)) == (number == 2)
  expect not is_allowed("cam", state => state.change_league(it => it.last_appointment -= 1))
}

test "an offer records the last appointment before it, for good" {
  number = each(2, 3, 4)
  expect is_allowed("ann", state => state.change_trade("open", it => it.last_appointment = number))
    == (number == 3)
  expect is_allowed("ann", state => {
    league = state.league("L")
    offer = trades.propose(league, ring(league), 1) catch _ { panic("it's a fair trade") }
    state.trades.put(("L", "new"), Trade { ..offer, last_appointment: number })
  }) == (number == 3)
}

fn State.change_trade(edit self, id: Str, change: fn(edit Trade)) {
  _ = @trades.update(("L", id), change)
}

// Di's team accepts, and the trade is made.
fn State.complete_trade(edit self) {
  var league = @league("L")
  _ = @trades.update(("L", "open"), trade => trade.accept(3, edit league))
  @leagues.put("L", league)
}

test "only a team's manager accepts for it, and a trade needs every team" {
  user = each("di", "ann", "cam", "")
  expect is_allowed(user, state => state.complete_trade() catch _ { panic("it's a fair trade") })
    == (user == "di")
  expect not is_allowed(user, state => state.change_trade("open", it => it.status = :completed))
}

test "a trade's terms are fixed, and so is a completed trade" {
  expect not is_allowed("ann", state => state.change_trade("open", it => it.deal = Deal {}))
  expect not is_allowed("ann", state => state.change_trade("done", it => it.status = :open))
  expect not is_allowed("cam", state => state.trades.remove(("L", "done")))
}

test "not even the commissioner moves players or picks without a trade" {
  keeps_players = each(true, false)
  expect not is_allowed("cam", state => state.change_league(league => {
    traded = ring(league).applied_to(league) catch _ { panic("it's a fair trade") }
    if keeps_players { league.picks = traded.picks } else { league.rosters = traded.rosters }
  }))
}

test "not even the commissioner gives a team dead money, or changes the pool" {
  expect not is_allowed("cam", state => state.change_league(league => league.pool.fresh.clear()))
  expect not is_allowed("cam", state => state.change_league(league => {
    league.rosters = Rosters(roomy, league.rosters.by_team, Map.of_pairs([
      (1, [owed(1)]),
    ])) catch _ {
      panic("there's room")
    }
  }))
}

fn League.release_first(edit self, team: Int) {
  self = releases.release(self, team, @rosters.of(team)[0].id) catch _ { panic("it has enough") }
}

test "only a team's manager releases its players" {
  user = each("ann", "bo", "cam", "")
  expect is_allowed(user, state => state.change_league(it => it.release_first(1)))
    == (user == "ann")
}

test "a release is of one player, and leaves his dead money" {
  expect not is_allowed("ann", state => state.change_league(league => {
    for _ in 0..2 { league.release_first(1) }
  }))

  expect not is_allowed("ann", state => state.change_league(league => {
    dead_money = league.rosters.dead_money
    league.release_first(1)
    league.rosters = Rosters(roomy, league.rosters.by_team, dead_money) catch _ {
      panic("it's less")
    }
  }))
}

// Di's team accepts, and the trade is saved as completed, whatever has moved.
fn State.mark_completed(edit self, id: Str) {
  @change_trade(id, trade => {
    trade.accepted_by.push(3)
    trade.status = :completed
  })
}

// Whether Di may complete the trade while making the moves that `alter` leaves in its deal.
fn may_complete_as(alter: fn(edit Deal)) -> Bool {
  is_allowed("di", state => {
    var deal = ring(state.league("L"))
    alter(edit deal)
    state.leagues.put("L", deal.applied_to(state.league("L")) catch _ { panic("it's fair") })
    state.mark_completed("open")
  })
}

test "a completed trade moves all that it says, and nothing else" {
  expect may_complete_as(_ => {})
  expect not may_complete_as(deal => deal.players.truncate(2))
  expect not may_complete_as(deal => deal.players[0].to = 4)
  expect not may_complete_as(deal => deal.picks.clear())
  expect not may_complete_as(deal => deal.picks[0].when.clear())
  expect not may_complete_as(deal => {
    deal.picks.push(PickMove { pick: PickId { team: 4, season: 3, round: 1 }, from: 4, to: 3 })
  })
}

test "a trade isn't saved as completed without moves of its own" {
  expect not is_allowed("di", state => state.mark_completed("open"))
  expect not is_allowed("di", state => {
    state.complete_trade() catch _ { panic("it's a fair trade") }
    state.mark_completed("twin")
  })

  expect not is_allowed("di", state => {
    state.mark_completed("open")
    state.play_season(due + 1h)
  })
}

test "a season is played once, when it's due, and its results stay" {
  expect is_allowed("", state => state.play_season(due + 1h))
  expect not is_allowed("", state => state.play_season(due + 1h), now: due - 1ms)
  expect not is_allowed("", state => state.play_season(due))
  expect not is_allowed("", state => for _ in 0..2 { state.play_season(due + 1h) })
  expect not is_allowed("cam", state => state.change_league(it => it.plays_at += 1h))
  expect not is_allowed("cam", state => state.seasons.remove(("L", 1)))
  expect first_broken("", state => {
    state.play_season(due + 1h)
    state.seasons.remove(("L", 2))
  }) == "a season is played once, when it's due"
}

fn may_report(alter: fn(edit Report)) -> Bool { broken_by_report(alter) is none }

// The first rule that's broken if season 2 is played, and its report saved as `alter` leaves it.
fn broken_by_report(alter: fn(edit Report)) -> Text? {
  first_broken("", state => {
    state.play_season(due + 1h)
    _ = state.seasons.update(("L", 2), alter)
  })
}

test "a saved draft has each pick once, for its owner" {
  expect may_report(_ => {})
  expect not may_report(report => report.draft[0].slot.owner = report.draft[1].slot.owner)
  expect not may_report(report => report.draft[0].slot = report.draft[1].slot)
  expect not may_report(report => report.draft[0].slot.position = 5)
  expect not may_report(report => report.draft.truncate(7))
  expect not may_report(report => report.draft.push(report.draft[0]))
}

test "a saved signing is one that its team bid for, on just those terms" {
  expect not may_report(report => report.signings[0].player.salary += 1)
  expect not may_report(report => report.signings[0].player.seasons_left += 1)

  // These break the rules on past bids too.
  rule = "a signing is on the terms that its team bid"
  expect broken_by_report(report => report.signings.push(auction.Signing {
    ..report.signings[0],
    team: 1,
  })) == rule

  expect first_broken("ann", state => {
    state.bids.put(("L", 1), [bid_in(state.league("L"))])
    state.bids.remove(("L", 2))
    state.play_season(due + 1h)
  }) == rule
}

test "a free agent who joins a team is in the report's signings" {
  expect broken_by_report(report => report.signings.clear())
    == "a free agent joins a team only by a signing"
}

test "no report is saved before its season is played" {
  season = each(2, 3)
  expect not is_allowed("", state => {
    var league = state.league("L"), rng = random.new(1)
    state.seasons.put(("L", season), seasons.play(edit league, Map(), Map(), edit rng).0)
  })
}

test "only a team's manager ranks its prospects" {
  user = each("ann", "bo", "cam", "")
  expect is_allowed(user, state => state.boards.put(("L", 1), [99])) == (user == "ann")
}

test "only a team's manager bids for it" {
  user = each("ann", "bo", "cam", "")
  expect is_allowed(user, state => state.bids.put(("L", 1), [bid_in(state.league("L"))]))
    == (user == "ann")
}

test "bids outlast neither their manager, their league nor their season" {
  expect not is_allowed("cam", state => state.change_league(it => it.set_desk(2, :vacant)))
  expect not is_allowed("cam", state => state.change_league(it => it.set_desk(2, :managed("cam"))))
  expect not is_allowed("cam", state => state.leagues.remove("L"))
  expect not is_allowed("", state => {
    bids = copy state.bids
    state.play_season(due + 1h)
    state.bids = bids
  })
}

test "past bids never change, and go only with their league or their sender" {
  user = each("ann", "cam", "")
  anns = ("L", "ann", 1, 1)
  expect is_allowed(user, state => state.past_bids.remove(anns)) == (user == "ann")
  expect not is_allowed(user, state => state.past_bids.put(anns, [
    OpenedBid { player: 1, salary: 1_000_000, seasons: 1, outcome: :outbid },
  ]))

  expect is_allowed("cam", state => {
    state.close("L", due)
    state.past_bids.remove(anns)
  })
}

// Whether season 2 may be played, and a team's bids saved as `alter` leaves them.
fn may_open(sender: Str, team: TeamId, alter: fn(edit List<OpenedBid>)) -> Bool {
  is_allowed("", state => {
    state.play_season(due + 1h)
    expect state.past_bids.update(("L", sender, team, 2), alter)
  })
}

test "past bids are the list that their sender had in that auction" {
  expect may_open("di", 3, _ => {})
  expect not may_open("di", 3, bids => bids[0].salary += 1)
  expect not may_open("di", 3, bids => bids.clear())
  for key in [("L", "cam", 3, 2), ("L", "di", 3, 1), ("L", "ann", 1, 2)] {
    expect not is_allowed("", state => {
      state.play_season(due + 1h)
      state.past_bids.put(key, state.past_bids.get(("L", "di", 3, 2)) else panic("Di had a bid in"))
    })
  }
}

test "a bid shows `signed` just if the report has that signing" {
  expect not may_open("bo", 2, bids => bids[0].outcome = :outbid)
  expect not may_open("di", 3, bids => bids[0].outcome = :signed)
  expect not is_allowed("", state => {
    state.play_season(due + 1h)
    state.past_bids.remove(("L", "bo", 2, 2))
  })
}
