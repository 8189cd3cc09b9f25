import ../helpers { owed, ring, roomy }
import ../league { PickId }
import ../pick_moves { PickMove }
import ../salary { Rosters }

fn State.change_trade(edit self, id: Str, change: fn(edit Trade)) {
  _ = @trades.update(("L", id), change)
}

// Di's team accepts, and the trade is made.
fn State.complete_trade(edit self) {
  var league = @league("L")
  _ = @trades.update(("L", "open"), trade => trade.accept(3, edit league))
  @leagues.put("L", league)
}

test "only a team's manager accepts for it, and a trade needs every team" {
  user = each("di", "ann", "cam", "")
  expect is_allowed(user, state => state.complete_trade() catch _ { panic("it's a fair trade") })
    == (user == "di")
  expect not is_allowed(user, state => state.change_trade("open", it => it.status = :completed))
}

test "a trade's terms are fixed, and so is a completed trade" {
  expect not is_allowed("ann", state => state.change_trade("open", it => it.deal = Deal {}))
  expect not is_allowed("ann", state => state.change_trade("done", it => it.status = :open))
  expect not is_allowed("cam", state => state.trades.remove(("L", "done")))
}

test "an offer records the last appointment before it, for good" {
  number = each(2, 3, 4)
  expect is_allowed("ann", state => state.change_trade("open", it => it.last_appointment = number))
    == (number == 3)
  expect is_allowed("ann", state => {
    league = state.league("L")
    offer = trades.propose(league, ring(league), 1) catch _ { panic("it's a fair trade") }
    state.trades.put(("L", "new"), Trade { ..offer, last_appointment: number })
  }) == (number == 3)
}

test "not even the commissioner moves players or picks without a trade" {
  keeps_players = each(true, false)
  expect not is_allowed("cam", state => state.change_league(league => {
    traded = ring(league).applied_to(league) catch _ { panic("it's a fair trade") }
    if keeps_players { league.picks = traded.picks } else { league.rosters = traded.rosters }
  }))
}

test "not even the commissioner gives a team dead money, or changes the pool" {
  expect not is_allowed("cam", state => state.change_league(league => league.pool.fresh.clear()))
  expect not is_allowed("cam", state => state.change_league(league => {
    league.rosters = Rosters(roomy, league.rosters.by_team, Map.of_pairs([
      (1, [owed(1)]),
    ])) catch _ {
      panic("there's room")
    }
  }))
}

fn League.release_first(edit self, team: Int) {
  self = releases.release(self, team, @rosters.of(team)[0].id) catch _ { panic("it has enough") }
}

test "only a team's manager releases its players" {
  user = each("ann", "bo", "cam", "")
  expect is_allowed(user, state => state.change_league(it => it.release_first(1)))
    == (user == "ann")
}

test "a release is of one player, and leaves his dead money" {
  expect not is_allowed("ann", state => state.change_league(league => {
    for _ in 0..2 { league.release_first(1) }
  }))

  expect not is_allowed("ann", state => state.change_league(league => {
    dead_money = league.rosters.dead_money
    league.release_first(1)
    league.rosters = Rosters(roomy, league.rosters.by_team, dead_money) catch _ {
      panic("it's less")
    }
  }))
}

// Di's team accepts, and the trade is saved as completed, whatever has moved.
fn State.mark_completed(edit self, id: Str) {
  @change_trade(id, trade => {
    trade.accepted_by.push(3)
    trade.status = :completed
  })
}

// Whether Di may complete the trade while making the moves that `alter` leaves in its deal.
fn may_complete_as(alter: fn(edit Deal)) -> Bool {
  is_allowed("di", state => {
    var deal = ring(state.league("L"))
    alter(edit deal)
    state.leagues.put("L", deal.applied_to(state.league("L")) catch _ { panic("it's fair") })
    state.mark_completed("open")
  })
}

test "a completed trade moves all that it says, and nothing else" {
  expect may_complete_as(_ => {})
  expect not may_complete_as(deal => deal.players.truncate(2))
  expect not may_complete_as(deal => deal.players[0].to = 4)
  expect not may_complete_as(deal => deal.picks.clear())
  expect not may_complete_as(deal => deal.picks[0].when.clear())
  expect not may_complete_as(deal => {
    deal.picks.push(PickMove {
      pick: league.PickId { team: 4, season: 3, round: 1 },
      from: 4,
      to: 3,
    })
  })
}

test "a trade isn't saved as completed without moves of its own" {
  expect not is_allowed("di", state => state.mark_completed("open"))
  expect not is_allowed("di", state => {
    state.complete_trade() catch _ { panic("it's a fair trade") }
    state.mark_completed("twin")
  })

  expect not is_allowed("di", state => {
    state.mark_completed("open")
    state.play_season(due + 1h)
  })
}
