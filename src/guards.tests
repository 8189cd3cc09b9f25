// What the tests in guards/ share. They break each rule on purpose. The routes never do, so nothing
// else would notice if a rule were weakened or removed.
import random
import server/saved_state
import ./bidding { Bid }
import ./helpers { ring, roomy, sample_league }

const due = Moment.epoch() + 168h

fn is_allowed(user_id: Str, make_edit: fn(edit State), now: Moment = due) -> Bool {
  first_broken(user_id, make_edit, now) is none
}

// The first rule that `user_id` breaks by making this edit to a State that has Cam's league, "L".
// In it, Ann and Bo have accepted the trade "open" and its double, "twin", which both wait for Di.
// The trade "done" is completed. Season 1 has been played, with a list of Ann's, and season 2 is
// due at `due`. Bo and Di each have a bid in, and Bo's is the better.
fn first_broken(user_id: Str, make_edit: fn(edit State), now: Moment = due) -> Text? {
  var before = State {}
  before.leagues.put("L", sample_league(4, roomy))
  before.bids.put(("L", 1), [])
  before.play_season(due)

  open = Trade {
    season: 2,
    deal: ring(before.league("L")),
    proposed_by: 1,
    accepted_by: [1, 2],
    last_appointment: 3,
  }

  for id in ["open", "twin"] { before.trades.put(("L", id), open) }
  before.trades.put(("L", "done"), Trade { ..open, accepted_by: [1, 2, 3], status: :completed })

  before.bids.put(("L", 2), [bid_in(before.league("L"))])
  before.bids.put(("L", 3), [Bid { ..bid_in(before.league("L")), seasons: 1 }])

  var after = copy before, tx = saved_state.fake_tx(user_id, now)
  make_edit(edit after)
  saved_state.run_rules(before, after, edit tx)
  broken = tx.broken_rule else return none
  Text(broken.text())
}

// A bid for the best free agent.
fn bid_in(league: League) -> Bid {
  Bid { player: league.pool.in_order()[0].id, salary: 50_000_000, seasons: 2 }
}

fn State.play_season(edit self, next: Moment) {
  var league = @league("L"), rng = random.new(1), bids = Map<TeamId, Bids>()
  for ((_, team), listed) in @bids.remove_range(:under("L")) { bids[team] = listed }
  (report, opened) = seasons.play(edit league, Map(), bids, edit rng)
  @leagues.put("L", League { ..league, plays_at: next })
  @seasons.put(("L", report.season), report)
  for team, listed in opened {
    @past_bids.put(("L", league.manager_of(team) else "", team, report.season), listed)
  }
}

fn State.change_league(edit self, change: fn(edit League)) { _ = @leagues.update("L", change) }

fn may_report(alter: fn(edit Report)) -> Bool { broken_by_report(alter) is none }

// The first rule that's broken if season 2 is played, and its report saved as `alter` leaves it.
fn broken_by_report(alter: fn(edit Report)) -> Text? {
  first_broken("", state => {
    state.play_season(due + 1h)
    _ = state.seasons.update(("L", 2), alter)
  })
}
