import ./helpers { sample_league }
import ./trades { Deal }

test "a closed league's history is swept a part at a time, and no other league's is" {
  var state = State {}, tx = saved_state.fake_tx("", Moment.epoch())
  trade = Trade { season: 1, deal: Deal {}, proposed_by: 1, accepted_by: [1] }
  for id in ["L", "L2"] {
    state.leagues.put(id, sample_league())
    for n in 0..1_001 { state.trades.put((id, "{n}"), trade) }
  }

  state.close("L", tx.now)
  state.sweep(edit tx, "L")
  expect state.closed.has("L") and state.trades.count_under("L") == 1
  state.sweep(edit tx, "L")
  expect not state.closed.has("L") and state.trades.size() == 1_001
}

// Ann has sent 1,001 lists in the league "L" and one in "L2", and Bo has sent one in "L".
fn with_past_bids() -> State {
  var state = State {}
  for season in 1..=1_001 { state.past_bids.put(("L", "ann", 1, season), []) }
  for (id, sender) in [("L2", "ann"), ("L", "bo")] { state.past_bids.put((id, sender, 2, 1), []) }
  state
}

test "a league isn't done being swept while it has past bids" {
  var state = with_past_bids(), tx = saved_state.fake_tx("", Moment.epoch())
  state.close("L", tx.now)
  state.sweep(edit tx, "L")
  expect state.closed.has("L") and state.past_bids.count_under("L") == 2
  state.sweep(edit tx, "L")
  expect not state.closed.has("L") and state.past_bids.all().keys() == [("L2", "ann", 2, 1)]
}

test "a deleted member's past bids are erased a part at a time, and nobody else's are" {
  var state = with_past_bids(), tx = saved_state.fake_tx("ann", Moment.epoch())
  for rows_left in [3, 2, 1] {
    expect state.remove_member(edit tx, "ann") and state.past_bids.size() == rows_left
  }

  expect not state.remove_member(edit tx, "ann") and state.past_bids.has(("L", "bo", 2, 1))
}
