import ./helpers { sample_league }
import ./trades { Deal }

test "a closed league's history is swept a part at a time, and no other league's is" {
  var state = State {}, tx = saved_state.fake_tx("", Moment.epoch())
  trade = Trade { season: 1, deal: Deal {}, proposed_by: 1, accepted_by: [1] }
  for id in ["L", "L2"] {
    state.leagues.put(id, sample_league())
    for n in 0..1_001 { state.trades.put((id, "{n}"), trade) }
  }

  state.close("L", tx.now)
  state.sweep(edit tx, "L")
  expect state.closed.has("L") and state.trades.count_under("L") == 1
  state.sweep(edit tx, "L")
  expect not state.closed.has("L") and state.trades.size() == 1_001
}
