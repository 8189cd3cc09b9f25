// These tests break each rule in `State.rules` on purpose. The routes never do, so nothing else
// would notice if a rule were weakened or removed.
import ./helpers { sample_league }

// Whether the rules let `user_id` make this edit to a State that has Cam's league, "L".
fn is_allowed(user_id: Str, make_edit: fn(edit State)) -> Bool {
  var before = State {}
  before.leagues.put("L", sample_league())
  var after = copy before, tx = saved_state.fake_tx(user_id, Moment.epoch())
  make_edit(edit after)
  saved_state.run_rules(before, after, edit tx)
  tx.broken_rule is none
}

test "only its commissioner changes a league" {
  expect is_allowed("cam", state => state.leagues.remove("L"))
  expect not is_allowed("bo", state => state.leagues.remove("L"))
}
