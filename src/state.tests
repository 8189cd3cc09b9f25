// These tests break each rule in `State.rules` on purpose. The routes never do, so nothing else
// would notice if a rule were weakened or removed.
import ./helpers { sample_league }

// Whether the rules let `user_id` make this edit to a State that has Cam's league, "L".
fn is_allowed(user_id: Str, make_edit: fn(edit State)) -> Bool {
  var before = State {}
  before.leagues.put("L", sample_league())
  var after = copy before, tx = saved_state.fake_tx(user_id, Moment.epoch())
  make_edit(edit after)
  saved_state.run_rules(before, after, edit tx)
  tx.broken_rule is none
}

fn State.change_league(edit self, change: fn(edit League)) { _ = @leagues.update("L", change) }

test "only its commissioner runs a league" {
  user = each("cam", "ann", "eve", "")
  expect is_allowed(user, state => state.leagues.remove("L")) == (user == "cam")
  expect is_allowed(user, state => state.change_league(it => it.commissioner = "bo"))
    == (user == "cam")
  expect is_allowed(user, state => state.change_league(it => it.set_desk(4, :invited("x"))))
    == (user == "cam")
  expect is_allowed(user, state => state.vacate("L", 2)) == (user == "cam")
}

test "a manager may resign, but not choose a successor" {
  expect is_allowed("ann", state => state.vacate("L", 1))
  expect not is_allowed("ann", state => state.change_league(it => it.set_desk(1, :managed("eve"))))
}

test "nobody takes a team uninvited" {
  expect not is_allowed("eve", state => state.change_league(it => it.set_desk(4, :managed("eve"))))
}
