import ../helpers { roomy, sample_league }
import ../salary { Rosters, Rules }

test "a change to a league edits no other" {
  (leaves_l, founds_m) = (each(true, false), each(true, false))
  expect is_allowed("cam", state => {
    if leaves_l { state.vacate("L", 1) }
    if founds_m { state.leagues.put("M", sample_league()) }
  }) == not (leaves_l and founds_m)

  expect not is_allowed("cam", state => {
    state.leagues.put("M", sample_league())
    state.trades.remove(("L", "open"))
  })
}

test "only its commissioner runs a league" {
  user = each("cam", "ann", "eve", "")
  expect is_allowed(user, state => state.close("L", due)) == (user == "cam")
  expect is_allowed(user, state => state.change_league(it => it.commissioner = "bo"))
    == (user == "cam")
  expect is_allowed(user, state => state.change_league(it => it.set_desk(4, :invited("x"))))
    == (user == "cam")
  expect is_allowed(user, state => state.vacate("L", 2)) == (user == "cam")
}

test "only its commissioner sets a league's rules" {
  (user, rules) = (each("cam", "ann", ""), Rules { ..roomy, max_players: 20 })
  expect is_allowed(user, state => state.change_league(it => it.next_rules = rules))
    == (user == "cam")
  expect is_allowed(user, state => state.change_league(league => {
    league.rosters = Rosters(rules, league.rosters.by_team, league.rosters.dead_money) catch _ {
      panic("they're looser")
    }
  })) == (user == "cam")
}

test "a manager may resign, but not choose a successor" {
  expect is_allowed("ann", state => state.vacate("L", 1))
  expect not is_allowed("ann", state => state.change_league(it => it.set_desk(1, :managed("eve"))))
}

test "nobody takes a team uninvited" {
  expect not is_allowed("eve", state => state.change_league(it => it.set_desk(4, :managed("eve"))))
}

// Whether Cam may take team 4, and save the league as `alter` then leaves it.
fn may_appoint(alter: fn(edit League)) -> Bool {
  is_allowed("cam", state => state.change_league(league => {
    league.set_desk(4, :managed("cam"))
    alter(edit league)
  }))
}

fn League.renumber(edit self, team: Int, appointment: Int) {
  edit details = @teams.get(team) else panic("the league has four teams")
  details.appointment = appointment
}

test "a new manager's appointment is later than every other, and no other is renumbered" {
  number = each(0..6)
  expect may_appoint(league => league.renumber(4, number)) == (number == 4)
  expect may_appoint(league => league.renumber(2, number)) == (number == 2)
  expect not is_allowed("cam", state => state.change_league(it => it.last_appointment -= 1))
}
