test "only a team's manager bids for it" {
  user = each("ann", "bo", "cam", "")
  expect is_allowed(user, state => state.bids.put(("L", 1), [bid_in(state.league("L"))]))
    == (user == "ann")
}

test "bids outlast neither their manager, their league nor their season" {
  expect not is_allowed("cam", state => state.change_league(it => it.set_desk(2, :vacant)))
  expect not is_allowed("cam", state => state.change_league(it => it.set_desk(2, :managed("cam"))))
  expect not is_allowed("cam", state => state.leagues.remove("L"))
  expect not is_allowed("", state => {
    bids = copy state.bids
    state.play_season(due + 1h)
    state.bids = bids
  })
}

test "a saved signing is one that its team bid for, on just those terms" {
  expect not may_report(report => report.signings[0].player.salary += 1)
  expect not may_report(report => report.signings[0].player.seasons_left += 1)

  // These break the rules on past bids too.
  rule = "a signing is on the terms that its team bid"
  expect broken_by_report(report => report.signings.push(auction.Signing {
    ..report.signings[0],
    team: 1,
  })) == rule

  expect first_broken("ann", state => {
    state.bids.put(("L", 1), [bid_in(state.league("L"))])
    state.bids.remove(("L", 2))
    state.play_season(due + 1h)
  }) == rule
}

test "a free agent who joins a team is in the report's signings" {
  expect broken_by_report(report => report.signings.clear())
    == "a free agent joins a team only by a signing"
}
