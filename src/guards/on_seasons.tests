import random

test "a season is played once, when it's due, and its results stay" {
  expect is_allowed("", state => state.play_season(due + 1h))
  expect not is_allowed("", state => state.play_season(due + 1h), now: due - 1ms)
  expect not is_allowed("", state => state.play_season(due))
  expect not is_allowed("", state => for _ in 0..2 { state.play_season(due + 1h) })
  expect not is_allowed("cam", state => state.change_league(it => it.plays_at += 1h))
  expect not is_allowed("cam", state => state.seasons.remove(("L", 1)))
  expect first_broken("", state => {
    state.play_season(due + 1h)
    state.seasons.remove(("L", 2))
  }) == "a season is played once, when it's due"
}

test "a saved draft has each pick once, for its owner" {
  expect may_report(_ => {})
  expect not may_report(report => report.draft[0].slot.owner = report.draft[1].slot.owner)
  expect not may_report(report => report.draft[0].slot = report.draft[1].slot)
  expect not may_report(report => report.draft[0].slot.position = 5)
  expect not may_report(report => report.draft.truncate(7))
  expect not may_report(report => report.draft.push(report.draft[0]))
}

test "no report is saved before its season is played" {
  season = each(2, 3)
  expect not is_allowed("", state => {
    var league = state.league("L"), rng = random.new(1)
    state.seasons.put(("L", season), seasons.play(edit league, Map(), Map(), edit rng).0)
  })
}

test "only a team's manager ranks its prospects" {
  user = each("ann", "bo", "cam", "")
  expect is_allowed(user, state => state.boards.put(("L", 1), [99])) == (user == "ann")
}
