import ../auction { OpenedBid }

test "past bids never change, and go only with their league or their sender" {
  user = each("ann", "cam", "")
  anns = ("L", "ann", 1, 1)
  expect is_allowed(user, state => state.past_bids.remove(anns)) == (user == "ann")
  expect not is_allowed(user, state => state.past_bids.put(anns, [
    auction.OpenedBid { player: 1, salary: 1_000_000, seasons: 1, outcome: :outbid },
  ]))

  expect is_allowed("cam", state => {
    state.close("L", due)
    state.past_bids.remove(anns)
  })
}

// Whether season 2 may be played, and a team's bids saved as `alter` leaves them.
fn may_open(sender: Str, team: TeamId, alter: fn(edit List<auction.OpenedBid>)) -> Bool {
  is_allowed("", state => {
    state.play_season(due + 1h)
    expect state.past_bids.update(("L", sender, team, 2), alter)
  })
}

test "past bids are the list that their sender had in that auction" {
  expect may_open("di", 3, _ => {})
  expect not may_open("di", 3, bids => bids[0].salary += 1)
  expect not may_open("di", 3, bids => bids.clear())
  for key in [("L", "cam", 3, 2), ("L", "di", 3, 1), ("L", "ann", 1, 2)] {
    expect not is_allowed("", state => {
      state.play_season(due + 1h)
      state.past_bids.put(key, state.past_bids.get(("L", "di", 3, 2)) else panic("Di had a bid in"))
    })
  }
}

test "a bid shows `signed` just if the report has that signing" {
  expect not may_open("bo", 2, bids => bids[0].outcome = :outbid)
  expect not may_open("di", 3, bids => bids[0].outcome = :signed)
  expect not is_allowed("", state => {
    state.play_season(due + 1h)
    state.past_bids.remove(("L", "bo", 2, 2))
  })
}
