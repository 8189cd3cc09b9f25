test "a league keeps its time of week, however late a season is played" {
  (weekly, due) = (Calendar { season_length: week }, Moment.epoch() + 5h)
  expect weekly.next_after(due, due) == due + week
  expect weekly.next_after(due, due + week / 2) == due + week
  expect weekly.next_after(due, due + week / 2 + 1ms) == due + week * 2
  expect weekly.next_after(due, due + week - 1ms) == due + week * 2
  expect weekly.next_after(due, due + week) == due + week * 2
  expect weekly.next_after(due, due + week * 5_000 + 1h) == due + week * 5_001
}
