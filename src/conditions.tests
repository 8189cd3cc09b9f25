// In a league of 30, the pick lands from `first` to `last`.
fn lands(first: Position, last: Position) -> Condition {
  unconditional(30).with_span(0, Span { first, last })
}

test "conditions overlap only if they share a position in every draft" {
  expect not lands(1, 4).overlaps(lands(5, 30))
  expect lands(1, 5).overlaps(lands(5, 30))

  after_top_four = lands(1, 30).with_span(1, Span { first: 1, last: 4 })
  after_the_rest = lands(1, 30).with_span(1, Span { first: 5, last: 30 })
  expect not after_top_four.overlaps(after_the_rest)
  expect after_top_four.overlaps(lands(30, 30))
}

test "taking out the middle leaves both ends" {
  expect lands(1, 30).without(lands(5, 14)) == [lands(1, 4), lands(15, 30)]
  expect lands(5, 14).without(lands(1, 30)).is_empty()
  expect lands(1, 4).without(lands(5, 30)) == [lands(1, 4)]
}

test "neighbors join, unless there's a gap or they differ in another draft" {
  expect lands(5, 30).joined(lands(1, 4)) == lands(1, 30)
  expect lands(1, 3).joined(lands(5, 30)) is none
  expect lands(1, 4).joined(lands(5, 30).with_span(2, Span { first: 1, last: 4 })) is none
}
