import ./conditions { Span, unconditional }

test "a condition is put in words, leaving out the drafts that don't matter" {
  when = unconditional(8)
    .with_span(0, Span { first: 3, last: 8 })
    .with_span(2, Span { first: 1, last: 1 })
  expect in_words(of_condition(when, 5, 8), "Oxbow Yaks")
    == "if the Oxbow Yaks land 1 in season 3 and 3 to 8 in season 5"
  expect in_words(of_condition(unconditional(8), 5, 8), "Oxbow Yaks") == "whatever happens"
}

test "what's shown of a condition reads back as the same one" (when: Condition) {
  expect to_condition(of_condition(when, 9, 30), 9, 30) == when
}
