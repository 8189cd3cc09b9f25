fn lands(first: Position, last: Position, lead: Lead = 0) -> Condition {
  unconditional(30).with_span(lead, Span { first, last })
}

// Returns false if the pick isn't `from`'s to promise.
fn Pick.try_promise(edit self, from: TeamId, to: TeamId, when: Condition) -> Bool {
  if @rival_share(from, when) is not none { return false }
  @promise(from, to, when)
  true
}

test "a team keeps a protected pick that lands in the top four" {
  var pick = Pick.new(1, 30)
  expect pick.try_promise(1, 2, lands(5, 30))
  expect pick.owner_at(4) == 1 and pick.owner_at(5) == 2
}

test "a pick can be promised again only under a condition that rules out the first" {
  var pick = Pick.new(1, 30)
  expect pick.try_promise(1, 2, lands(5, 30))
  expect not pick.try_promise(1, 3, lands(1, 5))
  expect not pick.try_promise(1, 3, lands(1, 4, lead: 1))
  expect pick.try_promise(1, 3, lands(1, 4))
}

test "a team can pass on part of what it was promised, but no more" {
  var pick = Pick.new(1, 30)
  expect pick.try_promise(1, 2, lands(5, 30))
  expect not pick.try_promise(2, 3, lands(4, 30))
  expect pick.try_promise(2, 3, lands(15, 30))
  expect [1, 5, 15].map(position => pick.owner_at(position)) == [1, 2, 3]
}

test "a pick that's traded back is one share again" {
  var pick = Pick.new(1, 30)
  when = lands(5, 14).with_span(2, Span { first: 3, last: 9 })
  expect pick.try_promise(1, 2, when) and pick.try_promise(2, 1, when)
  expect pick == Pick.new(1, 30)
}

test "an earlier draft makes a promise firm or void" {
  var pick = Pick.new(1, 30)
  expect pick.try_promise(1, 2, lands(1, 4, lead: 1))
  position = each(4, 5)
  pick.settle(1, position)
  expect pick == Pick.new(if position == 4 { 2 } else { 1 }, 30)
}

// The model is a league of three teams, with an owner written down for each of the 27 ways that
// three drafts can go.
type Small = Int where 1 <= it <= 3
data Range { from: Small, to: Small } where from <= to
data Attempt { from: Small, to: Small, ranges: [Range; 3] }

test "promises and settling match a table of every outcome" (
  attempts: List<Attempt>,
  drawn: [Small; 3],
) {
  var pick = Pick.new(1, 3), owners = Map<[Int; 3], Int>()
  for n in 0..27 { owners[[n % 3 + 1, n / 3 % 3 + 1, n / 9 + 1]] = 1 }

  for attempt in attempts {
    var when = unconditional(3), covered = owners.keys()
    for lead, range in attempt.ranges {
      when = when.with_span(lead, Span { first: range.from, last: range.to })
      covered.retain(landings => range.from <= landings[lead] <= range.to)
    }

    is_theirs = covered.all(landings => owners.get(landings) == attempt.from)
    expect pick.try_promise(attempt.from, attempt.to, when) == is_theirs
    if is_theirs {
      for landings in covered { owners[landings] = attempt.to }
    }
  }

  for lead in reverse 0..3 { pick.settle(lead, drawn[lead]) }
  expect pick.shares.size == 1
  expect owners.get([drawn[0], drawn[1], drawn[2]]) == pick.owner_at(drawn[0])
}
