// The conditions on a pick, such as "it lands outside the top four, and last year's didn't".
//
// A condition is about where the pick's original team lands, in the pick's own draft and in the
// ones before it. Any position is possible in any draft, whatever happened in the others. So a
// condition is a box with one side for each draft, and two can both come true just if they overlap.

pub const max_teams = 30

// How many drafts ahead a pick can be traded, counting the coming one.
pub const horizon = 5

// A place in the draft order, in which 1 chooses first.
pub type Position = Int where 1 <= it <= max_teams

// Which draft, as a number of seasons before the pick's own.
pub type Lead = Int where 0 <= it < horizon

// One way that things can turn out: where the team lands in each draft, by Lead.
pub type Landings = [Position; horizon]

pub data Span { first: Position, last: Position } where first <= last

pub fn Span.has(self, position: Position) -> Bool { @first <= position <= @last }

pub data Condition { spans: [Span; horizon] }  // by Lead

// What a condition means. The claims here and in picks.stet are all in these terms.
pub spec fn Condition.holds(self, landings: Landings) -> Bool {
  every lead in 0..horizon { @spans[lead].first <= landings[lead] <= @spans[lead].last }
}

// It doesn't matter where the team lands in that draft.
pub spec fn Condition.ignores(self, lead: Lead, team_count: Position) -> Bool {
  @spans[lead].first == 1 and @spans[lead].last == team_count
}

// No condition at all, in a league of this many teams.
pub fn unconditional(team_count: Position) -> Condition {
  claim every lead: Lead { result.ignores(lead, team_count) }
  claim every landings: Landings {
    result.holds(landings) == every lead in 0..horizon { landings[lead] <= team_count }
  }

  Condition { spans: [Span { first: 1, last: team_count }; horizon] }
}

pub fn Condition.with_span(self, lead: Lead, span: Span) -> Condition {
  var spans = @spans
  spans[lead] = span
  Condition { spans }
}

// Whether both could come true.
pub fn Condition.overlaps(self, other: Condition) -> Bool {
  claim if result {
    @holds(@first_shared(other)) and other.holds(@first_shared(other))
  } else {
    every landings: Landings { not (@holds(landings) and other.holds(landings)) }
  }

  for lead in 0..horizon {
    if @spans[lead].last < other.spans[lead].first { return false }
    if other.spans[lead].last < @spans[lead].first { return false }
  }

  true
}

// If two conditions overlap, both come true with these landings.
pub spec fn Condition.first_shared(self, other: Condition) -> Landings {
  var landings: Landings = [1; horizon]
  for lead in 0..horizon {
    landings[lead] = max(@spans[lead].first, other.spans[lead].first)
  }

  landings
}

// "This, unless that", as conditions of which at most one comes true.
pub fn Condition.without(self, other: Condition) -> List<Condition> {
  claim result.size <= 2 * horizon
  claim every piece in result, lead: Lead {
    if @spans[lead] == other.spans[lead] { piece.spans[lead] == @spans[lead] }
  }

  claim every landings: Landings {
    result.count(piece => piece.holds(landings))
      == Int(@holds(landings) and not other.holds(landings))
  }

  if not @overlaps(other) { return [self] }

  // One side at a time, slice off what sticks out of `other`.
  var pieces = List<Condition>(), rest = self
  for lead in 0..horizon {
    invariant pieces.size <= 2 * lead
    invariant every side: Lead {
      if @spans[side] == other.spans[side] {
        rest.spans[side] == @spans[side] and pieces.all(piece => piece.spans[side] == @spans[side])
      }
    }

    invariant every side in 0..horizon {
      if side < lead {
        other.spans[side].first <= rest.spans[side].first
          and rest.spans[side].last <= other.spans[side].last
      } else {
        rest.spans[side] == @spans[side]
      }
    }

    invariant every landings: Landings {
      pieces.count(piece => piece.holds(landings)) + Int(rest.holds(landings))
        == Int(@holds(landings))
    }

    // Nothing that's inside `other` is sliced off, so the `rest` that's dropped is just the
    // overlap.
    invariant every landings: Landings {
      if @holds(landings) and other.holds(landings) { rest.holds(landings) }
    }

    (span, hole) = (rest.spans[lead], other.spans[lead])
    if span.first < hole.first {
      pieces.push(rest.with_span(lead, Span { first: span.first, last: hole.first - 1 }))
    }

    if hole.last < span.last {
      pieces.push(rest.with_span(lead, Span { first: hole.last + 1, last: span.last }))
    }

    inside = Span { first: max(span.first, hole.first), last: min(span.last, hole.last) }
    rest = rest.with_span(lead, inside)
  }

  pieces
}

// "This or that" as one condition, if the two are side by side and make a box.
pub fn Condition.joined(self, other: Condition) -> Condition? {
  claim if result is some(both) {
    every lead: Lead {
      if @spans[lead] == other.spans[lead] { both.spans[lead] == @spans[lead] }
    }
  }

  claim if result is some(both) {
    every landings: Landings {
      Int(both.holds(landings)) == Int(@holds(landings)) + Int(other.holds(landings))
    }
  }

  for lead in 0..horizon {
    (mine, theirs) = (@spans[lead], other.spans[lead])
    touches = mine.last + 1 == theirs.first or theirs.last + 1 == mine.first
    if touches and @with_span(lead, theirs) == other {
      both = Span { first: min(mine.first, theirs.first), last: max(mine.last, theirs.last) }
      return @with_span(lead, both)
    }
  }

  none
}
