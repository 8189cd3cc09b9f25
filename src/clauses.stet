// Conditions as managers read and write them, with seasons by number.
import json { Json }
import ./conditions { Condition, Lead, Landings, Position, Span, horizon, max_teams, unconditional }

// The pick's original team lands from `first` to `last` in this season's draft.
pub data Clause is Json { season: Int, first: Position = 1, last: Position = max_teams }

pub spec fn all_hold(clauses: [Clause], pick_season: Int, landings: Landings) -> Bool {
  every clause in clauses {
    0 <= pick_season - clause.season < horizon
      and clause.first <= landings[pick_season - clause.season] <= clause.last
  }
}

// The condition that all of the clauses come true, or none if they can't.
pub fn to_condition(clauses: [Clause], pick_season: Int, team_count: Position) -> Condition? {
  claim if result is some(when) {
    every lead: Lead {
      when.ignores(lead, team_count) or clauses.any(clause => clause.season == pick_season - lead)
    }
  }

  claim every landings: Landings {
    (result is some(when) and when.holds(landings))
      == (unconditional(team_count).holds(landings) and all_hold(clauses, pick_season, landings))
  }

  var when = unconditional(team_count)
  for at, clause in clauses {
    invariant every landings: Landings {
      when.holds(landings)
        == (unconditional(team_count).holds(landings)
          and all_hold(clauses[..at], pick_season, landings))
    }

    lead = try Lead.of(pick_season - clause.season)
    (first, last) =
      (max(when.spans[lead].first, clause.first), min(when.spans[lead].last, clause.last))
    if first > last { return none }
    when = when.with_span(lead, Span { first, last })
  }

  when
}

// The clauses of a condition on a pick in `pick_season`, earliest first. All have to come true.
pub fn of_condition(when: Condition, pick_season: Int, team_count: Position) -> List<Clause> {
  claim every landings: Landings {
    if unconditional(team_count).holds(landings) {
      all_hold(result, pick_season, landings) == when.holds(landings)
    }
  }

  var clauses = List<Clause>()
  for lead in reverse 0..horizon {
    span = when.spans[lead]
    if span.first > 1 or span.last < team_count {
      clauses.push(Clause { season: pick_season - lead, first: span.first, last: span.last })
    }
  }

  clauses
}

pub fn in_words(clauses: [Clause], team_name: Str) -> Text {
  if clauses.is_empty() { return "whatever happens" }

  landings = clauses.map(clause => {
    to_last = if clause.first == clause.last { "" } else { " to {clause.last}" }
    "{clause.first}{to_last} in season {clause.season}"
  })

  "if the {team_name} land {landings.join(" and ")}"
}
