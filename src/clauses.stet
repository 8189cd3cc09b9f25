// Conditions as managers read and write them, with seasons by number.
import json { Json }
import ./conditions { Condition, Position, horizon, max_teams }

// The pick's original team lands from `first` to `last` in this season's draft.
pub data Clause is Json { season: Int, first: Position = 1, last: Position = max_teams }

// The clauses of a condition on a pick in `pick_season`, earliest first. All have to come true.
pub fn of_condition(when: Condition, pick_season: Int, team_count: Position) -> List<Clause> {
  var clauses = List<Clause>()
  for lead in reverse 0..horizon {
    span = when.spans[lead]
    if span.first > 1 or span.last < team_count {
      clauses.push(Clause { season: pick_season - lead, first: span.first, last: span.last })
    }
  }

  clauses
}

pub fn in_words(clauses: [Clause], team_name: Str) -> Text {
  if clauses.is_empty() { return "whatever happens" }

  landings = clauses.map(clause => {
    to_last = if clause.first == clause.last { "" } else { " to {clause.last}" }
    "{clause.first}{to_last} in season {clause.season}"
  })

  "if the {team_name} land {landings.join(" and ")}"
}
