// A short way to write the usual condition: "our pick, unless it lands in the top four, and in that
// case next year's". It stands for one plain move for each term.
import json { Json }
import ./clauses { Clause }
import ./conditions { Position, horizon, max_teams }
import ./league { PickId, Round }
import ./pick_moves { BadPickMove, PickMove }
import ./picks { TeamId }

pub type Protection = Int where 0 <= it < max_teams

// The giver keeps this pick if it lands in the top `keep_top`.
pub data Term is Json { season: Int, round: Round, keep_top: Protection = 0 }

pub type Terms = List<Term> where 1 <= it.size <= horizon

// `to` gets the first of `terms` that the giver doesn't keep. They're the picks of `team`, or if
// that's left out, the giver's own.
pub data ProtectedPick is Json { from: TeamId, to: TeamId, team: TeamId? = none, terms: Terms }

pub fn ProtectedPick.moves(self) -> List<PickMove> {
  var moves = List<PickMove>(), all_kept = List<Clause>()
  for at, term in @terms {
    pick = PickId { team: @team else @from, season: term.season, round: term.round }
    if at > 0 {
      // Nothing follows a term that has no protection, since that one always conveys.
      previous = @terms[at - 1]
      last = Position.of(previous.keep_top) else fail BadPickMove.never_true(pick)
      all_kept.push(Clause { season: previous.season, last })
    }

    var when = all_kept
    if term.keep_top > 0 {
      when.push(Clause { season: term.season, first: term.keep_top + 1 })
    }

    moves.push(PickMove { pick, from: @from, to: @to, when })
  }

  moves
}
