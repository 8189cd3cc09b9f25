// A short way to write the usual condition: "our pick, unless it lands in the top four, and in that
// case next year's". It stands for one plain move for each term.
import json { Json }
import ./clauses { Clause }
import ./conditions { Landings, Position, horizon, max_teams }
import ./league { PickId, Round }
import ./pick_moves { BadPickMove, PickMove }
import ./picks { TeamId }

pub type Protection = Int where 0 <= it < max_teams

// The giver keeps this pick if it lands in the top `keep_top`.
pub data Term is Json { season: Int, round: Round, keep_top: Protection = 0 }

pub type Terms = List<Term> where 1 <= it.size <= horizon

// `to` gets the first of `terms` that the giver doesn't keep. They're the picks of `team`, or if
// that's left out, the giver's own.
pub data ProtectedPick is Json { from: TeamId, to: TeamId, team: TeamId? = none, terms: Terms }

// In these, `landings` is where the team lands in the draft of `season` and in those before it.
spec fn Term.is_covered(self, season: Int) -> Bool { 0 <= season - @season < horizon }

spec fn Term.is_kept(self, season: Int, landings: Landings) -> Bool {
  @is_covered(season) and landings[season - @season] <= @keep_top
}

pub fn ProtectedPick.moves(self) -> List<PickMove> {
  claim succeeds == every at in 1..@terms.size { @terms[at - 1].keep_top > 0 }
  claim if succeeds {
    result.size == @terms.size
      and (every at, move in result {
        move.from == @from
          and move.to == @to
          and move.pick
            == PickId { team: @team else @from, season: @terms[at].season, round: @terms[at].round }
      })
  }

  // A term's move applies just if every term before it is kept, and it isn't.
  claim if succeeds {
    every at, move in result, season: Int, landings: Landings {
      if @terms[..=at].all(term => term.is_covered(season)) {
        clauses.all_hold(move.when, season, landings)
          == (@terms[..at].all(term => term.is_kept(season, landings))
            and not @terms[at].is_kept(season, landings))
      }
    }
  }

  var moves = List<PickMove>(), all_kept = List<Clause>()
  for at, term in @terms {
    invariant all_kept.size == max(at - 1, 0)
    invariant every earlier, clause in all_kept {
      clause.season == @terms[earlier].season
        and clause.first == 1
        and clause.last == @terms[earlier].keep_top
    }

    pick = PickId { team: @team else @from, season: term.season, round: term.round }
    if at > 0 {
      // Nothing follows a term that has no protection, since that one always conveys.
      previous = @terms[at - 1]
      last = Position.of(previous.keep_top) else fail BadPickMove.never_true(pick)
      all_kept.push(Clause { season: previous.season, last })
    }

    var when = all_kept
    if term.keep_top > 0 {
      when.push(Clause { season: term.season, first: term.keep_top + 1 })
    }

    moves.push(PickMove { pick, from: @from, to: @to, when })
  }

  moves
}

// The giver never loses two picks, and the receiver goes without only if every one was kept.
pub proof fn conveys_once(protected: ProtectedPick, season: Int, landings: Landings) {
  require protected.terms.all(term => term.is_covered(season))
  claim if protected.moves() returns moves {
    moves.count(move => clauses.all_hold(move.when, season, landings))
      == Int(not protected.terms.all(term => term.is_kept(season, landings)))
  }
}
