// The picks' half of a trade.
import json { Json }
import ./clauses { Clause }
import ./conditions { Condition, Lead, Landings, horizon }
import ./league { PickId }
import ./picks { Pick, TeamId }

// A generous limit on storage.
pub const max_shares = 100

// A trade's later moves may join what its earlier ones cut, so there's more room partway through.
// It needs a limit too, since each move can multiply the shares, and other writers wait.
const max_shares_partway = 2 * max_shares

// A promise cuts each share into ten at most, and adds one. So one promise leaves a pick that had
// this many shares with at most 91, which is within `max_shares`. With one more, it could be 101.
pub const few_shares = 9

pub type Clauses = List<Clause> where it.size <= horizon

// The pick goes from one team to the other if all of `when` comes true.
pub data PickMove is Json { pick: PickId, from: TeamId, to: TeamId, when: Clauses = [] }

// A move, once its clauses have been understood.
pub data Promise { pick: PickId, from: TeamId, to: TeamId, when: Condition }

pub type BadPickMove =
  | no_such_pick(PickId)
  | season_out_of_reach(PickId)
  | never_true(PickId)
  | not_theirs(pick: PickId, from: TeamId, owner: TeamId)
  | promised_twice(PickId)
  | too_many_shares(PickId)

pub spec fn PickMove.applies(self, landings: Landings) -> Bool {
  clauses.all_hold(@when, @pick.season, landings)
}

// The pick can be traded, and the clauses are about drafts to come and could all come true.
pub spec fn PickMove.makes_sense(self, picks: Map<PickId, Pick>, season: Int) -> Bool {
  picks.get(@pick) is some(pick)
    and (every clause in @when { season <= clause.season <= @pick.season })
    and (any landings: Landings { pick.can_happen(landings) and @applies(landings) })
}

pub fn PickMove.as_promise(self, picks: Map<PickId, Pick>, season: Int) -> Promise {
  claim succeeds == @makes_sense(picks, season)
  claim if succeeds {
    result.pick == @pick and result.from == @from and result.to == @to
  }

  claim if succeeds {
    picks.get(@pick) is some(pick)
      and (every landings: Landings {
        result.when.holds(landings)
          == (pick.can_happen(landings) and clauses.all_hold(@when, @pick.season, landings))
      })
  }

  // It doesn't depend on a draft that has been held.
  claim if succeeds {
    picks.get(@pick) is some(pick)
      and (every lead: Lead {
        if @pick.season - lead < season { result.when.ignores(lead, pick.team_count) }
      })
  }

  pick = picks.get(@pick) else fail BadPickMove.no_such_pick(@pick)
  if not @when.all(clause => season <= clause.season <= @pick.season) {
    fail BadPickMove.season_out_of_reach(@pick)
  }

  when = clauses.to_condition(@when, @pick.season, pick.team_count)
    else fail BadPickMove.never_true(@pick)
  prove when.holds(when.first_shared(when))
  Promise { pick: @pick, from: @from, to: @to, when }
}

// Wherever the promise comes true, nobody but its maker had a right to the pick.
pub spec fn is_backed(promise: Promise, picks: Map<PickId, Pick>) -> Bool {
  picks.get(promise.pick) is some(pick) and pick.is_only_for(promise.from, promise.when)
}

pub spec fn applies(promise: Promise, id: PickId, landings: Landings) -> Bool {
  promise.pick == id and promise.when.holds(landings)
}

pub spec fn are_exclusive(promises: [Promise]) -> Bool {
  every later in 0..promises.size, earlier in 0..later, landings: Landings {
    not (promises[later].when.holds(landings)
      and applies(promises[earlier], promises[later].pick, landings))
  }
}

// `after` goes where one of the promises says, or if none applies, where `before` did.
pub spec fn are_kept(promises: [Promise], id: PickId, before: Pick, after: Pick) -> Bool {
  every landings: Landings, team: TeamId {
    after.goes_to(team, landings)
      == if promises.any(promise => applies(promise, id, landings)) {
        promises.any(promise => applies(promise, id, landings) and promise.to == team)
      } else {
        before.goes_to(team, landings)
      }
  }
}

// A draft that neither the pick nor its promises depended on still doesn't matter.
pub spec fn adds_no_draft(promises: [Promise], id: PickId, before: Pick, after: Pick) -> Bool {
  every lead: Lead {
    if before.ignores(lead)
        and promises.all(it => it.pick != id or it.when.ignores(lead, before.team_count)) {
      after.ignores(lead)
    }
  }
}

// The promises can't take this pick over `max_shares`.
pub spec fn is_clear_of_share_limit(promises: [Promise], id: PickId, pick: Pick) -> Bool {
  every at, promise in promises {
    if promise.pick == id {
      pick.shares.size <= few_shares and (every earlier in 0..at { promises[earlier].pick != id })
    }
  }
}

// Makes all of the promises at once, so a team can't pass on what it gets in the same trade.
pub fn picks_after(before: Map<PickId, Pick>, promises: [Promise]) -> Map<PickId, Pick> {
  claim if are_exclusive(promises) and promises.all(promise => is_backed(promise, before)) {
    succeeds
      or (fails BadPickMove.too_many_shares(_)
        and (any id, pick in before { not is_clear_of_share_limit(promises, id, pick) }))
  }

  claim if succeeds {
    are_exclusive(promises) and promises.all(promise => is_backed(promise, before))
  }

  claim if succeeds {
    every id: PickId { result.has(id) == before.has(id) }
  }

  claim if succeeds {
    every id, pick in result {
      before.get(id) is some(was)
        and pick.team_count == was.team_count
        and are_kept(promises, id, was, pick)
        and adds_no_draft(promises, id, was, pick)
        and (not was.is_whole() or pick.is_whole())
    }
  }

  for promise in promises { check_backed(promise, before) }
  check_exclusive(promises)

  var after = Map<PickId, Pick>()
  for id, pick in before { after[id] = pick_after(id, pick, promises) }
  after
}

fn check_exclusive(promises: [Promise]) {
  claim succeeds == are_exclusive(promises)

  for at, promise in promises {
    for earlier in promises[..at] {
      if earlier.pick == promise.pick and earlier.when.overlaps(promise.when) {
        fail BadPickMove.promised_twice(promise.pick)
      }
    }
  }
}

fn check_backed(promise: Promise, picks: Map<PickId, Pick>) {
  claim succeeds == is_backed(promise, picks)

  pick = picks.get(promise.pick) else fail BadPickMove.no_such_pick(promise.pick)
  if pick.rival_share(promise.from, promise.when) is some(rival) {
    fail BadPickMove.not_theirs(pick: promise.pick, from: promise.from, owner: rival.owner)
  }
}

fn pick_after(id: PickId, before: Pick, promises: [Promise]) -> Pick {
  proved require are_exclusive(promises)
  proved require every promise in promises {
    if promise.pick == id { before.is_only_for(promise.from, promise.when) }
  }

  claim succeeds
    or (fails BadPickMove.too_many_shares(_) and not is_clear_of_share_limit(promises, id, before))
  claim if succeeds { are_kept(promises, id, before, result) }
  claim if succeeds { adds_no_draft(promises, id, before, result) }
  claim if succeeds { result.team_count == before.team_count }
  claim if succeeds and before.is_whole() { result.is_whole() }

  if promises.all(promise => promise.pick != id) { return before }

  var pick = before
  for at, promise in promises {
    invariant if promises[..at].all(made => made.pick != id) { identical(pick, before) }

    if promise.pick != id { continue }
    pick.promise(promise.from, promise.to, promise.when)
    if pick.shares.size > max_shares_partway { fail BadPickMove.too_many_shares(id) }
  }

  if pick.shares.size > max_shares { fail BadPickMove.too_many_shares(id) }
  pick
}
