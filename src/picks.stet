// Who owns a draft pick, in each way that the drafts can turn out.
//
// A pick is cut into shares, each with a condition and an owner. Wherever its team lands, exactly
// one share comes true, so a pick can't be promised twice and can't end up with nobody.
import server/store
import ./conditions { Condition, Lead, Landings, Position, Span, horizon, max_teams, unconditional }

pub type TeamId = Int where 1 <= it <= max_teams

pub data Share { owner: TeamId, when: Condition }

pub type Pick { pub readonly team_count: Position, pub readonly shares: List<Share> }
  claim every method {
    if (old self).is_whole() { @is_whole() }
  }

pub Pick is store.Row
pub Pick is Equal

spec fn come_true(shares: [Share], landings: Landings) -> Int {
  shares.count(share => share.when.holds(landings))
}

spec fn has_share(shares: [Share], team: TeamId, landings: Landings) -> Bool {
  any share in shares { share.owner == team and share.when.holds(landings) }
}

pub spec fn Pick.can_happen(self, landings: Landings) -> Bool {
  every lead in 0..horizon { landings[lead] <= @team_count }
}

// Whatever happens, the pick has exactly one owner.
pub spec fn Pick.is_whole(self) -> Bool {
  every landings: Landings {
    if @can_happen(landings) { come_true(@shares, landings) == 1 }
  }
}

pub spec fn Pick.goes_to(self, team: TeamId, landings: Landings) -> Bool {
  has_share(@shares, team, landings)
}

// Wherever `when` comes true, no other team has a right to the pick.
pub spec fn Pick.is_only_for(self, team: TeamId, when: Condition) -> Bool {
  every landings: Landings, other: TeamId {
    if when.holds(landings) and @goes_to(other, landings) { other == team }
  }
}

spec fn all_ignore(shares: [Share], lead: Lead, team_count: Position) -> Bool {
  every share in shares { share.when.ignores(lead, team_count) }
}

// No share depends on where the team lands in that draft.
pub spec fn Pick.ignores(self, lead: Lead) -> Bool { all_ignore(@shares, lead, @team_count) }

pub fn Pick.new(owner: TeamId, team_count: Position) -> Pick {
  claim every lead: Lead { result.ignores(lead) }
  claim result.is_whole() and result.team_count == team_count
  claim every landings: Landings {
    if result.can_happen(landings) { result.goes_to(owner, landings) }
  }

  Pick { team_count, shares: [Share { owner, when: unconditional(team_count) }] }
}

// Another team's share that could come true along with `when`. If there's none, the pick is this
// team's to promise under that condition.
pub fn Pick.rival_share(self, team: TeamId, when: Condition) -> Share? {
  claim (result is none) == @is_only_for(team, when)
  claim if result is some(rival) {
    rival.owner != team
      and when.holds(rival.when.first_shared(when))
      and @goes_to(rival.owner, rival.when.first_shared(when))
  }

  for share in @shares {
    if share.owner != team and share.when.overlaps(when) { return share }
  }

  none
}

// The pick goes to `to` if `when` comes true, and otherwise to whoever it would have gone to.
pub fn Pick.promise(edit self, from: TeamId, to: TeamId, when: Condition) {
  proved require @is_only_for(from, when)
  claim @shares.size <= 10 * old @shares.size + 1
  claim every lead: Lead {
    if (old self).ignores(lead) and when.ignores(lead, @team_count) { @ignores(lead) }
  }

  claim @team_count == old @team_count
  claim every landings: Landings, team: TeamId {
    @goes_to(team, landings)
      == if when.holds(landings) { team == to } else { (old self).goes_to(team, landings) }
  }

  var shares = List<Share>()
  for at, share in @shares {
    // What's left of a share is at most two slices for each of the five drafts.
    invariant shares.size <= 10 * at
    invariant every lead: Lead {
      if @ignores(lead) and when.ignores(lead, @team_count) {
        all_ignore(shares, lead, @team_count)
      }
    }

    invariant every landings: Landings {
      come_true(shares, landings)
        == if when.holds(landings) { 0 } else { come_true(@shares[..at], landings) }
    }

    invariant every landings: Landings, team: TeamId {
      has_share(shares, team, landings)
        == (not when.holds(landings) and has_share(@shares[..at], team, landings))
    }

    add_pieces(edit shares, share.owner, share.when.without(when))
  }

  add_share(edit shares, Share { owner: to, when })
  @shares = shares
}

// Records that the team landed at `position` in one draft. Shares that needed something else are
// void, and the rest no longer depend on that draft.
pub fn Pick.settle(edit self, lead: Lead, position: Position) {
  require position <= @team_count
  claim every other: Lead {
    if other == lead or (old self).ignores(other) { @ignores(other) }
  }

  claim @team_count == old @team_count
  claim every landings: Landings, team: TeamId {
    if @can_happen(landings) {
      @goes_to(team, landings) == (old self).goes_to(team, given(landings, lead, position))
    }
  }

  anywhere = Span { first: 1, last: @team_count }
  var shares = List<Share>()
  for at, share in @shares {
    invariant every landings: Landings {
      if @can_happen(landings) {
        come_true(shares, landings) == come_true(@shares[..at], given(landings, lead, position))
      }
    }

    invariant every landings: Landings, team: TeamId {
      if @can_happen(landings) {
        has_share(shares, team, landings)
          == has_share(@shares[..at], team, given(landings, lead, position))
      }
    }

    if share.when.spans[lead].has(position) {
      add_share(edit shares, Share { ..share, when: share.when.with_span(lead, anywhere) })
    }
  }

  @shares = shares
}

pub spec fn given(landings: Landings, lead: Lead, position: Position) -> Landings {
  var known = landings
  known[lead] = position
  known
}

// Who makes the pick if it lands at `position`, once the earlier drafts have been settled.
pub fn Pick.owner_at(self, position: Position) -> TeamId {
  claim @goes_to(result, [position; horizon])
  claim if @is_whole() and position <= @team_count {
    every team: TeamId {
      if @goes_to(team, [position; horizon]) { team == result }
    }
  }

  // With nothing left to settle, the landings that it's read at are as good as any others.
  claim if @is_whole() and (every lead in 1..horizon { @ignores(lead) }) {
    every landings: Landings, team: TeamId {
      if @can_happen(landings) and landings[0] == position {
        @goes_to(team, landings) == (team == result)
      }
    }
  }

  share = @shares.first_where(share => share.when.spans.all(span => span.has(position)))
    else panic("a whole pick has an owner at every position")
  share.owner
}

fn add_pieces(edit shares: List<Share>, owner: TeamId, pieces: [Condition]) {
  claim shares.size <= old shares.size + pieces.size
  claim every lead: Lead, team_count: Position {
    if all_ignore(old shares, lead, team_count)
        and pieces.all(piece => piece.ignores(lead, team_count)) {
      all_ignore(shares, lead, team_count)
    }
  }

  claim every landings: Landings {
    come_true(shares, landings)
      == come_true(old shares, landings) + pieces.count(piece => piece.holds(landings))
  }

  claim every landings: Landings, team: TeamId {
    has_share(shares, team, landings)
      == (has_share(old shares, team, landings)
        or (team == owner and pieces.count(piece => piece.holds(landings)) > 0))
  }

  for piece in pieces { add_share(edit shares, Share { owner, when: piece }) }
}

// Joins the share to its owner's neighboring ones, so that a pick that's traded back reads as one.
fn add_share(edit shares: List<Share>, new: Share) {
  claim shares.size <= old shares.size + 1
  claim every lead: Lead, team_count: Position {
    if all_ignore(old shares, lead, team_count) and new.when.ignores(lead, team_count) {
      all_ignore(shares, lead, team_count)
    }
  }

  claim every landings: Landings {
    come_true(shares, landings) == come_true(old shares, landings) + Int(new.when.holds(landings))
  }

  claim every landings: Landings, team: TeamId {
    has_share(shares, team, landings)
      == (has_share(old shares, team, landings) or (team == new.owner and new.when.holds(landings)))
  }

  var when = new.when, at = 0
  while at < shares.size {
    if shares[at].owner == new.owner and when.joined(shares[at].when) is some(both) {
      _ = shares.remove(at)
      when = both
      at = 0
    } else {
      at += 1
    }
  }

  shares.push(Share { owner: new.owner, when })
}
