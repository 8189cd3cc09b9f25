// A trade among two or more teams: its terms, who has agreed to them, and carrying them out.
import json { Json }
import ./conditions { Landings, max_teams }
import ./league { League, PickId, all_settled }
import ./pick_moves { BadPickMove, PickMove, Promise, few_shares }
import ./picks { Pick, TeamId }
import ./player_moves { PlayerMove }

pub const max_moves = 100  // of each kind

pub type PlayerMoves = List<PlayerMove> where it.size <= max_moves
pub type PickMoves = List<PickMove> where it.size <= max_moves

pub data Deal is Json { players: PlayerMoves = [], picks: PickMoves = [] }

pub type BadDeal = nothing_moves | no_such_team(TeamId) | to_itself(TeamId)

fn Deal.routes(self) -> List<(TeamId, TeamId)> {
  @players.map(move => (move.from, move.to)) + @picks.map(move => (move.from, move.to))
}

// Whether the team sends or receives anything.
pub fn Deal.has_team(self, team: TeamId) -> Bool {
  claim result == @spec_has_team(team)

  @players.any(move => move.from == team or move.to == team)
    or @picks.any(move => move.from == team or move.to == team)
}

// What `has_team` gives, for claims.
pub spec fn Deal.spec_has_team(self, team: TeamId) -> Bool {
  @players.any(move => move.from == team or move.to == team)
    or @picks.any(move => move.from == team or move.to == team)
}

pub fn Deal.teams(self) -> List<TeamId> {
  claim every team: TeamId { result.has(team) == @spec_has_team(team) }

  var teams = List<TeamId>()
  for team in 1..=max_teams {
    if @has_team(team) { teams.push(team) }
  }

  teams
}

pub fn Deal.promises(self, league: League) -> List<Promise> {
  claim succeeds == every move in @picks { move.makes_sense(league.picks, league.season) }
  claim if succeeds {
    result.size == @picks.size
      and (every at, move in @picks { result[at] == move.as_promise(league.picks, league.season) })
  }

  @picks.map(move => move.as_promise(league.picks, league.season))
}

pub spec fn is_route(league: League, from: TeamId, to: TeamId) -> Bool {
  from != to and league.teams.has(from) and league.teams.has(to)
}

// Something moves, and each move is from one of the league's teams to another.
pub spec fn Deal.has_routes(self, league: League) -> Bool {
  @players.size + @picks.size > 0
    and (every move in @players { is_route(league, move.from, move.to) })
    and (every move in @picks { is_route(league, move.from, move.to) })
}

// The deal breaks none of the league's rules.
pub spec fn Deal.is_fair(self, league: League) -> Bool {
  @has_routes(league)
    and player_moves.are_fair(league.rosters, @players)
    and @has_picks_to_give(league)
}

// Each move makes sense. Wherever it applies, the pick is its sender's, and no earlier move
// applies.
pub spec fn Deal.has_picks_to_give(self, league: League) -> Bool {
  every at, move in @picks {
    move.makes_sense(league.picks, league.season)
      and league.picks.get(move.pick) is some(pick)
      and (every landings: Landings {
        if pick.can_happen(landings) and move.applies(landings) {
          (every team: TeamId { team == move.from or not pick.goes_to(team, landings) })
            and (every other in 0..at {
              @picks[other].pick != move.pick or not @picks[other].applies(landings)
            })
        }
      })
  }
}

// Each pick is in few shares and is named once, so the deal can't take any over `max_shares`.
pub spec fn Deal.is_clear_of_share_limit(self, league: League) -> Bool {
  every at, move in @picks {
    league.picks.get(move.pick) is some(pick)
      and pick.shares.size <= few_shares
      and (every other in 0..at { @picks[other].pick != move.pick })
  }
}

// The league once the deal is done. This fails unless every part of it can be.
pub fn Deal.applied_to(self, league: League) -> League {
  claim if succeeds { @is_fair(league) }
  claim if @is_fair(league) {
    succeeds or (fails BadPickMove.too_many_shares(_) and not @is_clear_of_share_limit(league))
  }

  claim if succeeds and league.has_whole_picks() { result.has_whole_picks() }
  claim if succeeds and league.is_sound() { result.is_sound() }
  claim if succeeds {
    (player_moves.rosters_after(league.rosters, @players) succeeds)
      and (@promises(league) succeeds)
      and (pick_moves.picks_after(league.picks, @promises(league)) succeeds)
  }

  claim if succeeds {
    identical(result.rosters, player_moves.rosters_after(league.rosters, @players))
      and identical(result.picks, pick_moves.picks_after(league.picks, @promises(league)))
      and identical(result, League { ..league, rosters: result.rosters, picks: result.picks })
  }

  @check_routes(league)
  League {
    ..league,
    rosters: player_moves.rosters_after(league.rosters, @players),
    picks: @picks_after(league),
  }
}

fn Deal.check_routes(self, league: League) {
  claim succeeds == @has_routes(league)

  if @routes().is_empty() { fail BadDeal.nothing_moves }
  for (from, to) in @routes() {
    if not league.teams.has(from) { fail BadDeal.no_such_team(from) }
    if not league.teams.has(to) { fail BadDeal.no_such_team(to) }
    if from == to { fail BadDeal.to_itself(from) }
  }
}

fn Deal.picks_after(self, league: League) -> Map<PickId, Pick> {
  claim if succeeds { @has_picks_to_give(league) }
  claim if @has_picks_to_give(league) {
    succeeds or (fails BadPickMove.too_many_shares(_) and not @is_clear_of_share_limit(league))
  }

  claim if succeeds and all_settled(league.picks, league.season) {
    all_settled(result, league.season)
  }

  promises = @promises(league)
  prove every at, move in @picks {
    promises[at].pick == move.pick
      and promises[at].from == move.from
      and league.picks.get(move.pick) is some(pick)
      and (every landings: Landings {
        promises[at].when.holds(landings) == (pick.can_happen(landings) and move.applies(landings))
      })
  }

  pick_moves.picks_after(league.picks, promises)
}

pub type Status = open | completed | called_off

// An open offer reserves nothing, so its deal is checked again at each acceptance.
pub data Trade {
  season: Int,
  deal: Deal,
  proposed_by: TeamId,
  accepted_by: List<TeamId>,
  status: Status = :open,
  called_off_by: TeamId? = none,
  last_appointment: Int = 0,  // the league's, when the offer was made
}

pub type BadAnswer = not_a_party | closed(Status)

// Proposing a trade is accepting it.
pub fn propose(league: League, deal: Deal, by: TeamId) -> Trade {
  claim succeeds == (deal.spec_has_team(by) and (deal.applied_to(league) succeeds))
  claim if succeeds {
    result.deal == deal and result.accepted_by == [by] and result.status == :open
  }

  _ = deal.applied_to(league)
  if not deal.has_team(by) { fail BadAnswer.not_a_party }
  Trade {
    season: league.season,
    deal,
    proposed_by: by,
    accepted_by: [by],
    last_appointment: league.last_appointment,
  }
}

// The last team's acceptance makes the trade.
pub fn Trade.accept(edit self, team: TeamId, edit league: League) {
  claim succeeds
    == (old @status == :open
      and @deal.spec_has_team(team)
      and (@deal.applied_to(old league) succeeds))
  claim if fails { identical(self, old self) and identical(league, old league) }
  claim if succeeds { old @status == :open and @deal == old @deal }
  claim if succeeds {
    every other: TeamId {
      @accepted_by.has(other) == (other == team or (old @accepted_by).has(other))
    }
  }

  claim if succeeds {
    (@status == :completed)
      == every party: TeamId { not @deal.spec_has_team(party) or @accepted_by.has(party) }
  }

  claim if succeeds {
    identical(league, if @status == :completed { @deal.applied_to(old league) } else { old league })
  }

  @check_may_answer(team)
  after = @deal.applied_to(league)
  @accepted_by.push_unique(team)
  if @waiting_for().is_empty() {
    @status = :completed
    league = after
  }
}

// Any of its teams can call off an open trade, even one that has accepted.
pub fn Trade.call_off(edit self, team: TeamId) {
  @check_may_answer(team)
  @status = :called_off
  @called_off_by = team
}

pub fn Trade.waiting_for(self) -> List<TeamId> {
  @deal.teams().filter(team => not @accepted_by.has(team))
}

fn Trade.check_may_answer(self, team: TeamId) {
  if not @deal.has_team(team) { fail BadAnswer.not_a_party }
  if @status is not :open { fail BadAnswer.closed(@status) }
}
