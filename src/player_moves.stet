// The players' half of a trade.
import json { Json }
import ./picks { TeamId }
import ./players { Player, PlayerId, copies }
import ./salary { Rosters, Rules, RulesBroken, are_distinct, payroll, salaries, spec_payroll }

pub data PlayerMove is Json { player: PlayerId, from: TeamId, to: TeamId }

pub type BadPlayerMove = not_on_roster(PlayerMove) | moved_twice(PlayerId)

// Each move names one of its sender's players, and no two name the same one.
pub spec fn are_available(before: Rosters, moves: [PlayerMove]) -> Bool {
  every at, move in moves {
    before.spec_of(move.from).any(player => player.id == move.player)
      and moves[..at].all(earlier => earlier.player != move.player)
  }
}

// Where a player is once the moves are made.
pub spec fn ends_on(before: Rosters, moves: [PlayerMove], player: Player, team: TeamId) -> Bool {
  stays = before.spec_of(team).has(player)
    and not moves.any(move => move.player == player.id and move.from == team)
  arrives = moves.any(move => {
    move.player == player.id and move.to == team and before.spec_of(move.from).has(player)
  })

  stays or arrives
}

// A roster has everyone who should end on it, and nobody else.
pub spec fn are_moved(before: Rosters, moves: [PlayerMove], team: TeamId, after: [Player]) -> Bool {
  every player: Player { after.has(player) == ends_on(before, moves, player, team) }
}

// A player who's moved is on the receiver's roster once, and on no other. The rest stay as they
// were.
pub spec fn are_counted(
  before: Rosters,
  moves: [PlayerMove],
  team: TeamId,
  after: [Player],
) -> Bool {
  (every move in moves { copies(after, move.player) == Int(move.to == team) })
    and (every id: PlayerId {
      moves.any(move => move.player == id) or copies(after, id) == copies(before.spec_of(team), id)
    })
}

// The rule for teams over the soft cap, in terms of the payrolls before and after.
pub spec fn salaries_match(
  before: Rosters,
  moves: [PlayerMove],
  team: TeamId,
  after: [Player],
) -> Bool {
  was = spec_payroll(before.spec_of(team), before.spec_dead_money_of(team))
  now = spec_payroll(after, before.spec_dead_money_of(team))
  sent = before.spec_of(team)
    .sum(player => if moves.any(move => move.player == player.id and move.from == team) {
      player.salary
    } else {
      0
    })

  now <= before.rules.soft_cap or (now - was + sent) * 100 <= sent * before.rules.match_percent
}

// The players that a team keeps, and then those that it's sent.
pub spec fn would_have(before: Rosters, moves: [PlayerMove], team: TeamId) -> [Player] {
  before.spec_of(team)
      .filter(player => not moves.any(move => move.player == player.id and move.from == team))
    + sent_to(before, moves, team)
}

pub spec fn sent_to(before: Rosters, moves: [PlayerMove], team: TeamId) -> [Player] {
  moves.flat_map(move => if move.to == team {
    before.spec_of(move.from).filter(player => player.id == move.player)
  } else {
    []
  })
}

// The players are there to be sent, and every team would end within the salary rules.
pub spec fn are_fair(before: Rosters, moves: [PlayerMove]) -> Bool {
  are_available(before, moves)
    and (every team, _ in before.by_team {
      before.rules.allow(would_have(before, moves, team), before.spec_dead_money_of(team))
        and salaries_match(before, moves, team, would_have(before, moves, team))
    })
}

// Makes all of the moves at once, so only the rosters at the end have to be within the rules.
pub fn rosters_after(before: Rosters, moves: [PlayerMove]) -> Rosters {
  claim succeeds == are_fair(before, moves)
  claim if succeeds {
    are_available(before, moves)
      and result.rules == before.rules
      and identical(result.dead_money, before.dead_money)
  }

  claim if succeeds {
    every team: TeamId { result.by_team.has(team) == before.by_team.has(team) }
  }

  claim if succeeds {
    every team, roster in result.by_team { are_moved(before, moves, team, roster) }
  }

  claim if succeeds {
    every team, roster in result.by_team { salaries_match(before, moves, team, roster) }
  }

  claim if succeeds and are_distinct(before.by_team) {
    are_distinct(result.by_team)
      and (every team, roster in result.by_team { are_counted(before, moves, team, roster) })
  }

  // Nobody joins the league in a trade.
  claim if succeeds and are_distinct(before.by_team) {
    every _, roster in result.by_team, id: PlayerId {
      copies(roster, id) == 0 or (any _, was in before.by_team { copies(was, id) > 0 })
    }
  }

  check_available(before, moves)
  prove every move in moves {
    before.by_team.get(move.from) is some(was) and copies(was, move.player) > 0
  }

  after = Rosters(before.rules, all_rosters_after(before, moves), before.dead_money)
  for team, roster in after.by_team {
    if not is_matched(before, moves, team, roster) {
      fail RulesBroken { team, breach: :salaries_unmatched }
    }
  }

  after
}

fn check_available(before: Rosters, moves: [PlayerMove]) {
  claim succeeds == are_available(before, moves)

  for at, move in moves {
    if not before.of(move.from).any(player => player.id == move.player) {
      fail BadPlayerMove.not_on_roster(move)
    }

    if moves[..at].any(earlier => earlier.player == move.player) {
      fail BadPlayerMove.moved_twice(move.player)
    }
  }
}

fn all_rosters_after(before: Rosters, moves: [PlayerMove]) -> Map<TeamId, List<Player>> {
  claim every team: TeamId { result.has(team) == before.by_team.has(team) }
  claim every team, roster in result { are_moved(before, moves, team, roster) }
  claim every team, roster in result { roster == would_have(before, moves, team) }
  claim if are_distinct(before.by_team) and are_available(before, moves) {
    every team, roster in result { are_counted(before, moves, team, roster) }
  }

  var by_team = Map<TeamId, List<Player>>()
  for team, _ in before.by_team { by_team[team] = roster_after(before, moves, team) }
  by_team
}

fn is_sent(player: Player, team: TeamId, moves: [PlayerMove]) -> Bool {
  moves.any(move => move.player == player.id and move.from == team)
}

fn roster_after(before: Rosters, moves: [PlayerMove], team: TeamId) -> List<Player> {
  claim are_moved(before, moves, team, result)
  claim result == would_have(before, moves, team)
  claim if are_distinct(before.by_team) and are_available(before, moves) {
    are_counted(before, moves, team, result)
  }

  kept = before.of(team).filter(player => not is_sent(player, team, moves))
  arriving = arrivals(before, moves, team)
  prove every id: PlayerId {
    copies(kept, id)
      == if moves.any(move => move.player == id and move.from == team) {
        0
      } else {
        copies(before.spec_of(team), id)
      }
  }

  prove if are_distinct(before.by_team) and are_available(before, moves) {
    moves.all_distinct(move => move.player)
      and (every move in moves {
        copies(before.spec_of(move.from), move.player) == 1
          and copies(kept, move.player) == 0
          and copies(arriving, move.player) == Int(move.to == team)
      })
  }

  kept + arriving
}

fn arrivals(before: Rosters, moves: [PlayerMove], team: TeamId) -> List<Player> {
  claim result == sent_to(before, moves, team)
  claim every player: Player {
    result.has(player) == any move in moves {
      move.player == player.id and move.to == team and before.spec_of(move.from).has(player)
    }
  }

  claim every id: PlayerId {
    moves.any(move => move.player == id and move.to == team) or copies(result, id) == 0
  }

  claim if moves.all_distinct(move => move.player) {
    every move in moves {
      move.to != team
        or copies(result, move.player) == copies(before.spec_of(move.from), move.player)
    }
  }

  var arriving = List<Player>()
  for at, move in moves {
    invariant every id: PlayerId {
      moves[..at].any(made => made.player == id and made.to == team) or copies(arriving, id) == 0
    }

    invariant if moves.all_distinct(move => move.player) {
      every made in moves[..at] {
        made.to != team
          or copies(arriving, made.player) == copies(before.spec_of(made.from), made.player)
      }
    }

    if move.to == team {
      arriving += before.of(move.from).filter(player => player.id == move.player)
    }
  }

  arriving
}

fn is_matched(before: Rosters, moves: [PlayerMove], team: TeamId, after: [Player]) -> Bool {
  claim result == salaries_match(before, moves, team, after)

  sent = salaries(before.of(team).filter(player => is_sent(player, team, moves)))
  received = salaries(after) - (salaries(before.of(team)) - sent)
  payroll(after, before.dead_money_of(team)) <= before.rules.soft_cap
    or received * 100 <= sent * before.rules.match_percent
}
