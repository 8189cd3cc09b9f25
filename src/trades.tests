import ./helpers { ring, roomy, sample_league }
import ./pick_moves { BadPickMove }

test "nothing moves until the last of three teams accepts, and then everything does" {
  before = sample_league(4, roomy)
  var league = copy before, trade = propose(before, ring(before), 1)
  for team in [1, 3, 3] { trade.accept(team, edit league) }
  expect league == before and trade.waiting_for() == [2]

  trade.accept(2, edit league)
  expect trade.status == :completed
  for move in trade.deal.players {
    expect league.rosters.of(move.to).any(player => player.id == move.player)
  }

  expect league.picks.get(trade.deal.picks[0].pick)?.owner_at(2) == 3
  expect trade.accept(2, edit league) fails BadAnswer.closed(:completed)
}

test "if its pick has gone in another trade, the players don't move either" {
  var league = sample_league(4, roomy)
  var trade = propose(league, ring(league), 1)
  trade.accept(2, edit league)
  league = Deal { picks: [PickMove { ..trade.deal.picks[0], to: 4 }] }.applied_to(league)

  before = league
  expect trade.accept(3, edit league) fails BadPickMove.not_theirs(_, 1, 4)
  expect league == before and trade.waiting_for() == [3]
}

test "only its own teams propose, accept or call off a trade" {
  var league = sample_league(4, roomy)
  expect propose(league, ring(league), 4) fails BadAnswer.not_a_party

  var trade = propose(league, ring(league), 1)
  expect trade.accept(4, edit league) fails BadAnswer.not_a_party
  expect trade.call_off(4) fails BadAnswer.not_a_party
  trade.call_off(1)
  expect trade.accept(2, edit league) fails BadAnswer.closed(:called_off)
}

test "a deal moves something between two of the league's teams" {
  league = sample_league(4, roomy)
  move = ring(league).players[0]
  expect Deal {}.applied_to(league) fails BadDeal.nothing_moves
  expect Deal { players: [PlayerMove { ..move, to: 5 }] }.applied_to(
    league
  ) fails BadDeal.no_such_team(5)
  expect Deal { players: [PlayerMove { ..move, from: 5 }] }.applied_to(
    league
  ) fails BadDeal.no_such_team(5)
  expect Deal { players: [PlayerMove { ..move, to: 1 }] }.applied_to(
    league
  ) fails BadDeal.to_itself(1)
}
