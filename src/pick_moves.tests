import ./helpers { sample_league }

// Team 1's first-round pick in season 3 goes to `to`.
fn give(to: TeamId, when: List<Clause> = [], from: TeamId = 1) -> PickMove {
  PickMove { pick: PickId { team: 1, season: 3, round: 1 }, from, to, when }
}

fn make(picks: Map<PickId, Pick>, moves: [PickMove]) -> Map<PickId, Pick> {
  picks_after(picks, moves.map(move => move.as_promise(picks, 1)))
}

const top_four = Clause { season: 3, last: 4 }
const the_rest = Clause { season: 3, first: 5 }

test "one trade can split a pick, if the conditions can't both come true" {
  picks = sample_league(8).picks
  pick = make(picks, [give(2, [top_four]), give(3, [the_rest])]).get(give(2).pick)
  expect pick?.owner_at(4) == 2 and pick?.owner_at(5) == 3

  expect make(picks, [
    give(2, [top_four]),
    give(3, [Clause { season: 3, first: 4 }]),
  ]) fails BadPickMove.promised_twice(_)
  expect make(picks, [
    give(2, [top_four]),
    give(3, [Clause { season: 2, first: 5 }]),
  ]) fails BadPickMove.promised_twice(_)
}

test "a team can't promise what an earlier trade took, or what this one brings" {
  picks = sample_league(8).picks
  expect make(make(picks, [give(2, [the_rest])]), [give(3)]) fails BadPickMove.not_theirs(_, 1, 2)
  expect make(picks, [give(2), give(3, from: 2)]) fails BadPickMove.not_theirs(_, 2, 1)
}

test "a condition is about drafts to come, up to the pick's own, and has to be possible" {
  picks = sample_league(8).picks
  expect make(picks, [
    give(2, [Clause { season: each(0, 4, Int.min_value()), last: 4 }]),
  ]) fails BadPickMove.season_out_of_reach(_)
  expect make(picks, [give(2, [top_four, the_rest])]) fails BadPickMove.never_true(_)
  expect make(picks, [give(2, [Clause { season: 3, first: 9 }])]) fails BadPickMove.never_true(_)

  too_far = PickId { team: 1, season: 6, round: 1 }
  expect make(picks, [PickMove { ..give(2), pick: too_far }]) fails BadPickMove.no_such_pick(_)
}

test "a pick can't be cut into more than 100 shares" {
  squares = List.filled_by(64, n => {
    give(2 + (n / 8 + n % 8) % 2, [1, 2].map(season => {
      position = 2 + 2 * if season == 1 { n / 8 } else { n % 8 }
      Clause { season, first: position, last: position }
    }))
  })

  picks = sample_league(30).picks
  expect make(picks, squares[..30]).size == picks.size
  expect make(picks, squares) fails BadPickMove.too_many_shares(_)
}

// The pick goes over if the team lands at just these places in seasons 1 and 2. Squares don't
// touch.
fn square(n: Int, from: TeamId, to: TeamId) -> PickMove {
  (first, second) = (2 + 2 * (n / 14), 2 + 2 * (n % 14))
  give(
    to,
    [Clause { season: 1, first, last: first }, Clause { season: 2, first: second, last: second }],
    from,
  )
}

fn share_count(picks: Map<PickId, Pick>) -> Int? { picks.get(give(2).pick)?.shares.size }

test "a pick that's near the limit can swap one share for another, whichever is listed first" {
  crowded = make(sample_league(30).picks, List.filled_by(35, n => square(n, 1, 2)))
  expect share_count(crowded) == 99

  (cut, taken_back) = (square(37, 1, 2), square(0, 2, 1))
  expect share_count(make(crowded, each([taken_back, cut], [cut, taken_back]))) == 99
}

type Square = Int where 0 <= it < 50

test "a trade is refused for its shares just if it would leave too many" (squares: List<Square>) {
  crowded = make(sample_league(30).picks, List.filled_by(35, n => square(n, 1, 2)))

  // Each of these squares changes hands, one way or the other.
  moves = Set.of(squares).map(n => if n < 35 { square(n, 2, 1) } else { square(n, 1, 2) })
  var unlimited = copy crowded.get(give(2).pick) else panic("it's within the horizon")
  for move in moves {
    unlimited.promise(move.from, move.to, move.as_promise(crowded, 1).when)
  }

  if unlimited.shares.size <= 100 {
    expect make(crowded, moves).get(give(2).pick) == unlimited
  } else {
    expect make(crowded, moves) fails BadPickMove.too_many_shares(_)
  }
}

test "a trade that multiplies a pick's shares is stopped early" {
  // No two slices overlap, but those in one draft cross those in the other three.
  pick = PickId { team: 1, season: 5, round: 1 }
  slices = List.filled_by(56, n => {
    (season, place) = (5 - n / 14, 2 + 2 * (n % 14))
    when = [
      Clause { season, first: place, last: place },
      Clause { season: 1, first: 2 * season, last: 2 * season },
    ]
    PickMove { pick, from: 1, to: 2, when }
  })

  expect make(sample_league(30).picks, slices) fails BadPickMove.too_many_shares(_)
}
