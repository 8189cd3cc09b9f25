import ./helpers { sample_league }
import ./trades { Deal }

fn first_round(season: Int, keep_top: Protection = 0) -> Term {
  Term { season, round: 1, keep_top }
}

type Place = Int where 1 <= it <= 8

test "the receiver gets the first pick that the giver doesn't keep, and no other" (
  landed: [Place; 3],
) {
  terms = [first_round(1, 4), first_round(2, 2), first_round(3, 1), Term { season: 3, round: 2 }]
  deal = Deal { picks: ProtectedPick { from: 1, to: 2, terms }.moves() }
  league = deal.applied_to(sample_league(8))

  received = terms.filter(term => {
    id = PickId { team: 1, season: term.season, round: term.round }
    var pick = copy league.picks.get(id) else panic("it's within the horizon")
    for season in 1..=term.season { pick.settle(term.season - season, landed[season - 1]) }
    pick.owner_at(landed[term.season - 1]) == 2
  })

  expected = if landed[0] > 4 {
    0
  } else if landed[1] > 2 {
    1
  } else if landed[2] > 1 {
    2
  } else {
    3
  }

  expect received == [terms[expected]]
}

test "a pick that a protection may roll over to can't be traded outright" {
  rolling = ProtectedPick { from: 1, to: 2, terms: [first_round(1, 4), first_round(2)] }
  league = Deal { picks: rolling.moves() }.applied_to(sample_league(8))

  outright = PickMove { pick: PickId { team: 1, season: 2, round: 1 }, from: 1, to: 3 }
  expect Deal { picks: [outright] }.applied_to(league) fails BadPickMove.not_theirs(_, 1, 2)

  if_paid_off = PickMove { ..outright, when: [Clause { season: 1, first: 5 }] }
  expect Deal { picks: [if_paid_off] }.applied_to(league).picks != league.picks
}

test "nothing can follow a term that always conveys" {
  pointless = ProtectedPick { from: 1, to: 2, terms: [first_round(1), first_round(2)] }
  expect pointless.moves() fails BadPickMove.never_true(_)
}
