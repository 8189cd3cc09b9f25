import random
import ./helpers { owed, paid }

const tight = Rules { hard_cap: 20_000_000, soft_cap: 0, min_players: 5, max_players: 8 }

test "a roster may be right at a limit, but not past it" {
  expect tight.breach_by(paid([16, 1, 1, 1, 1]), []) is none
  expect tight.breach_by(paid([1; 8]), []) is none
  expect tight.breach_by(paid([17, 1, 1, 1, 1]), []) == :over_hard_cap
  expect tight.breach_by(paid([1; 4]), []) == :too_few_players
  expect tight.breach_by(paid([1; 9]), []) == :too_many_players
}

test "dead money counts toward the hard cap, and takes no place on the roster" {
  expect tight.breach_by(paid([1; 8]), [owed(10), owed(2)]) is none
  expect tight.breach_by(paid([1; 8]), [owed(10), owed(3)]) == :over_hard_cap
  expect tight.breach_by(paid([1; 4]), [owed(1)]) == :too_few_players
}

test "rosters are refused if any one breaks the rules" {
  expect Rosters(
    tight,
    Map.of_pairs([(1, paid([1; 5])), (2, paid([5; 5]))]),
    Map(),
  ) fails RulesBroken { team: 2, breach: :over_hard_cap }
}

test "rules that no roster could meet can't be read" {
  expect json.try_decode<Rules>(`{"hard_cap":10000000,"soft_cap":0}`) is not none
  expect json.try_decode<Rules>(`{"hard_cap":9999999,"soft_cap":0}`) is none
  expect json.try_decode<Rules>(`{"min_players":16}`) is none
  expect json.try_decode<Rules>(`{"soft_cap":140000001}`) is none
}

fn ids_after_camp(hopefuls: [Player], dead: [DeadMoney] = []) -> List<Int> {
  var rng = random.new(1), newcomers = Newcomers {}
  tight.hold_camp(hopefuls, dead, edit newcomers, edit rng).map(player => player.id)
}

test "camp keeps the first players, and leaves two places open" {
  expect ids_after_camp(paid([1; 9])) == [101, 102, 103, 104, 105, 106]
}

test "camp drops a star that the team can't pay, and fills up with journeymen" {
  expect ids_after_camp(paid([17, 16, 2, 1])) == [102, 104, 1, 2, 3]
  expect ids_after_camp([]) == [1, 2, 3, 4, 5]
}

test "camp keeps only the players that a team can pay beside its dead money" {
  expect ids_after_camp(paid([16, 6, 2, 1]), [owed(10)]) == [102, 104, 1, 2, 3]
}

test "dead money runs down a season at a time, and keeps its order" {
  expect tight.carry_over([owed(3, 4), owed(2, 1), owed(1, 2)]) == [owed(3, 3), owed(1, 1)]
}

test "all of a team's dead money is forgiven, just if what remains leaves too little for a roster" {
  expect tight.carry_over([owed(14), owed(1), owed(9, 1)]) == [owed(14, 1), owed(1, 1)]
  expect tight.carry_over([owed(14), DeadMoney { ..owed(1), amount: 1_000_001 }]).is_empty()
}
