import random
import ./clauses { Clause }
import ./helpers { paid, sample_league }
import ./pick_moves { PickMove }
import ./trades { Deal }

test "only the top four are drawn, among the teams that missed the playoffs" (seed: Int) {
  var rng = random.new(seed)
  order = draw_order(List.filled_by(30, at => at + 1), 14, edit rng)
  expect order[..4].all(team => team <= 14) and order[4..].is_sorted()
}

test "a worse team is likelier to draw first" {
  var rng = random.new(1), firsts = [0; 4]
  for _ in 0..6_000 { firsts[draw_order([1, 2, 3, 4], 3, edit rng)[0] - 1] += 1 }
  expect firsts.map(count => (count + 250) / 500) == [6, 4, 2, 0]
}

test "a protected pick's slot goes by where it lands" {
  pick = PickId { team: 1, season: 1, round: 1 }
  move = PickMove { pick, from: 1, to: 2, when: [Clause { season: 1, first: 3 }] }
  picks = Deal { picks: [move] }.applied_to(sample_league(4)).picks
  expect slots(picks, 1, 1, [4, 1, 3, 2]).map(slot => slot.owner) == [4, 1, 3, 2]
  expect slots(picks, 1, 1, [4, 3, 1, 2]).map(slot => slot.owner) == [4, 3, 2, 2]
  expect slots(picks, 1, 2, [4, 3, 1, 2]).map(slot => slot.owner) == [4, 3, 1, 2]
}

test "an owner takes the first on its board who's left, or else the best" {
  picks = sample_league(2).picks
  var boards = Map<TeamId, Board>()
  boards[2] = [101, 999, 105]
  chosen =
    choose(slots(picks, 1, 1, [1, 2]) + slots(picks, 1, 2, [1, 2]), paid([1; 6]).reversed(), boards)
  expect chosen.map(it => it.player.id) == [101, 105, 102, 103]
  expect chosen.map(it => it.player.salary) == [8_000_000, 7_800_000, 1_000_000, 1_000_000]
  expect chosen.map(it => it.player.seasons_left) == [4, 4, 2, 2]
}
