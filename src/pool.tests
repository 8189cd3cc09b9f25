import random
import ./helpers { paid }

fn rated(rating: Int, id: PlayerId = 1) -> Player { Player { ..paid([1])[0], id, rating } }

expect [30, 60, 61, 70, 75, 80, 99].map(rating => asking(rated(rating)))
  == [1_000_000, 1_000_000, 1_040_000, 3_875_000, 6_500_000, 9_875_000, 29_540_000]

test "the pool goes by highest rating and then lowest id, however long each has been in it" {
  pool = Pool { fresh: [rated(60, 1), rated(70, 5), rated(70, 2)], passed_over: [rated(70, 3)] }
  expect pool.in_order().map(player => player.id) == [2, 3, 5, 1]
}

test "one who goes unsigned ages or retires, and leaves the second time" (seed: Int) {
  var rng = random.new(seed)
  pool = Pool { fresh: [rated(70, 1), Player { ..rated(70, 2), age: 40 }] }
  second = pool.next_season([rated(60, 3)], edit rng)
  expect second.in_order().map(player => (player.id, player.age)) == [(1, 29), (3, 28)]
  expect second.next_season([], edit rng).in_order().map(it => (it.id, it.age)) == [(3, 29)]
}
