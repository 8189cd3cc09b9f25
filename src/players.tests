import random

expect market_salary(30) == 1_000_000
expect market_salary(75) == 13_000_000
expect market_salary(99) == 59_080_000

test "a prospect grows, fades and retires by 40" (seed: Int) {
  var rng = random.new(seed), newcomers = Newcomers {}
  var player = Player { ..newcomers.prospect(edit rng), age: 19, rating: 60, potential: 90 }
  while player.aged(edit rng) is some(older) {
    if older.age <= 21 { expect older.rating > player.rating }
    if older.age >= 35 { expect older.rating < player.rating }
    player = older
  }

  expect 32 <= player.age <= 40
}

test "a contract is renewed at the market rate only when it runs out" (seed: Int) {
  var rng = random.new(seed), newcomers = Newcomers {}
  rookie = Player { ..newcomers.prospect(edit rng), rating: 80, seasons_left: 2 }
  second_year = rookie.aged(edit rng) else panic("too young to retire")
  third_year = second_year.aged(edit rng) else panic("too young to retire")
  expect second_year.salary == min_salary and second_year.seasons_left == 1
  expect third_year.salary == market_salary(third_year.rating) and third_year.seasons_left >= 2
}

test "the largest league's teams all have different names" {
  var rng = random.new(1)
  expect Set.of(names.teams(edit rng, 30)).size == 30
}

test "a veteran who has faded retires early" (seed: Int) {
  var rng = random.new(seed), newcomers = Newcomers {}
  expect Player { ..newcomers.journeyman(edit rng), rating: 40 }.aged(edit rng) is none
}
