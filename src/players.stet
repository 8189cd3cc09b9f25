// Invented players: what they're worth, and how they grow, fade and retire.
import json { Json }
import random { Rng }
import ./names

pub const min_salary = 1_000_000
pub const min_rating = 30
pub const max_rating = 99
const peak_age = 27
const oldest_age = 40
const journeyman_rating = 44  // A veteran who is worse than any journeyman retires.

pub type PlayerId = Int  // Counted up within a league.
pub type Rating = Int where min_rating <= it <= max_rating
pub type Salary = Int where min_salary <= it <= 60_000_000  // dollars a season

// Everyone in a league may see all of this.
pub data Player is Json {
  id: PlayerId,
  name: Text,
  age: Int,
  rating: Rating,
  potential: Rating,  // The rating that a young player grows toward.
  salary: Salary,
  seasons_left: Int,  // on the contract, counting this one
}

// How many times a player is in the list.
pub spec fn copies(players: [Player], id: PlayerId) -> Int {
  players.count(player => player.id == id)
}

// The players who aren't among `others`.
pub fn without(players: [Player], others: [Player]) -> List<Player> {
  claim every id: PlayerId {
    copies(result, id) == if copies(others, id) == 0 { copies(players, id) } else { 0 }
  }

  players.filter(player => not others.any(other => other.id == player.id))
}

// What a new contract costs. Stars cost far more than their share of the ratings.
pub fn market_salary(rating: Rating) -> Salary {
  above_bench = max(rating - 55, 0)
  min_salary + above_bench * above_bench * 30_000
}

// How much a team wants a player when it has to choose, counting half of the growth to come.
fn Player.worth(self) -> Int {
  if @age < peak_age { @rating + max(@potential - @rating, 0) / 2 } else { @rating }
}

pub fn by_worth(players: [Player]) -> List<Player> {
  claim result.size == players.size
  claim every id: PlayerId { copies(result, id) == copies(players, id) }

  players.sorted_by(player => -player.worth())
}

fn on_scale(rating: Int) -> Rating { rating.clamp(min_rating, max_rating) }

// Hands out a league's players, each with the next id.
pub data Newcomers { next_id: PlayerId = 1 }

// Whether the id was handed out between `earlier` and now.
pub spec fn Newcomers.gave(self, earlier: Newcomers, id: PlayerId) -> Bool {
  earlier.next_id <= id < @next_id
}

// The players are all new since `earlier`, and none is there twice.
pub spec fn Newcomers.gave_all(self, earlier: Newcomers, players: [Player]) -> Bool {
  earlier.next_id <= @next_id
    and (every id: PlayerId { copies(players, id) <= Int(@gave(earlier, id)) })
}

fn Newcomers.invent(edit self, edit rng: Rng, age: Int, rating: Int, potential: Int) -> Player {
  @next_id += 1
  Player {
    id: @next_id - 1,
    name: names.player(edit rng),
    age,
    rating: on_scale(rating),
    potential: on_scale(potential),
    salary: min_salary,
    seasons_left: 1,
  }
}

// A player for a new league, partway through a contract that may be a bargain or a burden.
pub fn Newcomers.veteran(edit self, edit rng: Rng, near_rating: Int) -> Player {
  claim result.id == old @next_id and @next_id == old @next_id + 1

  age = rng.between(21, 33)
  rating = near_rating + rng.between(-4, 4)
  potential = rating + max(peak_age - age, 0) * rng.between(0, 2)
  player = @invent(edit rng, age, rating, potential)
  salary = market_salary(on_scale(rating + rng.between(-4, 4)))
  Player { ..player, salary, seasons_left: rng.between(1, 4) }
}

// Most prospects will be bench players, and a few will be stars.
pub fn Newcomers.prospect(edit self, edit rng: Rng) -> Player {
  claim result.id == old @next_id and @next_id == old @next_id + 1

  talent = rng.between(0, 100)
  potential = 56 + talent * talent * talent / 28_000 + rng.between(0, 6)
  @invent(edit rng, rng.between(19, 22), (potential + 45) / 2 + rng.between(-4, 4), potential)
}

// Fills a short roster for one season.
pub fn Newcomers.journeyman(edit self, edit rng: Rng) -> Player {
  claim result.id == old @next_id and @next_id == old @next_id + 1
  claim result.salary == min_salary

  rating = rng.between(journeyman_rating, 52)
  @invent(edit rng, rng.between(peak_age, 32), rating, rating)
}

// The player a year on, or none if they retire. A contract that has run out is renewed at the
// market rate.
pub fn Player.aged(self, edit rng: Rng) -> Player? {
  claim if result is some(older) { older.id == @id and older.age == @age + 1 }
  claim if result is some(older) and @seasons_left > 1 { older.salary == @salary }

  age = @age + 1
  if age > oldest_age or rng.below(100) < (age - 32) * 12 { return none }

  trend = if age <= peak_age { (@potential - @rating) / 3 } else { -((age - peak_age) / 2) }
  rating = on_scale(@rating + trend + rng.between(-3, 3))
  if age > peak_age and rating < journeyman_rating { return none }

  older = Player { ..self, age, rating, seasons_left: @seasons_left - 1 }
  if older.seasons_left > 0 { return older }
  Player { ..older, salary: market_salary(rating), seasons_left: rng.between(2, 4) }
}
