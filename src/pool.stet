// The free agents, who are in the league but on no roster.
import random { Rng }
import ./players { Player, PlayerId, Salary, copies, market_salary, min_salary }

// A free agent's `salary` and `seasons_left` mean nothing until he signs.
pub data Pool {
  fresh: List<Player> = [],        // They've come since the last auction.
  passed_over: List<Player> = [],  // They went unsigned in it, and the next is their last.
}

// How many times a player is in the pool.
pub spec fn Pool.times(self, id: PlayerId) -> Int { copies(@fresh, id) + copies(@passed_over, id) }

pub fn asking(player: Player) -> Salary { max(market_salary(player.rating) / 2, min_salary) }

pub fn Pool.find(self, id: PlayerId) -> Player? {
  claim (result is not none) == (@times(id) > 0)
  claim if result is some(player) { player.id == id and (@fresh + @passed_over).has(player) }

  @fresh.first_where(player => player.id == id)
    else @passed_over.first_where(player => player.id == id)
}

pub fn Pool.remove(edit self, id: PlayerId) {
  claim every other: PlayerId {
    @times(other) == if other == id { 0 } else { (old self).times(other) }
  }

  @fresh.retain(player => player.id != id)
  @passed_over.retain(player => player.id != id)
}

// By highest rating, and then lowest id.
pub fn Pool.in_order(self) -> List<Player> {
  claim every id: PlayerId { copies(result, id) == @times(id) }
  claim every player in result { (@fresh + @passed_over).has(player) }
  claim every last in 0..result.size, first in 0..last {
    (earlier, later) = (result[first], result[last])
    earlier.rating > later.rating or (earlier.rating == later.rating and earlier.id <= later.id)
  }

  (@fresh + @passed_over).sorted_by(player => (-player.rating, player.id))
}

// The pool a season on, if all who are in it went unsigned.
pub fn Pool.next_season(self, arrivals: [Player], edit rng: Rng) -> Pool {
  claim result.fresh == arrivals
  claim every id: PlayerId { copies(result.passed_over, id) <= copies(@fresh, id) }

  var passed_over = List<Player>()
  for at, player in @fresh {
    invariant every id: PlayerId { copies(passed_over, id) <= copies(@fresh[..at], id) }

    if player.aged(edit rng) is some(older) { passed_over.push(older) }
  }

  Pool { fresh: arrivals, passed_over }
}
