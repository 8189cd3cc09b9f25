// A manager's sealed bids for free agents, and which lists are taken.
import json { Json }
import ./league { League }
import ./picks { TeamId }
import ./players { PlayerId, Salary, market_salary }
import ./pool { asking }

const max_bids = 20

pub type Seasons = Int where 1 <= it <= 4  // counting the one that's about to be played

pub data Bid is Json { player: PlayerId, salary: Salary, seasons: Seasons }
pub type Bids = List<Bid> where it.size <= max_bids

pub type BadBid =
  | listed_twice(PlayerId)
  | not_a_free_agent(PlayerId)
  | below_asking(PlayerId)
  | still_paying(PlayerId)

// A list that passes stays good until the auction, since nobody leaves the pool or ages before
// then.
pub fn check_bids(league: League, team: TeamId, bids: Bids) {
  claim succeeds
    == (bids.all_distinct(bid => bid.player)
      and (every bid in bids {
        league.pool.find(bid.player) is some(player)
          and bid.salary >= market_salary(player.rating) / 2
          and (every entry in league.rosters.spec_dead_money_of(team) {
            entry.player != bid.player
          })
      }))

  for at, bid in bids {
    if bids[..at].any(earlier => earlier.player == bid.player) {
      fail BadBid.listed_twice(bid.player)
    }
  }

  for bid in bids {
    player = league.pool.find(bid.player) else fail BadBid.not_a_free_agent(bid.player)
    if bid.salary < asking(player) { fail BadBid.below_asking(bid.player) }
    if league.rosters.dead_money_of(team).any(entry => entry.player == bid.player) {
      fail BadBid.still_paying(bid.player)
    }
  }
}
