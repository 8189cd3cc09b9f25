// Opens the sealed bids, and signs each free agent for the best that its team can honor.
import json { Json }
import ./bidding { Bid, Bids }
import ./league { League }
import ./picks { TeamId }
import ./players { Player, PlayerId, min_salary }
import ./salary { Rosters }

pub data Signing is Json { team: TeamId, player: Player }

// A bid that's in the running, with its team's payroll at that moment.
data Contender { team: TeamId, bid: Bid, payroll: Int }

// Free agents come up one at a time, so a signing counts against its team's later bids.
pub fn hold(edit league: League, bids: Map<TeamId, Bids>) -> List<Signing> {
  var signings = List<Signing>()
  for free_agent in league.pool.in_order() {
    Contender { team, bid, .. } = best_bid(league.rosters, bids, free_agent.id) else continue
    player = Player { ..free_agent, salary: bid.salary, seasons_left: bid.seasons }
    league.rosters.sign(team, player)
    league.pool.remove(player.id)
    signings.push(Signing { team, player })
  }

  signings
}

fn best_bid(rosters: Rosters, bids: Map<TeamId, Bids>, id: PlayerId) -> Contender? {
  var contenders = List<Contender>()
  for team, listed in bids {
    for bid in listed {
      if bid.player == id and can_honor(rosters, team, bid) {
        contenders.push(Contender { team, bid, payroll: rosters.payroll_of(team) })
      }
    }
  }

  contenders.min_by(it => (-it.bid.salary, -it.bid.seasons, it.payroll, it.team))
}

fn can_honor(rosters: Rosters, team: TeamId, bid: Bid) -> Bool {
  payroll = rosters.payroll_of(team) + bid.salary
  rosters.of(team).size < rosters.rules.max_players
    and payroll <= rosters.rules.hard_cap
    and (payroll <= rosters.rules.soft_cap or bid.salary == min_salary)
}
