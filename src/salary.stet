// The commissioner's salary rules, and rosters that can't break them.
import json { Json }
import random { Rng }
import server/store
import ./picks { TeamId }
import ./players { Newcomers, Player, PlayerId, copies, min_salary }

pub type Dollars = Int where 0 <= it <= 2_000_000_000
pub type RosterSize = Int where 5 <= it <= 20
pub type Percent = Int where 100 <= it <= 1_000

// No payroll is ever over `hard_cap`. A team that a trade leaves over `soft_cap` may take in at
// most `match_percent` of the salary that it sends out.
pub data Rules {
  hard_cap: Dollars = 140_000_000,
  soft_cap: Dollars = 110_000_000,
  match_percent: Percent = 125,
  min_players: RosterSize = 10,
  max_players: RosterSize = 15,
}
  where min_players <= max_players, "min_players can't be over max_players",
    soft_cap <= hard_cap, "soft_cap can't be over hard_cap",
    min_players * min_salary <= hard_cap, "hard_cap has to pay min_players the minimum salary"

pub Rules is Json

pub type Breach = too_few_players | too_many_players | over_hard_cap | salaries_unmatched
pub data RulesBroken { team: TeamId, breach: Breach }

pub fn payroll(roster: [Player]) -> Int { roster.sum(player => player.salary) }

pub spec fn Rules.allow(self, roster: [Player]) -> Bool {
  @min_players <= roster.size <= @max_players and roster.sum(player => player.salary) <= @hard_cap
}

fn Rules.breach_by(self, roster: [Player]) -> Breach? {
  claim (result is none) == @allow(roster)

  if roster.size < @min_players { return :too_few_players }
  if roster.size > @max_players { return :too_many_players }
  if payroll(roster) > @hard_cap { return :over_hard_cap }
  none
}

// A league's players, by team. Every roster is within the rules.
pub type Rosters { pub readonly rules: Rules, pub readonly by_team: Map<TeamId, List<Player>> }
  claim every _, roster in @by_team {
    @rules.min_players <= roster.size <= @rules.max_players
      and roster.sum(player => player.salary) <= @rules.hard_cap
  }

pub Rosters is store.Row
pub Rosters is Equal

// Nobody is on two rosters, or on one twice.
pub spec fn are_distinct(by_team: Map<TeamId, List<Player>>) -> Bool {
  every team, roster in by_team, id: PlayerId {
    copies(roster, id) <= 1
      and (every other, its in by_team {
        other == team or copies(roster, id) + copies(its, id) <= 1
      })
  }
}

pub fn Rosters.new(rules: Rules, take by_team: Map<TeamId, List<Player>>) -> Rosters {
  claim succeeds == every _, roster in old by_team { rules.allow(roster) }
  claim if succeeds {
    result.rules == rules and identical(result.by_team, old by_team)
  }

  for team, roster in by_team {
    if rules.breach_by(roster) is some(breach) { fail RulesBroken { team, breach } }
  }

  Rosters { rules, by_team }
}

// What `of` gives, for claims, which can't use code that may panic.
pub spec fn Rosters.on(self, team: TeamId) -> [Player] { @by_team.get(team) else [] }

pub fn Rosters.of(self, team: TeamId) -> [Player] {
  claim @by_team.has(team) and result == @on(team)

  @by_team.get(team) else panic("every team has a roster")
}

// Camp leaves this many places open, so that a team can take back more players than it sends.
const open_places = 2

// Makes a roster from everyone that a team has before a season. It keeps each of `invited` in turn,
// if the rules leave room, and signs journeymen if that leaves too few.
pub fn Rules.hold_camp(
  self,
  invited: [Player],
  edit newcomers: Newcomers,
  edit rng: Rng,
) -> List<Player> {
  claim @allow(result)
  claim newcomers.next_id >= old newcomers.next_id
  claim every id: PlayerId {
    copies(result, id) <= copies(invited, id) + Int(newcomers.gave(old newcomers, id))
  }

  places = max(@min_players, @max_players - open_places)
  var roster = List<Player>()
  for at, player in invited {
    invariant every id: PlayerId { copies(roster, id) <= copies(invited[..at], id) }
    invariant roster.size <= places and @leaves_room_to_fill(roster)

    still_needed = max(@min_players - roster.size - 1, 0)
    is_affordable = payroll(roster) + player.salary + still_needed * min_salary <= @hard_cap
    if roster.size < places and is_affordable { roster.push(player) }
  }

  while roster.size < @min_players {
    invariant roster.size <= places and @leaves_room_to_fill(roster)

    roster.push(newcomers.journeyman(edit rng))
  }

  roster
}

spec fn Rules.leaves_room_to_fill(self, roster: [Player]) -> Bool {
  roster.sum(player => player.salary) + max(@min_players - roster.size, 0) * min_salary <= @hard_cap
}
