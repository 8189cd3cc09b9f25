// The commissioner's salary rules, and rosters that can't break them.
import json { Json }
import random { Rng }
import server/store
import ./picks { TeamId }
import ./players { Newcomers, Player, PlayerId, copies, min_salary }

pub type Dollars = Int where 0 <= it <= 2_000_000_000
pub type RosterSize = Int where 5 <= it <= 20
pub type Percent = Int where 100 <= it <= 1_000

// No payroll is ever over `hard_cap`. A team that a trade leaves over `soft_cap` may take in at
// most `match_percent` of the salary that it sends out.
pub data Rules {
  hard_cap: Dollars = 140_000_000,
  soft_cap: Dollars = 110_000_000,
  match_percent: Percent = 125,
  min_players: RosterSize = 10,
  max_players: RosterSize = 15,
}
  where min_players <= max_players, "min_players can't be over max_players",
    soft_cap <= hard_cap, "soft_cap can't be over hard_cap",
    min_players * min_salary <= hard_cap, "hard_cap has to pay min_players the minimum salary"

pub Rules is Json

pub type Breach = too_few_players | too_many_players | over_hard_cap | salaries_unmatched
pub data RulesBroken { team: TeamId, breach: Breach }

// What a team goes on paying, each season, for a player that it released.
pub data DeadMoney is Json {
  player: PlayerId,
  amount: Dollars,
  seasons_left: Int,  // counting this one
}

pub fn salaries(players: [Player]) -> Int { players.sum(player => player.salary) }

pub fn payroll(roster: [Player], dead: [DeadMoney]) -> Int {
  claim result == spec_payroll(roster, dead)

  salaries(roster) + dead.sum(entry => entry.amount)
}

// What `payroll` gives, for claims.
pub spec fn spec_payroll(roster: [Player], dead: [DeadMoney]) -> Int {
  roster.sum(player => player.salary) + dead.sum(entry => entry.amount)
}

pub spec fn Rules.allow(self, roster: [Player], dead: [DeadMoney]) -> Bool {
  @min_players <= roster.size <= @max_players and spec_payroll(roster, dead) <= @hard_cap
}

fn Rules.breach_by(self, roster: [Player], dead: [DeadMoney]) -> Breach? {
  claim (result is none) == @allow(roster, dead)

  if roster.size < @min_players { return :too_few_players }
  if roster.size > @max_players { return :too_many_players }
  if payroll(roster, dead) > @hard_cap { return :over_hard_cap }
  none
}

// Each team's entries, oldest first. A team that has none may be left out.
pub type DeadMoneyByTeam = Map<TeamId, List<DeadMoney>>

// A league's players, by team. Every roster, with its dead money, is within the rules.
pub type Rosters {
  pub readonly rules: Rules,
  pub readonly by_team: Map<TeamId, List<Player>>,
  pub readonly dead_money: DeadMoneyByTeam = Map(),
}
  claim every team, roster in @by_team {
    @rules.min_players <= roster.size <= @rules.max_players
      and roster.sum(player => player.salary)
          + (@dead_money.get(team) else []).sum(entry => entry.amount)
        <= @rules.hard_cap
  }

pub Rosters is store.Row
pub Rosters is Equal

// Nobody is on two rosters, or on one twice.
pub spec fn are_distinct(by_team: Map<TeamId, List<Player>>) -> Bool {
  every team, roster in by_team, id: PlayerId {
    copies(roster, id) <= 1
      and (every other, its in by_team {
        other == team or copies(roster, id) + copies(its, id) <= 1
      })
  }
}

pub fn Rosters.new(
  rules: Rules,
  take by_team: Map<TeamId, List<Player>>,
  dead_money: DeadMoneyByTeam,
) -> Rosters {
  claim succeeds
    == every team, roster in old by_team { rules.allow(roster, dead_money.get(team) else []) }
  claim if succeeds {
    result.rules == rules
      and identical(result.by_team, old by_team)
      and identical(result.dead_money, dead_money)
  }

  for team, roster in by_team {
    if rules.breach_by(roster, dead_money.get(team) else []) is some(breach) {
      fail RulesBroken { team, breach }
    }
  }

  Rosters { rules, by_team, dead_money }
}

// What `of` gives, for claims, which can't use code that may panic.
pub spec fn Rosters.spec_of(self, team: TeamId) -> [Player] { @by_team.get(team) else [] }

pub fn Rosters.of(self, team: TeamId) -> [Player] {
  claim @by_team.has(team) and result == @spec_of(team)

  @by_team.get(team) else panic("every team has a roster")
}

// What `dead_money_of` gives, for claims.
pub spec fn Rosters.spec_dead_money_of(self, team: TeamId) -> [DeadMoney] {
  @dead_money.get(team) else []
}

pub fn Rosters.dead_money_of(self, team: TeamId) -> [DeadMoney] { @dead_money.get(team) else [] }

pub fn Rosters.payroll_of(self, team: TeamId) -> Int { payroll(@of(team), @dead_money_of(team)) }

pub fn Rosters.sign(edit self, team: TeamId, take player: Player) {
  proved require @rules.allow(@spec_of(team) + [player], @spec_dead_money_of(team))
  claim @rules == old @rules and identical(@dead_money, old @dead_money)
  claim every other: TeamId {
    @by_team.has(other) == (old @by_team).has(other)
      and @spec_of(other)
        == if other == team {
          (old self).spec_of(team) + [old player]
        } else {
          (old self).spec_of(other)
        }
  }

  edit roster = @by_team.get(team) else panic("every team has a roster")
  roster.push(player)
}

// The dead money that a team takes into a season with these rules. If that would leave too little
// to fill a roster, all of it is forgiven.
pub fn Rules.carry_over(self, dead: [DeadMoney]) -> List<DeadMoney> {
  claim @leaves_room_to_fill([], result)

  // Camp never adds to what a team owes.
  claim spec_payroll([], result) <= spec_payroll([], dead)

  left = dead
    .filter(entry => entry.seasons_left > 1)
    .map(entry => DeadMoney { ..entry, seasons_left: entry.seasons_left - 1 })
  if payroll([], left) + @min_players * min_salary <= @hard_cap { left } else { [] }
}

// Camp leaves this many places open, so that a team can take back more players than it sends.
const open_places = 2

// Makes a roster from everyone that a team has before a season. It keeps each of `hopefuls` in
// turn, if the rules leave room, and signs journeymen if that leaves too few.
pub fn Rules.hold_camp(
  self,
  hopefuls: [Player],
  dead: [DeadMoney],
  edit newcomers: Newcomers,
  edit rng: Rng,
) -> List<Player> {
  proved require @leaves_room_to_fill([], dead)
  claim @allow(result, dead)
  claim newcomers.next_id >= old newcomers.next_id
  claim every id: PlayerId {
    copies(result, id) <= copies(hopefuls, id) + Int(newcomers.gave(old newcomers, id))
  }

  places = max(@min_players, @max_players - open_places)
  var roster = List<Player>()
  for at, player in hopefuls {
    invariant every id: PlayerId { copies(roster, id) <= copies(hopefuls[..at], id) }
    invariant roster.size <= places and @leaves_room_to_fill(roster, dead)

    still_needed = max(@min_players - roster.size - 1, 0)
    is_affordable = payroll(roster, dead) + player.salary + still_needed * min_salary <= @hard_cap
    if roster.size < places and is_affordable { roster.push(player) }
  }

  while roster.size < @min_players {
    invariant roster.size <= places and @leaves_room_to_fill(roster, dead)

    roster.push(newcomers.journeyman(edit rng))
  }

  roster
}

pub spec fn Rules.leaves_room_to_fill(self, roster: [Player], dead: [DeadMoney]) -> Bool {
  spec_payroll(roster, dead) + max(@min_players - roster.size, 0) * min_salary <= @hard_cap
}
