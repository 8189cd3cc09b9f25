// A league as it stands between two seasons. It's saved as one row, so it changes all at once.
import json { Json }
import random { Rng }
import ./conditions { Lead, Landings, Position, horizon, max_teams }
import ./names
import ./picks { Pick, TeamId }
import ./players { Newcomers, Player, PlayerId, copies }
import ./pool { Pool }
import ./salary { Rosters, Rules, are_distinct }

pub const rounds = 2

pub type Name = Text where not it.is_blank() and it.char_count() <= 60
pub type TeamCount = Int where 2 <= it <= max_teams
pub type Round = Int where 1 <= it <= rounds

// `team` is the pick's original team, whose season decides where it lands.
pub data PickId is Json { team: TeamId, season: Int, round: Round }

// A team with no manager plays and drafts, but can't trade. An invitation is a hash of its code.
pub type Desk = vacant | invited(Text) | managed(Text)

// A league numbers its appointments of managers, so that it can tell who came after an offer was
// made. `appointment` is the team's latest.
pub data Team { name: Text, desk: Desk = :vacant, appointment: Int = 0 }

pub fn Team.manager(self) -> Text? {
  if @desk is :managed(member_id) { member_id } else { none }
}

pub data League {
  name: Name,
  commissioner: Text,        // a member's id
  teams: Map<TeamId, Team>,  // numbered from 1
  season: Int,               // The next to be played. Its draft follows its games.
  plays_at: Moment,
  rosters: Rosters,
  next_rules: Rules? = none,  // These take over once this season has been played.
  picks: Map<PickId, Pick>,   // for this season and the rest of the horizon
  prospects: List<Player>,    // for this season's draft
  newcomers: Newcomers,
  last_appointment: Int = 0,
  pool: Pool = Pool {},
}

// Every team starts with players near these ratings, as far as the rules allow.
const starting_ratings = [84, 79, 75, 72, 70, 68, 66, 64, 62, 60, 58, 56, 54, 52, 52, 50, 50, 50]

pub fn League.new(
  name: Name,
  commissioner: Str,
  team_count: TeamCount,
  rules: Rules,
  plays_at: Moment,
  edit rng: Rng,
) -> League {
  claim result.is_sound()
  claim every id, pick in result.picks { is_new(pick, id.team, team_count) }

  var teams = Map<TeamId, Team>(), by_team = Map<TeamId, List<Player>>(), newcomers = Newcomers {}
  for at, team_name in names.teams(edit rng, team_count) {
    invariant teams.size == at
    invariant every id: TeamId {
      teams.has(id) == (id <= at) and by_team.has(id) == (id <= at)
    }

    invariant are_distinct(by_team) and are_known(by_team, newcomers)

    teams[at + 1] = Team { name: team_name }
    by_team[at + 1] = starting_roster(rules, edit newcomers, edit rng)
  }

  var picks = Map<PickId, Pick>()
  for ahead in 0..horizon {
    invariant every id, pick in picks { is_new(pick, id.team, team_count) }
    invariant covers(picks, team_count, 1, 1 + ahead)

    issue_picks(edit picks, 1 + ahead, team_count)
  }

  rosters = Rosters(rules, by_team, Map()) catch _ { panic("camp keeps to the rules") }
  prospects = invent_prospects(edit newcomers, team_count, edit rng)
  League { name, commissioner, teams, season: 1, plays_at, rosters, picks, prospects, newcomers }
}

fn starting_roster(rules: Rules, edit newcomers: Newcomers, edit rng: Rng) -> List<Player> {
  claim rules.allow(result, []) and newcomers.gave_all(old newcomers, result)

  var hopefuls = List<Player>()
  for rating in starting_ratings { hopefuls.push(newcomers.veteran(edit rng, rating)) }

  rules.hold_camp(players.by_worth(hopefuls), [], edit newcomers, edit rng)
}

// There are a few to spare, so that even the last slot has a choice.
pub fn invent_prospects(
  edit newcomers: Newcomers,
  team_count: TeamCount,
  edit rng: Rng,
) -> List<Player> {
  claim newcomers.gave_all(old newcomers, result)

  var prospects = List<Player>()
  for _ in 0..team_count * rounds + 4 { prospects.push(newcomers.prospect(edit rng)) }

  prospects
}

pub spec fn all_whole(picks: Map<PickId, Pick>, team_count: Int) -> Bool {
  every _, pick in picks { pick.is_whole() and pick.team_count == team_count }
}

pub spec fn League.can_happen(self, landings: Landings) -> Bool {
  every lead in 0..horizon { landings[lead] <= @teams.size }
}

// Wherever each team lands, each of the league's picks has exactly one owner.
pub spec fn League.has_whole_picks(self) -> Bool { all_whole(@picks, @teams.size) }

// There's a pick for each team and round in the drafts from `first` up to `end`, and no other.
pub spec fn covers(picks: Map<PickId, Pick>, team_count: Int, first: Int, end: Int) -> Bool {
  every id: PickId {
    picks.has(id) == (id.team <= team_count and first <= id.season < end)
  }
}

// No share of any pick depends on a draft before this season's.
pub spec fn all_settled(picks: Map<PickId, Pick>, season: Int) -> Bool {
  every id, pick in picks, lead: Lead {
    if id.season - lead < season { pick.ignores(lead) }
  }
}

// The teams are numbered from 1, and each has a roster.
pub spec fn League.has_all_teams(self) -> Bool {
  every team: TeamId {
    @teams.has(team) == (team <= @teams.size) and @rosters.by_team.has(team) == @teams.has(team)
  }
}

// No newcomer will be given the id of anyone on a roster.
pub spec fn are_known(by_team: Map<TeamId, List<Player>>, newcomers: Newcomers) -> Bool {
  every _, roster in by_team, id: PlayerId { id < newcomers.next_id or copies(roster, id) == 0 }
}

// A player is in one place at most: on one roster, in the pool or among the prospects, and there
// once.
pub spec fn League.has_distinct_players(self) -> Bool {
  are_distinct(@rosters.by_team)
    and are_known(@rosters.by_team, @newcomers)
    and (every id: PlayerId {
      copies(@prospects, id) + @pool.times(id) <= Int(id < @newcomers.next_id)
    })
    and (every _, roster in @rosters.by_team, id: PlayerId {
      copies(roster, id) + copies(@prospects, id) + @pool.times(id) <= 1
    })
}

// Players have moved between one team's roster and the pool, and nowhere else.
pub spec fn League.moves_by_pool(self, before: League, team: TeamId) -> Bool {
  @prospects == before.prospects
    and @newcomers == before.newcomers
    and before.rosters.by_team.has(team)
    and (every other: TeamId {
      @rosters.by_team.has(other) == before.rosters.by_team.has(other)
        and (other == team or @rosters.spec_of(other) == before.rosters.spec_of(other))
    })
    and (every id: PlayerId {
      copies(@rosters.spec_of(team), id) + @pool.times(id)
        == copies(before.rosters.spec_of(team), id) + before.pool.times(id)
    })
}

pub proof fn stays_distinct(before: League, after: League, team: TeamId) {
  claim if before.has_distinct_players() and after.moves_by_pool(before, team) {
    after.has_distinct_players()
  }
}

// This is true of a new league, and state.stet proves that every change keeps it so.
pub spec fn League.is_sound(self) -> Bool {
  @has_all_teams()
    and @has_distinct_players()
    and @has_whole_picks()
    and covers(@picks, @teams.size, @season, @season + horizon)
    and all_settled(@picks, @season)
}

// The pick is its own team's, whatever happens.
pub spec fn is_new(pick: Pick, team: TeamId, team_count: Position) -> Bool {
  pick.is_whole()
    and pick.team_count == team_count
    and (every lead: Lead { pick.ignores(lead) })
    and (every landings: Landings {
      not pick.can_happen(landings) or pick.goes_to(team, landings)
    })
}

// Gives each team its own picks in one season's draft.
pub fn issue_picks(edit picks: Map<PickId, Pick>, season: Int, team_count: Position) {
  claim if all_whole(old picks, team_count) { all_whole(picks, team_count) }
  claim every id, was in old picks {
    id.season == season or (picks.get(id) is some(pick) and identical(pick, was))
  }

  claim every id: PickId {
    if id.season == season and id.team <= team_count {
      picks.get(id) is some(pick) and is_new(pick, id.team, team_count)
    } else {
      identical(picks.get(id), (old picks).get(id))
    }
  }

  for round in 1..rounds + 1 {
    invariant every id: PickId {
      if id.season == season and id.team <= team_count and id.round < round {
        picks.get(id) is some(pick) and is_new(pick, id.team, team_count)
      } else {
        identical(picks.get(id), (old picks).get(id))
      }
    }

    spec earlier = picks
    for team in 1..team_count + 1 {
      invariant every id: PickId {
        if id.season == season and id.team < team and id.round == round {
          picks.get(id) is some(pick) and is_new(pick, id.team, team_count)
        } else {
          identical(picks.get(id), earlier.get(id))
        }
      }

      picks[PickId { team, season, round }] = Pick(team, team_count)
    }
  }
}

pub fn League.team_count(self) -> TeamCount { @teams.size }

pub spec fn League.is_managed_by(self, team: TeamId, member_id: Str) -> Bool {
  @teams.get(team) is some(details) and details.desk is :managed(manager) and manager == member_id
}

// A member manages at most one team in a league.
pub fn League.team_of(self, member_id: Str) -> TeamId? {
  claim if result is some(team) {
    @is_managed_by(team, member_id)
  } else {
    every team: TeamId { not @is_managed_by(team, member_id) }
  }

  for id, team in @teams {
    if team.manager() == member_id { return id }
  }

  none
}

pub fn League.manager_of(self, team: TeamId) -> Text? { @teams.get(team)?.manager() }

pub fn League.set_desk(edit self, team: TeamId, take desk: Desk) {
  claim if (old self).is_sound() { @is_sound() }

  edit details = @teams.get(team) else panic("the caller has found the team")
  details.desk = desk
  if details.desk is :managed(_) {
    @last_appointment += 1
    details.appointment = @last_appointment
  }
}

// The new commissioner is the only one whose invitations count.
pub fn League.hand_over(edit self, take heir: Text) {
  claim if (old self).is_sound() { @is_sound() }
  claim identical(self, League { ..old self, commissioner: old heir, teams: @teams })
  claim every id: TeamId { @teams.has(id) == (old @teams).has(id) }
  claim every id, team in @teams {
    (old @teams).get(id) is some(was)
      and team.appointment == was.appointment
      and team.desk == if was.desk is :invited(_) { Desk.vacant } else { was.desk }
  }

  @commissioner = heir
  for _, edit team in @teams {
    if team.desk is :invited(_) { team.desk = :vacant }
  }
}
