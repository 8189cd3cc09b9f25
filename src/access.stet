// Who may see and do what. Every route under /leagues/:league_id begins by asking for a Seat.
import error
import server/members { Members }
import ./league { League }
import ./picks { TeamId }
import ./state { State }
import ./trades { Trade }

// A member's place in one league, with that league as it is now. The commissioner may manage a team
// too.
pub check Seat { league_id: Text, pub league: League, pub team: TeamId?, is_commissioner: Bool }

// A league that the member has no part in gets 404, as if it didn't exist.
pub fn seat(state: State, member_id: Str, league_id: Str) -> Seat {
  league = error.found(state.leagues.get(league_id))
  (team, is_commissioner) = (league.team_of(member_id), league.commissioner == member_id)
  if team is none and not is_commissioner { fail error.not_found() }
  Seat { league_id, league, team, is_commissioner }
}

pub fn Seat.require_commissioner(self) {
  if not @is_commissioner {
    fail error.forbidden("only the commissioner may do that", code: "not_commissioner")
  }
}

// A manager may resign, and the commissioner may dismiss anyone.
pub fn Seat.require_may_vacate(self, team: TeamId) {
  if @team != team { @require_commissioner() }
}

pub fn Seat.own_team(self) -> TeamId {
  @team else fail error.forbidden("you don't manage a team in this league", code: "not_a_manager")
}

pub fn Seat.require_manages(self, team: TeamId) {
  if @team != team { fail error.not_found() }
}

// Until it's completed, an offer belongs to the managers that its teams had when it was made. It's
// hidden from the commissioner too, and from one of them who has since left and come back.
pub fn Seat.may_see(self, trade: Trade) -> Bool {
  if trade.status is :completed { return true }
  team = @team else return false
  details = @league.teams.get(team) else panic("a seat's team is in its league")
  trade.deal.has_team(team) and details.appointment <= trade.last_appointment
}

pub fn Seat.trade(self, state: State, trade_id: Str) -> Trade {
  trade = error.found(state.trades.get((@league_id, trade_id)))
  if not @may_see(trade) { fail error.not_found() }
  trade
}

// A member who has deleted their account has left, though its clean-up may not have reached their
// leagues yet. So whatever acts on their word has to ask one of these.
pub fn has_commissioner(league: League, people: Members) -> Bool {
  people.get(league.commissioner) is not none
}

pub fn has_manager(league: League, team: TeamId, people: Members) -> Bool {
  league.manager_of(team) is some(manager) and people.get(manager) is not none
}

// Whether each of the offer's teams still has the manager that it had when the offer was made.
pub fn have_all_stayed(league: League, offer: Trade, people: Members) -> Bool {
  offer.deal.teams().all(team => {
    has_manager(league, team, people)
      and league.teams.get(team) is some(details)
      and details.appointment <= offer.last_appointment
  })
}
