// Proves what the GET routes under /leagues/:league_id keep from their caller. Nothing calls this
// code. It doesn't use access.stet to say who's allowed, or a mistake there would be here too.
import error
import server/members { Members }
import ./auction { OpenedBid }
import ./bidding { Bids }
import ./draft { Board }
import ./draft_routes { Prospects, Ranking }
import ./free_agent_routes { BidList, FreeAgents }
import ./league { League }
import ./league_routes { LeagueView, TeamView }
import ./picks { TeamId }
import ./season_routes { PastBids }
import ./seasons { Report }
import ./state { PastBidsKey, State, TradeKey }
import ./trade_routes { TradeView, Trades, Wanted }
import ./trades { Trade }

// Each of those routes, with its inputs. Add a case for each new one.
pub type Page =
  | league
  | team(TeamId)
  | prospects
  | board
  | free_agents
  | bids
  | report(Int)
  | past_bids(Int)
  | trade(Text)
  | trades(Wanted)

pub data Get { viewer_id: Text, league_id: Text, page: Page, people: Members }

type Reply =
  | league(LeagueView)
  | team(TeamView)
  | prospects(Prospects)
  | board(Ranking)
  | free_agents(FreeAgents)
  | bids(BidList)
  | report(Report)
  | past_bids(PastBids)
  | trade(TradeView)
  | trades(Trades)
  | refused(error.Error)

fn reply_to(get: Get, state: State) -> Reply {
  (viewer, id) = (get.viewer_id[..], get.league_id[..])
  {
    match get.page {
      :league => Reply.league(league_routes.league_for(state, viewer, id, get.people))
      :team(team) => :team(league_routes.team_for(state, viewer, id, team))
      :prospects => :prospects(draft_routes.prospects_for(state, viewer, id))
      :board => :board(draft_routes.board_for(state, viewer, id))
      :free_agents => :free_agents(free_agent_routes.free_agents_for(state, viewer, id))
      :bids => :bids(free_agent_routes.bids_for(state, viewer, id))
      :report(season) => :report(season_routes.report_for(state, viewer, id, season))
      :past_bids(season) => :past_bids(season_routes.past_bids_for(state, viewer, id, season))
      :trade(trade_id) => :trade(trade_routes.trade_for(state, viewer, id, trade_id))
      :trades(wanted) => :trades(trade_routes.trades_for(state, viewer, id, wanted))
    }
  } catch refusal {
    :refused(refusal)
  }
}

spec fn manages(state: State, member_id: Str, league_id: Str, team: TeamId) -> Bool {
  state.leagues.row(league_id) is some(league) and league.is_managed_by(team, member_id)
}

spec fn is_outsider(state: State, member_id: Str, league_id: Str) -> Bool {
  state.leagues.row(league_id)?.commissioner != member_id
    and (every team: TeamId { not manages(state, member_id, league_id, team) })
}

// Whatever a league holds, and whether or not it exists, an outsider gets the same plain 404.
pub fn outsider_sees_nothing(state: State, get: Get) -> ProofOnly<Bool> fails nothing {
  claim result

  reply = reply_to(get, state)
  not_found = Reply.refused(error.not_found())
  proof_only(not is_outsider(state, get.viewer_id, get.league_id) or identical(reply, not_found))
}

// Setting, changing or erasing a board makes no difference to anyone but that team's manager.
pub fn board_changes_no_reply(
  edit state: State,
  get: Get,
  league_id: Str,
  team: TeamId,
  board: Board?,
) -> ProofOnly<Bool> fails nothing {
  claim result

  before = reply_to(get, state)
  if board is some(ranked) {
    state.boards.put((league_id, team), ranked)
  } else {
    state.boards.remove((league_id, team))
  }

  after = reply_to(get, state)
  proof_only(manages(state, get.viewer_id, league_id, team) or identical(before, after))
}

// The same goes for a team's bids.
pub fn bids_change_no_reply(
  edit state: State,
  get: Get,
  league_id: Str,
  team: TeamId,
  bids: Bids?,
) -> ProofOnly<Bool> fails nothing {
  claim result

  before = reply_to(get, state)
  if bids is some(listed) {
    state.bids.put((league_id, team), listed)
  } else {
    state.bids.remove((league_id, team))
  }

  after = reply_to(get, state)
  proof_only(manages(state, get.viewer_id, league_id, team) or identical(before, after))
}

// A played season's list makes no difference to anyone but its sender, even a later manager of the
// team.
pub fn past_bids_change_no_reply(
  edit state: State,
  get: Get,
  key: PastBidsKey,
  bids: List<OpenedBid>?,
) -> ProofOnly<Bool> fails nothing {
  claim result

  before = reply_to(get, state)
  if bids is some(opened) { state.past_bids.put(key, opened) } else { state.past_bids.remove(key) }

  after = reply_to(get, state)
  (league_id, sender, team, _) = key
  proof_only(
    (get.viewer_id == sender and manages(state, sender, league_id, team))
      or identical(before, after)
  )
}

// The member has managed one of the offer's teams since before it was made.
spec fn is_party(league: League, member_id: Str, offer: Trade) -> Bool {
  any team: TeamId {
    offer.deal.spec_has_team(team)
      and league.is_managed_by(team, member_id)
      and league.teams.get(team) is some(details)
      and details.appointment <= offer.last_appointment
  }
}

pub spec fn is_hidden(state: State, member_id: Str, league_id: Str, offer: Trade?) -> Bool {
  trade = offer else return true
  league = state.leagues.row(league_id) else return true
  trade.status is not :completed and not is_party(league, member_id, trade)
}

// The member has no part in the offer, and being appointed from now on wouldn't give them one.
spec fn is_shut_out(league: League, member_id: Str, offer: Trade) -> Bool {
  not is_party(league, member_id, offer) and offer.last_appointment <= league.last_appointment
}

// A new offer shuts out all who don't manage one of its teams, and whoever is shut out stays so.
// guards/on_trades.stet proves this of every change.
pub spec fn lets_nobody_in(before: State, after: State) -> Bool {
  every key: TradeKey, member_id: Text {
    if after.trades.row(key) is some(offer)
        and before.leagues.row(key.0) is some(earlier)
        and after.leagues.row(key.0) is some(later) {
      was_out = if before.trades.row(key) is some(was) {
        is_shut_out(earlier, member_id, was)
      } else {
        every team: TeamId {
          not (offer.deal.spec_has_team(team) and earlier.is_managed_by(team, member_id))
        }
      }

      not was_out or is_shut_out(later, member_id, offer)
    }
  }
}

// Making, answering or removing an offer makes no difference to anyone outside it. A proof can't
// compare two walks of a table, so the list of trades is left to `trades_for`'s claim and to tests.
pub fn offer_changes_no_reply(
  edit state: State,
  get: Get,
  league_id: Str,
  trade_id: Str,
  offer: Trade?,
) -> ProofOnly<Bool> fails nothing {
  claim result

  if get.page is :trades(_) { return proof_only(true) }

  spec is_secret = is_hidden(
    state,
    get.viewer_id,
    league_id,
    state.trades.row((league_id, trade_id)),
  ) and is_hidden(state, get.viewer_id, league_id, offer)
  before = reply_to(get, state)
  if offer is some(trade) {
    state.trades.put((league_id, trade_id), trade)
  } else {
    state.trades.remove((league_id, trade_id))
  }

  after = reply_to(get, state)
  proof_only(not is_secret or identical(before, after))
}
