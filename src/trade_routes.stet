// Proposing trades, and answering them.
import error
import json { Json }
import server/http { Created, Reply, Request, Response, SignedIn }
import server/members { Members }
import server/verbs { Verbs }
import ./access { Seat }
import ./league { League }
import ./picks { TeamId }
import ./privacy
import ./protections { ProtectedPick }
import ./refusals { explained }
import ./repeats
import ./state { State, database }
import ./trades { BadAnswer, Deal, PickMoves, PlayerMoves, Status, Trade, max_moves }

// From one team. A season, or a manager who leaves, ends a league's offers in one change, which has
// to stay short.
const max_offers_per_season = 100

pub fn add_routes(edit router: http.Router<Text>) {
  router.write("POST /leagues/:league_id/trades", propose)
  router.read("GET /leagues/:league_id/trades", list)
  router.read("GET /leagues/:league_id/trades/:trade_id", show)
  router.write("POST /leagues/:league_id/trades/:trade_id/accept", accept)
  router.write("POST /leagues/:league_id/trades/:trade_id/call-off", call_off)
}

pub data TradeView is Json {
  id: Text,
  season: Int,
  status: Status,
  proposed_by: TeamId,
  accepted_by: List<TeamId>,
  waiting_for: List<TeamId>,
  called_off_by: TeamId?,
  players: PlayerMoves,
  picks: PickMoves,
}

fn view(id: Str, trade: Trade) -> TradeView {
  TradeView {
    id,
    season: trade.season,
    status: trade.status,
    proposed_by: trade.proposed_by,
    accepted_by: trade.accepted_by,
    waiting_for: if trade.status is :open { trade.waiting_for() } else { [] },
    called_off_by: trade.called_off_by,
    players: trade.deal.players,
    picks: trade.deal.picks,
  }
}

data Proposal is Json {
  players: PlayerMoves = [],
  picks: PickMoves = [],
  protected_picks: List<ProtectedPick> = [],
}

fn Proposal.deal(self) -> Deal {
  moves = @picks + explained(() => @protected_picks.flat_map(it => it.moves()))
  picks = PickMoves.of(moves)
    else fail error.bad_request("a trade moves at most {max_moves} picks", code: "too_many_picks")
  Deal { players: @players, picks }
}

fn propose(
  caller: SignedIn<Text>,
  request: Request,
  league_id: Str,
  proposal: Proposal,
) -> Response {
  response = database.write(request, caller, (state, tx) => {
    seat = access.seat(state, tx.user_id, league_id)
    (league, team) = (seat.league, seat.own_team())
    deal = proposal.deal()
    trade = explained(() => trades.propose(league, deal, team))
    for party in deal.teams() {
      if not access.has_manager(league, party, tx.members) {
        fail error.conflict("team {party} has no manager to accept", code: "no_manager")
      }
    }

    offers = state.trades.count_by(it => it.proposer, (league_id, league.season, team))
    if offers >= max_offers_per_season {
      fail error.conflict("your team has made {offers} offers this season", code: "too_many_offers")
    }

    id = tx.new_id()
    state.trades.insert((league_id, id), trade)
    Created(view(id, trade)).respond()
  })

  repeats.checked(response, (state, stored) => {
    _ = trade_for(state, caller.id, league_id, repeats.first_reply<TradeView>(stored).id)
  })
}

pub data Wanted is http.Query { status: Status? = none, from: Text = "" }
pub data Trades is Json { trades: List<TradeView>, next: Text? }

fn list(caller: SignedIn<Text>, request: Request, league_id: Str, wanted: Wanted) -> Trades {
  database.read(request, state => trades_for(state, caller.id, league_id, wanted))
}

// The newest come first.
pub fn trades_for(state: State, viewer_id: Str, league_id: Str, wanted: Wanted) -> Trades {
  // Each entry shows one of the league's trades, which isn't hidden from the viewer.
  claim if succeeds {
    every it in result.trades {
      state.trades.row((league_id, it.id)) is some(trade)
        and it == view(it.id, trade)
        and not privacy.is_hidden(state, viewer_id, league_id, trade)
    }
  }

  seat = access.seat(state, viewer_id, league_id)
  rows = state.trades.all().under(league_id).reversed()
  page = rows.page(wanted.from, 50, ((_, id), trade) => listed(seat, wanted, id, trade))
  Trades { trades: page.items, next: page.next }
}

fn listed(seat: Seat, wanted: Wanted, id: Str, trade: Trade) -> TradeView? {
  claim if result is some(it) {
    it.id == id and it == view(id, trade) and seat.may_see(trade)
  }

  is_wanted = wanted.status is none or wanted.status == trade.status
  if is_wanted and seat.may_see(trade) { view(id, trade) } else { none }
}

fn show(caller: SignedIn<Text>, request: Request, league_id: Str, trade_id: Str) -> TradeView {
  database.read(request, state => trade_for(state, caller.id, league_id, trade_id))
}

pub fn trade_for(state: State, viewer_id: Str, league_id: Str, trade_id: Str) -> TradeView {
  view(trade_id, access.seat(state, viewer_id, league_id).trade(state, trade_id))
}

fn accept(caller: SignedIn<Text>, request: Request, league_id: Str, trade_id: Str) -> Response {
  response = database.write(request, caller, (state, tx) => {
    seat = access.seat(state, tx.user_id, league_id)
    var trade = seat.trade(state, trade_id), league = seat.league
    team = seat.own_team()
    explained(() => check_not_abandoned(trade, league, tx.members))
    explained(() => trade.accept(team, edit league))
    if trade.status is :completed { state.leagues.put(league_id, league) }
    state.trades.put((league_id, trade_id), trade)
    http.json_of(200, view(trade_id, trade))
  })

  repeats.checked(response, (state, _) => _ = trade_for(state, caller.id, league_id, trade_id))
}

// An offer ends as soon as one of its managers deletes their account, but it's saved as open until
// their clean-up calls it off. Meanwhile it gets the same refusal as it will afterward.
fn check_not_abandoned(trade: Trade, league: League, people: Members) {
  if trade.status is :open and not access.have_all_stayed(league, trade, people) {
    fail BadAnswer.closed(:called_off)
  }
}

fn call_off(caller: SignedIn<Text>, request: Request, league_id: Str, trade_id: Str) -> Response {
  response = database.write(request, caller, (state, tx) => {
    seat = access.seat(state, tx.user_id, league_id)
    var trade = seat.trade(state, trade_id)
    team = seat.own_team()
    explained(() => trade.call_off(team))
    state.trades.put((league_id, trade_id), trade)
    http.json_of(200, view(trade_id, trade))
  })

  repeats.checked(response, (state, _) => _ = trade_for(state, caller.id, league_id, trade_id))
}
