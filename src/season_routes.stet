// Playing each league's season when it's due, and showing what happened.
import error
import json { Json }
import settings
import server/http { Request, SignedIn }
import server/jobs
import server/members { Members }
import server/saved_state { Tx }
import server/verbs { Verbs }
import ./access
import ./auction { OpenedBid, OpenedBids }
import ./bidding { Bids }
import ./calendar { Calendar }
import ./dice
import ./draft { Board }
import ./league { League }
import ./picks { TeamId }
import ./seasons { Report }
import ./state { PastBidsKey, State, TradeKey, database }

pub fn add_routes(edit router: http.Router<Text>) {
  router.background(() => {
    jobs.when_due(database, state => state.leagues.times(it => it.plays_at), play_season)
  })

  router.read("GET /leagues/:league_id/seasons/:season", show)
  router.read("GET /leagues/:league_id/seasons/:season/bids", show_past_bids)
}

// The whole season is one change, so it happens once, and a trade comes either before it or after.
fn play_season(edit state: State, edit tx: Tx, league_id: Str) {
  var league = state.league(league_id), rng = dice.fresh()
  boards = take_boards(edit state, league_id)
  bids = take_bids(edit state, league_id, tx.members)

  (report, opened) = seasons.play(edit league, boards, bids, edit rng)
  league.plays_at = settings.Given<Calendar>.get().next_after(league.plays_at, tx.now)

  state.leagues.put(league_id, league)
  state.seasons.insert((league_id, report.season), report)
  save_past_bids(edit state, league_id, league, report.season, opened)
  lapse_offers(edit state, league_id)
}

fn take_boards(edit state: State, league_id: Str) -> Map<TeamId, Board> {
  var boards = Map<TeamId, Board>()
  for ((_league_id, team), board) in state.boards.remove_range(:under(league_id)) {
    boards[team] = board
  }

  boards
}

// Removes all of the league's lists, and returns those that count.
fn take_bids(edit state: State, league_id: Str, people: Members) -> Map<TeamId, Bids> {
  bids = standing_bids(state, league_id, people)
  _ = state.bids.remove_range(:under(league_id))
  bids
}

// A deleted account's list doesn't count, even if it hasn't been cleaned up yet.
fn standing_bids(state: State, league_id: Str, people: Members) -> Map<TeamId, Bids> {
  claim every team, listed in result { state.bids.row((league_id, team)) == listed }

  league = state.league(league_id)
  var bids = Map<TeamId, Bids>()
  for team, _ in league.teams {
    if not access.has_manager(league, team, people) { continue }
    bids[team] = state.bids.get((league_id, team)) else continue
  }

  bids
}

// Saves each team's opened list for its manager, who sent it.
fn save_past_bids(
  edit state: State,
  league_id: Str,
  league: League,
  season: Int,
  opened: OpenedBids,
) {
  spec earlier = state.past_bids
  for team, listed in opened {
    // Each team so far has its list in a new row, and no other row has changed.
    invariant every key: PastBidsKey {
      (its_league, its_sender, its_team, its_season) = key
      if its_league == league_id
          and its_season == season
          and league.manager_of(its_team) == its_sender
          and opened.has(its_team)
          and not _rest.has(its_team) {
        earlier.row(key) is none and state.past_bids.row(key) == opened.get(its_team)
      } else {
        identical(state.past_bids.row(key), earlier.row(key))
      }
    }

    // Each team so far had a manager, so none of their lists was left out.
    invariant every other, _ in opened { _rest.has(other) or league.manager_of(other) is not none }

    sender = league.manager_of(team) else panic("only a manager's bids stand")
    state.past_bids.insert((league_id, sender, team, season), listed)
  }
}

// Offers don't outlast a season, since their players have aged and their conditions may have been
// settled.
fn lapse_offers(edit state: State, league_id: Str) {
  spec earlier = state.trades
  for key in state.trades.all_with_key(it => it.unfinished, league_id).keys() {
    // No other league's trade has changed.
    invariant every other: TradeKey {
      (its_league, _) = other
      its_league == league_id or identical(state.trades.row(other), earlier.row(other))
    }

    state.trades.remove(key)
  }
}

fn show(caller: SignedIn<Text>, request: Request, league_id: Str, season: Int) -> Report {
  database.read(request, state => report_for(state, caller.id, league_id, season))
}

pub fn report_for(state: State, viewer_id: Str, league_id: Str, season: Int) -> Report {
  _ = access.seat(state, viewer_id, league_id)
  error.found(state.seasons.get((league_id, season)))
}

pub data PastBids is Json { bids: List<OpenedBid> }

fn show_past_bids(
  caller: SignedIn<Text>,
  request: Request,
  league_id: Str,
  season: Int,
) -> PastBids {
  database.read(request, state => past_bids_for(state, caller.id, league_id, season))
}

pub fn past_bids_for(state: State, viewer_id: Str, league_id: Str, season: Int) -> PastBids {
  claim if succeeds {
    state.leagues.row(league_id)?.team_of(viewer_id) is some(team)
      and result.bids == (state.past_bids.row((league_id, viewer_id, team, season)) else [])
  }

  team = access.seat(state, viewer_id, league_id).own_team()
  if not state.seasons.has((league_id, season)) { fail error.not_found() }
  PastBids { bids: state.past_bids.get((league_id, viewer_id, team, season)) else [] }
}
