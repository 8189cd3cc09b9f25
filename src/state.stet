// The stored data, and what it means for that to be sound. guards.stet has the rules on how it may
// change.
import server/saved_state { Tx }
import server/store
import ./auction { OpenedBid }
import ./bidding { Bids }
import ./draft { Board }
import ./guards
import ./league { League }
import ./picks { TeamId }
import ./seasons { Report }
import ./trades { Trade }

pub const max_leagues_per_commissioner = 20

pub data LeagueIndexes {
  commissioner: store.Index<Text>,
  member: store.Index<Text>,
  invitation: store.Index<Text>,
  plays_at: store.Due,
}

pub LeagueIndexes is store.Indexes<Text, League> {
  fn add_keys(edit self, _id: Text, league: League) {
    @plays_at.add(league.plays_at)
    @commissioner.add(league.commissioner)
    @member.add(league.commissioner)
    for _, team in league.teams {
      match team.desk {
        :managed(manager) => if manager != league.commissioner { @member.add(manager) }
        :invited(hash) => @invitation.add_unique(hash)
        :vacant => {}
      }
    }
  }
}

pub type TradeKey = (Text, Text)  // a league's id and a trade's

pub data TradeIndexes {
  proposer: store.Index<(Text, Int, Int)>,  // by league, season and team
  unfinished: store.Index<Text>,            // Those that are open or were called off, by league.
}

pub TradeIndexes is store.Indexes<TradeKey, Trade> {
  fn add_keys(edit self, key: TradeKey, trade: Trade) {
    @proposer.add((key.0, trade.season, trade.proposed_by))
    if trade.status is not :completed { @unfinished.add(key.0) }
  }
}

pub data ClosedIndexes { sweep_at: store.Due }

pub ClosedIndexes is store.Indexes<Text, Moment> {
  fn add_keys(edit self, _league_id: Text, sweep_at: Moment) { @sweep_at.add(sweep_at) }
}

// A league, the member who sent a list of bids, the team that it was for, and the season. The
// member is part of the key so that the team's later managers can't find the list.
pub type PastBidsKey = (Text, Text, TeamId, Int)

pub data PastBidsIndexes { sender: store.Index<Text> }

pub PastBidsIndexes is store.Indexes<PastBidsKey, List<OpenedBid>> {
  fn add_keys(edit self, key: PastBidsKey, _bids: List<OpenedBid>) { @sender.add(key.1) }
}

// Every key begins with a league's id.
pub type State {
  pub leagues: store.Table<Text, League, store.InMemory, LeagueIndexes> = store.Table(),
  pub trades: store.Table<TradeKey, Trade, store.InMemory, TradeIndexes> = store.Table(),
  pub boards: store.Table<(Text, TeamId), Board> = store.Table(),  // for the coming draft
  pub bids: store.Table<(Text, TeamId), Bids> = store.Table(),     // for the coming auction
  pub past_bids: store.Table<PastBidsKey, List<OpenedBid>, store.InMemory, PastBidsIndexes> =
    store.Table(),
  pub seasons: store.Table<(Text, Int), Report> = store.Table(),  // by season
  pub closed: store.Table<Text, Moment, store.InMemory, ClosedIndexes> = store.Table(),
}

pub State is store.Tables

pub const database = saved_state.Database<State>.new()

pub fn State.league(self, id: Str) -> League {
  @leagues.get(id) else panic("the caller has found the league")
}

// Leaves a team without a manager or an invitation. The next manager isn't bound by what this one
// accepted or bid, so the team's open trades are called off and its bids erased.
pub fn State.vacate(edit self, league_id: Str, team: TeamId) {
  _ = @leagues.update(league_id, league => league.set_desk(team, :vacant))
  @boards.remove((league_id, team))
  @bids.remove((league_id, team))
  spec earlier = @trades
  for key in @trades.all_with_key(it => it.unfinished, league_id).keys() {
    invariant every other: TradeKey {
      other.0 == league_id or identical(@trades.row(other), earlier.row(other))
    }

    // `update` saves a row even if it's unchanged, so other trades are only read.
    if @trades.read(key, it => it.status is :open and it.deal.has_team(team)) != true { continue }
    _ = @trades.update(key, trade => {
      trade.call_off(team) catch _ { panic("it's open, and the team is part of it") }
    })
  }
}

// Nobody can reach the league after this. Its history may be long, so `sweep` removes that later.
pub fn State.close(edit self, league_id: Str, now: Moment) {
  @leagues.remove(league_id)
  _ = @boards.remove_range(:under(league_id))
  _ = @bids.remove_range(:under(league_id))
  @closed.insert(league_id, now)
}

const rows_per_sweep = 1_000

// Removes some of a closed league's history, and is due again until there's none left.
pub fn State.sweep(edit self, edit tx: Tx, league_id: Str) {
  if @leagues.has(league_id) { panic("a closed league's id is never used again") }

  _ = @trades.remove_range(:under(league_id), rows_per_sweep)
  _ = @seasons.remove_range(:under(league_id), rows_per_sweep)
  _ = @past_bids.remove_range(:under(league_id), rows_per_sweep)
  rows_left = @trades.count_under(league_id)
    + @seasons.count_under(league_id)
    + @past_bids.count_under(league_id)
  if rows_left == 0 { @closed.remove(league_id) } else { @closed.put(league_id, tx.now + 1ms) }
}

// Called as a member whose account has been deleted. It erases some of their past bids or takes
// them out of one of their leagues, or returns false if there's nothing left. Their team plays on.
// A league that they ran passes to the manager of its lowest-numbered team, and is closed if
// there's none.
pub fn State.remove_member(edit self, edit tx: Tx, _member_id: Str) -> Bool {
  // A new table won't compile until it's listed here.
  State { leagues: _, trades: _, boards: _, bids: _, past_bids: _, seasons: _, closed: _ } = self

  // These may be in a league that the member has left.
  if @past_bids.all_with_key(it => it.sender, tx.user_id).limit(1).keys() is [key] {
    _ = @past_bids.remove_range(:under((key.0, tx.user_id)), rows_per_sweep)
    return true
  }

  [id] = @leagues.all_with_key(it => it.member, tx.user_id).limit(1).keys() else return false
  if @league(id).team_of(tx.user_id) is some(team) { @vacate(id, team) }

  var league = @league(id)
  if league.commissioner != tx.user_id { return true }
  if league.teams.filter_map((_, team) => team.manager()).first() is some(heir) {
    league.hand_over(heir)
    @leagues.put(id, league)
  } else {
    @close(id, tx.now)
  }

  true
}

// In every league, each player is in one place at most, and each pick has exactly one owner.
pub spec fn State.is_sound(self) -> Bool {
  every id: Text {
    if @leagues.row(id) is some(league) { league.is_sound() }
  }
}

pub proof fn new_state_is_sound() { claim State {}.is_sound() }

pub State is saved_state.Stored {
  keeps_members = true

  fn rules(before: State, after: State, edit tx: Tx) {
    // A new table won't compile until it's listed here.
    State { leagues: _, trades: _, boards: _, bids: _, past_bids: _, seasons: _, closed: _ } = after

    // Call these directly. A function in between would have to prove their rules by itself, unless
    // it had a `proved require` of its own, as this one does.
    guards.check_leagues(before, after, edit tx)
    guards.check_trades(before, after, edit tx)
    guards.check_seasons(before, after, edit tx)
    guards.check_bids(before, after, edit tx)
    guards.check_past_bids(before, after, edit tx)

    if not tx.skips_proof {
      proved require if before.is_sound() { after.is_sound() }
    }
  }
}
