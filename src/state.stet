// The stored data, and the rules that every change to it has to follow.
import server/saved_state { Tx }
import server/store
import ./league { League }

pub const max_leagues_per_commissioner = 20

pub data LeagueIndexes { commissioner: store.Index<Text> }

pub LeagueIndexes is store.Indexes<Text, League> {
  fn add_keys(edit self, _id: Text, league: League) { @commissioner.add(league.commissioner) }
}

pub type State {
  pub leagues: store.Table<Text, League, store.InMemory, LeagueIndexes> = store.Table(),
}

pub State is store.Tables

pub const database = saved_state.Database<State>.new()

// Called as a member whose account has been deleted.
pub fn State.remove_member(edit self, edit tx: Tx, _member_id: Str) {
  State { leagues: _ } = self  // A new table won't compile until it's listed here.
  for id in @leagues.all_with_key(it => it.commissioner, tx.user_id).keys() { @leagues.remove(id) }
}

pub State is saved_state.Stored {
  keeps_members = true

  // The routes refuse all of these themselves. This is for the day that one has a bug.
  fn rules(before: State, after: State, edit tx: Tx) {
    State { leagues } = after  // A new table won't compile until it's listed here.

    only_commissioner = leagues.all_changes(before.leagues, (_, was, now) => {
      (was?.commissioner else now?.commissioner) == tx.user_id
    })

    tx.guard_rule("only its commissioner changes a league", only_commissioner)
  }
}
