// Why a trade, a release, a bid or a rule is refused, in words for the caller. 400 means that it
// could never work, and 409 that it doesn't as the league stands.
import error { Error, Sentence }
import ./bidding { BadBid }
import ./conditions { horizon }
import ./league { PickId }
import ./pick_moves { BadPickMove, max_shares }
import ./picks { TeamId }
import ./player_moves { BadPlayerMove }
import ./players { PlayerId }
import ./releases { NotOnRoster }
import ./salary { RulesBroken }
import ./trades { BadAnswer, BadDeal }

// Runs `action`, and turns the game's failures into replies.
pub fn explained<T: Owned>(
  action: fn() -> T fails BadDeal | BadAnswer | BadPlayerMove | BadPickMove | NotOnRoster | BadBid | RulesBroken,
) -> T {
  action() catch e {
    fail match e {
      BadDeal(it) => of_deal(it)
      BadAnswer(it) => of_answer(it)
      BadPlayerMove(it) => of_player_move(it)
      BadPickMove(it) => of_pick_move(it)
      NotOnRoster(it) => not_on_roster(it.player, it.team)
      BadBid(it) => of_bid(it)
      RulesBroken(it) => of_broken_rules(it)
    }
  }
}

fn of_deal(problem: BadDeal) -> Error {
  match problem {
    :nothing_moves => error.bad_request("a trade needs a player or a pick", code: "nothing_moves")
    :no_such_team(team) => error.bad_request("there's no team {team}", code: "no_such_team")
    :to_itself(team) => error.bad_request("team {team} can't trade with itself", code: "to_itself")
  }
}

fn of_answer(problem: BadAnswer) -> Error {
  match problem {
    :not_a_party => error.forbidden("your team isn't part of that trade", code: "not_a_party")
    :closed(status) => error.conflict("that trade's status is {status}", code: "trade_closed")
  }
}

fn not_on_roster(player: PlayerId, team: TeamId) -> Error {
  error.conflict("player {player} isn't on team {team}", code: "not_on_roster")
}

fn of_player_move(problem: BadPlayerMove) -> Error {
  match problem {
    :not_on_roster(move) => not_on_roster(move.player, move.from)
    :moved_twice(player) => error.bad_request("player {player} moves twice", code: "moved_twice")
  }
}

fn named(pick: PickId) -> Sentence {
  "team {pick.team}'s round {pick.round} pick in season {pick.season}"
}

fn of_pick_move(problem: BadPickMove) -> Error {
  match problem {
    :no_such_pick(pick) => error.conflict(
      "{named(pick)} isn't in this league's next {horizon} drafts",
      code: "no_such_pick",
    )
    :season_out_of_reach(pick) => error.bad_request(
      "a condition on {named(pick)} has to be about a draft to come, and no later than its own",
      code: "season_out_of_reach",
    )
    :never_true(pick) =>
      error.bad_request("the conditions on {named(pick)} can't come true", code: "never_true")
    :not_theirs(pick, from, owner) => error.conflict(
      "team {from} can't promise {named(pick)}, since under those conditions it may be team {owner}'s",
      code: "not_theirs",
    )
    :promised_twice(pick) => error.bad_request(
      "{named(pick)} is promised twice, under conditions that could both come true",
      code: "promised_twice",
    )
    :too_many_shares(pick) => error.conflict(
      "{named(pick)} would be cut into more than {max_shares} shares",
      code: "too_many_shares",
    )
  }
}

fn of_bid(problem: BadBid) -> Error {
  match problem {
    :listed_twice(player) =>
      error.bad_request("player {player} is listed twice", code: "listed_twice")
    :not_a_free_agent(player) =>
      error.conflict("player {player} isn't a free agent", code: "not_a_free_agent")
    :below_asking(player) =>
      error.conflict("player {player} is asking for more", code: "below_asking")
    :still_paying(player) =>
      error.conflict("your team is still paying player {player}", code: "still_paying")
  }
}

fn of_broken_rules(problem: RulesBroken) -> Error {
  team = problem.team
  match problem.breach {
    :too_few_players =>
      error.conflict("team {team} would have too few players", code: "too_few_players")
    :too_many_players =>
      error.conflict("team {team} would have too many players", code: "too_many_players")
    :over_hard_cap =>
      error.conflict("team {team} would be over the hard cap", code: "over_hard_cap")
    :salaries_unmatched => error.conflict(
      "team {team} would be over the soft cap, and takes in too much salary for what it sends",
      code: "salaries_unmatched",
    )
  }
}
