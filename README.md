# The Front Office League

An HTTP service for an invented basketball league in which the managers do all the dealing. They
trade players and conditional draft picks, among any number of teams and under a commissioner's
salary rules. They also release players, and make sealed bids for free agents. Each week the service
opens the bids, plays a season, draws the draft order, settles the conditions, holds the draft and
ages the players. NOTES.md has the league's smaller rules.

## Running it

    stet build
    tmp/main

It listens on 127.0.0.1:8080 and keeps its data in data/. `HOST`, `PORT` and `DATA` change those.
To watch a league without waiting a week, set `SEASON_LENGTH`, as in `SEASON_LENGTH=2m`.

**Set `JOIN_CODE` on any server that strangers can reach.** Without it, anyone can sign up and fill
the server's memory. With it, `POST /join` also needs that code. It has to have at least 16
characters, and should be random, since wrong guesses aren't slowed down. Logging in doesn't need it,
so changing it shuts no member out.

**Join only a league whose commissioner you trust.** They may replace a manager at once, even with
themselves. That lets them trade that team's players and picks, in trades that the whole league sees,
or release its players.

## A first trade

Ann founds a league, takes team 1 and invites Bo to team 2.

```sh
api() { curl -s "127.0.0.1:${PORT:-8080}$2" -H "Authorization: Bearer $1" ${3:+--json "$3"}; }
field() { python3 -c "import json, sys; print(json.load(sys.stdin)['$1'])"; }
join() { curl -s "127.0.0.1:${PORT:-8080}/join" -d "name=$1&password=a+long+password" | field token; }

ann=$(join ann) bo=$(join bo)
league=/leagues/$(api $ann /leagues '{"name": "Night Shift", "teams": 8}' | field id)
api $ann /invitations/accept "$(api $ann $league/teams/1/invitation '{}')"
api $bo /invitations/accept "$(api $ann $league/teams/2/invitation '{}')"
```

She offers her first-round pick for his second-rounder. If hers lands in the top four she keeps it,
and he gets her next one.

```sh
trade=$(api $ann $league/trades '{
  "protected_picks": [{"from": 1, "to": 2, "terms": [
    {"season": 1, "round": 1, "keep_top": 4},
    {"season": 2, "round": 1}
  ]}],
  "picks": [{"from": 2, "to": 1, "pick": {"team": 2, "season": 1, "round": 2}}]
}' | field id)
api $bo $league/trades/$trade/accept '{}'
api $ann $league/teams/1 | field owes
```

A trade may have any of three lists, of which the last is shorthand for the second:

| List | An entry |
|-|-|
| `players` | `{"player": 12, "from": 1, "to": 2}` |
| `picks` | `{"pick": {"team": 1, "season": 3, "round": 1}, "from": 1, "to": 2, "when": [{"season": 3, "first": 5, "last": 8}]}` |
| `protected_picks` | As above. Add `"team"` if the picks were first another team's |

A pick moves only if its original team lands from `first` to `last` in every draft that `when` lists.
Either end may be left out. To pass on a pick that you were promised, copy its `pick` and `when` from
your team's `owns`, and narrow them if you like.

## Free agency

Bo releases his best player. Half of that salary stays on his payroll, as `dead_money`, until the
contract would have ended. Ann bids for him, and learns who got him from the season's `signings`.

```sh
star=$(api $bo $league/teams/2 | python3 -c "import json, sys; print(json.load(sys.stdin)['players'][0]['id'])")
api $bo $league/players/$star/release '{}' | field dead_money
api $ann $league/free-agents
curl -s -X PUT "127.0.0.1:${PORT:-8080}$league/bids" -H "Authorization: Bearer $ann" \
  --json '{"bids": [{"player": '$star', "salary": 40000000, "seasons": 2}]}'
```

A bid is taken even if the team has no room for it yet, and loses if it still has none at the
auction. A team that a signing would leave over the soft cap can only pay $1,000,000.

Once the season is played, `api $ann $league/seasons/1/bids` shows Ann her list, in the order that she
sent it. Each bid's `outcome` is the first of these that was true when its player came up, counting
earlier signings:

| Outcome | Meaning |
|-|-|
| `signed` | He signed for this bid |
| `too_many_players` | The team already had `max_players` |
| `over_hard_cap` | The bid would have left it over the hard cap |
| `over_soft_cap` | The bid would have left it over the soft cap, and wasn't for exactly $1,000,000 |
| `outbid` | The team could honor the bid, but another was better or won the tie |

Bids stay sealed to everyone but their sender, so the team's later managers get `{"bids": []}` for
that season.

## Routes

Send the token from `/join` or `/login` as a bearer token. A refusal has an `error` code and a
`message`. `…` stands for `/leagues/:league_id`.

| Route | Who | What |
|-|-|-|
| `POST /join` | anyone | Takes `name`, `password` and, if the server has one, `join_code`, as a form or JSON |
| `POST /login` | anyone | Takes `name` and `password` |
| `POST /logout`, `DELETE /me` | a member | Ends the session, or the account |
| `POST /leagues` | a member | Founds one, from `name`, `teams` (2 to 30) and optional `rules` |
| `GET /leagues` | a member | Their leagues. Pass a page's `next` as `?from=` |
| `POST /invitations/accept` | a member | Takes a team, by its invitation's `code` |
| `GET …` | the league | Teams, payrolls, rules, and when the season is played |
| `GET …/teams/:team` | the league | Its players, contracts and `dead_money`, and the picks that it `owns` and `owes` |
| `GET …/prospects` | the league | The newcomers in the coming draft |
| `GET …/seasons/:season` | the league | Signings, standings, playoffs, draft, settled conditions and departures |
| `GET …/trades`, `GET …/trades/:id` | the league | Completed trades, and the caller's offers. Takes `?status=` (`open`, `completed` or `called_off`) and `?from=` |
| `POST …/trades` | a manager | Proposes a trade, which counts as accepting it |
| `POST …/trades/:id/accept`, `POST …/trades/:id/call-off` | its teams | The last acceptance makes the trade |
| `GET …/board`, `PUT …/board` | a manager | Their ranking for the draft, as `{"prospects": [ids]}` |
| `GET …/free-agents` | the league | The pool, best first, with what each is `asking` |
| `POST …/players/:id/release` | a manager | Moves one of their players to the pool, and replies with the team's page |
| `GET …/bids`, `PUT …/bids` | a manager | Their sealed bids, as `{"bids": [{"player": 12, "salary": 5000000, "seasons": 2}]}` |
| `GET …/seasons/:season/bids` | a manager | The bids that they had in a played season's auction, each with its `outcome` |
| `POST …/teams/:team/invitation` | commissioner | Makes a code that works once |
| `DELETE …/teams/:team/manager` | commissioner, or that manager | Leaves the team with no manager or invitation |
| `PUT …/rules`, `PUT …/next-rules` | commissioner | Changes the salary rules that it names, now or from next season, and replies with all five |
| `DELETE …` | commissioner | Closes the league and removes its data |

These are the salary rules, with the value that each takes if it's left out at the founding:

| Rule | Default | Meaning |
|-|-|-|
| `hard_cap` | 140000000 | No payroll, which includes dead money, is ever over this many dollars |
| `soft_cap` | 110000000 | A team that a trade leaves over this has to match salaries, and one that a signing would can only pay the minimum |
| `match_percent` | 125 | Such a team takes in at most this share of the salary that it sends out |
| `min_players`, `max_players` | 10, 15 | A roster's size, which can be set from 5 to 20 |

## What's proved, checked and tested

**Proved of everything that's saved,** whichever route or job saves it:
- Every roster, with its dead money, is within the hard cap and the roster sizes.
- A player is in one place at most, and there once: a roster, the pool or the prospects.
- A league has each team's picks for the next five drafts. Each has exactly one owner, however the
  drafts turn out, and no longer depends on a draft that has been held.
- Only a team's manager accepts for it, a trade is completed only once all its teams have, and its
  terms never change.
- An offer belongs only to the managers that its teams had when it was made. It never passes to a
  later manager, or to one who leaves and comes back.
- A trade is proposed, accepted or completed only while all of those managers still have their teams
  and their accounts.
- Nobody becomes a manager while the league's commissioner is a deleted account.
- Between seasons, rosters, the pool, picks and dead money change only in a completed trade, or when
  a team's own manager releases one player. A completed trade is saved with all of its moves, and no
  others.
- Only a team's manager bids for it. The list for the coming auction is erased when that manager
  leaves the team, the season is played or the league is closed.
- Each signing in a report is on just the terms of a bid that its team had in.
- A played season's list of bids is the one that the team's manager had in that auction, in the same
  order. Every team that signed a player has its list saved. The list never changes, and is removed
  only once its league is closed, or by its sender, as when they delete their account.
- A saved bid shows `signed` just if that season's `signings` gives that player to its team. Any other
  outcome is the first reason that applied, counting the signings of those who come before him in
  the pool. `outbid` also means that another team signed him for more, or for as much and at least
  as many seasons.
- A season's report never changes while its league is open.
- A change to a league's managers, rules, players or picks touches no other league.

**Proved of the game,** for every input:
- A trade goes through only if it's fair. That is, its teams have what they send, every roster ends
  within the rules, including salary matching, and no pick is promised twice under conditions that
  could both come true. Dead money counts toward both caps, isn't salary sent out, and doesn't move.
- Any of its teams can propose or accept a fair trade, unless it's refused as `too_many_shares`. (A
  share is the part of a pick that one team owns under one set of conditions.) That can't happen if
  the trade names each pick once, and each is in nine shares or fewer.
- Accepting a trade changes no roster or pick until every team in it has accepted. Then each player
  and pick goes where the trade says, and nothing else changes. A refused acceptance changes nothing.
- A `protected_picks` entry stands for moves that convey the first pick that isn't kept, and only
  that one.
- A draft has each of its season's picks exactly once. Each slot goes to its pick's one owner for
  the position where it landed, and no prospect is chosen twice. Later picks keep the owners that
  they were promised to, given where their team landed, and a new pick is its own team's.
- However the drafts turn out, `owns` lists each pick that the team would get, and `owes` each of
  its own that it would lose and to whom. Exactly one entry's `when` comes true for each such pick,
  and none for any other pick.
- The lottery only reorders the teams.
- However late a season is played, up to the year 10000, the calendar gives the next one the first of
  the league's usual times that's at least half a season's length away.
- A release goes through just if the team has the player, and more than `min_players`. It moves him
  to the pool, adds half his salary to the team's dead money for the seasons that he had left, and
  changes nothing else.
- A list of bids that's within the limits on size, salary and seasons passes just if each is for a
  different free agent, at his asking price or more, and the team isn't still paying him.
- A free agent signs if any team can honor its bid for him. No such bid offers more than he signs
  for, or as much for more seasons. The auction adds its signings to their teams' rosters, and changes
  them in no other way.
- The function that chooses the best bid breaks any remaining tie by the lower payroll, and then the
  lower team number. That the auction breaks those ties as it says is only tested.

**Proved of the GET routes under a league,** refusals included:
- An outsider gets the same 404 from each, whether or not the league exists.
- A draft board, or a list of bids for the coming auction, makes no difference to any reply, except
  to its team's manager.
- A played season's list makes no difference to any reply, except to its sender while they manage that
  team. The list that they're shown is the one that was saved.
- An offer that isn't completed makes no difference to anyone but those that it belongs to, who have
  managed one of its teams since it was made. For the list of trades, it's only proved that the offer
  isn't on it.

**Proved of sign-up:** every sign-up has passed the join code's check, which accepts just the exact
code, or anything if the server has none. package.stet rules out server/members' other ways to make
an account.

**Where the proofs stop:**
- They trust the store to keep what it's given, and say nothing of a call that panics or runs out of
  CPU time. A change that does either saves nothing.
- Those on saved players, picks and outcomes show that an empty store starts out right and that every
  change keeps it so. They don't test data as it's loaded.
- Except where they mention accounts, a deleted one counts as a manager or commissioner until it's
  cleaned up, a moment later.
- In data from before the server recorded the order in which managers came, a sitting manager is taken
  to have been there for all of their team's offers.
- Those on secrets trust each handler to pass on the real caller, cover the routes that are listed
  in src/privacy.stet, and say nothing of timing.

**Checked on every change,** so that a bug would save nothing:
- Only a team's manager ranks its prospects.
- Only the commissioner sets the rules or invites a manager.
- A season is played once, no earlier than it's due. Its saved report has each of the draft's picks
  once, with its owner.
- A free agent who joins a team in a season is in that report's `signings`, with that team.
- A bid that's saved as `signed` is in the report's `signings`, and no other is. The proof of this
  doesn't cover data as it's loaded, so it's checked too.

**Only tested:**
- That the routes turn a request into the trade that it asks for, and let a fair one through. They
  also refuse a trade that's over a limit.
- That a pick has 100 shares at most, and that `too_many_shares` is given only over the limit.
- That a deleted member leaves every league, and that their invitations don't pass to their heir.
- That a write saves no trade that it doesn't change.
- That the weekly job saves the season that was played, and the calendar's time for the next.
- That a change to the salary rules keeps those that it leaves out.
- That a manager can leave, even a league that's at its limit on offers, and that their open trades
  are then called off and their draft board erased. The longest 3,000 offers need about 130 MB of free
  memory for that.
- That writes, `GET /leagues` and the paging of trades give no secret away. The replies that go to
  a rival, the commissioner, a former manager and a successor are compared with and without the
  secrets.
- That a release or a list of bids is the one that the request asked for, and that a list is saved
  only if it passes, and is then kept until the auction.
- That a deleted account's bids don't count while it waits to be cleaned up.
- That the auction gets every standing bid, takes each free agent in turn, and comes before the
  games. Its signings are compared with a plain model's.
- That a team whose bids all lost has them saved too, and when a manager or the commissioner is
  refused a season's outcomes.
- That past bids are erased when their league closes or their sender's account is deleted, and not
  when a manager leaves a team.
- That dead money runs down each season and is forgiven only when it has to be, and who joins the
  pool, ages in it and leaves it after a season.
- That managers who stay go on seeing their offers.
- That a repeated proposal, list of bids, board or acceptance of an invitation gets its first reply
  only when NOTES.md says.
- That the join code is read rightly from the setting and the request, that a refusal doesn't show
  whether a name is taken, and that the code is in no reply, log or file.
- That `in_words` and `settled` show conditions rightly.
- That a rookie joins the slot's owner, and that a season loses track of nobody. Also games, lottery
  odds, draft boards, asking prices, aging and who is cut.
- That a trade or a season is saved whole through races, crashes and disk faults.
