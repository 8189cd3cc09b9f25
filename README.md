# The Front Office League

This is an HTTP service that runs an invented basketball league, for people who want to do the
dealing and leave the games to a computer. Each of them manages a team. They trade players and draft
picks among any number of teams, release players, and make sealed bids for free agents, all under
salary rules that the league's commissioner sets.

A draft pick is a turn at choosing a newcomer. It can be promised seasons ahead and with conditions,
such as "we keep it if it lands in the top four", which makes it a *protected* pick. Each week the
service opens the bids, plays a season, draws the draft order, settles those conditions, holds the
draft and ages the players.

NOTES.md has the league's smaller rules, and AGENTS.md shows a programmer around the code.

## Running it

`stet build` builds the server, and `tmp/main` starts it. It listens on 127.0.0.1:8080 and keeps its
data in data/. The variables `HOST`, `PORT` and `DATA` change those. A season lasts a week, unless
`SEASON_LENGTH` gives another length, from `1s` to `364d`. Leave the server about 130 MB of spare
memory, which it needs when a manager leaves a league that has 3,000 of the longest offers.

**Set `JOIN_CODE` on any server that strangers can reach.** Without it, anyone can sign up and fill
the server's memory. With it, `POST /join` also needs that code. It has to have at least 16
characters, and should be random, since wrong guesses aren't slowed down. Logging in doesn't need it,
so changing it shuts no member out.

**Join only a league whose commissioner you trust.** They may replace a manager at once, even with
themselves. That lets them trade that team's players and picks, in trades that the whole league sees,
or release its players.

## A first season

This example needs curl and python3. Paste its blocks into one shell, in order. The first starts a
server with two-minute seasons and throwaway data, and defines three helpers. `api` calls a route
with a member's token, `show` prints part of a reply, and `sign_up` prints a new member's token.

```sh
stet build
DATA=$(mktemp -d) SEASON_LENGTH=2m tmp/main > example.log 2>&1 &
server=$! url=127.0.0.1:${PORT:-8080}
until curl -sf -o /dev/null $url/healthz; do sleep 1; done

api() { token=$1 route=$2; shift 2; curl -s -w '\n' $url$route -H "Authorization: Bearer $token" "$@"; }
show() { python3 -c "import json, sys; r = json.load(sys.stdin); print($1)"; }
sign_up() { curl -s $url/join -d "name=$1&password=a+long+password" | show 'r["token"]'; }
```

Ann founds a league, which makes her its commissioner, and sets its caps high enough for any deal
below. She takes team 1, and invites Bo to team 2. **They now have two minutes to deal.**

```sh
ann=$(sign_up ann) bo=$(sign_up bo)
league=/leagues/$(api $ann /leagues --json '{
  "name": "Night Shift", "teams": 8, "rules": {"hard_cap": 400000000, "soft_cap": 400000000}
}' | show 'r["id"]')
api $ann /invitations/accept --json "$(api $ann $league/teams/1/invitation -X POST)"
api $bo /invitations/accept --json "$(api $ann $league/teams/2/invitation -X POST)"
```

She offers her first-round pick for his second-rounder. If hers lands in the top four she keeps it,
and he gets her next one. Bo accepts, so the trade is `completed`, and her team's page shows the two
picks that she may owe.

```sh
trade=$(api $ann $league/trades --json '{
  "protected_picks": [{"from": 1, "to": 2, "terms": [
    {"season": 1, "round": 1, "keep_top": 4},
    {"season": 2, "round": 1}
  ]}],
  "picks": [{"from": 2, "to": 1, "pick": {"team": 2, "season": 1, "round": 2}}]
}' | show 'r["id"]')
api $bo $league/trades/$trade/accept -X POST | show 'r["status"]'
api $ann $league/teams/1 | show '[(it["pick"]["season"], it["in_words"]) for it in r["owes"]]'
```

Bo releases his best player. Half of that salary stays on his payroll, as `dead_money`, until the
contract would have ended. Ann bids for the player.

```sh
star=$(api $bo $league/teams/2 | show 'r["players"][0]["id"]')
api $bo $league/players/$star/release -X POST | show 'r["dead_money"]'
api $ann $league/bids -X PUT --json '{"bids": [{"player": '$star', "salary": 40000000, "seasons": 2}]}'
```

The last block waits for the season to be played. It then prints how Ann's bid fared, finds her
first-round pick in the season's report, and stops the server.

```sh
until api $ann $league/seasons/1 --fail > /dev/null; do sleep 5; done
api $ann $league/seasons/1/bids | show 'r["bids"][0]["outcome"]'
api $ann $league/seasons/1 | show 'next(it["slot"] for it in r["draft"] if it["slot"]["pick"]["team"] == 1)'
kill $server
```

    signed
    {'pick': {'team': 1, 'season': 1, 'round': 1}, 'position': 6, 'owner': 2}

The draft order differs from run to run. Here her pick landed sixth, so it went to Bo's team. When
it lands in the top four its `owner` is 1, and Bo gets her pick in season 2.

## Writing a trade

A trade may have any of three lists, of which the last is shorthand for the second:

| List | An entry |
|-|-|
| `players` | `{"player": 12, "from": 1, "to": 2}` |
| `picks` | `{"pick": {"team": 1, "season": 3, "round": 1}, "from": 1, "to": 2, "when": [{"season": 3, "first": 5, "last": 8}]}` |
| `protected_picks` | As above. Add `"team"` if the picks were first another team's |

A pick moves only if its original team lands from `first` to `last` in every draft that `when` lists.
Either end may be left out. To pass on a pick that you were promised, copy its `pick` and `when` from
your team's `owns`, and narrow them if you like.

## How a bid fares

A bid is taken even if the team has no room for it yet, and loses if it still has none at the
auction. Once the season is played, a manager can read their list again, in the order that they sent
it. Each bid's `outcome` is the first of these that was true when its player came up, counting
earlier signings:

| Outcome | Meaning |
|-|-|
| `signed` | He signed for this bid |
| `too_many_players` | The team already had `max_players` |
| `over_hard_cap` | The bid would have left it over the hard cap |
| `over_soft_cap` | The bid would have left it over the soft cap, and wasn't for exactly $1,000,000 |
| `outbid` | None of those kept the team from honoring the bid, but another was better or won the tie |

## Routes

Send the token from `/join` or `/login` as a bearer token. A refusal has an `error` code and a
`message`. `…` stands for `/leagues/:league_id`.

| Route | Who | What |
|-|-|-|
| `POST /join` | anyone | Takes `name`, `password` and, if the server has one, `join_code`, as a form or JSON |
| `POST /login` | anyone | Takes `name` and `password` |
| `GET /healthz` | anyone | Replies with 200 while the server is up |
| `POST /logout`, `DELETE /me` | a member | Ends the session, or the account |
| `POST /leagues` | a member | Founds one, from `name`, `teams` (2 to 30) and optional `rules` |
| `GET /leagues` | a member | Their leagues. Pass a page's `next` as `?from=` |
| `POST /invitations/accept` | a member | Takes a team, by its invitation's `code` |
| `GET …` | the league | Teams, payrolls, rules, and when the season is played |
| `GET …/teams/:team` | the league | Its players, contracts and `dead_money`, and the picks that it `owns` and `owes` |
| `GET …/prospects` | the league | The newcomers in the coming draft |
| `GET …/seasons/:season` | the league | Signings, standings, playoffs, draft, settled conditions and departures |
| `GET …/trades`, `GET …/trades/:id` | the league | Completed trades, and the caller's offers. Takes `?status=` (`open`, `completed` or `called_off`) and `?from=` |
| `POST …/trades` | a manager | Proposes a trade, which counts as accepting it |
| `POST …/trades/:id/accept`, `POST …/trades/:id/call-off` | its teams | The last acceptance makes the trade |
| `GET …/board`, `PUT …/board` | a manager | Their ranking for the draft, as `{"prospects": [ids]}` |
| `GET …/free-agents` | the league | The pool, best first, with what each is `asking` |
| `POST …/players/:id/release` | a manager | Moves one of their players to the pool, and replies with the team's page |
| `GET …/bids`, `PUT …/bids` | a manager | Their sealed bids, as `{"bids": [{"player": 12, "salary": 5000000, "seasons": 2}]}` |
| `GET …/seasons/:season/bids` | a manager | The bids that they had in a played season's auction, each with its `outcome` |
| `POST …/teams/:team/invitation` | commissioner | Makes a code that works once |
| `DELETE …/teams/:team/manager` | commissioner, or that manager | Leaves the team with no manager or invitation |
| `PUT …/rules`, `PUT …/next-rules` | commissioner | Changes the salary rules that it names, now or from next season, and replies with all five |
| `DELETE …` | commissioner | Closes the league and removes its data |

These are the salary rules, with the value that each takes if it's left out at the founding:

| Rule | Default | Meaning |
|-|-|-|
| `hard_cap` | 140000000 | No payroll, which includes dead money, is ever over this many dollars |
| `soft_cap` | 110000000 | A team that a trade leaves over this has to match salaries, and one that a signing would can only pay the minimum |
| `match_percent` | 125 | Such a team takes in at most this share of the salary that it sends out |
| `min_players`, `max_players` | 10, 15 | A roster's size, which can be set from 5 to 20 |

## What's proved, and what's only tested

`stet prove` shows that a rule holds for every input. `stet test --scripts` tries examples
and random cases, many of them on the real server with a simulated disk and clock.

**SPEC.md's three promises are proved.**

1. **A trade happens for all its teams or for none, and leaves every roster within the salary
   rules.** Nothing moves until each team's manager has accepted the same terms. The trade is then
   saved with all of its moves, and no others.
2. **No pick is promised twice under conditions that could both come true.** However the drafts turn
   out, each pick has one owner, and a protected pick conveys once at most.
3. **Every draft slot ends with exactly one owner,** the team that it was promised to. A draft has
   each of its picks once.

Beyond those:
- **Trades.** It's proved that the game allows a trade that breaks no rule, limits aside, and that
  no offer is completed after one of its managers has left. It's only tested that the routes apply
  those limits and make the trade that was asked for, and that a manager can always leave.
- **Your team.** It's proved that its roster is always within the hard cap and the roster sizes, that
  no player is in two places, and that between seasons only your trades and releases change it. It's
  also proved that `owns` and `owes` list its picks under their true conditions. Their `in_words`, how
  dead money runs down and the commissioner's changes of rules are only tested.
- **Bids.** It's proved that only you bid for your team, that a player signs on just the terms of a
  bid, and that each saved `outcome` is true. That every bid reaches the auction, and who wins a tie
  on both salary and seasons, are only tested.
- **Secrets.** It's proved that the GET routes under a league give an outsider 404, and show a draft
  board, a bid or an unfinished offer only to those that it belongs to. That writes, repeated
  requests, `GET /leagues` and the paging of trades give nothing away is only tested.
- **Seasons.** It's proved that a report never changes, and that the calendar leaves at least half a
  season to deal. That the weekly job follows the calendar and saves what was played is only tested,
  as are the games, the lottery's odds, which rookie joins a team, aging and cuts.
- **Accounts.** It's proved that every sign-up has passed the join code's check. That the code is read
  rightly and never leaks, and that a deleted account leaves all its leagues, are only tested.

A few rules aren't proved, but are checked on every change, so that a bug would save nothing. Only
the commissioner sets the rules or invites a manager, and only a team's manager sets its board. A
season is played once, when it's due, and its saved report has each slot's owner and each signing.

**Where the proofs stop:**
- They trust the store to keep what it's given. That a trade or a season is saved whole through
  races, crashes and disk faults is only tested.
- They say nothing of a call that panics or runs out of CPU time. Such a change saves nothing.
- They show that an empty store is right and that every change keeps it so, but nothing tests data
  as it's loaded.
- A deleted account counts as a manager or a commissioner until it's cleaned up, a moment later,
  except that its offers and invitations end at once.
- In data from before the server recorded the order in which managers came, a sitting manager is taken
  to have been there for all of their team's offers.
- Those on secrets trust each handler to pass on the real caller, cover the routes that are listed
  in src/privacy.stet, and say nothing of timing.
