# The Front Office League

An HTTP service for an invented basketball league in which the managers do all the dealing. They
trade players and conditional draft picks, among any number of teams and under a commissioner's
salary rules. Each week the service plays a season, draws the draft order, settles the conditions,
holds the draft and ages the players. NOTES.md has the league's smaller rules.

## Running it

    stet build
    tmp/main

It listens on 127.0.0.1:8080 and keeps its data in data/. `HOST`, `PORT` and `DATA` change those.
To watch a league without waiting a week, set `SEASON_LENGTH`, as in `SEASON_LENGTH=2m`.

## A first trade

Ann founds a league, takes team 1 and invites Bo to team 2.

```sh
api() { curl -s "127.0.0.1:${PORT:-8080}$2" -H "Authorization: Bearer $1" ${3:+--json "$3"}; }
field() { python3 -c "import json, sys; print(json.load(sys.stdin)['$1'])"; }
join() { curl -s "127.0.0.1:${PORT:-8080}/join" -d "name=$1&password=a+long+password" | field token; }

ann=$(join ann) bo=$(join bo)
league=/leagues/$(api $ann /leagues '{"name": "Night Shift", "teams": 8}' | field id)
api $ann /invitations/accept "$(api $ann $league/teams/1/invitation '{}')"
api $bo /invitations/accept "$(api $ann $league/teams/2/invitation '{}')"
```

She offers her first-round pick for his second-rounder. If hers lands in the top four she keeps it,
and he gets her next one.

```sh
trade=$(api $ann $league/trades '{
  "protected_picks": [{"from": 1, "to": 2, "terms": [
    {"season": 1, "round": 1, "keep_top": 4},
    {"season": 2, "round": 1}
  ]}],
  "picks": [{"from": 2, "to": 1, "pick": {"team": 2, "season": 1, "round": 2}}]
}' | field id)
api $bo $league/trades/$trade/accept '{}'
api $ann $league/teams/1 | field owes
```

A trade may have any of three lists, of which the last is shorthand for the second:

| List | An entry |
|-|-|
| `players` | `{"player": 12, "from": 1, "to": 2}` |
| `picks` | `{"pick": {"team": 1, "season": 3, "round": 1}, "from": 1, "to": 2, "when": [{"season": 3, "first": 5, "last": 8}]}` |
| `protected_picks` | As above. Add `"team"` if the picks were first another team's |

A pick moves only if its original team lands from `first` to `last` in every draft that `when` lists.
Either end may be left out. To pass on a pick that you were promised, copy its `pick` and `when` from
your team's `owns`, and narrow them if you like.

## Routes

Send the token from `/join` or `/login` as a bearer token. A refusal has an `error` code and a
`message`. `…` stands for `/leagues/:league_id`.

| Route | Who | What |
|-|-|-|
| `POST /join`, `POST /login` | anyone | Takes `name` and `password` |
| `POST /logout`, `DELETE /me` | a member | Ends the session, or the account |
| `POST /leagues` | a member | Founds one, from `name`, `teams` (2 to 30) and optional `rules` |
| `GET /leagues` | a member | Their leagues. Pass a page's `next` as `?from=` |
| `POST /invitations/accept` | a member | Takes a team, by its invitation's `code` |
| `GET …` | the league | Teams, payrolls, rules, and when the season is played |
| `GET …/teams/:team` | the league | Its players and contracts, and the picks that it `owns` and `owes` |
| `GET …/prospects` | the league | The newcomers in the coming draft |
| `GET …/seasons/:season` | the league | Standings, playoffs, draft, settled conditions and departures |
| `GET …/trades`, `GET …/trades/:id` | the league | Completed trades, and the caller's offers. Takes `?status=` (`open`, `completed` or `called_off`) and `?from=` |
| `POST …/trades` | a manager | Proposes a trade, which counts as accepting it |
| `POST …/trades/:id/accept`, `POST …/trades/:id/call-off` | its teams | The last acceptance makes the trade |
| `GET …/board`, `PUT …/board` | a manager | Their ranking for the draft, as `{"prospects": [ids]}` |
| `POST …/teams/:team/invitation` | commissioner | Makes a code that works once |
| `DELETE …/teams/:team/manager` | commissioner, or that manager | Leaves the team with no manager or invitation |
| `PUT …/rules`, `PUT …/next-rules` | commissioner | Sets the salary rules now, or from next season |
| `DELETE …` | commissioner | Closes the league and removes its data |

These are the salary rules, with the value that each takes if it's left out:

| Rule | Default | Meaning |
|-|-|-|
| `hard_cap` | 140000000 | No payroll is ever over this many dollars |
| `soft_cap` | 110000000 | A team that a trade leaves over this has to match salaries |
| `match_percent` | 125 | Such a team takes in at most this share of the salary that it sends out |
| `min_players`, `max_players` | 10, 15 | A roster's size, which can be set from 5 to 20 |

## What's proved, checked and tested

**Proved,** for every input:
- Every roster is within the hard cap and the roster sizes, at all times. A trade that goes through
  also meets the matching rule for each team.
- Accepting a trade changes no roster or pick until every team in it has accepted. Then each player
  and pick goes where the trade says, and nothing else changes. A refused acceptance changes nothing.
- A team can promise a pick only in outcomes where it's the pick's owner, and one trade can't promise
  a pick twice under conditions that could both come true.
- Every saved pick has exactly one owner, however the drafts turn out. That covers every route and
  job, and trusts the store to keep what it's given.
- Each draft slot goes to its pick's one owner for the position where it landed. Later picks keep
  the owners that they were promised to, given where their team landed.
- The lottery only reorders the teams.

**Checked on every change,** so that a bug would save nothing:
- Only a team's manager accepts for it or ranks its prospects, and a trade's terms never change.
- Players and picks change hands only along with a completed trade or a season.
- Only the commissioner sets the rules or invites a manager.
- A season is played once, no earlier than it's due, and its report never changes.

**Only tested:**
- That a fair trade is allowed. Trades of picks are compared with a plain model over several seasons.
- That `protected_picks` expands to the right conditions, and that `owns`, `owes` and `settled` show
  them rightly.
- That a draft lists each pick once, that no prospect is chosen twice, and that a rookie joins the
  slot's owner. Also games, lottery odds, draft boards, aging and who is cut.
- Who may see what.
- That the routes save what was proved above, and that a trade or a season is saved whole through
  races, crashes and disk faults.
