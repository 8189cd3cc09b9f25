# Notes

## What must always hold
1. A trade happens for all its teams or for none, only as each of their managers agreed, and moves
   just what it says.
2. A trade that breaks none of the league's rules or limits is allowed.
3. Every roster, with its dead money, is within the salary rules, after a trade and at any other time.
4. No pick is promised twice under conditions that could both come true.
5. Every draft slot ends with exactly one owner, who is the one that it was promised to. A draft has
   each of its picks once, and a protected pick conveys once at most.
6. I see every pick that my team owns or owes, each with its true conditions.
7. A player is in one place at most, and there once: a roster, the pool or the prospects.
8. My team releases a player or signs a free agent only as its manager asked, and on just those terms.
9. My bid's outcome is true. It's `signed` just if that season's `signings` gives that player to my
   team, and otherwise it's the reason that the bid lost.
10. A season is played once, and its results never change. The next is due at the first of the
    league's usual times that leaves me at least half a season's length to deal.
11. Outsiders see nothing of my league. Nobody else sees my draft board, or learns anything of my
    bids but the signings. An offer that isn't completed is seen only by those who have managed its
    teams since it was made. There's no exception for the commissioner or a team's later managers.
12. A manager can always leave, and once they have, no offer that they were part of is completed.
13. Setting some salary rules changes none that I left out.
14. On a server with a join code, nobody gets an account without that code.
15. A change to a league edits no other, so none grows with the number of leagues.

## Other rules
**Accounts**
- With `JOIN_CODE` set, a missing or wrong `join_code` gets 403 `bad_join_code`, whether or not the
  name is taken. The code is never in a reply, a log or the saved data.
- A `join_code` that isn't text, or is in a body that can't be read, counts as missing.
- A `JOIN_CODE` that's set but empty is too short, so the server doesn't start.
- From the moment that an account is deleted, its unused invitations get 404, accepting an open offer
  that includes its team gets 409 `trade_closed`, and proposing to that team gets 409 `no_manager`.
  Pages may take a moment to show that it has left.
- There's no quota on what a member stores. Completed trades and reports stay until the league closes.
- A request's body has at most 65,536 bytes, and a longer one gets 413.

**Leagues**
- A league's teams are fixed when it's founded. One with no manager plays and drafts, but can't trade.
- Each team is dealt players of about the same strength. One with costly contracts may start with
  fewer, to stay under the cap, so a low hard cap makes starting teams uneven.
- A member manages at most one team in a league, and the commissioner may be one of them.
- A new invitation replaces the team's last one.
- When a manager leaves, the team keeps what it owns and owes. Its board and its bids for the coming
  auction are erased, and its open trades are called off.
- When a commissioner deletes their account, the manager of the lowest-numbered team takes over, and
  unused invitations end. With no manager left, the league is closed.
- A member can't found a league while they run 20.
- New salary rules that a roster would break can only start next season.
- Setting the rules now starts from those in force, and cancels any that were waiting. Setting next
  season's starts from those that are waiting, or else from those in force.
- Only the commissioner learns whether new rules fit together. Others get 404 or 403 first.

**Trades**
- The picks of the next five drafts can be traded, and each draft has two rounds.
- A condition may be about the pick's own draft or earlier ones. Swaps ("the better of our two
  picks") aren't offered.
- An offer reserves nothing. The same player or pick may be in several open offers, and the first
  that all its teams accept takes it.
- All of a trade's moves happen at once, so a team can't pass on what it gets in the same trade.
- A trade is checked when it's proposed and at each acceptance. One that no longer works is refused,
  and stays open.
- A trade needs no return, so a gift is allowed if its receiver accepts.
- Offers that aren't completed are removed when the season is played.
- A team makes at most 100 offers a season, and a change of manager doesn't reset the count.
- A trade moves at most 100 players and 100 picks, each with at most five clauses.
- A share is the part of a pick that one team owns under one set of conditions. A trade leaves a
  pick in at most 100 shares. Partway through its moves, taken in order, the pick may be in 200.

**After a change of manager**
- An offer that's hidden from a manager is like a trade that never existed. Those who still manage
  its other teams see it as called off.
- One who leaves and comes back, to any team, no longer sees their unfinished offers. They see their
  own past bids only while they manage the team that those were for.

**Seasons**
- The first is played a week after the league is founded. If the server was down, it plays one
  overdue season and skips the rest.
- Strength is a weighted average of a team's ten best players. No game is more than 90% certain.
- Each team plays at least 82 games, and ties in the standings are drawn by lot.
- The playoffs take 2 teams of up to 5, 4 of up to 11, 8 of up to 23, and otherwise 16.
- Teams that miss the playoffs draw for the top four places, with more tickets for a worse record.
  The rest go from worst to best. Both rounds use that order.
- In a report's `settled`, `was_met` is about that season's clause alone. A promise with clauses
  about later drafts still depends on them.
- The draft runs unattended. A slot's owner takes the first prospect who's left on its board, or
  else the best by rating and potential.
- A first-round rookie signs for four seasons, at $8M for the first slot and $200,000 less for each
  one after. A second-round rookie signs for two, at the minimum of $1M.
- Players grow until 27, then fade, and retire by 40. A contract that ends is renewed at the market
  rate for the player's rating.
- At camp, after the draft, each roster is cut to fit the rules, with two places open if
  `min_players` allows. First-round rookies are kept first, and then the best players that the team
  can pay. Journeymen fill a short roster.

**Releases and dead money**
- A released player joins the pool at once. Offers that name him stay open, but can't be accepted.
- His dead money is rounded down, starts this season, and stays wherever he goes. A cut at camp leaves
  none.
- Dead money counts toward both caps, in trades, signings, camp and changes of rules. It can't be
  traded, and isn't salary sent out.
- If next season's hard cap can't cover a team's remaining dead money and `min_players` minimum
  salaries, camp forgives all of that team's dead money.
- A team may trade for a player that it's still paying. If it releases him again, it has two entries.

**Free agents**
- The pool starts empty. Released players, those cut at camp and undrafted prospects join it.
- A free agent asks half of what a renewal would pay him, and at least $1,000,000.
- One who goes unsigned in an auction ages that season, and may retire. Unsigned in two running, he
  leaves the league. Neither is in `departures`. If he signs and is let go again, the count restarts.
- An undrafted prospect doesn't age in the season of his draft, just as a rookie doesn't.
- A list has at most 20 bids, each for 1 to 4 seasons and $1,000,000 to $60,000,000. Each is for a
  different free agent, at his asking price or more, and not for one that the team is still paying.
- A list that's wrong in several ways gets the first of 404, 403, 400 and 409. Of the 409s, it gets
  its first bad bid's, in the order `not_a_free_agent`, `below_asking`, `still_paying`.
- The list for the coming auction starts empty each season.
- The auction comes before the games, under that season's rules. Free agents come up by highest
  rating and then lowest id, and each signs for the best bid that its team can honor at that moment.
- The highest salary is best. Ties go to more seasons, then the lower payroll at that moment, then
  the lower team number.
- A signed player is like any other. His seasons count this one, and he may be cut at its camp.

**Past bids**
- A manager with no bids of their own to show gets `{"bids": []}`, as for a season that was played
  before they came, or before outcomes were kept.
- An outsider gets 404 and a commissioner with no team 403, whatever the season. A manager gets 404
  for one that hasn't been played.
- The lists are kept until the league closes, or their sender's account is deleted.

**Repeats under an `idempotency-key`**
- A key is remembered for a day, and a repeat in that time changes nothing.
- A proposal, an acceptance or a call-off gets its first reply only while the caller can still read
  the trade, and 404 after that.
- Bids or a board get theirs only while the caller's `GET` shows that same list. Otherwise they get
  that `GET`'s refusal, or else 409 `stale_repeat`.
- An invitation's acceptance gets its first reply only while the caller manages that team, and
  otherwise 404.
- A release gets its first reply only while the caller manages a team in the league.
- A repeat gets 409 `already_done` if its first reply wasn't kept. That's so for a new invitation, and
  for a reply of over 2,000 bytes while the server's memory was half full.
